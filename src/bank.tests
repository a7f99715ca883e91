import sim
import ./modulator { is_unstable }
import ./shaping { Setting, Shaper, shapers }
import ./signals { Stored, test_rate, tone }

fn real_feedbacks(rate: PulseRate) -> List<Feedback> {
  shapers().map(shaper => Setting.shaped(shaper).feedback(rate))
}

fn expect_same_as_alone(
  frames: [Frame],
  feedbacks: [Feedback],
  rate: PulseRate,
  block_frames: Size = default_block_frames,
) {
  filter = Filter(rate)
  alone = feedbacks.map(feedback => run_alone(frames, feedback, filter))
  expect run_together(Stored { frames }, feedbacks, rate, block_frames).outcomes() == alone
}

test "each lane matches a plain loop, however full the last vector is" {
  set_max_claim_steps(50_000_000)
  feedbacks = real_feedbacks(test_rate)
  count = each(0, 1, 15, 16, 17, 47)
  expect_same_as_alone(tone(700.0, 0.6, each(0, 1, 60)), feedbacks[..count], test_rate)
}

test "the real settings match on any levels, at any rate" (frames: [Frame; 3], rate: PulseRate) {
  expect_same_as_alone(frames, real_feedbacks(rate), rate)
}

test "any weights match" (frames: [Frame; 3], feedbacks: List<Feedback>, rate: PulseRate) {
  expect_same_as_alone(frames, feedbacks, rate)
}

test "a modulator isn't spoiled by neighbors that run away, overflow or turn to NaN" {
  wild = each(
    Setting.shaped(Shaper { order: 4, strength: 3.0 }).feedback(test_rate),
    Feedback { weights: [F32.max_value(); 4] },
    Feedback { weights: [1.0; 4], resonance: F32.infinity() },
    Feedback { weights: [F32.nan(); 4] },
  )
  tame = Setting.shaped(Shaper { order: 2, strength: 1.0 }).feedback(test_rate)
  lane = each(0, 7, 15, 16)
  var feedbacks = List.filled(20, wild)
  feedbacks[lane] = tame

  frames = tone(700.0, 0.6, 30)
  outcomes = run_together(Stored { frames }, feedbacks, test_rate).outcomes()
  expect outcomes[lane] == run_alone(frames, tame, Filter(test_rate))
  for at, outcome in outcomes { expect is_unstable(outcome.score) == (at != lane) }
}

test "each lane matches a plain loop, however the sound is cut into blocks and tracks" {
  frames = tone(700.0, 0.8, each(100, 171))
  expect_same_as_alone(frames, real_feedbacks(test_rate)[28..], test_rate, each(1, 16, 40, 999))
}

// In a test, `work_through` finishes each job before it takes the next. So this plays its part.
test "jobs that overlap and finish in any order give the plain pulses and scores" (length: u8) {
  source = Stored { frames: tone(700.0, 0.5, length % 40) }
  feedbacks = real_feedbacks(test_rate)
  plan = Plan(source, feedbacks, test_rate, 3)
  var agenda = Agenda(plan), started = List<Job>()
  loop {
    while agenda.next(plan) is some(job) { started.push(job) }
    if started.is_empty() { break }
    agenda.finish(run_job(started.remove(Sim.below(started.size)), source, plan), plan)
  }

  expect agenda.tapes.all(tape => tape is not none)
  expect agenda.spare_buffers.size == max_blocks_in_memory
  expect Run(agenda, plan).outcomes()
    == feedbacks.map(feedback => run_alone(source.frames, feedback, Filter(test_rate)))
}

test "no order of starting and finishing jobs leaves one undone" (choices: List<Size?>) {
  source = Stored { frames: tone(700.0, 0.5, 12) }
  feedbacks = real_feedbacks(test_rate)[25..]
  plan = Plan(source, feedbacks, test_rate, 2)
  expect Run(run_in_any_order(source, plan, choices), plan).outcomes()
    == feedbacks.map(feedback => run_alone(source.frames, feedback, Filter(test_rate)))
}
