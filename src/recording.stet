// Takes a recording from a file's bytes to samples that are checked, trimmed and centered.
import ./centering
import ./refusal { Refusal }
import ./sound { Signal, Sound }
import ./survey { Survey }
import ./trimming { Trim }
import ./wav { Blocks }

// It's only decoded if its samples can't be played where they lie.
pub type Recording = decoded(Sound) | in_place(Playable)
pub type Playable = Blocks where it.is_playable()

pub fn open(take file: List<u8>, trim: Trim? = none) -> Recording {
  claim never panics
  claim if succeeds and result is :decoded(sound) {
    every sample in sound.samples { sample.is_finite() }
  }

  prepare(file, trim) catch wav.Problem(problem) {
    fail Refusal.bad_input("can't use the recording: {problem.message}")
  }
}

fn prepare(take file: List<u8>, trim: Trim?) -> Recording {
  var blocks = wav.read(file)
  var found = checked_survey(blocks)
  if trim is some(percent) {
    // The kept samples are a recording of their own.
    blocks = trimming.trimmed(blocks, found, percent)
    found = checked_survey(blocks)
  }

  played(blocks, found)
}

// Refuses a recording that's empty, has a bad sample or is silent.
fn checked_survey(blocks: Blocks) -> Survey {
  if blocks.size() == 0 { fail Refusal.bad_input("the recording is empty") }

  // If any sample is bad, the largest is.
  found = Survey(blocks)
  peak = F32(found.largest() / blocks.channels())
  wav.check_sample(peak)
  if found.is_steady() or peak == 0.0 {
    fail Refusal.bad_input("the recording is silent, or its channels cancel")
  }

  found
}

fn played(take blocks: Blocks, found: Survey) -> Recording {
  if centering.centered(blocks, found) is some(sound) { return :decoded(sound) }
  if blocks.is_playable() { :in_place(blocks) } else { :decoded(blocks.decode()) }
}

pub fn Recording.signal(self) -> Signal {
  claim never panics

  match self {
    :decoded(sound) => sound.signal()
    :in_place(blocks) => blocks.signal()
  }
}
