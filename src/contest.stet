// Runs every setting on a sound, and picks the one with the least audible error.
import ./bank
import ./hearing { Filter }
import ./levels { Levels }
import ./model { State }
import ./modulator { Score }
import ./pulses { Frame, PulseRate, Source, Train }
import ./shaping { Setting, Shaper }
import ./sound { Signal, Volume }
import ./sound_model { levels_of }

pub data Entry { setting: Setting, score: Score }

pub type Results {
  pub readonly entries: List<Entry>,
  pub readonly winner_at: Size,
  pub readonly winning_pulses: Train,
}
  claim @winner_at < @entries.size
  claim @entries[0].setting is :thresholding
  // The lowest score wins, and a tie goes to the earliest entry.
  claim every entry in @entries { @entries[@winner_at].score <= entry.score }
  claim every at in 0..@winner_at { @entries[@winner_at].score < @entries[at].score }

pub fn Results.winner(self) -> read Entry {
  // The winner is never worse than simple thresholding.
  claim any entry in @entries {
    entry.setting is :thresholding and result.score <= entry.score
  }

  @entries[@winner_at]
}

// The state that this setting's modulator ends in, when it runs alone.
pub spec fn alone(setting: Setting, sound: [Frame], rate: PulseRate) -> State {
  model.final_state(setting.feedback(rate), Filter(rate), sound)
}

// Each entry has its own setting's score, and the pulses are the winner's.
pub spec fn Results.are_exact(self, sound: [Frame], rate: PulseRate) -> Bool {
  (every entry in @entries {
    entry.score == model.score_of(alone(entry.setting, sound, rate))
  }) and model.is_train_of(@entries[@winner_at].setting.feedback(rate), sound, @winning_pulses)
}

// Thresholding takes part whatever the shapers are.
pub fn hold<S: Source>(source: S, shapers: [Shaper], rate: PulseRate) -> Results {
  claim result.entries.size == shapers.size + 1
  claim every at, shaper in shapers { identical(result.entries[at + 1].setting, :shaped(shaper)) }
  claim if bank.cores_are_faithful() { result.are_exact(source.levels(), rate) }

  // A modulator that has run away never wins.
  claim if bank.cores_are_faithful() {
    not alone(result.entries[result.winner_at].setting, source.levels(), rate).has_run_away
  }

  var settings: List<Setting> = [:thresholding]
  settings.append(shapers.map(shaper => Setting.shaped(shaper)))
  run = bank.run_together(source, settings.map(setting => setting.feedback(rate)), rate)
  if run.scores.size != settings.size { panic("the bank returns a score for each setting") }

  var entries = List<Entry>()
  for at, score in run.scores { entries.push(Entry { setting: settings[at], score }) }
  winner_at = find_lowest(entries)
  proof model.thresholding_never_runs_away(Filter(rate), source.levels())
  Results { entries, winner_at, winning_pulses: run.pulses(winner_at) }
}

// The whole contest for one sound, whether it's alone or in a pack.
pub fn hold_on(signal: Signal, rate: PulseRate, volume: Volume) -> Results {
  spec sound = levels_of(signal.all_samples(), signal.rate, rate, volume)
  claim if succeeds and bank.cores_are_faithful() { result.are_exact(sound, rate) }

  hold(Levels(signal, rate, volume), shaping.shapers(), rate)
}

fn find_lowest(entries: [Entry]) -> Size {
  require entries.size > 0
  claim result < entries.size
  claim every entry in entries { entries[result].score <= entry.score }
  claim every at in 0..result { entries[result].score < entries[at].score }

  var lowest: Size = 0
  for at, entry in entries {
    if entry.score < entries[lowest].score { lowest = at }
  }

  lowest
}
