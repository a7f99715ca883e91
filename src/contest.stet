// Runs every setting on a sound, and picks the one with the least audible error.
import ./bank
import ./modulator { Outcome }
import ./pulses { Frame, PulseRate }
import ./shaping { Setting, Shaper }

pub data Entry { setting: Setting, outcome: Outcome }

pub type Results { pub readonly entries: List<Entry>, pub readonly winner_at: Size }
  claim @winner_at < @entries.size
  claim @entries[0].setting is :thresholding
  // The lowest score wins, and a tie goes to the earliest entry.
  claim every entry in @entries { @entries[@winner_at].outcome.score <= entry.outcome.score }
  claim every at in 0..@winner_at {
    @entries[@winner_at].outcome.score < @entries[at].outcome.score
  }

pub fn Results.winner(self) -> read Entry {
  // The winner is never worse than simple thresholding.
  claim any entry in @entries {
    entry.setting is :thresholding and result.outcome.score <= entry.outcome.score
  }

  @entries[@winner_at]
}

// Thresholding takes part whatever the shapers are.
pub fn hold(frames: [Frame], shapers: [Shaper], rate: PulseRate) -> Results {
  claim result.entries.size == shapers.size + 1

  var settings: List<Setting> = [:thresholding]
  settings.append(shapers.map(shaper => Setting.shaped(shaper)))
  outcomes = bank.run_together(frames, settings.map(setting => setting.feedback(rate)), rate)
  if outcomes.size != settings.size { panic("the bank returns an outcome for each setting") }

  var entries = List<Entry>()
  for at, outcome in take outcomes { entries.push(Entry { setting: settings[at], outcome }) }
  winner_at = find_lowest(entries)
  Results { entries, winner_at }
}

fn find_lowest(entries: [Entry]) -> Size {
  require entries.size > 0
  claim result < entries.size
  claim every entry in entries { entries[result].outcome.score <= entry.outcome.score }
  claim every at in 0..result { entries[result].outcome.score < entries[at].outcome.score }

  var lowest: Size = 0
  for at, entry in entries {
    if entry.outcome.score < entries[lowest].outcome.score { lowest = at }
  }

  lowest
}
