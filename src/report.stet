// The table of results that's printed.
import ./contest { Results }
import ./hearing { Filter }
import ./modulator { Outcome }
import ./pulses { PulseRate, frame_size, full_swing }

pub fn text(results: Results, rate: PulseRate) -> Text {
  entries = results.entries
  ranking = List.filled_by(entries.size, at => at).sorted_by(at => entries[at].outcome.score)
  var lines = "rank  audible error  setting\n"
  for rank, at in ranking {
    entry = entries[at]
    place = "{rank + 1}".pad_start(4)
    error = error_text(entry.outcome, rate).pad_start(13)
    lines.add("{place}  {error}  {entry.setting.label()}\n")
  }

  winner = results.winner()
  lead = decibels(entries[0].outcome, rate) - decibels(winner.outcome, rate)
  count = winner.outcome.pulses.size * frame_size
  seconds = F64(count) / F64(rate)
  lines.add("\nWinner: {winner.setting.label()}\n")
  lines.add("Its error is {lead.to_fixed(1)} dB below simple thresholding's.\n")
  lines.add("{count.with_commas()} pulses at {rate.with_commas()} a second")
  lines.add(" last {seconds.to_fixed(2)} s.\n")
  lines
}

fn error_text(outcome: Outcome, rate: PulseRate) -> Text {
  if outcome.is_unstable() { "unstable" } else { "{decibels(outcome, rate).to_fixed(1)} dB" }
}

// The error's mean power, where 0 dB is that of a 1 kHz tone at full swing.
fn decibels(outcome: Outcome, rate: PulseRate) -> F64 {
  tone_power = (F64(full_swing) * Filter(rate).gain).powi(2) / 2.0
  10.0 * (outcome.score / F64(outcome.pulses.size * frame_size) / tone_power).log10()
}
