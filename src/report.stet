// The results that are printed.
import ./contest { Results }
import ./flash { Fit }
import ./hearing { Filter }
import ./modulator { Score, is_unstable }
import ./pack { Pack }
import ./pulses { PulseRate, frame_size, full_swing }

pub fn text(results: Results, rate: PulseRate) -> Text {
  entries = results.entries
  count = results.winning_pulses.size * frame_size
  ranking = List.filled_by(entries.size, at => at).sorted_by(at => entries[at].score)
  var lines = "rank  audible error  setting\n"
  for rank, at in ranking {
    entry = entries[at]
    place = "{rank + 1}".pad_start(4)
    error = error_text(entry.score, count, rate).pad_start(13)
    lines.add("{place}  {error}  {entry.setting.label()}\n")
  }

  winner = results.winner()
  lead = decibels(entries[0].score, count, rate) - decibels(winner.score, count, rate)
  seconds = F64(count) / F64(rate)
  lines.add("\nWinner: {winner.setting.label()}\n")
  lines.add("Its error is {lead.to_fixed(1)} dB below simple thresholding's.\n")
  lines.add("{count.with_commas()} pulses at {rate.with_commas()} a second")
  lines.add(" last {seconds.to_fixed(2)} s.\n")
  lines
}

pub fn pack_text(pack: Pack, fit: Fit) -> Text {
  var lines = ""
  for packed in pack.sounds {
    winner = packed.results.winner()
    error = error_text(winner.score, packed.results.winning_pulses.size * frame_size, pack.rate)
    lines.add("{packed.name}: {packed.bytes().with_commas()} bytes, ")
    lines.add("{error}, {winner.setting.label()}\n")
  }

  lines.add("Rate: {pack.rate.with_commas()} pulses a second\n")
  lines.add("Flash: {pack.bytes().with_commas()} of {fit.with_commas()} bytes\n")
  lines
}

pub fn previews_text(names: [Text]) -> Text {
  files = names.map(name => "{name}.wav")
  "Previews: {files.join(", ")}\n"
}

fn error_text(score: Score, pulse_count: Size, rate: PulseRate) -> Text {
  if is_unstable(score) {
    "unstable"
  } else {
    "{decibels(score, pulse_count, rate).to_fixed(1)} dB"
  }
}

// The error's mean power, where 0 dB is that of a 1 kHz tone at full swing.
fn decibels(score: Score, pulse_count: Size, rate: PulseRate) -> F64 {
  tone_power = (F64(full_swing) * Filter(rate).gain).powi(2) / 2.0
  10.0 * (score / F64(pulse_count) / tone_power).log10()
}
