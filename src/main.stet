// The command: it gets a sound or several, holds a contest for each, and saves the winners.
import cli
import io
import system
import ./calls { Call }
import ./contest
import ./flash { Limits }
import ./guarding { Guard, are_recordings_apart, with_guard }
import ./options { Options }
import ./outputs { Kind, Outputs, taken_names }
import ./pack { Part }
import ./pulses { PulseRate }
import ./refusal { Refusal }
import ./report
import ./saving { save_alone, save_pack }
import ./trimming { Trim }
import ./wav

// Only `save` writes files. A lone sound's are its winner's pulses, at the rate of its contest.
claim never uses files except [files.read, saving.save]
claim never uses saving.save except [save_alone, save_pack]
claim never uses save_pack except [run_pack]

claim before save_alone(_, train, rate) {
  any contest.hold_on(_, contest_rate, _) returned results {
    train == results.winning_pulses and rate == contest_rate
  }
}

// A pack is saved just as it was built.
claim before save_pack(_, saved) {
  any pack.build(_, _, _) returned built { built is some(same) and identical(same, saved) }
}

// Nothing is saved to a folder until no recording can be one of the run's files.
claim before saving.save(outputs, _, _, _) { are_recordings_apart(outputs) }

fn read_alone(path: Path, folder: Path, rate: PulseRate, trim: Trim?) -> wav.Recording {
  with_guard(Outputs { folder, kind: :alone }, (edit guard) => {
    recording = guard.open(path, none, trim)
    if recording.signal().size_at(rate) > pulses.max_pulses {
      fail Refusal.bad_input("the recording is too long for a pulse file")
    }

    recording
  })
}

fn read_part(edit guard: Guard, sound: cli.File, trim: Trim?) -> Part {
  name = pack.name_of(sound.text())
  if Call.from_name(sound.text()) is some(call) {
    return Part { name, recording: :decoded(call.sound()) }
  }

  recording = guard.open(sound.path(), name, trim) catch Refusal(:bad_input(message)) {
    fail Refusal.bad_input("{name}: {message}")
  }

  Part { name, recording }
}

// Returns all of the sounds, which fit at the lowest rate, or else refuses the pack.
fn read_parts(sounds: [cli.File], outputs: Outputs, limits: Limits, trim: Trim?) -> List<Part> {
  if sounds.size > pack.max_sounds { fail Refusal.bad_input("too many sounds") }
  lowest_rate = limits.lowest_rate() else fail Refusal.bad_input("no rate divides the clock")
  if pack.first_repeat(sounds.map(sound => pack.name_of(sound.text()))) is some(name) {
    fail Refusal.bad_input("two sounds are named {name}")
  }

  if outputs.own_names().first_where(name => taken_names.has(name)) is some(name) {
    fail Refusal.bad_input("the name {name} is taken")
  }

  with_guard(outputs, (edit guard) => {
    var parts = List<Part>(), needed = 0
    for done, sound in sounds {
      invariant needed > limits.fit
        or (parts.size == done
          and every at, part in parts { part.name == pack.name_of(sounds[at].text()) })
      invariant guard.has_kept(outputs)

      part = read_part(edit guard, sound, trim)
      needed += part.length().bytes_at(lowest_rate)

      // Once they can't fit, the rest are only checked and counted, since they may be huge.
      if needed <= limits.fit { parts.push(part) }
    }

    if needed > limits.fit {
      fail Refusal.bad_input("the sounds need at least {needed.with_commas()} bytes")
    }

    parts
  })
}

fn run_pack(sounds: [cli.File], folder: Path, options: Options) {
  claim if succeeds { save_pack returned _ }
  claim before save_pack(outputs, saved) {
    outputs.folder == folder
      and outputs.kind is not :alone
      and saved.sounds.size == sounds.size <= 10_000
      and outputs.own_names().size == if options.each { sounds.size } else { 0 }
  }

  // Each own preview has its sound's name, which is no other sound's, and isn't another preview's.
  claim before save_pack(outputs, saved) {
    every at, name in outputs.own_names() {
      at < saved.sounds.size
        and saved.sounds[at].name == name
        and name != "sounds"
        and name != "preview"
        and not outputs.own_names()[..at].has(name)
    }
  }

  limits = options.limits()
  kind: Kind = if options.each {
    :packed_each(sounds.map(sound => pack.name_of(sound.text())))
  } else {
    :packed
  }

  outputs = Outputs { folder, kind }
  parts = read_parts(sounds, outputs, limits, options.trim)
  built = pack.build(parts, limits, options.volume) else panic("they fit at the lowest rate")
  save_pack(outputs, built)
  io.with_stdout(print => {
    print(report.pack_text(built, limits.fit))
    if outputs.kind is :packed_each(names) { print(report.previews_text(names)) }
  })
}

fn run(options: Options) {
  folder = options.folder()
  (rate, volume) = (options.rate, options.volume)
  results = match options.source {
    :moo => contest.hold_on(Call.moo.sound().signal(), rate, volume)
    :meow => contest.hold_on(Call.meow.sound().signal(), rate, volume)
    :chirp => contest.hold_on(Call.chirp.sound().signal(), rate, volume)
    :file(file) => {
      contest.hold_on(read_alone(file.path(), folder, rate, options.trim).signal(), rate, volume)
    }
    :pack(sounds) => return run_pack(sounds, folder, options)
  }

  save_alone(folder, results.winning_pulses, rate)
  io.with_stdout(print => print(report.text(results, rate)))
}

fn report_error(exit_code: u8, message: Str) -> u8 {
  io.report(exit_code, "buzzer: {system.unquoted_line(message)}")
}

fn main() -> u8 {
  options = cli.read<Options>("buzzer") catch e { return cli.report(e) }
  run(options) catch failure {
    return match failure {
      Refusal(:bad_input(message)) => report_error(2, message)
      Refusal(:blocked(message)) => report_error(3, message)
      io.Error(e) => report_error(3, "{e}")
    }
  }

  0
}
