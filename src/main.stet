// The command: it gets a sound or several, holds a contest for each, and saves the winners.
import cli
import io
import system
import ./calls { Call }
import ./contest
import ./guarding { are_recordings_apart }
import ./options { Options }
import ./outputs { Kind, Outputs }
import ./pack
import ./reading { Listed }
import ./refusal { Refusal }
import ./report
import ./saving { save_alone, save_pack }

// Only `save` writes files. A lone sound's are its winner's pulses, at the rate of its contest.
claim never uses files except [files.read, saving.save]
claim never uses saving.save except [save_alone, save_pack]
claim never uses save_pack except [run_pack]

claim before save_alone(_, train, rate) {
  any contest.hold_on(_, contest_rate, _) returned results {
    train == results.winning_pulses and rate == contest_rate
  }
}

// A pack is saved just as it was built.
claim before save_pack(_, saved) {
  any pack.build(_, _, _) returned built { built is some(same) and identical(same, saved) }
}

// Nothing is saved to a folder until no recording can be one of the run's files.
claim before saving.save(outputs, _, _, _) { are_recordings_apart(outputs) }

fn run_pack(arguments: [cli.File], folder: Path, options: Options) {
  claim if succeeds { save_pack returned _ }
  claim before save_pack(outputs, saved) {
    outputs.folder == folder
      and outputs.kind is not :alone
      and saved.sounds.size == arguments.size <= 10_000
      and outputs.own_names().size == if options.each { arguments.size } else { 0 }
  }

  // Each own preview has its sound's name, which is no other sound's, and isn't another preview's.
  claim before save_pack(outputs, saved) {
    every at, name in outputs.own_names() {
      at < saved.sounds.size
        and saved.sounds[at].name == name
        and name != "sounds"
        and name != "preview"
        and not outputs.own_names()[..at].has(name)
    }
  }

  sounds = arguments.map(argument => Listed(argument))
  kind: Kind = if options.each { :packed_each(sounds.map(sound => sound.name)) } else { :packed }
  (outputs, limits) = (Outputs { folder, kind }, options.limits())
  parts = reading.read_parts(sounds, outputs, limits, options.trim)
  built = pack.build(parts, limits, options.volume) else panic("they fit at the lowest rate")
  save_pack(outputs, built)
  io.with_stdout(print => {
    print(report.pack_text(built, limits.fit))
    if outputs.kind is :packed_each(names) { print(report.previews_text(names)) }
  })
}

fn run(options: Options) {
  folder = options.folder()
  (rate, volume) = (options.rate, options.volume)
  results = match options.source {
    :moo => contest.hold_on(Call.moo.sound().signal(), rate, volume)
    :meow => contest.hold_on(Call.meow.sound().signal(), rate, volume)
    :chirp => contest.hold_on(Call.chirp.sound().signal(), rate, volume)
    :file(file) => {
      recording = reading.read_alone(file.path(), folder, rate, options.trim)
      contest.hold_on(recording.signal(), rate, volume)
    }
    :pack(arguments) => return run_pack(arguments, folder, options)
  }

  save_alone(folder, results.winning_pulses, rate)
  io.with_stdout(print => print(report.text(results, rate)))
}

fn report_error(exit_code: u8, message: Str) -> u8 {
  io.report(exit_code, "buzzer: {system.unquoted_line(message)}")
}

fn main() -> u8 {
  options = cli.read<Options>("buzzer") catch e { return cli.report(e) }
  run(options) catch failure {
    return match failure {
      Refusal(:bad_input(message)) => report_error(2, message)
      Refusal(:blocked(message)) => report_error(3, message)
      io.Error(e) => report_error(3, "{e}")
    }
  }

  0
}
