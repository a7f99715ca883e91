// The command: it gets a sound, holds the contest, and saves the winner.
import cli
import io
import system
import ./calls { Call }
import ./contest
import ./preview
import ./pulses { PulseRate }
import ./report
import ./sound { Volume }
import ./trimming { Trim }
import ./wav

// Turns an animal call into on-off pulses for a toy buzzer.
data Options {
  source: Source,
  out: cli.File,  // the folder for pulses.bin and preview.wav
  rate: PulseRate = 384_000,  // pulses per second
  volume: Volume = 50,  // the sound's peak, as a percentage of the buzzer's swing
  trim: Trim?,  // cut off a recording's ends that are under this percentage of its peak
}

type Source =
  | moo                  // synthesize a cow
  | meow                 // synthesize a cat
  | chirp                // synthesize a bird
  | file(wav: cli.File)  // read a WAV file

Options is cli.Cli { source as "COMMAND", out as "-o --out FOLDER" }

// The ways that a run is refused. It fails with an `io.Error` if its results can't be written.
type Failure = bad_input(Text) | linked_pulses

// Only `save` writes files, and it's given the winner's pulses at the rate that was asked for.
claim never uses files except [files.read, save]

claim before save(_, train, rate) {
  any contest.hold_on(_, contest_rate, _) returned results {
    train == results.winning_pulses and rate == contest_rate
  }
}

// Nothing is saved to a folder until the recording is known not to be one of its two files.
claim before save(folder, _, _) {
  every io.read(recording, _) returned contents {
    is_known_apart(pulses_path(folder), recording, contents)
      and is_known_apart(preview_path(folder), recording, contents)
  }
}

// They're two files, and unless the recording is an ordinary one, their sizes or bytes differ.
spec fn is_known_apart(output: Path, recording: Path, contents: [u8]) -> Bool {
  io.is_same_file(recording, output) returned false
    and (file_size(recording) returned some(_)
      or (any file_size(path) returned size { path == output and size != contents.size })
      or (any read_output(path) returned saved { path == output and saved != contents }))
}

fn pulses_path(folder: Path) -> Path { "{folder}/pulses.bin" }
fn preview_path(folder: Path) -> Path { "{folder}/preview.wav" }

// With the slash, the folder itself is locked.
fn lock_path(folder: Path) -> Path { "{folder}/" }

// Returns none for anything but an ordinary file.
fn file_size(path: Path) -> Int? {
  stat = try io.stat(path)
  if stat.kind is :file { stat.size } else { none }
}

// This avoids `io.read`, since the claim above takes whatever that reads for a recording.
fn read_output(output: Path) -> List<u8> { io.open(output).read_all() }

// A pipe doesn't say which file its bytes came from, so any that has the same ones counts.
fn holds_recording(output: Path, recording: Path, contents: [u8]) -> Bool {
  if io.is_same_file(recording, output) { return true }

  is_piped = file_size(recording) is none
  is_piped and file_size(output) == contents.size and read_output(output) == contents
}

fn is_link(path: Path) -> Bool { io.stat_no_follow(path)?.kind == :link }

fn read_recording(path: Path, folder: Path, rate: PulseRate, trim: Trim?) -> wav.Recording {
  contents = io.read(path) catch e { fail Failure.bad_input("{e}") }
  has_linked_pulses = is_link(pulses_path(folder)) catch io.Error { reason: :not_folder, .. } {
    false
  }

  for output in [pulses_path(folder), preview_path(folder)] {
    is_output = holds_recording(output, path, contents) catch e {
      // A link may lead where we can't look. It's refused below, after the recording's own faults.
      if has_linked_pulses { continue }
      fail e
    }

    if is_output {
      fail Failure.bad_input("the results would overwrite the recording")
    }
  }

  recording = open_recording(contents, rate, trim) catch wav.Problem(problem) {
    fail Failure.bad_input("can't use the recording: {problem.message}")
  }

  if has_linked_pulses { fail Failure.linked_pulses }
  recording
}

fn open_recording(take contents: List<u8>, rate: PulseRate, trim: Trim? = none) -> wav.Recording {
  if wav.is_silent(contents) {
    fail Failure.bad_input("the recording is silent, or its channels cancel")
  }

  recording = if trim is some(percent) {
    wav.open_trimmed(contents, percent)
  } else {
    wav.open(contents)
  }

  if recording.signal().size() == 0 { fail Failure.bad_input("the recording is empty") }
  if recording.signal().size_at(rate) > pulses.max_pulses {
    fail Failure.bad_input("the recording is too long for a pulse file")
  }

  recording
}

// A preview always belongs to the pulses beside it. So runs take turns, and remove an old preview
// first, in case they're cut short.
fn save(folder: Path, train: [u32], rate: PulseRate) {
  claim never uses files except [io.make_folders, io.lock, io.stat_no_follow, io.remove, io.save]
  claim before io.remove(path, _) {
    path == preview_path(folder) and io.lock(lock_path(folder)) returned _
  }

  // A save would follow a link to some other file. So once it's this run's turn, pulses.bin has to
  // be seen not to be one.
  claim before io.remove(_, _) {
    after io.lock returned _ {
      any io.stat_no_follow(path) returned found {
        path == pulses_path(folder) and found?.kind != :link
      }
    }
  }

  claim before io.save(path, contents, _) {
    io.remove(preview_path(folder)) returned _
      and ((path == pulses_path(folder) and contents == pulses.encode(train, rate))
        or (path == preview_path(folder)
          and contents == preview.encode(train, rate)
          and io.save(pulses_path(folder)) returned _))
  }

  claim if succeeds {
    io.save(pulses_path(folder)) returned _ and io.save(preview_path(folder)) returned _
  }

  preview_file = preview.encode(train, rate)
  io.make_folders(folder)
  _lock = io.lock(lock_path(folder))
  if is_link(pulses_path(folder)) { fail Failure.linked_pulses }
  io.remove(preview_path(folder))
  io.save(pulses_path(folder), pulses.encode(train, rate))
  io.save(preview_path(folder), preview_file)
}

fn run(options: Options) {
  folder = options.out.path()
  (rate, volume) = (options.rate, options.volume)
  results = match options.source {
    :moo => contest.hold_on(Call.moo.sound().signal(), rate, volume)
    :meow => contest.hold_on(Call.meow.sound().signal(), rate, volume)
    :chirp => contest.hold_on(Call.chirp.sound().signal(), rate, volume)
    :file(file) => {
      contest.hold_on(
        read_recording(file.path(), folder, rate, options.trim).signal(),
        rate,
        volume,
      )
    }
  }

  save(folder, results.winning_pulses, rate)
  io.with_stdout(print => print(report.text(results, rate)))
}

fn report_error(exit_code: u8, message: Str) -> u8 {
  io.report(exit_code, "buzzer: {system.unquoted_line(message)}")
}

fn main() -> u8 {
  options = cli.read<Options>("buzzer") catch e { return cli.report(e) }
  run(options) catch failure {
    return match failure {
      Failure(:bad_input(message)) => report_error(2, message)
      Failure(:linked_pulses) => report_error(3, "pulses.bin is a link")
      io.Error(e) => report_error(3, "{e}")
    }
  }

  0
}
