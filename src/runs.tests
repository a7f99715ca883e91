// What the tests that run the whole command expect of a run, and what they put in its way.
import file_details
import io
import server/scenarios { CommandResult, read_file_bytes, run_command, write_file }
import ./takes { hum }

// One run of each kind. The names are spelled out here, apart from the code that they check.
pub table Run | command: Str                   | pulses_name: Str | preview_name: Str {
  alone       | "file hum.wav"                 | "pulses.bin"     | "preview.wav"
  packed      | "pack hum.wav"                 | "sounds.h"       | "sounds.wav"
  packed_each | "pack hum.wav bark.wav --each" | "sounds.h"       | "sounds.wav"
}

// The contents of its pulses' file, and then of its previews.
pub fn Run.files_in(self, folder: Str) -> List<List<u8>?> {
  var names: List<Text> = [@pulses_name, @preview_name]
  if self is :packed_each { names.append(["hum.wav", "bark.wav"]) }
  names.map(name => read_file_bytes("{folder}/{name}"))
}

pub fn Run.outcome(self) -> Outcome {
  match self {
    :alone => played_alone(hum())
    :packed => packed("hum.wav")
    :packed_each => packed_each([("hum.wav", "hum"), ("bark.wav", "bark")])
  }
}

pub fn best_row(result: CommandResult) -> Text { result.stdout.lines()[1].trim() }

// Runs that succeed

// What a run prints, and the files that it saves, by name.
pub data Outcome { stdout: Text, files: Map<Text, List<u8>> }

// The run has to have this outcome in toy, and change nothing else.
pub fn expect_saved(command: Str, expected: Outcome) {
  var disk = whole_disk()
  disk["toy"] = :other
  for name, contents in expected.files { disk["toy/{name}"] = :file(contents) }
  expect run_command(command) == CommandResult { stdout: expected.stdout }
  expect whole_disk() == disk
}

// Runs the command into a spare folder, where nothing is in its way.
fn outcome_of(command: Str, names: [Str]) -> Outcome {
  result = run_command("{command} -o spare")
  expect result.exit_code == 0

  var files = Map<Text, List<u8>>()
  for name in names { files[name] = io.read("spare/{name}") }
  Outcome { stdout: result.stdout, files }
}

// The recording is played from an ordinary file.
pub fn played_alone(recording: [u8]) -> Outcome {
  write_file("spare.wav", recording)
  outcome_of("file spare.wav", ["pulses.bin", "preview.wav"])
}

pub fn packed(arguments: Str) -> Outcome {
  outcome_of("pack {arguments}", ["sounds.h", "sounds.wav"])
}

// It's that of the pack without --each, with one more line, and the preview that each recording
// gets alone. `sounds` has their paths and names.
pub fn packed_each(sounds: [(Str, Str)], flags: Str = "") -> Outcome {
  var outcome = packed("{sounds.map(((path, _)) => path).join(" ")} {flags}")
  for (path, name) in sounds {
    alone = outcome_of("file {path} {flags}", ["preview.wav"])
    outcome.files["{name}.wav"] = alone.files["preview.wav"]
  }

  outcome.stdout.add("Previews: {sounds.map(((_, name)) => "{name}.wav").join(", ")}\n")
  outcome
}

// Runs that are refused

// Nothing may be created, changed or removed.
pub fn expect_refused(command: Str, expected: CommandResult) {
  disk = whole_disk()
  expect run_command(command) == expected
  expect whole_disk() == disk
}

pub fn refused(message: Str) -> CommandResult {
  CommandResult { exit_code: 2, stderr: "buzzer: {message}\n" }
}

pub fn blocked(message: Str) -> CommandResult { CommandResult { ..refused(message), exit_code: 3 } }

pub const silent_message = "the recording is silent, or its channels cancel"
pub const overwrite_message = "the results would overwrite the recording"

// A pack gives the sound's name first.
pub fn overwrite(name: Str? = none) -> CommandResult {
  if name is some(sound) {
    refused("{sound}: {overwrite_message}")
  } else {
    refused(overwrite_message)
  }
}

// The disk

type DiskEntry = file(List<u8>) | link(List<u8>) | other

fn whole_disk() -> Map<Text, DiskEntry> {
  var disk = Map<Text, DiskEntry>()
  for entry in io.walk(".", _ => true) {
    disk[entry.name] = match entry.stat.kind {
      :file => :file(io.read(entry.path))
      :link => :link(file_details.link_target(entry.path))
      else => :other
    }
  }

  disk
}

// What may be found at an output's name. test/paths.py has links that lead out of the folder.
pub type Occupant =
  | nothing
  | file
  | hard_link
  | link_to_file
  | link_to_pulses
  | link_to_preview
  | link_to_folder
  | link_to_nothing

pub fn Occupant.put_at(self, path: Path, run: Run = :alone) {
  is_pack = run is not :alone
  match self {
    :nothing => {}
    :file => io.save(path, "earlier")
    :hard_link => file_details.make_hard_link("toy/mine.wav", path)
    :link_to_file => file_details.make_symlink("mine.wav", path)
    :link_to_pulses =>
      file_details.make_symlink(if is_pack { "sounds.h" } else { "pulses.bin" }, path)
    :link_to_preview =>
      file_details.make_symlink(if is_pack { "sounds.wav" } else { "preview.wav" }, path)
    :link_to_folder => file_details.make_symlink(".", path)
    :link_to_nothing => file_details.make_symlink("gone", path)
  }
}
