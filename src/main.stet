// The command: it gets a sound or several, holds a contest for each, and saves the winners.
import cli
import io
import system
import ./calls { Call }
import ./contest
import ./flash { Limits }
import ./obstacles
import ./options { Options }
import ./outputs { Kind, Outputs, taken_names }
import ./pack { Part }
import ./pulses { PulseRate }
import ./refusal { Refusal }
import ./report
import ./saving { save_alone, save_pack }
import ./trimming { Trim }
import ./wav

// Only `save` writes files. A lone sound's are its winner's pulses, at the rate of its contest.
claim never uses files except [files.read, saving.save]
claim never uses saving.save except [save_alone, save_pack]
claim never uses save_pack except [run_pack]

claim before save_alone(_, train, rate) {
  any contest.hold_on(_, contest_rate, _) returned results {
    train == results.winning_pulses and rate == contest_rate
  }
}

// A pack is saved just as it was built.
claim before save_pack(_, saved) {
  any pack.build(_, _, _) returned built { built is some(same) and identical(same, saved) }
}

// Nothing is saved to a folder until no recording can be one of the run's files.
claim before saving.save(outputs, _, _, _) { are_recordings_apart(outputs) }

spec fn are_recordings_apart(outputs: Outputs) -> Bool {
  every io.read(recording, _) returned contents {
    is_known_apart(outputs.pulses_path(), recording, contents)
      and is_known_apart(outputs.preview_path(), recording, contents)
      and every name in outputs.own_names() {
        if own_target(outputs, name) returns output {
          is_known_apart(output, recording, contents) or is_other_file(output, recording)
        }
      }
  }
}

// The recording is an ordinary file, and the output was seen to be another one, or none.
spec fn is_other_file(output: Path, recording: Path) -> Bool {
  any file_id(path) returned some(id) {
    path == recording and any file_id(other) returned found { other == output and found != id }
  }
}

// They're two files, and unless the recording is an ordinary one, their sizes or bytes differ.
spec fn is_known_apart(output: Path, recording: Path, contents: [u8]) -> Bool {
  io.is_same_file(recording, output) returned false
    and (file_size(recording) returned some(_)
      or (any file_size(path) returned size { path == output and size != contents.size })
      or (any read_output(path) returned saved { path == output and saved != contents }))
}

// Each own preview has been looked at, and any file that was there is among these.
spec fn has_own_ids(ids: Set<FileId>, outputs: Outputs) -> Bool {
  every name in outputs.own_names() { has_id_of(ids, own_target(outputs, name)) }
}

spec fn has_id_of(ids: Set<FileId>, output: Path) -> Bool {
  any file_id(path) returned found {
    path == output and if found is some(id) { ids.has(id) }
  }
}

// This follows a link that leaves the folder, so it's only for looking at what's there.
fn own_target(outputs: Outputs, name: Str) -> Path { outputs.own_path(name).any_links() }

fn targets(outputs: Outputs) -> List<Path> {
  claim result.size == 2 + outputs.own_names().size
    and result[0] == outputs.pulses_path()
    and result[1] == outputs.preview_path()
  claim every at, name in outputs.own_names() { result[2 + at] == own_target(outputs, name) }

  [outputs.pulses_path(), outputs.preview_path()]
    + outputs.own_names().map(name => own_target(outputs, name))
}

// Returns none for anything but an ordinary file.
fn file_size(path: Path) -> Int? {
  stat = try io.stat(path)
  if stat.kind is :file { stat.size } else { none }
}

// A device and an inode, which are the same whatever name a file is reached by.
type FileId = (Int, Int)

// Returns none for anything but an ordinary file.
fn file_id(path: Path) -> FileId? {
  stat = try io.stat(path)
  if stat.kind is :file { (stat.device, stat.inode) } else { none }
}

// This avoids `io.read`, since the claim above takes whatever that reads for a recording.
fn read_output(output: Path) -> List<u8> { io.open(output).read_all() }

// A pipe doesn't say which file its bytes came from, so any that has the same ones counts.
fn holds_recording(output: Path, recording: Path, contents: [u8]) -> Bool {
  if io.is_same_file(recording, output) { return true }

  is_piped = file_size(recording) is none
  is_piped and file_size(output) == contents.size and read_output(output) == contents
}

// Refuses a recording that the run would overwrite, and returns whether the pulses' file is a link.
fn check_apart(outputs: Outputs, recording: Path, contents: [u8]) -> Bool {
  claim if succeeds and not result {
    is_known_apart(outputs.pulses_path(), recording, contents)
      and is_known_apart(outputs.preview_path(), recording, contents)
      and every name in outputs.own_names() {
        is_known_apart(own_target(outputs, name), recording, contents)
      }
  }

  has_linked_pulses = obstacles.has_linked_pulses(outputs)
  paths = targets(outputs)
  for done, output in paths {
    invariant has_linked_pulses
      or every at in 0..done { is_known_apart(paths[at], recording, contents) }

    is_output = holds_recording(output, recording, contents) catch e {
      // A link may lead where we can't look.
      if has_linked_pulses { continue }
      fail e
    }

    if is_output {
      fail Refusal.bad_input("the results would overwrite the recording")
    }
  }

  has_linked_pulses
}

// Also returns whether the pulses' file is a link. If so, the recording may not have been compared
// with the outputs, and the caller has to refuse the run, once its other refusals have had their
// turn.
fn read_recording(path: Path, outputs: Outputs, trim: Trim?) -> (wav.Recording, Bool) {
  contents = io.read(path) catch e { fail Refusal.bad_input("{e}") }
  has_linked_pulses = check_apart(outputs, path, contents)
  recording = open_recording(contents, trim) catch wav.Problem(problem) {
    fail Refusal.bad_input("can't use the recording: {problem.message}")
  }

  (recording, has_linked_pulses)
}

fn open_recording(take contents: List<u8>, trim: Trim? = none) -> wav.Recording {
  if wav.is_silent(contents) {
    fail Refusal.bad_input("the recording is silent, or its channels cancel")
  }

  // The kept samples are a recording of their own.
  if trim is some(percent) { return open_recording(wav.trimmed(contents, percent)) }

  recording = wav.open(contents)
  if recording.signal().size() == 0 { fail Refusal.bad_input("the recording is empty") }
  recording
}

// A linked pulses' file is the last reason that's given for a refusal.
fn refuse_linked_pulses(outputs: Outputs) {
  obstacles.check(outputs)
  fail obstacles.link_refusal(outputs)
}

fn read_alone(path: Path, folder: Path, rate: PulseRate, trim: Trim?) -> wav.Recording {
  outputs = Outputs { folder, kind: :alone }
  (recording, has_linked_pulses) = read_recording(path, outputs, trim)
  if recording.signal().size_at(rate) > pulses.max_pulses {
    fail Refusal.bad_input("the recording is too long for a pulse file")
  }

  if has_linked_pulses { refuse_linked_pulses(outputs) }
  recording
}

// The files that the own previews would replace.
fn find_own_ids(outputs: Outputs, has_linked_pulses: Bool) -> Set<FileId> {
  claim if succeeds and not has_linked_pulses { has_own_ids(result, outputs) }

  var ids = Set<FileId>()
  for name in outputs.own_names() {
    found = file_id(own_target(outputs, name)) catch e {
      if has_linked_pulses { continue }
      fail e
    }

    if found is some(id) { ids.add(id) }
  }

  ids
}

// Also returns whether sounds.h was found to be a link, as `read_recording` does.
//
// Comparing every recording with every preview would take minutes in a large pack. So that's only
// done for a pipe, or a file that may be among `own_ids`, which are then brought up to date.
fn read_part(
  sound: cli.File,
  outputs: Outputs,
  edit own_ids: Set<FileId>?,
  trim: Trim?,
) -> (Part, Bool) {
  name = pack.name_of(sound.text())
  if Call.from_name(sound.text()) is some(call) {
    return (Part { name, recording: :decoded(call.sound()) }, false)
  }

  // If the recording can't be looked at, reading it will say why.
  is_ruled_out = own_ids is some(ids)
    and (file_id(sound.path()) catch _ { none }) is some(id)
    and not ids.has(id)
  (recording, has_linked_pulses) = read_recording(
    sound.path(),
    if is_ruled_out {
      Outputs { folder: outputs.folder, kind: :packed_each([name]) }
    } else {
      outputs
    },
    trim,
  ) catch Refusal(:bad_input(message)) {
    fail Refusal.bad_input("{name}: {message}")
  }

  if not is_ruled_out and not outputs.own_names().is_empty() {
    own_ids = find_own_ids(outputs, has_linked_pulses)
  }

  (Part { name, recording }, has_linked_pulses)
}

// Returns all of the sounds, which fit at the lowest rate, or else refuses the pack.
fn read_parts(sounds: [cli.File], outputs: Outputs, limits: Limits, trim: Trim?) -> List<Part> {
  if sounds.size > pack.max_sounds { fail Refusal.bad_input("too many sounds") }
  lowest_rate = limits.lowest_rate() else fail Refusal.bad_input("no rate divides the clock")
  if pack.first_repeat(sounds.map(sound => pack.name_of(sound.text()))) is some(name) {
    fail Refusal.bad_input("two sounds are named {name}")
  }

  if outputs.own_names().first_where(name => taken_names.has(name)) is some(name) {
    fail Refusal.bad_input("the name {name} is taken")
  }

  var parts = List<Part>(), needed = 0, has_linked_pulses = false
  var own_ids: Set<FileId>? = none
  for done, sound in sounds {
    invariant needed > limits.fit
      or (parts.size == done
        and every at, part in parts { part.name == pack.name_of(sounds[at].text()) })
    invariant has_linked_pulses or are_recordings_apart(outputs)
    invariant has_linked_pulses or if own_ids is some(ids) { has_own_ids(ids, outputs) }

    (part, found_link) = read_part(sound, outputs, edit own_ids, trim)
    if found_link { has_linked_pulses = true }
    needed += part.length().bytes_at(lowest_rate)

    // Once they can't fit, the rest are only checked and counted, since they may be huge.
    if needed <= limits.fit { parts.push(part) }
  }

  if needed > limits.fit {
    fail Refusal.bad_input("the sounds need at least {needed.with_commas()} bytes")
  }

  if has_linked_pulses { refuse_linked_pulses(outputs) }
  parts
}

fn run_pack(sounds: [cli.File], folder: Path, options: Options) {
  claim if succeeds { save_pack returned _ }
  claim before save_pack(outputs, saved) {
    outputs.folder == folder
      and outputs.kind is not :alone
      and saved.sounds.size == sounds.size <= 10_000
      and outputs.own_names().size == if options.each { sounds.size } else { 0 }
  }

  // Each own preview has its sound's name, which is no other sound's, and isn't another preview's.
  claim before save_pack(outputs, saved) {
    every at, name in outputs.own_names() {
      at < saved.sounds.size
        and saved.sounds[at].name == name
        and name != "sounds"
        and name != "preview"
        and not outputs.own_names()[..at].has(name)
    }
  }

  limits = options.limits()
  kind: Kind = if options.each {
    :packed_each(sounds.map(sound => pack.name_of(sound.text())))
  } else {
    :packed
  }

  outputs = Outputs { folder, kind }
  parts = read_parts(sounds, outputs, limits, options.trim)
  built = pack.build(parts, limits, options.volume) else panic("they fit at the lowest rate")
  save_pack(outputs, built)
  io.with_stdout(print => {
    print(report.pack_text(built, limits.fit))
    if outputs.kind is :packed_each(names) { print(report.previews_text(names)) }
  })
}

fn run(options: Options) {
  folder = options.folder()
  (rate, volume) = (options.rate, options.volume)
  results = match options.source {
    :moo => contest.hold_on(Call.moo.sound().signal(), rate, volume)
    :meow => contest.hold_on(Call.meow.sound().signal(), rate, volume)
    :chirp => contest.hold_on(Call.chirp.sound().signal(), rate, volume)
    :file(file) => {
      contest.hold_on(read_alone(file.path(), folder, rate, options.trim).signal(), rate, volume)
    }
    :pack(sounds) => return run_pack(sounds, folder, options)
  }

  save_alone(folder, results.winning_pulses, rate)
  io.with_stdout(print => print(report.text(results, rate)))
}

fn report_error(exit_code: u8, message: Str) -> u8 {
  io.report(exit_code, "buzzer: {system.unquoted_line(message)}")
}

fn main() -> u8 {
  options = cli.read<Options>("buzzer") catch e { return cli.report(e) }
  run(options) catch failure {
    return match failure {
      Refusal(:bad_input(message)) => report_error(2, message)
      Refusal(:blocked(message)) => report_error(3, message)
      io.Error(e) => report_error(3, "{e}")
    }
  }

  0
}
