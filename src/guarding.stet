// Reads a run's recordings, and refuses any that its outputs would overwrite.
import io
import ./obstacles
import ./outputs { Outputs }
import ./recording { Recording }
import ./refusal { Refusal }
import ./trimming { Trim }

// Each recording that has been read was seen to be none of the outputs.
pub spec fn are_recordings_apart(outputs: Outputs) -> Bool {
  every io.read(recording, _) returned contents {
    is_known_apart(outputs.pulses_path(), recording, contents)
      and is_known_apart(outputs.preview_path(), recording, contents)
      and every name in outputs.own_names() {
        if own_target(outputs, name) returns output {
          is_known_apart(output, recording, contents) or is_other_file(output, recording)
        }
      }
  }
}

pub type Guard {
  outputs: Outputs,
  own_ids: Set<FileId>? = none,  // The files that the own previews led to, when last looked at.
  has_linked_pulses: Bool = false,
}

pub spec fn Guard.is_unused(self) -> Bool { @own_ids is none }

// What stays true from one recording to the next.
pub spec fn Guard.is_reliable(self) -> Bool {
  @has_linked_pulses
    or (are_recordings_apart(@outputs) and if @own_ids is some(ids) { has_own_ids(ids, @outputs) })
}

// Lends `read` a guard, to open the run's recordings with.
//
// A linked pulses' file is noticed as they're opened, but it's the last reason that's given for a
// refusal. So `read` has its turn first, and then the folder's other obstacles. Meanwhile an output
// that can't be looked at is passed over, since the link may lead anywhere. The run is therefore
// refused even if the link has gone by then.
pub inline fn with_guard<T, E>(outputs: Outputs, read: fn(edit Guard) -> T fails E) -> T {
  var guard = Guard { outputs }
  sounds = read(edit guard)
  if guard.has_linked_pulses {
    obstacles.check(outputs)
    fail obstacles.link_refusal(outputs)
  }

  sounds
}

fn Guard.pass_over(self, problem: io.Error) {
  if not @has_linked_pulses { fail problem }
}

// Every recording is compared with the pulses' file and the preview. The first is also compared
// with all of the own previews, and so is any that `is_ruled_out` can't answer for. Doing that for
// the rest would take minutes in a large pack, so each is compared with just the one for its own
// `name`, which is the likeliest to have appeared since `own_ids` were found.
pub fn Guard.open(edit self, path: Path, name: Str?, trim: Trim?) -> Recording {
  contents = io.read(path) catch e { fail Refusal.bad_input("{e}") }
  if obstacles.has_linked_pulses(@outputs) { @has_linked_pulses = true }

  @check_apart(@outputs.pulses_path(), path, contents)
  @check_apart(@outputs.preview_path(), path, contents)
  if name is some(own_name) and @is_ruled_out(path) {
    @check_apart(own_target(@outputs, own_name), path, contents)
    return recording.open(contents, trim)
  }

  @check_apart_from_own(path, contents)
  opened = recording.open(contents, trim)
  if @outputs.kind is :packed_each(_) { @own_ids = @find_own_ids() }
  opened
}

// This follows a link that leaves the folder, so it's only for looking at what's there.
fn own_target(outputs: Outputs, name: Str) -> Path { outputs.own_path(name).any_links() }

// Comparing a recording with each output

// They're two files, and unless the recording is an ordinary one, their sizes or bytes differ.
spec fn is_known_apart(output: Path, recording: Path, contents: [u8]) -> Bool {
  io.is_same_file(recording, output) returned false
    and (file_size(recording) returned some(_)
      or (any file_size(path) returned size { path == output and size != contents.size })
      or (any read_output(path) returned saved { path == output and saved != contents }))
}

fn Guard.check_apart(self, output: Path, recording: Path, contents: [u8]) {
  claim if succeeds and not @has_linked_pulses { is_known_apart(output, recording, contents) }

  is_output = holds_recording(output, recording, contents) catch e { return @pass_over(e) }
  if is_output {
    fail Refusal.bad_input("the results would overwrite the recording")
  }
}

fn Guard.check_apart_from_own(self, recording: Path, contents: [u8]) {
  claim if succeeds and not @has_linked_pulses {
    every name in @outputs.own_names() {
      is_known_apart(own_target(@outputs, name), recording, contents)
    }
  }

  for name in @outputs.own_names() {
    @check_apart(own_target(@outputs, name), recording, contents)
  }
}

// A pipe doesn't say which file its bytes came from, so any that has the same ones counts.
fn holds_recording(output: Path, recording: Path, contents: [u8]) -> Bool {
  if io.is_same_file(recording, output) { return true }

  is_piped = file_size(recording) is none
  is_piped and file_size(output) == contents.size and read_output(output) == contents
}

// Returns none for anything but an ordinary file.
fn file_size(path: Path) -> Int? {
  stat = try io.stat(path)
  if stat.kind is :file { stat.size } else { none }
}

// This avoids `io.read`, since `are_recordings_apart` takes whatever that reads for a recording.
fn read_output(output: Path) -> List<u8> { io.open(output).read_all() }

// Ruling out all of the own previews at once

// A device and an inode, which are the same whatever name a file is reached by.
type FileId = (Int, Int)

// The recording is an ordinary file, and the output was seen to be another one, or none.
spec fn is_other_file(output: Path, recording: Path) -> Bool {
  any file_id(path) returned some(id) {
    path == recording and any file_id(other) returned found { other == output and found != id }
  }
}

// An ordinary file can only be an own preview if it has the id of one.
fn Guard.is_ruled_out(self, recording: Path) -> Bool {
  @own_ids is some(ids) and (file_id(recording) catch _ { none }) is some(id) and not ids.has(id)
}

// Each own preview has been looked at, and any file that was there is among these.
spec fn has_own_ids(ids: Set<FileId>, outputs: Outputs) -> Bool {
  every name in outputs.own_names() { has_id_of(ids, own_target(outputs, name)) }
}

spec fn has_id_of(ids: Set<FileId>, output: Path) -> Bool {
  any file_id(path) returned found {
    path == output and if found is some(id) { ids.has(id) }
  }
}

fn Guard.find_own_ids(self) -> Set<FileId> {
  claim if succeeds and not @has_linked_pulses { has_own_ids(result, @outputs) }

  var ids = Set<FileId>()
  for name in @outputs.own_names() {
    found = file_id(own_target(@outputs, name)) catch e {
      @pass_over(e)
      continue
    }

    if found is some(id) { ids.add(id) }
  }

  ids
}

// Returns none for anything but an ordinary file.
fn file_id(path: Path) -> FileId? {
  stat = try io.stat(path)
  if stat.kind is :file { (stat.device, stat.inode) } else { none }
}
