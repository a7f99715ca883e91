// What may be found at the names of a run's files, and stops it from saving them.
import io
import system
import ./mark
import ./outputs { Outputs }
import ./refusal { Refusal }

// Refuses the run for its first obstacle: a take, a folder, or a pulses' file that isn't an
// ordinary one. A save would follow a link there to some other file.
pub fn check(outputs: Outputs) {
  for name in outputs.own_names() {
    path = outputs.own_path(name)
    if kind_at(path) == :file and not holds_preview(path) {
      fail Refusal.bad_input("{name}.wav isn't a preview")
    }
  }

  check_no_folder(outputs.pulses_path())
  check_no_folder(outputs.preview_path())
  for name in outputs.own_names() { check_no_folder(outputs.own_path(name)) }

  match kind_at(outputs.pulses_path()) {
    none | some(:file) => {}
    some(:link) => fail link_refusal(outputs)
    else => fail Refusal.blocked("{io.error(outputs.pulses_path(), :not_file)}")
  }
}

pub spec fn is_known_no_take(output: Path) -> Bool {
  holds_preview(output) returned true
    or any kind_at(path) returned kind { path == output and kind != :file }
}

// A recording may be huge, so it's only read whole if it ends as a preview does.
fn holds_preview(path: Path) -> Bool {
  claim if succeeds and result {
    any io.File.read_all returned contents { mark.is_on(contents) }
  }

  file = io.open(path)
  ending = file.read_exact(max(file.size() - mark.size, 0), mark.size) else return false
  mark.may_be(ending) and mark.is_on(file.read_all())
}

pub spec fn is_known_no_folder(output: Path) -> Bool {
  any kind_at(path) returned kind { path == output and kind != :folder }
}

fn check_no_folder(path: Path) {
  if kind_at(path) == :folder { fail Refusal.blocked("{io.error(path, :is_folder)}") }
}

pub fn has_linked_pulses(outputs: Outputs) -> Bool {
  kind = kind_at(outputs.pulses_path()) catch io.Error { reason: :not_folder, .. } { none }
  kind == :link
}

pub fn link_refusal(outputs: Outputs) -> Refusal { :blocked("{outputs.pulses_name()} is a link") }

fn kind_at(path: Path) -> system.FileKind? { io.stat_no_follow(path)?.kind }
