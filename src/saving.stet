// Saves a run's files. No other module may change a file.
import io
import ./mark
import ./obstacles { is_known_no_folder, is_known_no_take }
import ./outputs { Outputs }
import ./pack { Pack }
import ./pack_files
import ./preview
import ./pulses { PulseRate }

// A preview always belongs to the pulses beside it. So runs take turns, and remove the previews
// that they replace first, in case they're cut short.
fn save(outputs: Outputs, pulse_file: [u8], preview_file: [u8], own_files: Map<Text, List<u8>>) {
  require every name in outputs.own_names() { own_files.has(name) }
  claim never uses files except [files.read, io.make_folders, io.lock, io.remove, io.save]
  claim before io.remove(path, _) {
    (path == outputs.preview_path()
        or any name in outputs.own_names() { path == outputs.own_path(name) })
      and io.lock(outputs.lock_path()) returned _
  }

  // A save would follow a link to some other file. So once it's this run's turn, the pulses' file
  // has to be seen not to be one.
  claim before io.remove(_, _) {
    after io.lock returned _ {
      any io.stat_no_follow(path) returned found {
        path == outputs.pulses_path() and found?.kind != :link
      }
    }
  }

  // Nothing is removed until it's clear that nothing at the files' names will stop the save.
  claim before io.remove(_, _) {
    (any obstacles.kind_at(path) returned none | some(:file) { path == outputs.pulses_path() })
      and is_known_no_folder(outputs.preview_path())
      and every name in outputs.own_names() { is_known_no_folder(outputs.own_path(name)) }
  }

  // Nor until each ordinary file at an own preview's name has been seen to be a preview.
  claim before io.remove(_, _) {
    after io.lock returned _ {
      every name in outputs.own_names() { is_known_no_take(outputs.own_path(name)) }
    }
  }

  claim before io.save(_, _, _) {
    io.remove(outputs.preview_path()) returned _
      and every name in outputs.own_names() { io.remove(outputs.own_path(name)) returned _ }
  }

  claim before io.save(path, contents, _) {
    (path == outputs.pulses_path() and contents == pulse_file)
      or (io.save(outputs.pulses_path()) returned _
        and ((path == outputs.preview_path() and contents == preview_file)
          or any name in outputs.own_names() {
            path == outputs.own_path(name) and contents == own_files[name]
          }))
  }

  claim if succeeds {
    io.save(outputs.pulses_path()) returned _
      and io.save(outputs.preview_path()) returned _
      and every name in outputs.own_names() { io.save(outputs.own_path(name)) returned _ }
  }

  io.make_folders(outputs.folder)
  _lock = io.lock(outputs.lock_path())
  obstacles.check(outputs)

  // The last removal syncs the folder, for all of them.
  for name in outputs.own_names() { io.remove(outputs.own_path(name), durable: false) }
  io.remove(outputs.preview_path())

  io.save(outputs.pulses_path(), pulse_file)
  io.save(outputs.preview_path(), preview_file)
  for name in outputs.own_names() { io.save(outputs.own_path(name), own_files[name]) }
}

pub fn save_alone(folder: Path, train: [u32], rate: PulseRate) {
  claim if succeeds { save returned _ }
  claim before save(outputs, pulse_file, preview_file, _) {
    outputs == Outputs { folder, kind: :alone }
      and pulse_file == pulses.encode(train, rate)
      and preview_file == mark.added_to(preview.encode(train, rate))
  }

  preview_file = mark.added_to(preview.encode(train, rate))
  save(Outputs { folder, kind: :alone }, pulses.encode(train, rate), preview_file, Map())
}

pub fn save_pack(outputs: Outputs, built: Pack) {
  claim if succeeds { save returned _ }
  claim before save(saved_to, pulse_file, preview_file, own_files) {
    saved_to == outputs
      and pulse_file == pack_files.c_header(built).bytes
      and preview_file == mark.added_to(pack_files.previews(built))
      and are_previews_of(own_files, built)
  }

  preview_file = mark.added_to(pack_files.previews(built))
  own_files = if outputs.kind is :packed_each(_) { own_previews(built) } else { Map() }
  save(outputs, pack_files.c_header(built), preview_file, own_files)
}

fn own_previews(built: Pack) -> Map<Text, List<u8>> {
  var files = Map<Text, List<u8>>()
  for packed in built.sounds {
    invariant are_previews_of(files, built)

    files[packed.name] = mark.added_to(preview.encode(packed.results.winning_pulses, built.rate))
  }

  files
}

// Each file is the preview of the sound that has its name.
spec fn are_previews_of(files: Map<Text, List<u8>>, built: Pack) -> Bool {
  every name, file in files {
    any packed in built.sounds {
      packed.name == name
        and file == mark.added_to(preview.encode(packed.results.winning_pulses, built.rate))
    }
  }
}
