// What's at the name of one of a run's files is replaced, or else the run changes nothing.
import file_details
import server/scenarios { run_command, write_file }
import ./main { with_tool }
import ./runs {
  Occupant, Run, best_row, blocked, expect_refused, expect_saved, overwrite_message, packed,
  packed_each, refused,
}
import ./takes { bark, hum }
import ./wav
import ./wav_files { decode }

// Leaves the files of every kind of run in toy.
fn fill_toy() {
  for command in ["file hum.wav", "pack hum.wav bark.wav --each"] {
    expect run_command("{command} -o toy --volume 20").exit_code == 0
  }
}

test "whatever is in the folder, a run changes just its own files, or nothing" with scenarios {
  (run, at_pulses, at_preview) = (each(Run.all), each(Occupant.all), each(Occupant.all))
  folder = each("toy", "shortcut")
  command = "{run.command} -o {folder}"
  is_own = run is :packed_each
  preview_name = if is_own { "bark.wav" } else { run.preview_name }
  with_tool(() => {
    write_file("toy/mine.wav", "precious")
    if is_own { write_file("toy/sounds.wav", "precious") }
    file_details.make_symlink("toy", "shortcut")
    at_pulses.put_at("toy/{run.pulses_name}", run)
    at_preview.put_at("toy/{preview_name}", run)
    if is_own and at_preview is :file | :hard_link {
      expect_refused(command, refused("bark.wav isn't a preview"))
    } else if at_pulses is not :nothing | :file | :hard_link {
      expect_refused(command, blocked("{run.pulses_name} is a link"))
    } else if at_preview is :link_to_preview and not is_own {
      // A loop can't be followed, to tell it from the recording.
      message = "\"{folder}/{preview_name}\": the path or the operation is invalid"
      expect_refused(command, blocked(message))
    } else {
      expect_saved(command, run.outcome())
    }
  })
}

// Takes

test "--each doesn't replace a take that isn't in the pack" with scenarios {
  with_tool(() => {
    write_file("takes/moo.wav", bark())
    write_file("moo.wav", hum())
    expect_refused("pack hum.wav moo.wav -o takes --each", refused("moo.wav isn't a preview"))
    expect best_row(run_command("file takes/moo.wav -o other --volume 30"))
      == "1       -48.0 dB  order 3, strength 1.4, notch at 8000 Hz"
  })
}

// Ways to come by a file that's much like a preview, but that the program didn't save.
fn lookalikes(saved: [u8], at: Size, change: u8) -> List<List<u8>> {
  var edited = copy saved
  edited[at % saved.size] ^= max(change, 1)
  [
    edited,
    copy saved[..at % saved.size],
    concat([saved, [change]]),
    concat([hum(), saved]),
    wav.encode(decode(saved)),
  ]
}

test "--each replaces no file but a preview, however alike they are" (at: Size, change: u8)
    with scenarios {
  with_tool(() => {
    fill_toy()
    for take_file in lookalikes(io.read("toy/bark.wav"), at, change) {
      write_file("toy/bark.wav", take_file)
      expect_refused("pack hum.wav bark.wav -o toy --each", refused("bark.wav isn't a preview"))
    }
  })
}

test "--each replaces any preview that the program saved" with scenarios {
  name = each("preview.wav", "sounds.wav", "hum.wav", "bark.wav")
  with_tool(() => {
    fill_toy()
    write_file("toy/bark.wav", io.read("toy/{name}"))
    expect_saved("pack bark.wav -o toy --each", packed_each([("bark.wav", "bark")]))
  })
}

test "the first sound's file that isn't a preview is the last refusal with 2" with scenarios {
  at_header = each(Occupant.nothing, Occupant.link_to_nothing)
  with_tool(() => {
    for path in ["bark.wav", "dog.wav", "toy/bark.wav", "toy/dog.wav"] { write_file(path, hum()) }
    io.make_folders("toy/hum.wav")
    at_header.put_at("toy/sounds.h")
    for (arguments, message) in [
      ("bark.wav x", "x: \"x\": no such file or folder"),
      ("bark.wav toy/dog.wav", "dog: {overwrite_message}"),
      ("bark.wav --fit 4", "the sounds need at least 40 bytes"),
      ("hum.wav bark.wav dog.wav", "bark.wav isn't a preview"),
      ("hum.wav dog.wav bark.wav", "dog.wav isn't a preview"),
    ] {
      expect_refused("pack {arguments} -o toy --each", refused(message))
    }
  })
}

// Folders, links and pipes

test "a folder at pulses.bin costs no preview" with scenarios {
  with_tool(() => {
    write_file("toy/pulses.bin/keep.txt", "mine\n")
    write_file("toy/preview.wav", bark())
    expect_refused("file hum.wav -o toy", blocked("\"toy/pulses.bin\": it's a folder"))
    expect run_command("file toy/preview.wav -o new/. --volume 30").stdout
      .contains("   1       -48.0 dB  order 3, strength 1.4, notch at 8000 Hz\n")
  })
}

test "a take is reported before a folder at sounds.h" with scenarios {
  with_tool(() => {
    write_file("toy/sounds.h/keep.txt", "mine\n")
    write_file("toy/hum.wav", bark())
    expect_refused("pack hum.wav -o toy --each", refused("hum.wav isn't a preview"))
    expect_refused("pack hum.wav -o toy", blocked("\"toy/sounds.h\": it's a folder"))
  })
}

test "a folder at any of a run's names is named, and nothing changes" with scenarios {
  (command, name) = each(
    ("file hum.wav", "pulses.bin"),
    ("file hum.wav", "preview.wav"),
    ("pack hum.wav", "sounds.h"),
    ("pack hum.wav", "sounds.wav"),
    ("pack hum.wav bark.wav --each", "sounds.h"),
    ("pack hum.wav bark.wav --each", "sounds.wav"),
    ("pack hum.wav bark.wav --each", "hum.wav"),
    ("pack hum.wav bark.wav --each", "bark.wav"),
  )
  (is_empty, has_linked_pulses) = (each(true, false), each(false, true))
  with_tool(() => {
    fill_toy()
    if has_linked_pulses {
      pulses_path: Path = if command.starts_with("pack") {
        "toy/sounds.h"
      } else {
        "toy/pulses.bin"
      }

      io.remove(pulses_path)
      Occupant.link_to_nothing.put_at(pulses_path)
    }

    io.remove("toy/{name}")
    io.make_folders("toy/{name}")
    if not is_empty { write_file("toy/{name}/mine", "precious") }
    expect_refused("{command} -o toy", blocked("\"toy/{name}\": it's a folder"))

    // Refusals with 2 come first.
    expect_refused("file x -o toy", refused("\"x\": no such file or folder"))
    expect_refused(
      "pack hum.wav bark.wav -o toy --each --fit 4",
      refused("the sounds need at least 68 bytes"),
    )
  })
}

test "a folder at a name that the run doesn't use is left alone" with scenarios {
  with_tool(() => {
    for name in ["pulses.bin", "preview.wav", "hum.wav"] { io.make_folders("toy/{name}") }
    expect_saved("pack hum.wav -o toy", packed("hum.wav"))
  })
}

test "a linked pulses.bin loses no file" with scenarios {
  target: Path = each("preview.wav", "mine.wav")
  with_tool(() => {
    write_file("toy/{target}", "precious")
    file_details.make_symlink(target, "toy/pulses.bin")
    expect_refused("file hum.wav -o toy", blocked("pulses.bin is a link"))
  })
}

test "a pipe in place of the pulses costs no preview" with scenarios {
  (command, name) = each(("file hum.wav", "pulses.bin"), ("pack hum.wav --each", "sounds.h"))
  with_tool(() => {
    fill_toy()
    io.remove("toy/{name}")
    file_details.make_pipe("toy/{name}", 0o644)
    message = "\"toy/{name}\": it's a pipe, a socket or a device that can't be used here"
    expect_refused("{command} -o toy", blocked(message))
  })
}
