// No recording is overwritten, and one that's in no danger is played.
import file_details
import server/scenarios { read_file_bytes, run_command, write_file }
import ./main { with_tool }
import ./mark
import ./runs {
  Occupant, expect_refused, expect_saved, overwrite, packed, packed_each, played_alone, refused,
}
import ./takes { bark, hum, recording_of }

// A sound alone

test "a recording isn't overwritten" with scenarios {
  name = each("preview.wav", "pulses.bin")
  with_tool(() => {
    write_file(name, hum())
    expect run_command("file {name} -o .") == overwrite()
    expect read_file_bytes(name) == hum()
  })
}

// The simulated /dev/stdin is a device, which has to be filled first. test/overwriting.py has
// pipes.
test "a recording is refused just if it may have come from one of the two files" (at: Size)
    with scenarios {
  (source, output) = (each("/dev/stdin", "hum.wav"), each("toy/preview.wav", "toy/pulses.bin"))
  var altered = hum()
  altered[at % altered.size] ^= 1
  saved = each(hum(), altered, copy hum()[..at % altered.size], hum() + [0])
  with_tool(() => {
    write_file(source, hum())
    write_file(output, saved)
    command = "file {source} -o toy"
    if source == "/dev/stdin" and saved == hum() {
      expect_refused(command, overwrite())
    } else {
      expect_saved(command, played_alone(hum()))
    }
  })
}

// Packs

test "no recording in a pack is overwritten, wherever it's listed" with scenarios {
  extension = each("h", "wav")
  output = "toy/sounds.{extension}"
  (source, name) = each((output[..], "sounds"), ("/dev/stdin", "stdin"), ("link.wav", "link"))
  sounds = each("{source} hum.wav", "chirp hum.wav {source}")
  with_tool(() => {
    write_file(output, bark())
    write_file("/dev/stdin", bark())
    file_details.make_symlink(
      if extension == "h" { "toy/sounds.h" } else { "toy/sounds.wav" },
      "link.wav",
    )
    expect_refused("pack {sounds} -o toy --fit 4", overwrite(name))
  })
}

test "a pack may use a copy of its preview, another pipe, or a lone sound's files" with scenarios {
  with_tool(() => {
    for path in ["toy/sounds.wav", "toy/preview.wav"] { write_file(path, hum()) }
    write_file("/dev/stdin", bark())
    file_details.make_symlink("gone", "toy/pulses.bin")
    expect_saved(
      "pack hum.wav toy/preview.wav /dev/stdin -o toy",
      packed("hum.wav toy/preview.wav /dev/stdin"),
    )
  })
}

// Each sound's own preview

test "a recording isn't replaced by its own preview" with scenarios {
  sounds = each("hum.wav", "chirp hum.wav")
  with_tool(() => expect_refused("pack {sounds} -o . --each", overwrite("hum")))
}

test "no recording is replaced by any sound's preview, wherever it's listed" with scenarios {
  (source, name) = each(
    ("toy/dog.wav", "dog"),
    ("link.wav", "link"),
    ("hard.wav", "hard"),
    ("/dev/stdin", "stdin"),
  )
  owner = if name == "dog" { "" } else { "dog.wav" }
  sounds =
    each("{source} {owner} x", "chirp hum.wav {source} x {owner}", "hum.wav {owner} {source}")
  with_tool(() => {
    for path in ["dog.wav", "toy/dog.wav", "/dev/stdin"] { write_file(path, bark()) }
    file_details.make_symlink("toy/dog.wav", "link.wav")
    file_details.make_hard_link("toy/dog.wav", "hard.wav")
    expect_refused("pack {sounds} -o toy --each --fit 4", overwrite(name))
  })
}

test "a pipe is compared with a call's preview, even after another recording" with scenarios {
  with_tool(() => {
    for path in ["toy/chirp.wav", "/dev/stdin"] { write_file(path, bark()) }
    expect_refused("pack bark.wav /dev/stdin chirp -o toy --each", overwrite("stdin"))
  })
}

test "with --each, a pack may use a copy of a preview, or another file in its folder"
    with scenarios {
  with_tool(() => {
    for path in ["toy/hum.wav", "toy/Big Dog.wav"] { write_file(path, mark.added_to(hum())) }
    expect_saved("pack 'toy/Big Dog.wav' hum.wav -o toy --each", packed_each([
      ("'toy/Big Dog.wav'", "big_dog"),
      ("hum.wav", "hum"),
    ]))
  })
}

// A linked pulses' file is refused last

test "a bad recording is refused before a linked pulses.bin is" with scenarios {
  occupant = each(Occupant.link_to_file, Occupant.link_to_pulses, Occupant.link_to_nothing)
  with_tool(() => {
    for name in ["toy/mine.wav", "toy/preview.wav", "/dev/stdin"] { write_file(name, hum()) }
    write_file("words", "moo")
    write_file("empty", recording_of([]))
    occupant.put_at("toy/pulses.bin")
    expect_refused("file words -o toy", refused("can't use the recording: it isn't a WAV file"))
    expect_refused("file empty -o toy", refused("the recording is empty"))
    expect_refused("file toy/preview.wav -o toy", overwrite())
    expect_refused("file /dev/stdin -o toy", overwrite())
    if occupant is :link_to_file { expect_refused("file toy/mine.wav -o toy", overwrite()) }
  })
}
