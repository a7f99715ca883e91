// Recordings and packs that are refused, and the order of the reasons.
import io
import server/scenarios { read_file_bytes, run_command, write_file }
import ./main { with_tool }
import ./runs {
  Occupant, expect_refused, expect_saved, overwrite, packed, played_alone, refused, silent_message,
}
import ./takes { bark, recording_of }
import ./wav_files { format_body, wav_file }

// Bad and silent recordings

test "bad input is refused, and nothing is saved" with scenarios {
  with_tool(() => {
    write_file("words", "moo")
    write_file("empty", recording_of([]))
    expect run_command("file x -o toy") == refused("\"x\": no such file or folder")
    expect run_command("file words -o toy")
      == refused("can't use the recording: it isn't a WAV file")
    expect run_command("file empty -o toy") == refused("the recording is empty")
    for flag in [
      "--rate 99999", "--rate 1000001", "--volume 0", "--volume 101", "--trim 0", "--trim 51",
    ] {
      expect run_command("file hum.wav -o toy {flag}").exit_code == 2
    }

    expect read_file_bytes("toy/pulses.bin") is none
  })
}

test "trimming hides neither a bad sample nor an empty recording" with scenarios {
  var floats = List.filled(70, F32(0))
  (floats[0], floats[61]) = (F32.infinity(), 0.5)
  stored = floats.flat_map(sample => copy sample.bits().le_bytes()[..])
  with_tool(() => {
    write_file("bad.wav", wav_file(format_body(3, 32, rate: 4096), stored))
    message = "can't use the recording: a sample is too large, or isn't a number"
    expect_refused("file bad.wav -o toy --trim 10", refused(message))

    write_file("none.wav", recording_of([]))
    expect_refused("pack chirp none.wav -o toy --trim 10", refused("none: the recording is empty"))
  })
}

test "silence and channels that cancel are refused" with scenarios {
  cancelling = [16_446, -16_446, -16_446, 16_446, 16_446, -16_446, -16_446, 16_446]
  recording = each(recording_of(cancelling, channels: 2), recording_of([0; 8]))
  occupant = each(Occupant.nothing, Occupant.file, Occupant.link_to_nothing)
  with_tool(() => {
    if occupant is not :nothing { io.make_folders("toy") }
    occupant.put_at("toy/pulses.bin")
    write_file("in.wav", recording)
    expect_refused("file in.wav -o toy", refused(silent_message))
  })
}

test "a steady level is refused as silent" with scenarios {
  with_tool(() => {
    write_file("steady.wav", recording_of([8224; 8]))
    expect_refused("file steady.wav -o toy", refused(silent_message))
  })
}

// A 64-bit float with these bits, and then a zero.
fn click_of(bits: u64) -> List<u8> {
  wav_file(format_body(3, 64), concat([bits.le_bytes(), u64(0).le_bytes()]))
}

test "silence ends just above half of the faintest 32-bit float" with scenarios {
  half = F64(F32.from_bits(1)).bits() - (1 << 52)
  with_tool(() => {
    write_file("in.wav", click_of(half))
    expect_refused("file in.wav -o toy", refused(silent_message))

    write_file("in.wav", click_of(half + 1))
    expect_saved("file in.wav -o toy", played_alone(click_of(F64(1).bits())))
  })
}

test "a silent recording that's damaged or about to be overwritten keeps that message"
    with scenarios {
  silence = recording_of([0; 8])
  with_tool(() => {
    for name in ["toy/preview.wav", "/dev/stdin"] {
      write_file(name, silence)
      expect_refused("file {name} -o toy", overwrite())
    }

    write_file("cut.wav", silence[..silence.size - 2])
    expect_refused("file cut.wav -o toy", refused("can't use the recording: it ends too soon"))
  })
}

// The order of a pack's refusals

test "a pack's refusals come in order, and change nothing" with scenarios {
  occupant = each(Occupant.nothing, Occupant.file, Occupant.link_to_nothing)
  with_tool(() => {
    if occupant is not :nothing { io.make_folders("toy") }
    occupant.put_at("toy/sounds.h")
    write_file("Words.txt", "moo")
    write_file("empty", recording_of([]))
    write_file("zero.wav", recording_of([0; 8]))
    write_file("takes/Moo.wav", bark())
    for (arguments, message) in [
      ("moo moo x --clock 999999937", "no rate divides the clock"),
      ("x moo hum.wav takes/Moo.wav x", "two sounds are named moo"),
      ("moo hum.wav x empty", "x: \"x\": no such file or folder"),
      ("./meow", "meow: \"./meow\": no such file or folder"),
      ("hum.wav Words.txt x", "words: can't use the recording: it isn't a WAV file"),
      ("empty zero.wav", "empty: the recording is empty"),
      ("zero.wav empty", "zero: {silent_message}"),
      ("moo meow chirp", "the sounds need at least 53,504 bytes"),
      ("hum.wav takes/Moo.wav", "the sounds need at least 68 bytes"),
      ("hum.wav --clock 640000", "the sounds need at least 48 bytes"),
    ] {
      expect_refused("pack {arguments} -o toy --fit 4", refused(message))
    }
  })
}

test "more than 10,000 sounds are refused, before the clock is checked" with scenarios {
  (count, message) = each((10_000, "no rate divides the clock"), (10_001, "too many sounds"))
  with_tool(() => {
    expect_refused("pack{" moo".repeat(count)} -o toy --clock 999999937", refused(message))
  })
}

test "two names are taken with --each, which is said just after a repeat" with scenarios {
  with_tool(() => {
    for path in ["takes/Sounds.wav", "preview.wav"] { write_file(path, bark()) }
    for (arguments, message) in [
      ("preview.wav --clock 999999937", "no rate divides the clock"),
      ("preview.wav moo moo", "two sounds are named moo"),
      ("chirp takes/Sounds.wav", "the name sounds is taken"),
      ("x takes/Sounds.wav preview.wav", "the name sounds is taken"),
      ("x preview.wav takes/Sounds.wav", "the name preview is taken"),
    ] {
      expect_refused("pack {arguments} -o toy --each --fit 4", refused(message))
    }

    expect_saved("pack takes/Sounds.wav preview.wav -o toy", packed("takes/Sounds.wav preview.wav"))
  })
}
