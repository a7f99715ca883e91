// These tests run the real main on a simulated machine, and check what it prints and saves. The
// tests of guarding, obstacles, options, reading and saving run it too.
import server/scenarios { CommandResult, read_file_bytes, run_command, write_file }
import ./hearing { Filter }
import ./mark
import ./modulator
import ./plain
import ./pulses
import ./recording
import ./runs {
  Run, best_row, expect_refused, expect_saved, overwrite, packed, packed_each, refused,
}
import ./shaping
import ./signals { Stored }
import ./takes { bark, hum, peep, recording_of, with_data_size }
import ./wav
import ./wav_files { format_body, stored_integer, wav_file }

// The machine starts with two good recordings, hum.wav and bark.wav.
pub fn with_tool(scene: fn()) {
  (hum_file, bark_file) = (hum(), bark())
  files = [("hum.wav", hum_file[..]), ("bark.wav", bark_file[..])]
  scenarios.run(main, autostart: false, files: files, scene)
}

// A sound alone

test "the winner's pulses and their preview are saved" with scenarios {
  set_max_claim_steps(50_000_000)
  (flags, rate, volume) = each(("", 384_000, 50), (" --rate 200000 --volume 80", 200_000, 80))
  frames = plain.frames(recording.open(hum()).signal().to_sound(), rate, volume)
  results = contest.hold(Stored { frames }, shaping.shapers(), rate)
  train = modulator.run_alone(frames, results.winner().setting.feedback(rate), Filter(rate)).pulses
  with_tool(() => {
    expect run_command("file hum.wav -o toy{flags}")
      == CommandResult { stdout: report.text(results, rate) }
    expect read_file_bytes("toy/pulses.bin") == pulses.encode(train, rate)
    expect read_file_bytes("toy/preview.wav")
      == mark.added_to(wav.encode(plain.preview(train, rate)))
  })
}

test "a recording plays the same after a refusal, as a copy and streamed" with scenarios {
  with_tool(() => {
    for name in ["toy/preview.wav", "copy.wav", "/dev/stdin"] { write_file(name, bark()) }

    expect_refused("file /dev/stdin -o toy", overwrite())
    played = run_command("file toy/preview.wav -o other --volume 30")
    expect best_row(played) == "1       -48.0 dB  order 3, strength 1.4, notch at 8000 Hz"

    write_file("/dev/stdin", with_data_size(bark(), 0x80c2_0000))
    for name in ["copy.wav", "/dev/stdin"] {
      expect run_command("file {name} -o toy --volume 30") == played
      expect Run.alone.files_in("toy") == Run.alone.files_in("other")
    }

    write_file("short.wav", with_data_size(bark(), 0x7f7f_0000))
    expect_refused("file short.wav -o toy", refused("can't use the recording: it ends too soon"))
  })
}

test "channels that cancel but for one step are played" with scenarios {
  start: List<Int> = [16_446, -16_446, -16_446, 16_446, 16_446, -16_446, -16_446]
  with_tool(() => {
    write_file("toy/preview.wav", recording_of(start + [16_446], channels: 2))
    write_file("/dev/stdin", recording_of(start + [16_447], channels: 2))
    expect best_row(run_command("file /dev/stdin -o toy"))
      == "1       -47.3 dB  order 3, strength 1.3, notch at 8000 Hz"
  })
}

test "a recording is trimmed before it's played" with scenarios {
  flags = "--rate 100000 --volume 31"
  with_tool(() => {
    write_file("peep.wav", recording_of(peep))
    write_file("kept.wav", recording_of(peep[..50]))
    trimmed = run_command("file peep.wav -o toy --trim 10 {flags}")
    expect trimmed == run_command("file kept.wav -o spare {flags}")
    expect Run.alone.files_in("toy") == Run.alone.files_in("spare")
    expect best_row(trimmed) == "1       -15.0 dB  order 1, strength 1.0"
    expect trimmed.stdout.ends_with("\n1,248 pulses at 100,000 a second last 0.01 s.\n")
  })
}

test "a stereo recording of 24 bits that's off center is played" with scenarios {
  steps: List<Int> = [8, 4, 12, 6, 8, 4, 4, 0, 8, 4, 14, 4, 8, 5, 2, 4]
  samples = steps.flat_map(step => stored_integer(step * 0x4_0000, 24))
  with_tool(() => {
    write_file("stereo.wav", wav_file(format_body(1, 24, 2, 4096), samples))
    result = run_command("file stereo.wav -o toy --rate 100000 --volume 55")
    expect best_row(result) == "1       -10.6 dB  order 1, strength 1.0"
    expect result.stdout.ends_with("""
        48       unstable  order 4, strength 1.2, notch at 10500 Hz

      Winner: order 1, strength 1.0
      Its error is 15.1 dB below simple thresholding's.
      224 pulses at 100,000 a second last 0.00 s.

      """)
  })
}

// Packs

fn big_dog() -> List<u8> {
  var levels = List.filled(256, 0)
  for (at, level) in [
    (10, 3967),
    (100, 4096),
    (102, 20_480),
    (104, -16_446),
    (106, 16_384),
    (168, 3967),
  ] {
    levels[at] = level
  }

  recording_of(levels)
}

test "a pack prints each sound, and then the totals" with scenarios {
  with_tool(() => {
    write_file("takes/Big Dog - 2.wav", big_dog())
    flags = "--trim 20 --fit 1000 --clock 12000000 --rate 500000"
    stdout = """
      big_dog_2: 996 bytes, -48.1 dB, order 3, strength 1.3, notch at 8000 Hz
      Rate: 375,000 pulses a second
      Flash: 996 of 1,000 bytes

      """
    expect run_command("pack 'takes/Big Dog - 2.wav' -o toy {flags}") == CommandResult { stdout }
  })
}

test "a recording that's off center is trimmed and played about its center" with scenarios {
  with_tool(() => {
    rest = List.filled(60, 8224)
    swing: List<Int> = [12_336, 8224, 4112, 8224]
    write_file("peep.wav", recording_of(rest + swing + swing + rest))
    write_file(
      "tap.wav",
      recording_of(List.filled(100, 0) + [4150, 4150, 4150] + List.filled(153, 0)),
    )
    stdout = """
      peep: 268 bytes, -14.3 dB, order 2, strength 2.0
      tap: 256 bytes, -10.8 dB, order 2, strength 2.0, notch at 6500 Hz
      Rate: 100,000 pulses a second
      Flash: 524 of 16,777,216 bytes

      """
    expect run_command("pack peep.wav tap.wav -o toy --trim 10 --rate 100000 --volume 55")
      == CommandResult { stdout }
  })
}

// Each sound's own preview

test "--each adds the preview that each sound gets alone, and one line" with scenarios {
  flags = each("", "--rate 100000 --volume 31 --trim 10")
  with_tool(() => {
    write_file("takes/Peep - 2.wav", recording_of(peep))
    write_file(".wav", bark())
    sounds = [("'takes/Peep - 2.wav'", "peep_2"), ("hum.wav", "hum"), (".wav", "_wav")]
    command = "pack 'takes/Peep - 2.wav' hum.wav .wav -o toy {flags} --each"
    expect_saved(command, packed_each(sounds, flags))
  })
}

test "a pack of 8-bit samples and floats fills its flash, and lists its previews" with scenarios {
  bytes: List<u8> = [64, 96, 64, 32, 64, 112, 64, 16]
  floats: List<F32> = [0.5, 2.0, 0.5, 0.125, 0.5, 3.0, 0.75, 0.125, 0.5, 0.5]
  stored = floats.flat_map(sample => copy sample.bits().le_bytes()[..])
  with_tool(() => {
    write_file("moo", wav_file(format_body(1, 8, rate: 4096), bytes))
    write_file("takes/.wav", wav_file(format_body(3, 32, rate: 4096), stored))
    stdout = """
      moo: 32 bytes, -17.2 dB, order 2, strength 2.0, notch at 6500 Hz
      _wav: 40 bytes, -16.3 dB, order 2, strength 1.2, notch at 6500 Hz
      Rate: 125,000 pulses a second
      Flash: 72 of 72 bytes
      Previews: moo.wav, _wav.wav

      """
    expect run_command("pack ./moo takes/.wav -o toy --each --fit 72 --clock 8000000 --volume 24")
      == CommandResult { stdout }
    expect io.list_names("toy") == ["_wav.wav", "moo.wav", "sounds.h", "sounds.wav"]
  })
}

test "a pack replaces only its own sounds' previews, and only with --each" with scenarios {
  with_tool(() => {
    expect run_command("file hum.wav -o toy").exit_code == 0
    expect_saved("pack hum.wav bark.wav -o toy --each", packed_each([
      ("hum.wav", "hum"),
      ("bark.wav", "bark"),
    ]))
    expect_saved(
      "pack bark.wav -o toy --volume 20 --each",
      packed_each([("bark.wav", "bark")], "--volume 20"),
    )
    expect_saved(
      "pack hum.wav toy/bark.wav --volume 70 -o toy",
      packed("hum.wav toy/bark.wav --volume 70"),
    )
  })
}

test "--each replaces a preview again at another rate and volume" with scenarios {
  with_tool(() => {
    write_file("takes/dog.wav", recording_of([8224, 12_336, 8224, 4112, 8224, 12_336, 8224, 4112]))
    for (flags, first_line) in [
      (
        "-o toy --rate 100000 --volume 58",
        "dog: 28 bytes, -10.4 dB, order 2, strength 1.2, notch at 6500 Hz\n",
      ),
      (
        "-o toy/. --rate 250000 --volume 29",
        "dog: 64 bytes, -34.7 dB, order 3, strength 1.4, notch at 9500 Hz\n",
      ),
    ] {
      printed = run_command("pack takes/dog.wav --each {flags}").stdout
      expect printed.starts_with(first_line) and printed.ends_with("\nPreviews: dog.wav\n")
    }
  })
}
