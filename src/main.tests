// These tests run the real main on a simulated machine.
import file_details
import server/scenarios { CommandResult, read_file_bytes, run_command, write_file }
import ./hearing { Filter }
import ./mark
import ./modulator
import ./plain
import ./pulses
import ./recording
import ./runs {
  Occupant, Run, best_row, blocked, expect_refused, expect_saved, overwrite, overwrite_message,
  packed, packed_each, played_alone, refused, silent_message,
}
import ./shaping
import ./signals { Stored }
import ./takes { bark, hum, peep, recording_of, with_data_size }
import ./wav
import ./wav_files { decode, format_body, wav_file }

// The machine starts with two good recordings, hum.wav and bark.wav.
pub fn with_tool(scene: fn()) {
  (hum_file, bark_file) = (hum(), bark())
  files = [("hum.wav", hum_file[..]), ("bark.wav", bark_file[..])]
  scenarios.run(main, autostart: false, files: files, scene)
}

test "the winner's pulses and their preview are saved" with scenarios {
  set_max_claim_steps(50_000_000)
  (flags, rate, volume) = each(("", 384_000, 50), (" --rate 200000 --volume 80", 200_000, 80))
  frames = plain.frames(recording.open(hum()).signal().to_sound(), rate, volume)
  results = contest.hold(Stored { frames }, shaping.shapers(), rate)
  train = modulator.run_alone(frames, results.winner().setting.feedback(rate), Filter(rate)).pulses
  with_tool(() => {
    expect run_command("file hum.wav -o toy{flags}")
      == CommandResult { stdout: report.text(results, rate) }
    expect read_file_bytes("toy/pulses.bin") == pulses.encode(train, rate)
    expect read_file_bytes("toy/preview.wav")
      == mark.added_to(wav.encode(plain.preview(train, rate)))
  })
}

test "a recording isn't overwritten" with scenarios {
  name = each("preview.wav", "pulses.bin")
  with_tool(() => {
    write_file(name, hum())
    expect run_command("file {name} -o .") == overwrite()
    expect read_file_bytes(name) == hum()
  })
}

// The simulated /dev/stdin is a device, which has to be filled first. test/run.sh has real pipes.
test "a recording is refused just if it may have come from one of the two files" (at: Size)
    with scenarios {
  (source, output) = (each("/dev/stdin", "hum.wav"), each("toy/preview.wav", "toy/pulses.bin"))
  var altered = hum()
  altered[at % altered.size] ^= 1
  saved = each(hum(), altered, copy hum()[..at % altered.size], hum() + [0])
  with_tool(() => {
    write_file(source, hum())
    write_file(output, saved)
    command = "file {source} -o toy"
    if source == "/dev/stdin" and saved == hum() {
      expect_refused(command, overwrite())
    } else {
      expect_saved(command, played_alone(hum()))
    }
  })
}

test "a linked pulses.bin loses no file" with scenarios {
  target: Path = each("preview.wav", "mine.wav")
  with_tool(() => {
    write_file("toy/{target}", "precious")
    file_details.make_symlink(target, "toy/pulses.bin")
    expect_refused("file hum.wav -o toy", blocked("pulses.bin is a link"))
  })
}

test "whatever is in the folder, a run changes just its own files, or nothing" with scenarios {
  (run, at_pulses, at_preview) = (each(Run.all), each(Occupant.all), each(Occupant.all))
  folder = each("toy", "shortcut")
  command = "{run.command} -o {folder}"
  is_own = run is :packed_each
  preview_name = if is_own { "bark.wav" } else { run.preview_name }
  with_tool(() => {
    write_file("toy/mine.wav", "precious")
    if is_own { write_file("toy/sounds.wav", "precious") }
    file_details.make_symlink("toy", "shortcut")
    at_pulses.put_at("toy/{run.pulses_name}", run)
    at_preview.put_at("toy/{preview_name}", run)
    if is_own and at_preview is :file | :hard_link {
      expect_refused(command, refused("bark.wav isn't a preview"))
    } else if at_pulses is not :nothing | :file | :hard_link {
      expect_refused(command, blocked("{run.pulses_name} is a link"))
    } else if at_preview is :link_to_preview and not is_own {
      // A loop can't be followed, to tell it from the recording.
      message = "\"{folder}/{preview_name}\": the path or the operation is invalid"
      expect_refused(command, blocked(message))
    } else {
      expect_saved(command, run.outcome())
    }
  })
}

test "a bad recording is refused before a linked pulses.bin is" with scenarios {
  occupant = each(Occupant.link_to_file, Occupant.link_to_pulses, Occupant.link_to_nothing)
  with_tool(() => {
    for name in ["toy/mine.wav", "toy/preview.wav", "/dev/stdin"] { write_file(name, hum()) }
    write_file("words", "moo")
    write_file("empty", recording_of([]))
    occupant.put_at("toy/pulses.bin")
    expect_refused("file words -o toy", refused("can't use the recording: it isn't a WAV file"))
    expect_refused("file empty -o toy", refused("the recording is empty"))
    expect_refused("file toy/preview.wav -o toy", overwrite())
    expect_refused("file /dev/stdin -o toy", overwrite())
    if occupant is :link_to_file { expect_refused("file toy/mine.wav -o toy", overwrite()) }
  })
}

test "silence and channels that cancel are refused" with scenarios {
  cancelling = [16_446, -16_446, -16_446, 16_446, 16_446, -16_446, -16_446, 16_446]
  recording = each(recording_of(cancelling, channels: 2), recording_of([0; 8]))
  occupant = each(Occupant.nothing, Occupant.file, Occupant.link_to_nothing)
  with_tool(() => {
    if occupant is not :nothing { io.make_folders("toy") }
    occupant.put_at("toy/pulses.bin")
    write_file("in.wav", recording)
    expect_refused("file in.wav -o toy", refused(silent_message))
  })
}

// A 64-bit float with these bits, and then a zero.
fn click_of(bits: u64) -> List<u8> {
  wav_file(format_body(3, 64), concat([bits.le_bytes(), u64(0).le_bytes()]))
}

test "silence ends just above half of the faintest 32-bit float" with scenarios {
  half = F64(F32.from_bits(1)).bits() - (1 << 52)
  with_tool(() => {
    write_file("in.wav", click_of(half))
    expect_refused("file in.wav -o toy", refused(silent_message))

    write_file("in.wav", click_of(half + 1))
    expect_saved("file in.wav -o toy", played_alone(click_of(F64(1).bits())))
  })
}

test "a silent recording that's damaged or about to be overwritten keeps that message"
    with scenarios {
  silence = recording_of([0; 8])
  with_tool(() => {
    for name in ["toy/preview.wav", "/dev/stdin"] {
      write_file(name, silence)
      expect_refused("file {name} -o toy", overwrite())
    }

    write_file("cut.wav", silence[..silence.size - 2])
    expect_refused("file cut.wav -o toy", refused("can't use the recording: it ends too soon"))
  })
}

test "a recording plays the same after a refusal, as a copy and streamed" with scenarios {
  with_tool(() => {
    for name in ["toy/preview.wav", "copy.wav", "/dev/stdin"] { write_file(name, bark()) }

    expect_refused("file /dev/stdin -o toy", overwrite())
    played = run_command("file toy/preview.wav -o other --volume 30")
    expect best_row(played) == "1       -48.0 dB  order 3, strength 1.4, notch at 8000 Hz"

    write_file("/dev/stdin", with_data_size(bark(), 0x80c2_0000))
    for name in ["copy.wav", "/dev/stdin"] {
      expect run_command("file {name} -o toy --volume 30") == played
      expect Run.alone.files_in("toy") == Run.alone.files_in("other")
    }

    write_file("short.wav", with_data_size(bark(), 0x7f7f_0000))
    expect_refused("file short.wav -o toy", refused("can't use the recording: it ends too soon"))
  })
}

test "channels that cancel but for one step are played" with scenarios {
  start: List<Int> = [16_446, -16_446, -16_446, 16_446, 16_446, -16_446, -16_446]
  with_tool(() => {
    write_file("toy/preview.wav", recording_of(start + [16_446], channels: 2))
    write_file("/dev/stdin", recording_of(start + [16_447], channels: 2))
    expect best_row(run_command("file /dev/stdin -o toy"))
      == "1       -47.3 dB  order 3, strength 1.3, notch at 8000 Hz"
  })
}

test "bad input is refused, and nothing is saved" with scenarios {
  with_tool(() => {
    write_file("words", "moo")
    write_file("empty", recording_of([]))
    expect run_command("file x -o toy") == refused("\"x\": no such file or folder")
    expect run_command("file words -o toy")
      == refused("can't use the recording: it isn't a WAV file")
    expect run_command("file empty -o toy") == refused("the recording is empty")
    for flag in [
      "--rate 99999", "--rate 1000001", "--volume 0", "--volume 101", "--trim 0", "--trim 51",
    ] {
      expect run_command("file hum.wav -o toy {flag}").exit_code == 2
    }

    expect read_file_bytes("toy/pulses.bin") is none
  })
}

test "a folder that can't be made ends the run with 3" with scenarios {
  with_tool(() => {
    write_file("toy", "a file")
    expect run_command("file hum.wav -o toy").exit_code == 3
  })
}

test "a folder's name may end in /." with scenarios {
  exists = each(false, true)
  with_tool(() => {
    if exists { io.make_folders("toy") }
    expect_saved("file hum.wav -o toy/.", played_alone(hum()))
  })
}

test "a folder at pulses.bin costs no preview" with scenarios {
  with_tool(() => {
    write_file("toy/pulses.bin/keep.txt", "mine\n")
    write_file("toy/preview.wav", bark())
    expect_refused("file hum.wav -o toy", blocked("\"toy/pulses.bin\": it's a folder"))
    expect run_command("file toy/preview.wav -o new/. --volume 30").stdout
      .contains("   1       -48.0 dB  order 3, strength 1.4, notch at 8000 Hz\n")
  })
}

test "two runs into one folder take turns, and leave matching files" with scenarios {
  (first, second) = each(
    ("file hum.wav", "file hum.wav"),
    ("pack hum.wav", "pack hum.wav"),
    ("pack hum.wav", "file hum.wav"),
    ("pack hum.wav --each", "pack hum.wav --each"),
  )
  with_tool(() => scenarios.check_concurrent("{first} -o toy", "{second} -o toy --volume 20"))
}

test "a save that's cut short never leaves part of a file, or another run's preview"
    with scenarios {
  run = each(Run.all)
  has_earlier_run = run is :packed_each or each(false, true)
  with_tool(() => {
    expect run_command("{run.command} -o spare").exit_code == 0
    if has_earlier_run {
      expect run_command("{run.command} -o toy --volume 20").exit_code == 0
    }

    (earlier, finished) = (run.files_in("toy"), run.files_in("spare"))
    for at, file in finished { expect file is not none and file != earlier[at] }

    // The pulses are whole, and each preview is missing or belongs to them.
    exit_code = simulate(() => run_command("{run.command} -o toy")).exit_code
    left = run.files_in("toy")
    whole = if left[0] == earlier[0] { earlier } else { finished }
    expect left[0] == whole[0]
    for at, file in left { expect file is none or file == whole[at] }
    if exit_code == 0 { expect left == finished }
    expect read_file_bytes("hum.wav") == hum()

    // The next run finishes the job, and its files survive a power loss.
    expect run_command("{run.command} -o toy").exit_code == 0
    scenarios.power_loss()
    expect run.files_in("toy") == finished
  })
}

test "a recording is trimmed before it's played" with scenarios {
  flags = "--rate 100000 --volume 31"
  with_tool(() => {
    write_file("peep.wav", recording_of(peep))
    write_file("kept.wav", recording_of(peep[..50]))
    trimmed = run_command("file peep.wav -o toy --trim 10 {flags}")
    expect trimmed == run_command("file kept.wav -o spare {flags}")
    expect Run.alone.files_in("toy") == Run.alone.files_in("spare")
    expect best_row(trimmed) == "1       -15.0 dB  order 1, strength 1.0"
    expect trimmed.stdout.ends_with("\n1,248 pulses at 100,000 a second last 0.01 s.\n")
  })
}

fn big_dog() -> List<u8> {
  var levels = List.filled(256, 0)
  for (at, level) in [
    (10, 3967),
    (100, 4096),
    (102, 20_480),
    (104, -16_446),
    (106, 16_384),
    (168, 3967),
  ] {
    levels[at] = level
  }

  recording_of(levels)
}

test "a pack prints each sound, and then the totals" with scenarios {
  with_tool(() => {
    write_file("takes/Big Dog - 2.wav", big_dog())
    flags = "--trim 20 --fit 1000 --clock 12000000 --rate 500000"
    stdout = """
      big_dog_2: 996 bytes, -48.1 dB, order 3, strength 1.3, notch at 8000 Hz
      Rate: 375,000 pulses a second
      Flash: 996 of 1,000 bytes

      """
    expect run_command("pack 'takes/Big Dog - 2.wav' -o toy {flags}") == CommandResult { stdout }
  })
}

test "a recording that's off center is trimmed and played about its center" with scenarios {
  with_tool(() => {
    rest = List.filled(60, 8224)
    swing: List<Int> = [12_336, 8224, 4112, 8224]
    write_file("peep.wav", recording_of(rest + swing + swing + rest))
    write_file(
      "tap.wav",
      recording_of(List.filled(100, 0) + [4150, 4150, 4150] + List.filled(153, 0)),
    )
    stdout = """
      peep: 268 bytes, -14.3 dB, order 2, strength 2.0
      tap: 256 bytes, -10.8 dB, order 2, strength 2.0, notch at 6500 Hz
      Rate: 100,000 pulses a second
      Flash: 524 of 16,777,216 bytes

      """
    expect run_command("pack peep.wav tap.wav -o toy --trim 10 --rate 100000 --volume 55")
      == CommandResult { stdout }
  })
}

test "a steady level is refused as silent" with scenarios {
  with_tool(() => {
    write_file("steady.wav", recording_of([8224; 8]))
    expect_refused("file steady.wav -o toy", refused(silent_message))
  })
}

test "a pack's bad options are refused" with scenarios {
  with_tool(() => {
    for flag in ["--fit 3", "--fit 16777217", "--clock 99999", "--clock 1000000001", "--trim 51"] {
      expect run_command("pack hum.wav -o toy {flag}").exit_code == 2
    }

    expect run_command("pack -o toy").exit_code == 2
    for command in ["moo", "meow", "chirp", "file hum.wav"] {
      for flag in ["--fit 16777216", "--clock 384000"] {
        result = run_command("{command} -o toy {flag}")
        expect result.exit_code == 2 and result.stderr.contains("are only for pack")
      }
    }

    expect not io.exists("toy")
  })
}

test "a pack's refusals come in order, and change nothing" with scenarios {
  occupant = each(Occupant.nothing, Occupant.file, Occupant.link_to_nothing)
  with_tool(() => {
    if occupant is not :nothing { io.make_folders("toy") }
    occupant.put_at("toy/sounds.h")
    write_file("Words.txt", "moo")
    write_file("empty", recording_of([]))
    write_file("zero.wav", recording_of([0; 8]))
    write_file("takes/Moo.wav", bark())
    for (arguments, message) in [
      ("moo moo x --clock 999999937", "no rate divides the clock"),
      ("x moo hum.wav takes/Moo.wav x", "two sounds are named moo"),
      ("moo hum.wav x empty", "x: \"x\": no such file or folder"),
      ("./meow", "meow: \"./meow\": no such file or folder"),
      ("hum.wav Words.txt x", "words: can't use the recording: it isn't a WAV file"),
      ("empty zero.wav", "empty: the recording is empty"),
      ("zero.wav empty", "zero: {silent_message}"),
      ("moo meow chirp", "the sounds need at least 53,504 bytes"),
      ("hum.wav takes/Moo.wav", "the sounds need at least 68 bytes"),
      ("hum.wav --clock 640000", "the sounds need at least 48 bytes"),
    ] {
      expect_refused("pack {arguments} -o toy --fit 4", refused(message))
    }
  })
}

test "more than 10,000 sounds are refused, before the clock is checked" with scenarios {
  (count, message) = each((10_000, "no rate divides the clock"), (10_001, "too many sounds"))
  with_tool(() => {
    expect_refused("pack{" moo".repeat(count)} -o toy --clock 999999937", refused(message))
  })
}

test "no recording in a pack is overwritten, wherever it's listed" with scenarios {
  extension = each("h", "wav")
  output = "toy/sounds.{extension}"
  (source, name) = each((output[..], "sounds"), ("/dev/stdin", "stdin"), ("link.wav", "link"))
  sounds = each("{source} hum.wav", "chirp hum.wav {source}")
  with_tool(() => {
    write_file(output, bark())
    write_file("/dev/stdin", bark())
    file_details.make_symlink(
      if extension == "h" { "toy/sounds.h" } else { "toy/sounds.wav" },
      "link.wav",
    )
    expect_refused("pack {sounds} -o toy --fit 4", overwrite(name))
  })
}

test "a pack may use a copy of its preview, another pipe, or a lone sound's files" with scenarios {
  with_tool(() => {
    for path in ["toy/sounds.wav", "toy/preview.wav"] { write_file(path, hum()) }
    write_file("/dev/stdin", bark())
    file_details.make_symlink("gone", "toy/pulses.bin")
    expect_saved(
      "pack hum.wav toy/preview.wav /dev/stdin -o toy",
      packed("hum.wav toy/preview.wav /dev/stdin"),
    )
  })
}

test "--each adds the preview that each sound gets alone, and one line" with scenarios {
  flags = each("", "--rate 100000 --volume 31 --trim 10")
  with_tool(() => {
    write_file("takes/Peep - 2.wav", recording_of(peep))
    write_file(".wav", bark())
    sounds = [("'takes/Peep - 2.wav'", "peep_2"), ("hum.wav", "hum"), (".wav", "_wav")]
    command = "pack 'takes/Peep - 2.wav' hum.wav .wav -o toy {flags} --each"
    expect_saved(command, packed_each(sounds, flags))
  })
}

test "a pack replaces only its own sounds' previews, and only with --each" with scenarios {
  with_tool(() => {
    expect run_command("file hum.wav -o toy").exit_code == 0
    expect_saved("pack hum.wav bark.wav -o toy --each", packed_each([
      ("hum.wav", "hum"),
      ("bark.wav", "bark"),
    ]))
    expect_saved(
      "pack bark.wav -o toy --volume 20 --each",
      packed_each([("bark.wav", "bark")], "--volume 20"),
    )
    expect_saved(
      "pack hum.wav toy/bark.wav --volume 70 -o toy",
      packed("hum.wav toy/bark.wav --volume 70"),
    )
  })
}

test "--each is only for pack" with scenarios {
  command = each("moo", "meow", "chirp", "file hum.wav")
  with_tool(() => {
    result = run_command("{command} -o toy --each")
    expect result.exit_code == 2 and result.stdout == ""
    expect result.stderr.contains("--each is only for pack") and not io.exists("toy")
  })
}

test "two names are taken with --each, which is said just after a repeat" with scenarios {
  with_tool(() => {
    for path in ["takes/Sounds.wav", "preview.wav"] { write_file(path, bark()) }
    for (arguments, message) in [
      ("preview.wav --clock 999999937", "no rate divides the clock"),
      ("preview.wav moo moo", "two sounds are named moo"),
      ("chirp takes/Sounds.wav", "the name sounds is taken"),
      ("x takes/Sounds.wav preview.wav", "the name sounds is taken"),
      ("x preview.wav takes/Sounds.wav", "the name preview is taken"),
    ] {
      expect_refused("pack {arguments} -o toy --each --fit 4", refused(message))
    }

    expect_saved("pack takes/Sounds.wav preview.wav -o toy", packed("takes/Sounds.wav preview.wav"))
  })
}

test "a recording isn't replaced by its own preview" with scenarios {
  with_tool(() => { expect_refused("pack hum.wav -o . --each", overwrite("hum")) })
}

test "--each doesn't replace a take that isn't in the pack" with scenarios {
  with_tool(() => {
    write_file("takes/moo.wav", bark())
    write_file("moo.wav", hum())
    expect_refused("pack hum.wav moo.wav -o takes --each", refused("moo.wav isn't a preview"))
    expect best_row(run_command("file takes/moo.wav -o other --volume 30"))
      == "1       -48.0 dB  order 3, strength 1.4, notch at 8000 Hz"
  })
}

// Leaves the files of every kind of run in toy.
fn fill_toy() {
  for command in ["file hum.wav", "pack hum.wav bark.wav --each"] {
    expect run_command("{command} -o toy --volume 20").exit_code == 0
  }
}

// Ways to come by a file that's much like a preview, but that the program didn't save.
fn lookalikes(saved: [u8], at: Size, change: u8) -> List<List<u8>> {
  var edited = copy saved
  edited[at % saved.size] ^= max(change, 1)
  [
    edited,
    copy saved[..at % saved.size],
    concat([saved, [change]]),
    concat([hum(), saved]),
    wav.encode(decode(saved)),
  ]
}

test "--each replaces no file but a preview, however alike they are" (at: Size, change: u8)
    with scenarios {
  with_tool(() => {
    fill_toy()
    for take_file in lookalikes(io.read("toy/bark.wav"), at, change) {
      write_file("toy/bark.wav", take_file)
      expect_refused("pack hum.wav bark.wav -o toy --each", refused("bark.wav isn't a preview"))
    }
  })
}

test "--each replaces any preview that the program saved" with scenarios {
  name = each("preview.wav", "sounds.wav", "hum.wav", "bark.wav")
  with_tool(() => {
    fill_toy()
    write_file("toy/bark.wav", io.read("toy/{name}"))
    expect_saved("pack bark.wav -o toy --each", packed_each([("bark.wav", "bark")]))
  })
}

test "--each replaces a preview again at another rate and volume" with scenarios {
  with_tool(() => {
    write_file("takes/dog.wav", recording_of([8224, 12_336, 8224, 4112, 8224, 12_336, 8224, 4112]))
    for (flags, first_line) in [
      (
        "-o toy --rate 100000 --volume 58",
        "dog: 28 bytes, -10.4 dB, order 2, strength 1.2, notch at 6500 Hz\n",
      ),
      (
        "-o toy/. --rate 250000 --volume 29",
        "dog: 64 bytes, -34.7 dB, order 3, strength 1.4, notch at 9500 Hz\n",
      ),
    ] {
      printed = run_command("pack takes/dog.wav --each {flags}").stdout
      expect printed.starts_with(first_line) and printed.ends_with("\nPreviews: dog.wav\n")
    }
  })
}

test "the first sound's file that isn't a preview is the last refusal with 2" with scenarios {
  at_header = each(Occupant.nothing, Occupant.link_to_nothing)
  with_tool(() => {
    for path in ["bark.wav", "dog.wav", "toy/bark.wav", "toy/dog.wav"] { write_file(path, hum()) }
    io.make_folders("toy/hum.wav")
    at_header.put_at("toy/sounds.h")
    for (arguments, message) in [
      ("bark.wav x", "x: \"x\": no such file or folder"),
      ("bark.wav toy/dog.wav", "dog: {overwrite_message}"),
      ("bark.wav --fit 4", "the sounds need at least 40 bytes"),
      ("hum.wav bark.wav dog.wav", "bark.wav isn't a preview"),
      ("hum.wav dog.wav bark.wav", "dog.wav isn't a preview"),
    ] {
      expect_refused("pack {arguments} -o toy --each", refused(message))
    }
  })
}

test "a folder at any of a run's names is named, and nothing changes" with scenarios {
  (command, name) = each(
    ("file hum.wav", "pulses.bin"),
    ("file hum.wav", "preview.wav"),
    ("pack hum.wav", "sounds.h"),
    ("pack hum.wav", "sounds.wav"),
    ("pack hum.wav bark.wav --each", "sounds.h"),
    ("pack hum.wav bark.wav --each", "sounds.wav"),
    ("pack hum.wav bark.wav --each", "hum.wav"),
    ("pack hum.wav bark.wav --each", "bark.wav"),
  )
  (is_empty, has_linked_pulses) = (each(true, false), each(false, true))
  with_tool(() => {
    fill_toy()
    if has_linked_pulses {
      pulses_path: Path = if command.starts_with("pack") {
        "toy/sounds.h"
      } else {
        "toy/pulses.bin"
      }

      io.remove(pulses_path)
      Occupant.link_to_nothing.put_at(pulses_path)
    }

    io.remove("toy/{name}")
    io.make_folders("toy/{name}")
    if not is_empty { write_file("toy/{name}/mine", "precious") }
    expect_refused("{command} -o toy", blocked("\"toy/{name}\": it's a folder"))

    // Refusals with 2 come first.
    expect_refused("file x -o toy", refused("\"x\": no such file or folder"))
    expect_refused(
      "pack hum.wav bark.wav -o toy --each --fit 4",
      refused("the sounds need at least 68 bytes"),
    )
  })
}

test "a folder at a name that the run doesn't use is left alone" with scenarios {
  with_tool(() => {
    for name in ["pulses.bin", "preview.wav", "hum.wav"] { io.make_folders("toy/{name}") }
    expect_saved("pack hum.wav -o toy", packed("hum.wav"))
  })
}

test "a pipe in place of the pulses costs no preview" with scenarios {
  (command, name) = each(("file hum.wav", "pulses.bin"), ("pack hum.wav --each", "sounds.h"))
  with_tool(() => {
    fill_toy()
    io.remove("toy/{name}")
    file_details.make_pipe("toy/{name}", 0o644)
    message = "\"toy/{name}\": it's a pipe, a socket or a device that can't be used here"
    expect_refused("{command} -o toy", blocked(message))
  })
}

test "no recording is replaced by any sound's preview, wherever it's listed" with scenarios {
  (source, name) = each(
    ("toy/dog.wav", "dog"),
    ("link.wav", "link"),
    ("hard.wav", "hard"),
    ("/dev/stdin", "stdin"),
  )
  owner = if name == "dog" { "" } else { "dog.wav" }
  sounds =
    each("{source} {owner} x", "chirp hum.wav {source} x {owner}", "hum.wav {owner} {source}")
  with_tool(() => {
    for path in ["dog.wav", "toy/dog.wav", "/dev/stdin"] { write_file(path, bark()) }
    file_details.make_symlink("toy/dog.wav", "link.wav")
    file_details.make_hard_link("toy/dog.wav", "hard.wav")
    expect_refused("pack {sounds} -o toy --each --fit 4", overwrite(name))
  })
}

test "with --each, a pack may use a copy of a preview, or another file in its folder"
    with scenarios {
  with_tool(() => {
    for path in ["toy/hum.wav", "toy/Big Dog.wav"] { write_file(path, mark.added_to(hum())) }
    expect_saved("pack 'toy/Big Dog.wav' hum.wav -o toy --each", packed_each([
      ("'toy/Big Dog.wav'", "big_dog"),
      ("hum.wav", "hum"),
    ]))
  })
}
