// These tests run the real main on a simulated machine.
import file_details
import server/scenarios { CommandResult, read_file_bytes, run_command, write_file }
import ./hearing { Filter }
import ./mark
import ./modulator
import ./plain
import ./pulses
import ./recording
import ./shaping
import ./signals { Stored }
import ./sound { Sound }
import ./wav
import ./wav_files { decode, format_body, stored_integer, wav_file }

fn beep() -> List<u8> {
  wav.encode(Sound { rate: 8000, samples: List.filled_by(24, at => (F32(at) / 2.0).sin()) })
}

fn with_tool(scene: fn()) {
  recording = beep()
  scenarios.run(main, autostart: false, files: [("beep.wav", recording[..])], scene)
}

fn refusal(message: Str) -> CommandResult {
  CommandResult { exit_code: 2, stderr: "buzzer: {message}\n" }
}

type DiskEntry = file(List<u8>) | link(List<u8>) | other

fn whole_disk() -> Map<Text, DiskEntry> {
  var disk = Map<Text, DiskEntry>()
  for entry in io.walk(".", _ => true) {
    disk[entry.name] = match entry.stat.kind {
      :file => :file(io.read(entry.path))
      :link => :link(file_details.link_target(entry.path))
      else => :other
    }
  }

  disk
}

// Nothing may be created, changed or removed.
fn expect_refused(command: Str, expected: CommandResult) {
  disk = whole_disk()
  expect run_command(command) == expected
  expect whole_disk() == disk
}

// The run has to print and save just what this recording does from an ordinary file into a new
// folder, and change nothing but the two files in toy.
fn expect_saved(command: Str, recording: [u8]) {
  write_file("spare.wav", recording)
  printed = run_command("file spare.wav -o spare").stdout
  var disk = whole_disk()
  disk["toy"] = :other
  disk["toy/pulses.bin"] = :file(io.read("spare/pulses.bin"))
  disk["toy/preview.wav"] = :file(io.read("spare/preview.wav"))
  expect run_command(command) == CommandResult { stdout: printed }
  expect whole_disk() == disk
}

test "the winner's pulses and their preview are saved" with scenarios {
  set_max_claim_steps(50_000_000)
  (flags, rate, volume) = each(("", 384_000, 50), (" --rate 200000 --volume 80", 200_000, 80))
  frames = plain.frames(recording.open(beep()).signal().to_sound(), rate, volume)
  results = contest.hold(Stored { frames }, shaping.shapers(), rate)
  train = modulator.run_alone(frames, results.winner().setting.feedback(rate), Filter(rate)).pulses
  with_tool(() => {
    expect run_command("file beep.wav -o toy{flags}")
      == CommandResult { stdout: report.text(results, rate) }
    expect read_file_bytes("toy/pulses.bin") == pulses.encode(train, rate)
    expect read_file_bytes("toy/preview.wav")
      == mark.added_to(wav.encode(plain.preview(train, rate)))
  })
}

test "a recording isn't overwritten" with scenarios {
  name = each("preview.wav", "pulses.bin")
  with_tool(() => {
    write_file(name, beep())
    expect run_command("file {name} -o .") == refusal("the results would overwrite the recording")
    expect read_file_bytes(name) == beep()
  })
}

// The simulated /dev/stdin is a device, which has to be filled first. test/run.sh has real pipes.
test "a recording is refused just if it may have come from one of the two files" (at: Size)
    with scenarios {
  (source, output) = (each("/dev/stdin", "beep.wav"), each("toy/preview.wav", "toy/pulses.bin"))
  var altered = beep()
  altered[at % altered.size] ^= 1
  saved = each(beep(), altered, copy beep()[..at % altered.size], beep() + [0])
  with_tool(() => {
    write_file(source, beep())
    write_file(output, saved)
    command = "file {source} -o toy"
    if source == "/dev/stdin" and saved == beep() {
      expect_refused(command, refusal("the results would overwrite the recording"))
    } else {
      expect_saved(command, beep())
    }
  })
}

fn link_refusal() -> CommandResult {
  CommandResult { exit_code: 3, stderr: "buzzer: pulses.bin is a link\n" }
}

test "a linked pulses.bin loses no file" with scenarios {
  target: Path = each("preview.wav", "mine.wav")
  with_tool(() => {
    write_file("toy/{target}", "precious")
    file_details.make_symlink(target, "toy/pulses.bin")
    expect_refused("file beep.wav -o toy", link_refusal())
  })
}

// What may be found at an output's name. test/paths.py has links that lead out of the folder.
type Occupant =
  | nothing
  | file
  | hard_link
  | link_to_file
  | link_to_pulses
  | link_to_preview
  | link_to_folder
  | link_to_nothing

fn Occupant.put_at(self, path: Path, kind: Kind = :alone) {
  is_pack = kind is :packed
  match self {
    :nothing => {}
    :file => io.save(path, "earlier")
    :hard_link => file_details.make_hard_link("toy/mine.wav", path)
    :link_to_file => file_details.make_symlink("mine.wav", path)
    :link_to_pulses =>
      file_details.make_symlink(if is_pack { "sounds.h" } else { "pulses.bin" }, path)
    :link_to_preview =>
      file_details.make_symlink(if is_pack { "sounds.wav" } else { "preview.wav" }, path)
    :link_to_folder => file_details.make_symlink(".", path)
    :link_to_nothing => file_details.make_symlink("gone", path)
  }
}

test "whatever is in the folder, a run changes just the two files, or nothing" with scenarios {
  (at_pulses, at_preview) = (each(Occupant.all), each(Occupant.all))
  folder = each("toy", "shortcut")
  command = "file beep.wav -o {folder}"
  with_tool(() => {
    write_file("toy/mine.wav", "precious")
    file_details.make_symlink("toy", "shortcut")
    at_pulses.put_at("toy/pulses.bin")
    at_preview.put_at("toy/preview.wav")
    if at_pulses is not :nothing | :file | :hard_link {
      expect_refused(command, link_refusal())
    } else if at_preview is :link_to_preview {
      // A loop can't be followed, to tell it from the recording.
      stderr = "buzzer: \"{folder}/preview.wav\": the path or the operation is invalid\n"
      expect_refused(command, CommandResult { exit_code: 3, stderr })
    } else {
      expect_saved(command, beep())
    }
  })
}

test "a bad recording is refused before a linked pulses.bin is" with scenarios {
  occupant = each(Occupant.link_to_file, Occupant.link_to_pulses, Occupant.link_to_nothing)
  overwrite = refusal("the results would overwrite the recording")
  with_tool(() => {
    for name in ["toy/mine.wav", "toy/preview.wav", "/dev/stdin"] { write_file(name, beep()) }
    write_file("words", "moo")
    write_file("empty", wav.encode(Sound { rate: 8000, samples: [] }))
    occupant.put_at("toy/pulses.bin")
    expect_refused("file words -o toy", refusal("can't use the recording: it isn't a WAV file"))
    expect_refused("file empty -o toy", refusal("the recording is empty"))
    expect_refused("file toy/preview.wav -o toy", overwrite)
    expect_refused("file /dev/stdin -o toy", overwrite)
    if occupant is :link_to_file { expect_refused("file toy/mine.wav -o toy", overwrite) }
  })
}

fn recording_of(levels: [Int], channels: u16 = 1) -> List<u8> {
  wav_file(format_body(1, 16, channels, 4096), levels.flat_map(level => stored_integer(level, 16)))
}

test "silence and channels that cancel are refused" with scenarios {
  cancelling = [16_446, -16_446, -16_446, 16_446, 16_446, -16_446, -16_446, 16_446]
  recording = each(recording_of(cancelling, channels: 2), recording_of([0; 8]))
  occupant = each(Occupant.nothing, Occupant.file, Occupant.link_to_nothing)
  with_tool(() => {
    if occupant is not :nothing { io.make_folders("toy") }
    occupant.put_at("toy/pulses.bin")
    write_file("in.wav", recording)
    expect_refused("file in.wav -o toy", refusal("the recording is silent, or its channels cancel"))
  })
}

// A 64-bit float with these bits, and then a zero.
fn click_of(bits: u64) -> List<u8> {
  wav_file(format_body(3, 64), concat([bits.le_bytes(), u64(0).le_bytes()]))
}

test "silence ends just above half of the faintest 32-bit float" with scenarios {
  half = F64(F32.from_bits(1)).bits() - (1 << 52)
  with_tool(() => {
    write_file("in.wav", click_of(half))
    expect_refused("file in.wav -o toy", refusal("the recording is silent, or its channels cancel"))

    write_file("in.wav", click_of(half + 1))
    expect_saved("file in.wav -o toy", click_of(F64(1).bits()))
  })
}

test "a silent recording that's damaged or about to be overwritten keeps that message"
    with scenarios {
  silence = recording_of([0; 8])
  with_tool(() => {
    for name in ["toy/preview.wav", "/dev/stdin"] {
      write_file(name, silence)
      expect_refused("file {name} -o toy", refusal("the results would overwrite the recording"))
    }

    write_file("cut.wav", silence[..silence.size - 2])
    expect_refused("file cut.wav -o toy", refusal("can't use the recording: it ends too soon"))
  })
}

// The true size of its samples is 16.
fn tone_with_size(data_size: u32) -> List<u8> {
  var file = recording_of([0, 16_446, 0, -16_446, 0, 16_446, 0, -16_446])
  file.store_le32(file.size - 20, data_size)
  file
}

fn best_row(result: CommandResult) -> Text { result.stdout.lines()[1].trim() }

test "a recording plays the same after a refusal, as a copy and streamed" with scenarios {
  with_tool(() => {
    for name in ["toy/preview.wav", "copy.wav", "/dev/stdin"] {
      write_file(name, tone_with_size(16))
    }

    expect_refused("file /dev/stdin -o toy", refusal("the results would overwrite the recording"))
    played = run_command("file toy/preview.wav -o other --volume 30")
    expect best_row(played) == "1       -48.0 dB  order 3, strength 1.4, notch at 8000 Hz"

    write_file("/dev/stdin", tone_with_size(0x80c2_0000))
    for name in ["copy.wav", "/dev/stdin"] {
      expect run_command("file {name} -o toy --volume 30") == played
      expect saved_files("toy") == saved_files("other")
    }

    write_file("short.wav", tone_with_size(0x7f7f_0000))
    expect_refused("file short.wav -o toy", refusal("can't use the recording: it ends too soon"))
  })
}

test "channels that cancel but for one step are played" with scenarios {
  start: List<Int> = [16_446, -16_446, -16_446, 16_446, 16_446, -16_446, -16_446]
  with_tool(() => {
    write_file("toy/preview.wav", recording_of(start + [16_446], channels: 2))
    write_file("/dev/stdin", recording_of(start + [16_447], channels: 2))
    expect best_row(run_command("file /dev/stdin -o toy"))
      == "1       -47.3 dB  order 3, strength 1.3, notch at 8000 Hz"
  })
}

test "bad input is refused, and nothing is saved" with scenarios {
  with_tool(() => {
    write_file("words", "moo")
    write_file("empty", wav.encode(Sound { rate: 8000, samples: [] }))
    expect run_command("file x -o toy") == refusal("\"x\": no such file or folder")
    expect run_command("file words -o toy")
      == refusal("can't use the recording: it isn't a WAV file")
    expect run_command("file empty -o toy") == refusal("the recording is empty")
    for flag in [
      "--rate 99999", "--rate 1000001", "--volume 0", "--volume 101", "--trim 0", "--trim 51",
    ] {
      expect run_command("file beep.wav -o toy {flag}").exit_code == 2
    }

    expect read_file_bytes("toy/pulses.bin") is none
  })
}

test "a folder that can't be made ends the run with 3" with scenarios {
  with_tool(() => {
    write_file("toy", "a file")
    expect run_command("file beep.wav -o toy").exit_code == 3
  })
}

test "a folder's name may end in /." with scenarios {
  exists = each(false, true)
  with_tool(() => {
    if exists { io.make_folders("toy") }
    expect_saved("file beep.wav -o toy/.", beep())
  })
}

fn folder_refusal(path: Str) -> CommandResult {
  CommandResult { exit_code: 3, stderr: "buzzer: \"{path}\": it's a folder\n" }
}

test "a folder at pulses.bin costs no preview" with scenarios {
  with_tool(() => {
    write_file("toy/pulses.bin/keep.txt", "mine\n")
    write_file("toy/preview.wav", tone_with_size(16))
    expect_refused("file beep.wav -o toy", folder_refusal("toy/pulses.bin"))
    expect run_command("file toy/preview.wav -o new/. --volume 30").stdout
      .contains("   1       -48.0 dB  order 3, strength 1.4, notch at 8000 Hz\n")
  })
}

test "two runs into one folder leave a matching pair of files" with scenarios {
  with_tool(() => {
    scenarios.check_concurrent("file beep.wav -o toy", "file beep.wav -o toy --volume 20")
  })
}

// The contents of pulses.bin and preview.wav.
fn saved_files(folder: Str) -> (List<u8>?, List<u8>?) {
  (read_file_bytes("{folder}/pulses.bin"), read_file_bytes("{folder}/preview.wav"))
}

test "a save that's cut short never leaves part of a file, or another run's preview"
    with scenarios {
  has_earlier_run = each(false, true)
  with_tool(() => {
    expect run_command("file beep.wav -o spare").exit_code == 0
    if has_earlier_run {
      expect run_command("file beep.wav -o toy --volume 20").exit_code == 0
    }

    (earlier, finished) = (saved_files("toy"), saved_files("spare"))
    expect earlier.0 != finished.0 and earlier.1 != finished.1

    exit_code = simulate(() => run_command("file beep.wav -o toy")).exit_code
    left = saved_files("toy")
    expect left == earlier
      or left == (earlier.0, none)
      or left == (finished.0, none)
      or left == finished
    if exit_code == 0 { expect left == finished }
    expect read_file_bytes("beep.wav") == beep()

    // The next run finishes the job, and its files survive a power loss.
    expect run_command("file beep.wav -o toy").exit_code == 0
    scenarios.power_loss()
    expect saved_files("toy") == finished
  })
}

// A short tone, and then silence.
fn peep() -> List<Int> {
  [0, 0, 0, 16_446, 0, -16_446, 0, 16_446, 0, -16_446] + List.filled(118, 0)
}

test "a recording is trimmed before it's played" with scenarios {
  flags = "--rate 100000 --volume 31"
  with_tool(() => {
    write_file("peep.wav", recording_of(peep()))
    write_file("kept.wav", recording_of(peep()[..50]))
    trimmed = run_command("file peep.wav -o toy --trim 10 {flags}")
    expect trimmed == run_command("file kept.wav -o spare {flags}")
    expect saved_files("toy") == saved_files("spare")
    expect best_row(trimmed) == "1       -15.0 dB  order 1, strength 1.0"
    expect trimmed.stdout.ends_with("\n1,248 pulses at 100,000 a second last 0.01 s.\n")
  })
}

// Packs

fn big_dog() -> List<u8> {
  var levels = List.filled(256, 0)
  for (at, level) in [
    (10, 3967),
    (100, 4096),
    (102, 20_480),
    (104, -16_446),
    (106, 16_384),
    (168, 3967),
  ] {
    levels[at] = level
  }

  recording_of(levels)
}

test "a pack prints each sound, and then the totals" with scenarios {
  with_tool(() => {
    write_file("takes/Big Dog - 2.wav", big_dog())
    flags = "--trim 20 --fit 1000 --clock 12000000 --rate 500000"
    stdout = """
      big_dog_2: 996 bytes, -48.1 dB, order 3, strength 1.3, notch at 8000 Hz
      Rate: 375,000 pulses a second
      Flash: 996 of 1,000 bytes

      """
    expect run_command("pack 'takes/Big Dog - 2.wav' -o toy {flags}") == CommandResult { stdout }
  })
}

test "a recording that's off center is trimmed and played about its center" with scenarios {
  with_tool(() => {
    rest = List.filled(60, 8224)
    swing: List<Int> = [12_336, 8224, 4112, 8224]
    write_file("peep.wav", recording_of(rest + swing + swing + rest))
    write_file(
      "tap.wav",
      recording_of(List.filled(100, 0) + [4150, 4150, 4150] + List.filled(153, 0)),
    )
    stdout = """
      peep: 268 bytes, -14.3 dB, order 2, strength 2.0
      tap: 256 bytes, -10.8 dB, order 2, strength 2.0, notch at 6500 Hz
      Rate: 100,000 pulses a second
      Flash: 524 of 16,777,216 bytes

      """
    expect run_command("pack peep.wav tap.wav -o toy --trim 10 --rate 100000 --volume 55")
      == CommandResult { stdout }
  })
}

test "a steady level is refused as silent" with scenarios {
  with_tool(() => {
    write_file("steady.wav", recording_of([8224; 8]))
    expect_refused(
      "file steady.wav -o toy",
      refusal("the recording is silent, or its channels cancel"),
    )
  })
}

test "a pack's bad options are refused" with scenarios {
  with_tool(() => {
    for flag in ["--fit 3", "--fit 16777217", "--clock 99999", "--clock 1000000001", "--trim 51"] {
      expect run_command("pack beep.wav -o toy {flag}").exit_code == 2
    }

    expect run_command("pack -o toy").exit_code == 2
    for command in ["moo", "meow", "chirp", "file beep.wav"] {
      for flag in ["--fit 16777216", "--clock 384000"] {
        result = run_command("{command} -o toy {flag}")
        expect result.exit_code == 2 and result.stderr.contains("are only for pack")
      }
    }

    expect not io.exists("toy")
  })
}

test "a pack's refusals come in order, and change nothing" with scenarios {
  occupant = each(Occupant.nothing, Occupant.file, Occupant.link_to_nothing)
  with_tool(() => {
    if occupant is not :nothing { io.make_folders("toy") }
    occupant.put_at("toy/sounds.h")
    write_file("Words.txt", "moo")
    write_file("empty", recording_of([]))
    write_file("zero.wav", recording_of([0; 8]))
    write_file("takes/Moo.wav", tone_with_size(16))
    for (arguments, message) in [
      ("moo moo x --clock 999999937", "no rate divides the clock"),
      ("x moo beep.wav takes/Moo.wav x", "two sounds are named moo"),
      ("moo beep.wav x empty", "x: \"x\": no such file or folder"),
      ("./meow", "meow: \"./meow\": no such file or folder"),
      ("beep.wav Words.txt x", "words: can't use the recording: it isn't a WAV file"),
      ("empty zero.wav", "empty: the recording is empty"),
      ("zero.wav empty", "zero: the recording is silent, or its channels cancel"),
      ("moo meow chirp", "the sounds need at least 53,504 bytes"),
      ("beep.wav takes/Moo.wav", "the sounds need at least 68 bytes"),
      ("beep.wav --clock 640000", "the sounds need at least 48 bytes"),
    ] {
      expect_refused("pack {arguments} -o toy --fit 4", refusal(message))
    }
  })
}

test "more than 10,000 sounds are refused, before the clock is checked" with scenarios {
  (count, message) = each((10_000, "no rate divides the clock"), (10_001, "too many sounds"))
  with_tool(() => {
    expect_refused("pack{" moo".repeat(count)} -o toy --clock 999999937", refusal(message))
  })
}

// The contents of sounds.h and sounds.wav.
fn packed_files(folder: Str) -> (List<u8>?, List<u8>?) {
  (read_file_bytes("{folder}/sounds.h"), read_file_bytes("{folder}/sounds.wav"))
}

// The run has to print and save just what it does into a new folder, and change nothing but the two
// files in toy.
fn expect_packed(sounds: Str, folder: Str = "toy") {
  printed = run_command("pack {sounds} -o spare").stdout
  var disk = whole_disk()
  disk["toy"] = :other
  disk["toy/sounds.h"] = :file(io.read("spare/sounds.h"))
  disk["toy/sounds.wav"] = :file(io.read("spare/sounds.wav"))
  expect run_command("pack {sounds} -o {folder}") == CommandResult { stdout: printed }
  expect whole_disk() == disk
}

test "no recording in a pack is overwritten, wherever it's listed" with scenarios {
  extension = each("h", "wav")
  output = "toy/sounds.{extension}"
  (source, name) = each((output[..], "sounds"), ("/dev/stdin", "stdin"), ("link.wav", "link"))
  sounds = each("{source} beep.wav", "chirp beep.wav {source}")
  with_tool(() => {
    write_file(output, tone_with_size(16))
    write_file("/dev/stdin", tone_with_size(16))
    file_details.make_symlink(
      if extension == "h" { "toy/sounds.h" } else { "toy/sounds.wav" },
      "link.wav",
    )
    expect_refused(
      "pack {sounds} -o toy --fit 4",
      refusal("{name}: the results would overwrite the recording"),
    )
  })
}

test "a pack may use a copy of its preview, another pipe, or a lone sound's files" with scenarios {
  with_tool(() => {
    for path in ["toy/sounds.wav", "toy/preview.wav"] { write_file(path, beep()) }
    write_file("/dev/stdin", tone_with_size(16))
    file_details.make_symlink("gone", "toy/pulses.bin")
    expect_packed("beep.wav toy/preview.wav /dev/stdin")
  })
}

test "whatever is in the folder, a pack changes just its two files, or nothing" with scenarios {
  (at_header, at_preview) = (each(Occupant.all), each(Occupant.all))
  folder = each("toy", "shortcut")
  command = "pack beep.wav -o {folder}"
  with_tool(() => {
    write_file("toy/mine.wav", "precious")
    file_details.make_symlink("toy", "shortcut")
    at_header.put_at("toy/sounds.h", :packed)
    at_preview.put_at("toy/sounds.wav", :packed)
    if at_header is not :nothing | :file | :hard_link {
      stderr = "buzzer: sounds.h is a link\n"
      expect_refused(command, CommandResult { exit_code: 3, stderr })
    } else if at_preview is :link_to_preview {
      stderr = "buzzer: \"{folder}/sounds.wav\": the path or the operation is invalid\n"
      expect_refused(command, CommandResult { exit_code: 3, stderr })
    } else {
      expect_packed("beep.wav", folder)
    }
  })
}

test "a pack takes turns with another, or with a lone sound" with scenarios {
  other = each("pack", "file")
  with_tool(() => {
    scenarios.check_concurrent("pack beep.wav -o toy", "{other} beep.wav -o toy --volume 20")
  })
}

test "a pack that's cut short never leaves part of a file, or another pack's preview"
    with scenarios {
  has_earlier_run = each(false, true)
  with_tool(() => {
    expect run_command("pack beep.wav -o spare").exit_code == 0
    if has_earlier_run {
      expect run_command("pack beep.wav -o toy --volume 20").exit_code == 0
    }

    (earlier, finished) = (packed_files("toy"), packed_files("spare"))
    expect earlier.0 != finished.0 and earlier.1 != finished.1

    exit_code = simulate(() => run_command("pack beep.wav -o toy")).exit_code
    left = packed_files("toy")
    expect left == earlier
      or left == (earlier.0, none)
      or left == (finished.0, none)
      or left == finished
    if exit_code == 0 { expect left == finished }
    expect read_file_bytes("beep.wav") == beep()

    expect run_command("pack beep.wav -o toy").exit_code == 0
    scenarios.power_loss()
    expect packed_files("toy") == finished
  })
}

// Each sound's own preview

// The run has to print and save just what it does without --each into a new folder, with one more
// line, and the preview that each recording gets alone. `sounds` has their paths and names.
fn expect_each_saved(sounds: [(Str, Str)], flags: Str = "", folder: Str = "toy") {
  command = "pack {sounds.map(((path, _)) => path).join(" ")} {flags}"
  printed = run_command("{command} -o spare").stdout
  var saved = Map<Text, DiskEntry>()
  for file in ["sounds.h", "sounds.wav"] { saved[file] = :file(io.read("spare/{file}")) }
  for (path, name) in sounds {
    expect run_command("file {path} {flags} -o spare").exit_code == 0
    saved["{name}.wav"] = :file(io.read("spare/preview.wav"))
  }

  var disk = whole_disk()
  disk["toy"] = :other
  for file, entry in saved { disk["toy/{file}"] = entry }
  stdout = "{printed}Previews: {saved.keys()[2..].join(", ")}\n"
  expect run_command("{command} -o {folder} --each") == CommandResult { stdout }
  expect whole_disk() == disk
}

test "--each adds the preview that each sound gets alone, and one line" with scenarios {
  flags = each("", "--rate 100000 --volume 31 --trim 10")
  with_tool(() => {
    write_file("takes/Peep - 2.wav", recording_of(peep()))
    write_file(".wav", tone_with_size(16))
    expect_each_saved(
      [("'takes/Peep - 2.wav'", "peep_2"), ("beep.wav", "beep"), (".wav", "_wav")],
      flags,
    )
  })
}

test "a pack replaces only its own sounds' previews, and only with --each" with scenarios {
  with_tool(() => {
    write_file("tone.wav", tone_with_size(16))
    expect run_command("file beep.wav -o toy").exit_code == 0
    expect_each_saved([("beep.wav", "beep"), ("tone.wav", "tone")])
    expect_each_saved([("tone.wav", "tone")], "--volume 20")
    expect_packed("beep.wav toy/tone.wav --volume 70")
  })
}

test "--each is only for pack" with scenarios {
  command = each("moo", "meow", "chirp", "file beep.wav")
  with_tool(() => {
    result = run_command("{command} -o toy --each")
    expect result.exit_code == 2 and result.stdout == ""
    expect result.stderr.contains("--each is only for pack") and not io.exists("toy")
  })
}

test "two names are taken with --each, which is said just after a repeat" with scenarios {
  with_tool(() => {
    for path in ["takes/Sounds.wav", "preview.wav"] { write_file(path, tone_with_size(16)) }
    for (arguments, message) in [
      ("preview.wav --clock 999999937", "no rate divides the clock"),
      ("preview.wav moo moo", "two sounds are named moo"),
      ("chirp takes/Sounds.wav", "the name sounds is taken"),
      ("x takes/Sounds.wav preview.wav", "the name sounds is taken"),
      ("x preview.wav takes/Sounds.wav", "the name preview is taken"),
    ] {
      expect_refused("pack {arguments} -o toy --each --fit 4", refusal(message))
    }

    expect_packed("takes/Sounds.wav preview.wav")
  })
}

test "a recording isn't replaced by its own preview" with scenarios {
  with_tool(() => {
    expect_refused(
      "pack beep.wav -o . --each",
      refusal("beep: the results would overwrite the recording"),
    )
  })
}

test "--each doesn't replace a take that isn't in the pack" with scenarios {
  with_tool(() => {
    write_file("takes/moo.wav", tone_with_size(16))
    write_file("moo.wav", beep())
    expect_refused("pack beep.wav moo.wav -o takes --each", refusal("moo.wav isn't a preview"))
    expect best_row(run_command("file takes/moo.wav -o other --volume 30"))
      == "1       -48.0 dB  order 3, strength 1.4, notch at 8000 Hz"
  })
}

// Leaves the files of every kind of run in toy.
fn fill_toy() {
  write_file("tone.wav", tone_with_size(16))
  for command in ["file beep.wav", "pack beep.wav tone.wav --each"] {
    expect run_command("{command} -o toy --volume 20").exit_code == 0
  }
}

// Ways to come by a file that's much like a preview, but that the program didn't save.
fn lookalikes(saved: [u8], at: Size, change: u8) -> List<List<u8>> {
  var edited = copy saved
  edited[at % saved.size] ^= max(change, 1)
  [
    edited,
    copy saved[..at % saved.size],
    concat([saved, [change]]),
    concat([beep(), saved]),
    wav.encode(decode(saved)),
  ]
}

test "--each replaces no file but a preview, however alike they are" (at: Size, change: u8)
    with scenarios {
  with_tool(() => {
    fill_toy()
    for take_file in lookalikes(io.read("toy/tone.wav"), at, change) {
      write_file("toy/tone.wav", take_file)
      expect_refused("pack beep.wav tone.wav -o toy --each", refusal("tone.wav isn't a preview"))
    }
  })
}

test "--each replaces any preview that the program saved" with scenarios {
  name = each("preview.wav", "sounds.wav", "beep.wav", "tone.wav")
  with_tool(() => {
    fill_toy()
    write_file("toy/tone.wav", io.read("toy/{name}"))
    expect_each_saved([("tone.wav", "tone")])
  })
}

test "--each replaces a preview again at another rate and volume" with scenarios {
  with_tool(() => {
    write_file("takes/dog.wav", recording_of([8224, 12_336, 8224, 4112, 8224, 12_336, 8224, 4112]))
    for (flags, first_line) in [
      (
        "-o toy --rate 100000 --volume 58",
        "dog: 28 bytes, -10.4 dB, order 2, strength 1.2, notch at 6500 Hz\n",
      ),
      (
        "-o toy/. --rate 250000 --volume 29",
        "dog: 64 bytes, -34.7 dB, order 3, strength 1.4, notch at 9500 Hz\n",
      ),
    ] {
      printed = run_command("pack takes/dog.wav --each {flags}").stdout
      expect printed.starts_with(first_line) and printed.ends_with("\nPreviews: dog.wav\n")
    }
  })
}

test "the first sound's file that isn't a preview is the last refusal with 2" with scenarios {
  at_header = each(Occupant.nothing, Occupant.link_to_nothing)
  with_tool(() => {
    for path in ["tone.wav", "dog.wav", "toy/tone.wav", "toy/dog.wav"] { write_file(path, beep()) }
    io.make_folders("toy/beep.wav")
    at_header.put_at("toy/sounds.h")
    for (arguments, message) in [
      ("tone.wav x", "x: \"x\": no such file or folder"),
      ("tone.wav toy/dog.wav", "dog: the results would overwrite the recording"),
      ("tone.wav --fit 4", "the sounds need at least 40 bytes"),
      ("beep.wav tone.wav dog.wav", "tone.wav isn't a preview"),
      ("beep.wav dog.wav tone.wav", "dog.wav isn't a preview"),
    ] {
      expect_refused("pack {arguments} -o toy --each", refusal(message))
    }
  })
}

test "a folder at any of a run's names is named, and nothing changes" with scenarios {
  (command, name) = each(
    ("file beep.wav", "pulses.bin"),
    ("file beep.wav", "preview.wav"),
    ("pack beep.wav", "sounds.h"),
    ("pack beep.wav", "sounds.wav"),
    ("pack beep.wav tone.wav --each", "sounds.h"),
    ("pack beep.wav tone.wav --each", "sounds.wav"),
    ("pack beep.wav tone.wav --each", "beep.wav"),
    ("pack beep.wav tone.wav --each", "tone.wav"),
  )
  (is_empty, has_linked_pulses) = (each(true, false), each(false, true))
  with_tool(() => {
    fill_toy()
    if has_linked_pulses {
      pulses_path: Path = if command.starts_with("pack") {
        "toy/sounds.h"
      } else {
        "toy/pulses.bin"
      }

      io.remove(pulses_path)
      Occupant.link_to_nothing.put_at(pulses_path)
    }

    io.remove("toy/{name}")
    io.make_folders("toy/{name}")
    if not is_empty { write_file("toy/{name}/mine", "precious") }
    expect_refused("{command} -o toy", folder_refusal("toy/{name}"))

    // Refusals with 2 come first.
    expect_refused("file x -o toy", refusal("\"x\": no such file or folder"))
    expect_refused(
      "pack beep.wav tone.wav -o toy --each --fit 4",
      refusal("the sounds need at least 68 bytes"),
    )
  })
}

test "a folder at a name that the run doesn't use is left alone" with scenarios {
  with_tool(() => {
    for name in ["pulses.bin", "preview.wav", "beep.wav"] { io.make_folders("toy/{name}") }
    expect_packed("beep.wav")
  })
}

test "a pipe in place of the pulses costs no preview" with scenarios {
  (command, name) = each(("file beep.wav", "pulses.bin"), ("pack beep.wav --each", "sounds.h"))
  with_tool(() => {
    fill_toy()
    io.remove("toy/{name}")
    file_details.make_pipe("toy/{name}", 0o644)
    stderr = "buzzer: \"toy/{name}\": it's a pipe, a socket or a device that can't be used here\n"
    expect_refused("{command} -o toy", CommandResult { exit_code: 3, stderr })
  })
}

test "no recording is replaced by any sound's preview, wherever it's listed" with scenarios {
  (source, name) = each(
    ("toy/dog.wav", "dog"),
    ("link.wav", "link"),
    ("hard.wav", "hard"),
    ("/dev/stdin", "stdin"),
  )
  owner = if name == "dog" { "" } else { "dog.wav" }
  sounds =
    each("{source} {owner} x", "chirp beep.wav {source} x {owner}", "beep.wav {owner} {source}")
  with_tool(() => {
    for path in ["dog.wav", "toy/dog.wav", "/dev/stdin"] { write_file(path, tone_with_size(16)) }
    file_details.make_symlink("toy/dog.wav", "link.wav")
    file_details.make_hard_link("toy/dog.wav", "hard.wav")
    expect_refused(
      "pack {sounds} -o toy --each --fit 4",
      refusal("{name}: the results would overwrite the recording"),
    )
  })
}

test "with --each, a pack may use a copy of a preview, or another file in its folder"
    with scenarios {
  with_tool(() => {
    for path in ["toy/beep.wav", "toy/Big Dog.wav"] { write_file(path, mark.added_to(beep())) }
    expect_each_saved([("'toy/Big Dog.wav'", "big_dog"), ("beep.wav", "beep")])
  })
}

test "whatever is at a preview's name, --each changes just the pack's files, or nothing"
    with scenarios {
  (at_header, at_own) = (each(Occupant.file, Occupant.link_to_file), each(Occupant.all))
  folder = each("toy", "shortcut")
  with_tool(() => {
    for path in ["toy/mine.wav", "toy/sounds.wav"] { write_file(path, "precious") }
    write_file("tone.wav", tone_with_size(16))
    file_details.make_symlink("toy", "shortcut")
    at_header.put_at("toy/sounds.h", :packed)
    at_own.put_at("toy/tone.wav", :packed)
    if at_own is :file | :hard_link {
      expect_refused(
        "pack beep.wav tone.wav -o {folder} --each",
        refusal("tone.wav isn't a preview"),
      )
    } else if at_header is :file {
      expect_each_saved([("beep.wav", "beep"), ("tone.wav", "tone")], folder: folder)
    } else {
      expect_refused("pack beep.wav tone.wav -o {folder} --each", CommandResult {
        exit_code: 3,
        stderr: "buzzer: sounds.h is a link\n",
      })
    }
  })
}

test "packs with --each take turns" with scenarios {
  with_tool(() => {
    command = "pack beep.wav -o toy --each"
    scenarios.check_concurrent(command, "{command} --volume 20")
  })
}

// The contents of sounds.h, and then of the previews.
fn each_files(folder: Str) -> List<List<u8>?> {
  ["sounds.h", "sounds.wav", "beep.wav", "tone.wav"].map(name => read_file_bytes("{folder}/{name}"))
}

test "with --each, a pack that's cut short never mixes its files with another's" with scenarios {
  command = "pack beep.wav tone.wav --each"
  with_tool(() => {
    write_file("tone.wav", tone_with_size(16))
    expect run_command("{command} -o spare").exit_code == 0
    expect run_command("{command} -o toy --volume 20").exit_code == 0
    (earlier, finished) = (each_files("toy"), each_files("spare"))
    for at, file in finished { expect file is not none and file != earlier[at] }

    exit_code = simulate(() => run_command("{command} -o toy")).exit_code
    left = each_files("toy")
    whole = if left[0] == earlier[0] { earlier } else { finished }
    expect left[0] == whole[0]
    for at, file in left { expect file is none or file == whole[at] }
    if exit_code == 0 { expect left == finished }

    expect run_command("{command} -o toy").exit_code == 0
    scenarios.power_loss()
    expect each_files("toy") == finished
  })
}
