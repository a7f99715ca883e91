// These tests run the real main on a simulated machine.
import server/scenarios { CommandResult, read_file_bytes, run_command, write_file }
import ./hearing { Filter }
import ./modulator
import ./plain
import ./signals { Stored }
import ./sound { Sound }

fn beep() -> List<u8> {
  wav.encode(Sound { rate: 8000, samples: List.filled_by(24, at => (F32(at) / 2.0).sin()) })
}

fn with_tool(scene: fn()) {
  recording = beep()
  scenarios.run(main, autostart: false, files: [("beep.wav", recording[..])], scene)
}

fn refusal(message: Str) -> CommandResult {
  CommandResult { exit_code: 2, stderr: "buzzer: {message}\n" }
}

test "the winner's pulses and their preview are saved" with scenarios {
  set_max_claim_steps(50_000_000)
  (flags, rate, volume) = each(("", 384_000, 50), (" --rate 200000 --volume 80", 200_000, 80))
  frames = plain.frames(wav.decode(beep()), rate, volume)
  results = contest.hold(Stored { frames }, shaping.shapers(), rate)
  train = modulator.run_alone(frames, results.winner().setting.feedback(rate), Filter(rate)).pulses
  with_tool(() => {
    expect run_command("file beep.wav -o toy{flags}")
      == CommandResult { stdout: report.text(results, rate) }
    expect read_file_bytes("toy/pulses.bin") == pulses.encode(train, rate)
    expect read_file_bytes("toy/preview.wav") == wav.encode(plain.preview(train, rate))
  })
}

test "a recording isn't overwritten" with scenarios {
  name = each("preview.wav", "pulses.bin")
  with_tool(() => {
    write_file(name, beep())
    expect run_command("file {name} -o .") == refusal("the results would overwrite the recording")
    expect read_file_bytes(name) == beep()
  })
}

test "bad input is refused, and nothing is saved" with scenarios {
  with_tool(() => {
    write_file("words", "moo")
    write_file("empty", wav.encode(Sound { rate: 8000, samples: [] }))
    expect run_command("file x -o toy") == refusal("\"x\": no such file or folder")
    expect run_command("file words -o toy")
      == refusal("can't use the recording: it isn't a WAV file")
    expect run_command("file empty -o toy") == refusal("the recording is empty")
    for flag in ["--rate 99999", "--rate 1000001", "--volume 0", "--volume 101"] {
      expect run_command("file beep.wav -o toy {flag}").exit_code == 2
    }

    expect read_file_bytes("toy/pulses.bin") is none
  })
}

test "a folder that can't be made ends the run with 3" with scenarios {
  with_tool(() => {
    write_file("toy", "a file")
    expect run_command("file beep.wav -o toy").exit_code == 3
  })
}

test "two runs into one folder leave a matching pair of files" with scenarios {
  with_tool(() => {
    scenarios.check_concurrent("file beep.wav -o toy", "file beep.wav -o toy --volume 20")
  })
}
