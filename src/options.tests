// Options that are refused, and ways to spell the folder.
import io
import server/scenarios { run_command }
import ./main { with_tool }
import ./runs { expect_saved, played_alone }
import ./takes { hum }

test "a pack's bad options are refused" with scenarios {
  with_tool(() => {
    for flag in ["--fit 3", "--fit 16777217", "--clock 99999", "--clock 1000000001", "--trim 51"] {
      expect run_command("pack hum.wav -o toy {flag}").exit_code == 2
    }

    expect run_command("pack -o toy").exit_code == 2
    for command in ["moo", "meow", "chirp", "file hum.wav"] {
      for flag in ["--fit 16777216", "--clock 384000"] {
        result = run_command("{command} -o toy {flag}")
        expect result.exit_code == 2 and result.stderr.contains("are only for pack")
      }
    }

    expect not io.exists("toy")
  })
}

test "--each is only for pack" with scenarios {
  command = each("moo", "meow", "chirp", "file hum.wav")
  with_tool(() => {
    result = run_command("{command} -o toy --each")
    expect result.exit_code == 2 and result.stdout == ""
    expect result.stderr.contains("--each is only for pack") and not io.exists("toy")
  })
}

test "a folder's name may end in /." with scenarios {
  exists = each(false, true)
  with_tool(() => {
    if exists { io.make_folders("toy") }
    expect_saved("file hum.wav -o toy/.", played_alone(hum()))
  })
}
