// Saves that fail, overlap or are cut short.
import server/scenarios { read_file_bytes, run_command, write_file }
import ./main { with_tool }
import ./runs { Run }
import ./takes { hum }

test "a folder that can't be made ends the run with 3" with scenarios {
  with_tool(() => {
    write_file("toy", "a file")
    expect run_command("file hum.wav -o toy").exit_code == 3
  })
}

test "two runs into one folder take turns, and leave matching files" with scenarios {
  (first, second) = each(
    ("file hum.wav", "file hum.wav"),
    ("pack hum.wav", "pack hum.wav"),
    ("pack hum.wav", "file hum.wav"),
    ("pack hum.wav --each", "pack hum.wav --each"),
  )
  with_tool(() => scenarios.check_concurrent("{first} -o toy", "{second} -o toy --volume 20"))
}

test "a save that's cut short never leaves part of a file, or another run's preview"
    with scenarios {
  run = each(Run.all)
  has_earlier_run = run is :packed_each or each(false, true)
  with_tool(() => {
    expect run_command("{run.command} -o spare").exit_code == 0
    if has_earlier_run {
      expect run_command("{run.command} -o toy --volume 20").exit_code == 0
    }

    (earlier, finished) = (run.files_in("toy"), run.files_in("spare"))
    for at, file in finished { expect file is not none and file != earlier[at] }

    // The pulses are whole, and each preview is missing or belongs to them.
    exit_code = simulate(() => run_command("{run.command} -o toy")).exit_code
    left = run.files_in("toy")
    whole = if left[0] == earlier[0] { earlier } else { finished }
    expect left[0] == whole[0]
    for at, file in left { expect file is none or file == whole[at] }
    if exit_code == 0 { expect left == finished }
    expect read_file_bytes("hum.wav") == hum()

    // The next run finishes the job, and its files survive a power loss.
    expect run_command("{run.command} -o toy").exit_code == 0
    scenarios.power_loss()
    expect run.files_in("toy") == finished
  })
}
