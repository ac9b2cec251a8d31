// What `play` and `tune` refuse. Starting any process would fail these tests.
import server/scenarios { CommandResult, read_file, run_command, write_file }
import ../main { named_start_up, pair, start_up, with_tool }

test "playback has to be given both caps" with scenarios {
  caps = each("", "--memory-cap 1G", "--disk-cap 1G", "--memory-cap lots --disk-cap 1G")
  with_tool(() => { expect run_command("play pair {caps}").exit_code == 2 })
}

test "a script that's over a cap is refused" with scenarios {
  (caps, over) = each(
    ("--memory-cap 125M --disk-cap 1G", "memory"),
    ("--memory-cap 1G --disk-cap 1023K", "disk"),
  )
  stderr =
    "error: the script is over the {over} cap: playback needs --memory-cap 126M --disk-cap 1M\n"
  with_tool(() => {
    expect run_command("play pair {caps}") == CommandResult { exit_code: 1, stderr }
  })
}

test "a file that's too large for the memory cap is refused, and a small one is always read"
    with scenarios {
  with_tool(() => {
    write_file("large", pair + " ".repeat(1 << 20))
    stderr = "error: \"large\" is over the memory cap: `standin show` gives the caps it needs\n"
    for command in ["play large", "tune large --against pair -o tuned"] {
      expect run_command("{command} --memory-cap 16M --disk-cap 1G")
        == CommandResult { exit_code: 1, stderr }
    }

    for command in ["play pair", "tune pair --against large -o tuned"] {
      expect run_command("{command} --memory-cap 0 --disk-cap 1G").stderr
        .contains("needs --memory-cap 126M")
    }
  })
}

test "a file with names needs the same caps" with scenarios {
  command = each("play run", "tune run --against run -o tuned")
  stderr =
    "error: the script is over the memory cap: playback needs --memory-cap 643M --disk-cap 6M\n"
  with_tool(() => {
    for text in [named_start_up(), start_up("", "", "")] {
      write_file("run", text)
      expect run_command("{command} --memory-cap 642M --disk-cap 8M")
        == CommandResult { exit_code: 1, stderr }
    }
  })
}

test "tune refuses another family's recording, and a script that's over a cap" with scenarios {
  with_tool(() => {
    write_file("other", pair.replace(`"parent":0,`, ""))
    tune_against = "tune pair -o tuned --memory-cap 1M --disk-cap 1G --against"
    expect run_command("{tune_against} other").stderr.contains("wasn't drafted from")
    expect run_command("{tune_against} pair").stderr.contains("over the memory cap")
    expect read_file("tuned") is none
  })
}
