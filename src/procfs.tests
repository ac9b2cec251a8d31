fn stat_line(name: [u8], state: Str, threads: Int, ignored_signals: Int = 0) -> List<u8> {
  concat([
    "42 (",
    name,
    ") {state} 7 42 1 0 -1 4194304 100 0 0 0 1 2 30 40 20 0 {threads} 0 4260 3133440 389 0",
    " 0 0 0 0 0 0 0 {ignored_signals} 0\n",
  ])
}

test "a process's name makes no difference to its reading" (name: List<u8>) {
  expected = Reading {
    birth: Birth { pid: 42, time: 4260 },
    parent_pid: 7,
    own_cpu_us: 30_000,
    children_cpu_us: 700_000,
    memory_bytes: 389 * 4096,
  }

  expect parse_stat(42, stat_line(name, "R", 1), 4096) == expected
  expect parse_stat(42, stat_line(concat([name, ") Z 1 (\n"]), "R", 1), 4096) == expected
}

test "a process has exited only when all of its threads have" {
  expect parse_stat(42, stat_line("a", "Z", 1), 4096)?.has_exited == true
  expect parse_stat(42, stat_line("a", "Z", 2), 4096)?.has_exited == false
}

test "only ignoring SIGCHLD is ignoring children" {
  signal = each(1..32)
  reading = parse_stat(42, stat_line("a", "S", 1, 1 << (signal - 1)), 4096)
  expect reading?.ignores_children == (signal == 17)
}

expect parse_stat(42, "42 (a) R 7", 4096) is none

expect parse_stat(
  42,
  ")S 1 1 0 1 0 0 0 0 0 0 972036854775808 0 0 0 0 6 0 0 0 0 0 0 0 0 0 0 0 0 0 0",
  4096,
) is none

expect parse_stat(42, ")S 0 1 1 0 1 0 0 0 0 0 0 0 0 -1 1 0 2 0 0 0 0 0 0 0 0 0 0 0 0 0", 4096)
  is none

expect labeled_number("Rss: 9 kB\nPss_Anon: 5 kB\nPss:   7 kB\n", "Pss:") == 7
expect labeled_number("", "Pss:") is none
expect labeled_number("rchar: -2", "rchar:") is none
