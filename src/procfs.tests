fn stat_line(name: [u8], state: Str, threads: Int, ignored_signals: Int = 0) -> List<u8> {
  concat([
    "42 (",
    name,
    ") {state} 7 42 1 0 -1 4194304 100 0 0 0 1 2 30 40 20 0 {threads} 0 4260 3133440 389 0",
    " 0 0 0 0 0 0 0 {ignored_signals} 0\n",
  ])
}

test "a process's name makes no difference to the rest of its stat" (name: List<u8>) {
  expected = Stat {
    birth: Birth { pid: 42, time: 4260 },
    name: none,
    parent_pid: 7,
    has_exited: false,
    is_first_thread_exiting: false,
    has_run_program: true,
    ignores_children: false,
    own_cpu_us: 30_000,
    children_cpu_us: 700_000,
    resident_bytes: 389 * 4096,
  }

  for raw in [name, concat([name, ") Z 1 (\n"])] {
    expect parse_stat(42, stat_line(raw, "R", 1), 4096)
      == Stat { ..expected, name: printable_name(raw) }
  }
}

fn name_read(raw: [u8]) -> Name? {
  stat = parse_stat(42, stat_line(raw, "R", 1), 4096) else panic("the line is whole")
  stat.name
}

expect name_read("gzip") == "gzip"
expect name_read("(a) Z 1 ( ") == "(a) Z 1 ( "
expect name_read("café\n") == "caf???"
expect name_read("fifteen-letters") == "fifteen-letters"
expect name_read("sixteen-letters!") == "sixteen-letters"
expect name_read("") is none

test "a byte of a name is kept only if it's printable ASCII" {
  byte = u8(each(0..256))
  expect name_read([byte]) == if 32 <= byte <= 126 { "{Char(byte)}" } else { "?" }
}

test "a process has exited only when all of its threads have" {
  expect parse_stat(42, stat_line("a", "Z", 1), 4096)?.has_exited == true
  expect parse_stat(42, stat_line("a", "Z", 2), 4096)?.has_exited == false
}

test "only ignoring SIGCHLD is ignoring children" {
  signal = each(1..32)
  stat = parse_stat(42, stat_line("a", "S", 1, 1 << (signal - 1)), 4096)
  expect stat?.ignores_children == (signal == 17)
}

expect parse_stat(42, "42 (a) R 7", 4096) is none

expect parse_stat(
  42,
  "42 (a)S 1 1 0 1 0 0 0 0 0 0 972036854775808 0 0 0 0 6 0 0 0 0 0 0 0 0 0 0 0 0 0 0",
  4096,
) is none

expect parse_stat(42, "42 (a)S 0 1 1 0 1 0 0 0 0 0 0 0 0 -1 1 0 2 0 0 0 0 0 0 0 0 0 0 0 0 0", 4096)
  is none

expect labeled_number("Rss: 9 kB\nPss_Anon: 5 kB\nPss:   7 kB\n", "Pss:") == 7
expect labeled_number("", "Pss:") is none
expect labeled_number("rchar: -2", "rchar:") is none
