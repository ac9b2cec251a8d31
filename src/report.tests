import ./fixtures { solo }
import ./usage { Usage }

expect size_text(1023.0) == "1023 B"
expect size_text(1536.0 * 1024.0) == "1.5 MiB"

expect sparkline(List.filled(500, 0.0) + List.filled(500, 9.0), 9.0)
  == "▁".repeat(24) + "█".repeat(24)

test "a comparison shows how closely each curve matches" {
  recorded = solo([Usage { cpu_us: 100_000, memory_bytes: 8 * mib }, Usage { write_bytes: mib }])
  played = solo([Usage { cpu_us: 50_000, memory_bytes: 8 * mib }, Usage { write_bytes: mib }])
  expected = """
    processor: 50.00% match
      recorded  █▁  mean 0.50 cores, peak 1.00 cores
      played    ▅▁  mean 0.25 cores, peak 0.50 cores
    memory: 100.00% match
      recorded  █▁  mean 4.0 MiB, peak 8.0 MiB
      played    █▁  mean 4.0 MiB, peak 8.0 MiB
    reads: 100.00% match
      recorded  ▁▁  mean 0 B/s, peak 0 B/s
      played    ▁▁  mean 0 B/s, peak 0 B/s
    writes: 100.00% match
      recorded  ▁█  mean 5.0 MiB/s, peak 10.0 MiB/s
      played    ▁█  mean 5.0 MiB/s, peak 10.0 MiB/s
    mean error: 12.50%
    """
  expect comparison(Curves.of(recorded), "recorded", Curves.of(played), "played") == expected
}
