#!/usr/bin/env python3
"""Drafts long recordings, and records and plays a family of hundreds."""
import json
import random
import resource
import time

from support import MIB, process, processes, save, standin, with_peak_memory

noise = random.Random(1)
stages = [
    {"start": tick, "per_tick": {"cpu_us": tick // 3000 % 2 * 80_000 + noise.randrange(4000)}}
    for tick in range(36_000)
]
with open("hour", "w") as file:
    family = [{"start": 0, "end": len(stages), "stages": stages}] * 10
    file.write(json.dumps({"tick_ms": 100, "processes": family}))
assert "10 processes and 120 stages" in standin("draft", "hour", "-o", "script").stdout

# An hour's rhythm has far more changes than stages, and its one higher peak is still kept.
held = [420 if tick // 10 % 10 == 9 else 20 for tick in range(36_000)]
held[20_050:20_052] = [600, 600]
rhythm = [(tick, {"memory_bytes": size * MIB}) for tick, size in enumerate(held)]
save("rhythm", [process(None, len(held), *rhythm)])
for options, stages, error in [(["--no-repeats"], 100, ""), ([], 6, "0.00%")]:
    report = standin("draft", "rhythm", "-o", "script", *options).stdout
    assert f"1 process and {stages} stages" in report and f"mean error: {error}" in report, report
    shown = standin("show", "script").stdout
    assert "600.0 MiB" in shown and "--memory-cap 638M" in shown, shown

# A day's service that runs a job each second.
day = 864_000
jobs = [process(0, start + 5, (start, {})) for start in range(0, day, 10)]
save("day", [process(None, day, (0, {})), *jobs])
began = time.monotonic()
standin("show", "day")
standin("draft", "day", "-o", "script")
standin("play", "day", "--memory-cap", "1M", "--disk-cap", "0", code=1)
assert time.monotonic() - began < 60

# A day with a stage in every tick takes about 100 MB, and refusing it doesn't pass the cap.
busy = {"cpu_us": 50_000, "memory_bytes": 100 * MIB, "read_bytes": 1000, "write_bytes": 1000}
save("busy", [process(None, day, *((tick, busy) for tick in range(day)))])
code, errors, peak = with_peak_memory("play", "busy", "--memory-cap", "30M", "--disk-cap", "1G")
assert code == 1 and peak <= 30 * MIB, (code, peak)
assert "over the memory cap" in errors and "show" in errors, errors

standin("record", "-o", "crowd", "sh", "-c", "for i in $(seq 300); do sleep 3 & done; wait")
assert len(processes("crowd")) >= 301
standin("play", "crowd", "--memory-cap", "2G", "--disk-cap", "100M")

# A larger crowd needs more open files than the usual limit allows, and playback says so.
save("throng", [process(parent, 3, (0, {})) for parent in [None] + [0] * 1100])
refusal = standin(
    "play", "throng", "--memory-cap", "8G", "--disk-cap", "0", code=1,
    preexec_fn=lambda: resource.setrlimit(resource.RLIMIT_NOFILE, (1024, 1024)))
assert "the limit on open files is too low for this script" in refusal.stderr, refusal.stderr
