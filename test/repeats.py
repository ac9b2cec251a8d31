#!/usr/bin/env python3
"""Plays and tunes scripts with repeats for real, and has one with a great many rounds refused."""
from support import MIB, match, process, processes, repeat, save, standin, with_peak_memory

CAPS = ["--memory-cap", "120M", "--disk-cap", "8M"]


def beat(writes):
    return {"memory_bytes": 80 * MIB, "write_bytes": writes}


def rhythm(writes):
    """Has a stage, three rounds and a part of one, and a stage."""
    rounds = repeat(1, 3, (0, beat(writes)), (1, rest))
    return [process(None, 12, (0, rest), rounds, (11, rest))]


rest = {"memory_bytes": 40 * MIB}
ticks = [(tick, beat(4 * MIB) if tick in (1, 4, 7, 10) else rest) for tick in range(12)]
save("recording", [process(None, 12, *ticks)], tick_ms=250)
save("script", rhythm(4 * MIB), tick_ms=250)
report = standin("play", "script", "--against", "recording", *CAPS).stdout
assert report.startswith("played 1 process and 4 stages over 3s"), report
assert match(report, "memory") > 90 and match(report, "writes") > 80, report

# The recording may have repeats too. Only the amounts change.
save("spoiled", rhythm(MIB), tick_ms=250)
report = standin(
    "tune", "spoiled", "--against", "script", "-o", "tuned", "--rounds", "1", *CAPS).stdout
before, rounds, after = processes("tuned")[0]["stages"]
assert [before["start"], rounds["start"], rounds["every"], after["start"]] == [0, 1, 3, 11]
assert [stage["start"] for stage in rounds["stages"]] == [0, 1]
writes = [round(stage["per_tick"]["write_bytes"] / MIB) for stage in rounds["stages"]]
assert writes == [4, 0], report

# Written out, these rounds would take gigabytes.
save("endless", [process(None, 100_000_000, repeat(0, 2, (0, beat(MIB)), (1, rest)))])
for command, complaint in [
    (["play", "endless"], "over the memory cap"),
    (["tune", "endless", "--against", "endless", "-o", "tuned"], "over the memory cap"),
    (["play", "script", "--against", "endless"], "wasn't drafted from"),
]:
    code, errors, peak = with_peak_memory(*command, *CAPS)
    assert code == 1 and complaint in errors and peak <= 16 * MIB, (command, errors, peak)
