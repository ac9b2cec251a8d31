#!/usr/bin/env python3
"""Plays on one core. Other tests may be using it too, which can only make it slower."""
import os
import re

from support import MIB, match, process, save, seconds_worked, standin

os.sched_setaffinity(0, [max(os.sched_getaffinity(0))])


def play(family, tick_ms=100):
    """Returns the seconds that playback reports, each curve's match, and its processor seconds."""
    save("script", family, tick_ms)
    before = seconds_worked()
    report = standin("play", "script", "--memory-cap", "1G", "--disk-cap", "1G").stdout
    minutes, seconds = re.search(r"which took (?:(\d+)m ?)?([\d.]+)s", report).groups(0)
    matches = {name: match(report, name) for name in ("processor", "memory", "reads", "writes")}
    return int(minutes) * 60 + float(seconds), matches, seconds_worked() - before


def load(cpu_us):
    return {"cpu_us": cpu_us, "memory_bytes": 40 * MIB, "read_bytes": MIB, "write_bytes": MIB}


# One second of three cores' work, whether in three processes or in one.
for family in (
    [process(parent, 10, (0, load(100_000))) for parent in (None, 0, 0)],
    [process(None, 10, (0, load(300_000)))],
):
    seconds, matches, worked = play(family)
    assert 2.95 <= worked < 3.6, worked  # No work is skipped to keep up.
    assert seconds >= 2.95, seconds

    # Each rate falls as the time grows. Slow ticks may differ, and that can only raise the mean.
    for name in ("processor", "reads", "writes"):
        assert 90 / seconds <= matches[name] <= 36, (seconds, matches)
    assert matches["memory"] > 90, matches

# The same core is enough for a light script.
seconds, matches, _ = play([process(None, 3, (0, load(60_000)))], tick_ms=1500)
assert seconds == 4.5 and min(matches.values()) > 90, (seconds, matches)
