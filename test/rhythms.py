#!/usr/bin/env python3
"""Drafts a real loop on a timer, and an hour and a day of one like it."""
import os
import sys

from support import match, mean_error, save_loop, seconds_worked, standin

LOOP = """
import time
began = time.monotonic()
for round in range(1, 9):
    held = b"x" * (60 << 20)
    while time.monotonic() < began + round - 0.4:
        pass
    del held
    time.sleep(max(began + round - time.monotonic(), 0))
"""


def draft(*options):
    """Returns the matches for processor and memory, and the mean error."""
    report = standin("draft", "recording", "-o", "script", *options).stdout
    return match(report, "processor"), match(report, "memory"), mean_error(report)


standin("record", "-o", "recording", sys.executable, "-c", LOOP)
assert draft("--stages", "12")[2] < draft("--stages", "12", "--no-repeats")[2]

os.nice(10)  # Other tests are timed.
for ticks in (36_000, 864_000):
    save_loop("recording", ticks, 20)
    began = seconds_worked()
    processor, memory, _ = draft()
    assert processor >= 85 and memory >= 85, (ticks, processor, memory)
    assert seconds_worked() - began < 60
    assert " every 2s " in standin("show", "script").stdout
