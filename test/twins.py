#!/usr/bin/env python3
"""Measures children that are the same size as their parents, but have memory of their own."""
import sys

from support import MIB, curve, match, process, processes, save, standin

PAIR = """
import os, time
if os.fork(): os._exit(0)
os.fork()
held = b"x" * (200 << 20)
"""
ASLEEP, BUSY = "time.sleep(3)", "end = time.time() + 3\nwhile time.time() < end: pass"

# The two don't come out the same size in every run.
for pastime in [ASLEEP, ASLEEP, ASLEEP, BUSY]:
    standin("record", "-o", "pair", sys.executable, "-c", PAIR + pastime)
    for member in processes("pair")[1:]:
        held = curve(member, "memory_bytes")
        assert sum(size >= 200 * MIB for size in held) >= 20, held
    refusal = standin("play", "pair", "--memory-cap", "400M", "--disk-cap", "64M", code=1)
    assert "memory cap" in refusal.stderr, refusal.stderr

# Playing processes are all alike.
holding = (0, {"memory_bytes": 50 * MIB})
save("chain", [process(parent, 10, holding) for parent in [None, *range(19)]])
caps = ["--memory-cap", "2G", "--disk-cap", "0"]
report = standin("play", "chain", *caps).stdout
assert match(report, "memory") > 96, report
standin("tune", "chain", "--against", "chain", "-o", "tuned", "--rounds", "2", *caps)
for member in processes("tuned"):
    assert 48 * MIB <= max(curve(member, "memory_bytes")) <= 50 * MIB, member
