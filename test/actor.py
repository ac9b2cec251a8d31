#!/usr/bin/env python3
"""Conducts one real actor by hand, and watches it through /proc."""
import os

from conducting import Actor, listen
from support import MIB, labeled, scratch_bytes, stat, wait_until

listener = listen("cues")


def cpu_hundredths():
    return sum(map(int, stat(actor.pid)[11:13]))


actor = Actor(listener, 100)

# Memory is really taken, and really given back.
actor.obey(hold={})
baseline = actor.held_bytes()
for size in [MIB, 7 * MIB, 3 * MIB, 101 * MIB, 64 * MIB, 39 * MIB, 0, 20 * MIB, 0]:
    actor.obey(hold={"memory_bytes": size})
    held = actor.held_bytes() - baseline
    assert size <= held < size + MIB, (size, held)

# What Linux charges for those pages varies a lot, and is no part of the work that's timed below.
before = cpu_hundredths()

# Being cued isn't file traffic, but the runtime may write 8 bytes to an eventfd each time it wakes.
read, written = labeled(actor.pid, "io", "rchar:"), labeled(actor.pid, "io", "wchar:")
for _ in range(100):
    actor.obey(perform={})
assert labeled(actor.pid, "io", "rchar:") == read
assert labeled(actor.pid, "io", "wchar:") - written <= 100 * 8

# Heavy traffic goes through a small file that has no name.
actor.obey(perform={"cpu_us": 1_200_000, "read_bytes": 30 * MIB, "write_bytes": 300 * MIB})
assert labeled(actor.pid, "io", "rchar:") // MIB == 30
assert labeled(actor.pid, "io", "wchar:") // MIB == 300
assert 118 <= cpu_hundredths() - before <= 128, cpu_hundredths() - before
assert scratch_bytes(actor.pid) == 8 * MIB and os.listdir(".") == ["cues"]
actor.obey(hold={})
assert scratch_bytes(actor.pid) == 0

# The processor time that one tick's traffic took isn't taken off the next tick's work.
actor.obey(perform={"write_bytes": 8000 * MIB})
before = cpu_hundredths()
actor.obey(perform={"cpu_us": 200_000})
assert cpu_hundredths() - before >= 18

# Nor is it added to its own tick's work, however much traffic there is.
before = cpu_hundredths()
actor.obey(perform={"read_bytes": 4000 * MIB})
asked = 2 * (cpu_hundredths() - before) + 10
before = cpu_hundredths()
actor.obey(perform={"cpu_us": asked * 10_000, "read_bytes": 4000 * MIB})
assert cpu_hundredths() - before <= asked * 1.1 + 2, (asked, cpu_hundredths() - before)

# It leaves with its conductor, even in the middle of endless work.
written = labeled(actor.pid, "io", "wchar:")
actor.send(perform={"cpu_us": 1 << 53, "write_bytes": 1 << 53})
wait_until(lambda: labeled(actor.pid, "io", "wchar:") - written > MIB)
actor.dismiss()

# Three cores' work needs three threads, even in a long tick. The runtime has one of its own.
actor = Actor(listener, 1200, env={"STET_CORES": "8"})
actor.send(perform={"cpu_us": 3_000_000})
wait_until(lambda: cpu_hundredths() >= 50)
assert labeled(actor.pid, "status", "Threads:") >= 4
actor.dismiss()
