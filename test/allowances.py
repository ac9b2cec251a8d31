#!/usr/bin/env python3
"""Compares the memory that the player takes for itself with what `show` allows for it."""
import os
import subprocess
import time

from conducting import Actor, listen
from support import MIB, PROGRAM, labeled, process, repeat, save, smallest_caps

os.nice(10)  # This keeps every core busy, and other tests are timed.
listener = listen("cues")


def memory_cap(family):
    save("script", family, tick_ms=10)
    return smallest_caps("script")[0] * MIB


def check_actor(cores):
    """Has an actor keep some cores busy and then rest, as it would on a machine with 256."""
    busy = {"cpu_us": cores * 10_000}
    actor = Actor(listener, 10, env={"STET_CORES": "256"})
    actor.obey(perform=busy)
    actor.obey(perform={})
    held = actor.held_bytes()
    actor.dismiss()

    early, late = process(None, 2, (0, busy), (1, {})), process(None, 2, (0, {}), (1, busy))
    allowed = memory_cap([early, late]) - memory_cap([late])
    assert held <= allowed, (cores, held, allowed)


def tune(script, recording):
    """Returns the most memory that the conducting process held, and the cap."""
    cap, most = memory_cap(script), 0
    save("recording", recording, tick_ms=10)
    tuner = subprocess.Popen(
        [PROGRAM, "tune", "script", "--against", "recording", "-o", "tuned", "--rounds", "1",
         "--memory-cap", str(cap), "--disk-cap", "0"], stdout=subprocess.DEVNULL)
    while tuner.poll() is None:
        most = max(most, labeled(tuner.pid, "status", "VmHWM:") * 1024)
        time.sleep(0.002)
    assert tuner.returncode == 0
    return most, cap


def brief_processes(ticks):
    return [process(None, tick + 1, (tick, {})) for tick in range(ticks) for _ in range(5)]


def many_stages(ticks):
    stages = [(tick, {"memory_bytes": 1_000_000 + tick}) for tick in range(ticks)]
    return [process(None, ticks, *stages)] * 40


def long_stages(ticks):
    return [process(None, ticks, (0, {"memory_bytes": 1_000_000}))] * 40


def many_repeats(ticks):
    stages = [(tick, {"memory_bytes": 1_000_000 + tick}) for tick in range(2)]
    return [process(None, ticks, *(repeat(at, 2, *stages) for at in range(0, ticks - 3, 4)))] * 40


def many_rounds(ticks):
    return [process(None, ticks, repeat(0, 2, (0, {"memory_bytes": 1_000_000}), (1, {})))] * 40


for cores in (1, 7, 14, 30, 64, 256):
    check_actor(cores)

# In whichever way a script grows, its cap grows at least as fast as the conductor does.
for script, recording in [
    (brief_processes, brief_processes), (many_stages, many_stages), (long_stages, many_stages),
    (many_repeats, many_stages), (many_rounds, many_stages),
]:
    (small, small_cap), (large, large_cap) = [tune(script(n), recording(n)) for n in (10, 400)]
    allowed = large_cap - small_cap + MIB  # The caps are rounded.
    assert large - small <= allowed, (script, large - small, allowed)
