#!/usr/bin/env python3
"""Records families in which parents exit just after they start a child."""
import os
import shutil
import sys

from support import processes, standin

# A start-up script exits before its children are seen, and they're still its children. The last
# parent is too brief to be recorded, so its child goes to the grandparent.
for line, parents in [
    ("sleep 1 & sleep 1 &", [None, 0, 0]),
    ("sleep 1; sleep 1 &", [None, 0, 0]),
    ("sh -c 'sleep 1; sleep 1 &'; sleep 1; :", [None, 0, 1, 1, 0]),
    ("(sleep 1 &); exec sleep 1", [None, 0]),
]:
    standin("record", "-o", "startup", "--tick-ms", "400", "sh", "-c", line)
    assert [process.get("parent") for process in processes("startup")] == parents, line

warned = standin("record", "-o", "startup", "--tick-ms", "1000", "sh", "-c", "sleep 1 & sleep 1 &")
assert "the parent is inferred for 2 processes" in warned.stderr
standin("play", "startup", "--memory-cap", "100M", "--disk-cap", "10M")

# In this large family, process n starts a `sleep` that's named n. Some of them do that while a
# sample is being taken.
FAMILY = """
import os, time
for n in range(1, 51):
    if os.fork() == 0:
        time.sleep(2 + n * 0.331)
        if os.fork() == 0: os.execl(f"./{n}", "sleep", "2")
        time.sleep(0.01); os._exit(0)
for _ in range(100):
    if os.fork() == 0: time.sleep(20); os._exit(0)
time.sleep(20)
"""
for n in range(1, 51):
    os.symlink(shutil.which("sleep"), str(n))
standin("record", "-o", "recording", sys.executable, "-Sc", FAMILY)
family = processes("recording")
assert len(family) == 201
for child in family[151:]:
    parent, given = int(child["name"]), child["parent"]

    # On a busy machine, one late sample may cover two exits.
    exited_together = 0 < given < parent and family[given]["end"] > child["start"]
    assert given == parent or exited_together, (parent, given)
