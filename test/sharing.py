#!/usr/bin/env python3
"""Records a large process that starts children, which share its memory for a while."""
import sys

from support import MIB, curve, processes, standin

PRELUDE = """
import os, random, threading, time
held = b"x" * (300 << 20)
os.mkfifo("gate")

def fork(seconds, then):
    child = os.fork()
    if child == 0:
        time.sleep(seconds)
        then()
    os.waitpid(child, 0)

def run_true():
    os.execvp("true", ["true"])

def vfork(seconds):
    opener = os.posix_spawnp("sh", ["sh", "-c", f"sleep {seconds:f}; : > gate"], os.environ)
    wait_at_gate = [(os.POSIX_SPAWN_OPEN, 0, "gate", os.O_RDONLY, 0)]
    os.waitpid(os.posix_spawnp("true", ["true"], {}, file_actions=wait_at_gate), 0)
    os.waitpid(opener, 0)
"""


def check_peak(work):
    program = f"{PRELUDE}\n{work}\nos.remove('gate')"
    standin("record", "-o", "recording", "--tick-ms", "10", sys.executable, "-Sc", program)
    totals = {}
    for member in processes("recording"):
        for tick, held in enumerate(curve(member, "memory_bytes"), member["start"]):
            totals[tick] = totals.get(tick, 0) + held
    assert 300 <= max(totals.values()) // MIB < 330, (work, max(totals.values()) // MIB)


check_peak("vfork(0.3)")
check_peak("time.sleep(0.3)\nfor _ in range(100): fork(0, run_true)")

# Children of every kind and length, from the first thread or another.
check_peak("""
time.sleep(0.3)
draw = random.Random(1)
kinds = [vfork, lambda wait: fork(wait, run_true), lambda wait: fork(wait, lambda: os._exit(0))]
for _ in range(80):
    start = threading.Thread(target=draw.choice(kinds), args=[draw.choice([0, 0.002, 0.03])])
    if draw.random() < 0.5:
        start.run()
    else:
        start.start()
        start.join()
    time.sleep(draw.random() / 100)
""")
