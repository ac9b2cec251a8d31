#!/usr/bin/env python3
"""Stops the recordings of drawn families, whose members react to SIGTERM in every way."""
import json
import random
import signal
import subprocess
import sys

from support import PROGRAM, FamilyLog, processes, stat, wait_until

# Each member logs its birth, and every SIGTERM that it gets.
FAMILY = """
import json, os, signal, sys, time
log, members, code = json.loads(sys.argv[1])

def note(event):
    with open(log, "a") as file:
        file.write(f"{event} {os.getpid()}\\n")

def live(me):
    children = [os.fork() or live(at) for at, (parent, _) in enumerate(members) if parent == me]
    if me == 0 and code is not None:
        os._exit(code)
    note("born")
    while signal.sigtimedwait([signal.SIGTERM], 60):
        note("warned")
        if members[me][1] == "waits":
            for child in children:
                os.waitpid(child, 0)
        if members[me][1] != "stays":
            break
    os._exit(9)

signal.pthread_sigmask(signal.SIG_BLOCK, [signal.SIGTERM])
live(0)
"""


draw, runs = random.Random(1), []
for case in range(13):
    log = FamilyLog(f"log{case}")
    code = [None, None, 0, 7][case % 4]  # This is the command's early exit.
    members = [
        (draw.randrange(at) if at else None, draw.choice(["leaves", "waits", "stays"]))
        for at in range(draw.randint(2, 7))
    ]
    sent = [signal.SIGINT, signal.SIGHUP, signal.SIGQUIT, signal.SIGTERM][case // 4] \
        if case % 4 == 0 else None
    recorder = subprocess.Popen(
        [PROGRAM, "record", "-o", f"{log.path}.json", "--tick-ms", draw.choice(["10", "700", "60000"]),
         *([] if sent else ["--for", "4s"]),
         sys.executable, "-Sc", FAMILY, json.dumps([log.path, members, code])])
    wait_until(lambda: len(log.pids("born")) == len(members) - (code is not None))
    if sent:
        recorder.send_signal(sent)
    runs.append((recorder, log, members, code))

for recorder, log, members, code in runs:
    # Only a failure from before the stop is the program's own.
    assert recorder.wait(30) == (1 if code else 0), (members, code)
    assert log.pids("warned") == log.pids("born"), (members, code)
    assert not any(map(stat, log.pids("born"))) and processes(f"{log.path}.json")
