#!/usr/bin/env python3
"""Presses Ctrl-C more than once, and at awkward times."""
import contextlib
import json
import os
import random
import re
import signal
import subprocess
import sys
import time

from support import PROGRAM, FamilyLog, processes, standin, stat, wait_until, with_stranger

# It's out of the terminal's reach, and takes five seconds to shut down.
SERVICE = """
import os, signal, time
def stop(*_): time.sleep(5); raise SystemExit
signal.signal(signal.SIGTERM, stop)
with open("new", "w") as file: file.write(str(os.getpid()))
os.rename("new", "service")
time.sleep(20)
"""
recorder = subprocess.Popen(
    [PROGRAM, "record", "-o", "twice", "sh", "-c", 'setsid "$@" &', "sh",
     sys.executable, "-c", SERVICE], start_new_session=True)
wait_until(lambda: os.path.exists("service"))
os.killpg(recorder.pid, signal.SIGINT)
time.sleep(1)
os.killpg(recorder.pid, signal.SIGINT)
assert recorder.wait(30) == 0
assert processes("twice") and not stat(open("service").read())

deaf = "trap '' INT TERM; sleep 0.5; kill -INT $PPID; sleep 1; kill -INT $PPID; exec sleep 5"
assert "recorded" in standin("record", "-o", "deaf", "sh", "-c", deaf).stderr
refusal = standin("play", "deaf", "--memory-cap", "16M", "--disk-cap", "64M", code=1)
assert "playback needs" in refusal.stderr

# Each member logs its birth, and exits with `code` once the test makes a file to say so.
FAMILY = """
import json, os, signal, sys, time
log, members, code = json.loads(sys.argv[1])
for at, habit in enumerate(members):
    if at > 0 and os.fork():
        continue
    if at > 0:
        os.setsid()
    if habit == "deaf":
        signal.signal(signal.SIGTERM, signal.SIG_IGN)
    if habit == "slow":
        signal.signal(signal.SIGTERM, lambda *_: (time.sleep(0.7), os._exit(0)))
    with open(log, "a") as file:
        file.write(f"born {os.getpid()}\\n")
    if at > 0:
        break
deadline = time.time() + 30
while time.time() < deadline and not os.path.exists(f"{log}.end"):
    time.sleep(0.01)
os._exit(code)
"""


def press_until_the_end(case):
    """Begins while the family runs, or just as it has ended, and goes on until `record` exits."""
    draw, log = random.Random(case), FamilyLog(f"log{case}")
    has_ended, has_stranger = case % 2 == 1, case % 4 >= 2
    code, gap = draw.choice([0, 7]), [0.0002, 0.05, 0.3][case % 3]
    members = [draw.choice(["plain", "slow", "deaf"]) for _ in range(draw.randint(1, 4))]
    signals = [signal.SIGINT] + draw.choice([[], [signal.SIGTERM, signal.SIGHUP, signal.SIGQUIT]])
    arguments = ["record", "-o", f"{log.path}.json", "--tick-ms", draw.choice(["10", "100"]),
                 sys.executable, "-Sc", FAMILY, json.dumps([log.path, members, code])]
    with launched(arguments, has_stranger) as recorder:
        wait_until(lambda: len(log.pids("born")) == len(members))
        if has_ended:
            open(f"{log.path}.end", "w").close()
            while any(os.path.exists(f"/proc/{pid}") for pid in log.pids("born")):
                time.sleep(0.0002)
        deadline = time.monotonic() + 30
        while recorder.poll() is None and time.monotonic() < deadline:
            os.killpg(recorder.pid, draw.choice(signals))
            time.sleep(gap)

        # Only a failure from before the first press is the program's own.
        printed = recorder.stdout.read()
        assert re.search(r"^recorded \d+ process", printed, re.M), (case, recorder.returncode, printed)
        assert recorder.returncode == (1 if has_ended and code else 0), (case, printed)
        assert processes(f"{log.path}.json") and not any(map(stat, log.pids("born"))), case


@contextlib.contextmanager
def launched(arguments, has_stranger):
    if has_stranger:
        with with_stranger("exec sleep 60", *arguments) as (recorder, _):
            yield recorder
    else:
        yield subprocess.Popen([PROGRAM, *arguments], start_new_session=True, encoding="utf-8",
                               stdout=subprocess.PIPE, stderr=subprocess.STDOUT)


for case in range(24):
    press_until_the_end(case)

# However many generations ignore it, none is left.
DYNASTY = 'echo born $$ >> dynasty; [ $1 = 1 ] && exec sleep 30; sh -c "$0" "$0" $(($1 - 1)); :'
dynasty = FamilyLog("dynasty")
recorder = subprocess.Popen([PROGRAM, "record", "-o", "deep", "--tick-ms", "1000",
                             "sh", "-c", f"trap '' TERM; {DYNASTY}", DYNASTY, "700"])
wait_until(lambda: len(dynasty.pids("born")) == 700)
recorder.send_signal(signal.SIGINT)
assert recorder.wait(30) == 0 and not any(map(stat, dynasty.pids("born")))

# A signal that `record` was started to ignore, as after a script's `&` or nohup, stops nothing.
for ignored in (signal.SIGINT, signal.SIGHUP):
    line = f"kill -{ignored.value} $PPID $$; sleep 0.5; touch {ignored.name}"
    standin("record", "-o", "ignored", "sh", "-c", line,
            preexec_fn=lambda: signal.signal(ignored, signal.SIG_IGN))
    assert os.path.exists(ignored.name)
