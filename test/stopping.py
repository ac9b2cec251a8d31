#!/usr/bin/env python3
"""Stops recordings, by a time limit, by a signal, and by many signals at awkward times."""
import contextlib
import ctypes
import json
import os
import random
import re
import signal
import subprocess
import sys
import time

from support import PROGRAM, FamilyLog, processes, standin, stat, wait_until, with_stranger

# A time limit or a signal ends the whole family, and the recording is kept.
service = ["sh", "-c", "sleep 60 & echo $! > new; mv new pid; wait"]
standin("record", "-o", "limited", "--for", "1s", *service)
assert len(processes("limited")) >= 2 and stat(int(open("pid").read())) is None
os.remove("pid")

recorder = subprocess.Popen([PROGRAM, "record", "-o", "stopped", *service])
wait_until(lambda: os.path.exists("pid"))
recorder.send_signal(signal.SIGTERM)
assert recorder.wait(30) == 0
assert len(processes("stopped")) >= 2 and stat(int(open("pid").read())) is None

# The limit doesn't wait for the end of a tick.
standin("record", "-o", "prompt", "--for", "100ms", "--tick-ms", "6000", "sh", "-c",
        "sleep 5; touch overran")
assert not os.path.exists("overran")

# Every generation gets SIGTERM, and whatever ignores it gets SIGKILL two seconds later.
with open("stubborn.sh", "w") as file:
    file.write("""
        sh -c 'sh -c "trap \\"touch warned; exit\\" TERM; touch polite; sleep 60 & wait" & wait' &
        sh -c 'trap "" TERM; sleep 60 & echo $$ $! > new; mv new deaf; wait' &
        wait
    """)
recorder = subprocess.Popen([PROGRAM, "record", "-o", "stubborn", "sh", "stubborn.sh"])
wait_until(lambda: os.path.exists("polite") and os.path.exists("deaf"))
began = time.monotonic()
recorder.send_signal(signal.SIGTERM)
assert recorder.wait(30) == 0 and time.monotonic() - began >= 2
assert os.path.exists("warned") and not any(map(stat, open("deaf").read().split()))

# A shell runs its trap only once its foreground child has ended, so that child needs SIGTERM too.
standin("record", "-o", "tidy", "--for", "1s", "sh", "-c", "trap 'touch tidied' TERM; sleep 60; :")
assert os.path.exists("tidied")

# How the program exits once it has been told to stop is no failure, and it can still print.
polite = "trap 'echo stopped; exit 3' TERM; echo started; sleep 60 & wait"
done = standin("record", "-o", "trapped", "--for", "1s", "sh", "-c", polite)
assert done.stdout == "started\nstopped\n" and "recorded" in done.stderr and processes("trapped")

# A signal that `record` was started to ignore, as after a script's `&` or nohup, stops nothing.
for ignored in (signal.SIGINT, signal.SIGHUP):
    line = f"kill -{ignored.value} $PPID $$; sleep 0.5; touch {ignored.name}"
    standin("record", "-o", "ignored", "sh", "-c", line,
            preexec_fn=lambda: signal.signal(ignored, signal.SIG_IGN))
    assert os.path.exists(ignored.name)

# The members of drawn families react to SIGTERM in every way. Each logs its birth, and every
# SIGTERM that it gets.
REACTING_FAMILY = """
import json, os, signal, sys, time
log, members, code = json.loads(sys.argv[1])

def note(event):
    with open(log, "a") as file:
        file.write(f"{event} {os.getpid()}\\n")

def live(me):
    children = [os.fork() or live(at) for at, (parent, _) in enumerate(members) if parent == me]
    if me == 0 and code is not None:
        os._exit(code)
    note("born")
    while signal.sigtimedwait([signal.SIGTERM], 60):
        note("warned")
        if members[me][1] == "waits":
            for child in children:
                os.waitpid(child, 0)
        if members[me][1] != "stays":
            break
    os._exit(9)

signal.pthread_sigmask(signal.SIG_BLOCK, [signal.SIGTERM])
live(0)
"""
draw, runs = random.Random(1), []
for case in range(13):
    log = FamilyLog(f"log{case}")
    code = [None, None, 0, 7][case % 4]  # This is the command's early exit.
    members = [
        (draw.randrange(at) if at else None, draw.choice(["leaves", "waits", "stays"]))
        for at in range(draw.randint(2, 7))
    ]
    sent = [signal.SIGINT, signal.SIGHUP, signal.SIGQUIT, signal.SIGTERM][case // 4] \
        if case % 4 == 0 else None
    recorder = subprocess.Popen(
        [PROGRAM, "record", "-o", f"{log.path}.json",
         "--tick-ms", draw.choice(["10", "700", "60000"]), *([] if sent else ["--for", "4s"]),
         sys.executable, "-Sc", REACTING_FAMILY, json.dumps([log.path, members, code])])
    wait_until(lambda: len(log.pids("born")) == len(members) - (code is not None))
    if sent:
        recorder.send_signal(sent)
    runs.append((recorder, log, members, code))

for recorder, log, members, code in runs:
    # Only a failure from before the stop is the program's own.
    assert recorder.wait(30) == (1 if code else 0), (members, code)
    assert log.pids("warned") == log.pids("born"), (members, code)
    assert not any(map(stat, log.pids("born"))) and processes(f"{log.path}.json")

# However many generations ignore SIGTERM, none is left.
DYNASTY = 'echo born $$ >> dynasty; [ $1 = 1 ] && exec sleep 30; sh -c "$0" "$0" $(($1 - 1)); :'
dynasty = FamilyLog("dynasty")
recorder = subprocess.Popen([PROGRAM, "record", "-o", "deep", "--tick-ms", "1000",
                             "sh", "-c", f"trap '' TERM; {DYNASTY}", DYNASTY, "700"])
wait_until(lambda: len(dynasty.pids("born")) == 700)
recorder.send_signal(signal.SIGINT)
assert recorder.wait(30) == 0 and not any(map(stat, dynasty.pids("born")))

# A second Ctrl-C changes nothing. This service is out of the terminal's reach, and takes five
# seconds to shut down.
SERVICE = """
import os, signal, time
def stop(*_): time.sleep(5); raise SystemExit
signal.signal(signal.SIGTERM, stop)
with open("new", "w") as file: file.write(str(os.getpid()))
os.rename("new", "service")
time.sleep(20)
"""
recorder = subprocess.Popen(
    [PROGRAM, "record", "-o", "twice", "sh", "-c", 'setsid "$@" &', "sh",
     sys.executable, "-c", SERVICE], start_new_session=True)
wait_until(lambda: os.path.exists("service"))
os.killpg(recorder.pid, signal.SIGINT)
time.sleep(1)
os.killpg(recorder.pid, signal.SIGINT)
assert recorder.wait(30) == 0
assert processes("twice") and not stat(open("service").read())

deaf = "trap '' INT TERM; sleep 0.5; kill -INT $PPID; sleep 1; kill -INT $PPID; exec sleep 5"
assert "recorded" in standin("record", "-o", "unheeded", "sh", "-c", deaf).stderr
refusal = standin("play", "unheeded", "--memory-cap", "16M", "--disk-cap", "64M", code=1)
assert "playback needs" in refusal.stderr

# Nor do any presses, at any time. Each member logs its birth, and exits with `code` once the test
# makes a file to say so.
LINGERING_FAMILY = """
import json, os, signal, sys, time
log, members, code = json.loads(sys.argv[1])
for at, habit in enumerate(members):
    if at > 0 and os.fork():
        continue
    if at > 0:
        os.setsid()
    if habit == "deaf":
        signal.signal(signal.SIGTERM, signal.SIG_IGN)
    if habit == "slow":
        signal.signal(signal.SIGTERM, lambda *_: (time.sleep(0.7), os._exit(0)))
    with open(log, "a") as file:
        file.write(f"born {os.getpid()}\\n")
    if at > 0:
        break
deadline = time.time() + 30
while time.time() < deadline and not os.path.exists(f"{log}.end"):
    time.sleep(0.01)
os._exit(code)
"""


def press_until_the_end(case):
    """Begins while the family runs, or just as it has ended, and goes on until `record` exits."""
    draw, log = random.Random(case), FamilyLog(f"pressed{case}")
    has_ended, has_stranger = case % 2 == 1, case % 4 >= 2
    code, gap = draw.choice([0, 7]), [0.0002, 0.05, 0.3][case % 3]
    members = [draw.choice(["plain", "slow", "deaf"]) for _ in range(draw.randint(1, 4))]
    signals = [signal.SIGINT] + draw.choice([[], [signal.SIGTERM, signal.SIGHUP, signal.SIGQUIT]])
    arguments = ["record", "-o", f"{log.path}.json", "--tick-ms", draw.choice(["10", "100"]),
                 sys.executable, "-Sc", LINGERING_FAMILY, json.dumps([log.path, members, code])]
    with launched(arguments, has_stranger) as recorder:
        wait_until(lambda: len(log.pids("born")) == len(members))
        if has_ended:
            open(f"{log.path}.end", "w").close()
            while any(os.path.exists(f"/proc/{pid}") for pid in log.pids("born")):
                time.sleep(0.0002)
        deadline = time.monotonic() + 30
        while recorder.poll() is None and time.monotonic() < deadline:
            os.killpg(recorder.pid, draw.choice(signals))
            time.sleep(gap)

        # Only a failure from before the first press is the program's own.
        printed = recorder.stdout.read()
        assert re.search(r"^recorded \d+ process", printed, re.M), (case, recorder.returncode, printed)
        assert recorder.returncode == (1 if has_ended and code else 0), (case, printed)
        assert processes(f"{log.path}.json") and not any(map(stat, log.pids("born"))), case


@contextlib.contextmanager
def launched(arguments, has_stranger):
    if has_stranger:
        with with_stranger("exec sleep 60", *arguments) as (recorder, _):
            yield recorder
    else:
        yield subprocess.Popen([PROGRAM, *arguments], start_new_session=True, encoding="utf-8",
                               stdout=subprocess.PIPE, stderr=subprocess.STDOUT)


for case in range(24):
    press_until_the_end(case)

# The recording is kept even if a member can't be ended, as when a debugger is holding it.
recorder = subprocess.Popen(
    [PROGRAM, "record", "-o", "held", "sh", "-c", "echo $$ > new; mv new traced; exec sleep 60"],
    stderr=subprocess.PIPE, encoding="utf-8")
wait_until(lambda: os.path.exists("traced"))
PTRACE_SEIZE = 0x4206
assert ctypes.CDLL(None).ptrace(PTRACE_SEIZE, int(open("traced").read()), None, None) == 0
recorder.send_signal(signal.SIGTERM)
assert recorder.wait(30) == 1 and "can't stop" in recorder.stderr.read()
assert processes("held")
