#!/usr/bin/env python3
"""Records real programs whose work is known."""
import ctypes
import os
import re
import signal
import subprocess
import sys
import time

from support import MIB, PROGRAM, WORKLOAD, curve, processes, standin, stat, wait_until, with_stranger


def total(family, field):
    return sum(sum(curve(process, field)) for process in family)


# The family is kept, each member's work is its own, and none is counted twice.
standin("record", "-o", "known", *WORKLOAD, "--secret-option")
family = processes("known")
assert [process.get("parent") for process in family] == [None, 0, 1, 0], family
root, holder, computer, mover = family
assert 80 * MIB <= max(curve(holder, "memory_bytes")) < 95 * MIB
assert 600_000 <= total([holder, computer], "cpu_us") < 1_100_000
assert 20 * MIB <= total(family, "write_bytes") + 100 < 21 * MIB
assert 10 * MIB <= total([mover], "read_bytes") + 100 < 11 * MIB
assert mover["end"] > root["end"]

WORDS = {
    "tick_ms", "processes", "parent", "start", "end", "stages", "per_tick",
    "cpu_us", "memory_bytes", "read_bytes", "write_bytes",
}


def words(text):
    return set(re.findall(r'[^\d\s{}\[\]":,]+', text))


def names(path):
    return [process.get("name") for process in processes(path)]


# The recording gives away nothing but the processes' names, and its script not even those.
assert names("known") == ["secret) Z 1 ?"] * 4, family
assert words(open("known").read().replace('"name":"secret) Z 1 ?"', "")) == WORDS
standin("draft", "known", "-o", "script")
assert words(open("script").read()) - {"every"} == WORDS

# A process has the last name that it was seen with.
standin("record", "-o", "pipeline", "sh", "-c", "sleep 1 | cat")
assert names("pipeline") == ["sh", "sleep", "cat"]
table = standin("show", "pipeline").stdout.splitlines()[1:-1]
assert [row.split()[-1] for row in table] == ["name", "sh", "sleep", "cat"], table
standin("record", "-o", "renamed", "sh", "-c", "sleep 0.5; exec sleep 0.5")
assert names("renamed") == ["sleep", "sleep"]

PR_SET_NAME = 15
for raw, saved in [(b"", None), (b'a,{"\\\n[{\xc3\xa9', 'a,{"\\?[{??'), (b"sixteen-letters!", "sixteen-letters")]:
    rename = f"import ctypes, time; time.sleep(0.3); ctypes.CDLL(None).prctl({PR_SET_NAME}, {raw})"
    standin("record", "-o", "renamed", sys.executable, "-c", rename)
    assert names("renamed") == [saved], raw

# A start-up script exits before its children are seen, and they're still its children. The last
# parent is too brief to be recorded, so its child goes to the grandparent.
for line, parents in [
    ("sleep 1 & sleep 1 &", [None, 0, 0]),
    ("sleep 1; sleep 1 &", [None, 0, 0]),
    ("sh -c 'sleep 1; sleep 1 &'; sleep 1; :", [None, 0, 1, 1, 0]),
    ("(sleep 1 &); exec sleep 1", [None, 0]),
]:
    standin("record", "-o", "startup", "--tick-ms", "400", "sh", "-c", line)
    assert [process.get("parent") for process in processes("startup")] == parents, line

warned = standin("record", "-o", "startup", "--tick-ms", "1000", "sh", "-c", "sleep 1 & sleep 1 &")
assert "the parent is inferred for 2 processes" in warned.stderr
standin("play", "startup", "--memory-cap", "100M", "--disk-cap", "10M")

# Children that come and go between samples, or during one, still have their work counted once.
storm = "for i in $(seq 600); do head -c 1048576 /dev/zero > /dev/null; done"
standin("record", "-o", "storm", "--tick-ms", "10", "sh", "-c", storm)
assert round(total(processes("storm"), "write_bytes") / MIB) == 600

# A server that leaves its children for Linux to collect keeps its own traffic.
server = """
import os, signal, time
signal.signal(signal.SIGCHLD, signal.SIG_IGN)
sink = os.open("/dev/null", os.O_WRONLY)
for _ in range(15):
    if os.fork() == 0:
        os.write(sink, bytes(5 << 20))
        time.sleep(0.25)
        os._exit(0)
    os.write(sink, bytes(1 << 20))
    time.sleep(0.1)
time.sleep(1)
"""
standin("record", "-o", "server", sys.executable, "-c", server)
written = round(total(processes("server")[:1], "write_bytes") / MIB)
assert written == 15, written

# A time limit or a signal ends the whole family, and the recording is kept.
service = ["sh", "-c", "sleep 60 & echo $! > new; mv new pid; wait"]
standin("record", "-o", "limited", "--for", "1s", *service)
assert len(processes("limited")) >= 2 and stat(int(open("pid").read())) is None
os.remove("pid")

recorder = subprocess.Popen([PROGRAM, "record", "-o", "stopped", *service])
wait_until(lambda: os.path.exists("pid"))
recorder.send_signal(signal.SIGTERM)
assert recorder.wait(30) == 0
assert len(processes("stopped")) >= 2 and stat(int(open("pid").read())) is None

# The limit doesn't wait for the end of a tick.
standin("record", "-o", "prompt", "--for", "100ms", "--tick-ms", "6000", "sh", "-c",
        "sleep 5; touch overran")
assert not os.path.exists("overran")

# Every generation gets SIGTERM, and whatever ignores it gets SIGKILL two seconds later.
with open("stubborn.sh", "w") as file:
    file.write("""
        sh -c 'sh -c "trap \\"touch warned; exit\\" TERM; touch polite; sleep 60 & wait" & wait' &
        sh -c 'trap "" TERM; sleep 60 & echo $$ $! > new; mv new deaf; wait' &
        wait
    """)
recorder = subprocess.Popen([PROGRAM, "record", "-o", "stubborn", "sh", "stubborn.sh"])
wait_until(lambda: os.path.exists("polite") and os.path.exists("deaf"))
began = time.monotonic()
recorder.send_signal(signal.SIGTERM)
assert recorder.wait(30) == 0 and time.monotonic() - began >= 2
assert os.path.exists("warned") and not any(map(stat, open("deaf").read().split()))

# A shell runs its trap only once its foreground child has ended, so that child needs SIGTERM too.
standin("record", "-o", "tidy", "--for", "1s", "sh", "-c", "trap 'touch tidied' TERM; sleep 60; :")
assert os.path.exists("tidied")

# How the program exits once it has been told to stop is no failure, and it can still print.
polite = "trap 'echo stopped; exit 3' TERM; echo started; sleep 60 & wait"
done = standin("record", "-o", "trapped", "--for", "1s", "sh", "-c", polite)
assert done.stdout == "started\nstopped\n" and "recorded" in done.stderr and processes("trapped")

# The recording is kept even if a member can't be ended, as when a debugger is holding it.
recorder = subprocess.Popen(
    [PROGRAM, "record", "-o", "held", "sh", "-c", "echo $$ > new; mv new traced; exec sleep 60"],
    stderr=subprocess.PIPE, encoding="utf-8")
wait_until(lambda: os.path.exists("traced"))
PTRACE_SEIZE = 0x4206
assert ctypes.CDLL(None).ptrace(PTRACE_SEIZE, int(open("traced").read()), None, None) == 0
recorder.send_signal(signal.SIGTERM)
assert recorder.wait(30) == 1 and "can't stop" in recorder.stderr.read()
assert processes("held")

# A child that the recorder had from the start, as after `2> >(tee log)`, isn't one of the family.
# So it's not recorded, waited for or stopped.
for command in (["sleep", "0.2"], ["--for", "200ms", "sleep", "60"]):
    with with_stranger("exec sleep 60", "record", "-o", "alone", *command) as (recorder, stranger):
        assert recorder.wait(30) == 0
        assert len(processes("alone")) == 1 and stat(stranger)

# Nor is an orphan that such a child leaves.
leave_orphan = "sleep 0.3; (sleep 30 & echo $! > orphan)"
with with_stranger(leave_orphan, "record", "-o", "alone", "--for", "2s", "sleep", "1") as (recorder, _):
    assert recorder.wait(30) == 0
    printed = recorder.stdout.read()
    assert re.fullmatch(r"recorded 1 process and \d+ stages? over 1(\.\d)?s\n", printed), printed
    assert stat(int(open("orphan").read()))

# Failures are reported, and a program isn't run if its recording couldn't be saved.
assert "exited with 7" in standin("record", "-o", "failed", "sh", "-c", "exit 7", code=1).stderr
assert len(processes("failed")) == 1
echoed = standin("record", "-o", "echoed", "sh", "-c", "cat; exit 7", input="telemetry\n", code=1)
assert echoed.stdout == "telemetry\n" and "exited with 7" in echoed.stderr and processes("echoed")
failed_first = ["--for", "2s", "sh", "-c", "sleep 60 & exit 7"]
assert "exited with 7" in standin("record", "-o", "failed", *failed_first, code=1).stderr
assert "can't start" in standin("record", "-o", "unused", "./missing", code=1).stderr
standin("record", "-o", "missing/out", "touch", "unused", code=1)
assert not os.path.exists("unused")
