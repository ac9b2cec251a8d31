#!/usr/bin/env python3
"""Records real programs whose work is known."""
import os
import re
import sys

from support import MIB, WORKLOAD, curve, processes, standin


def total(family, field):
    return sum(sum(curve(process, field)) for process in family)


# The family is kept, each member's work is its own, and none is counted twice.
standin("record", "-o", "known", *WORKLOAD, "--secret-option")
family = processes("known")
assert [process.get("parent") for process in family] == [None, 0, 1, 0], family
root, holder, computer, mover = family
assert 80 * MIB <= max(curve(holder, "memory_bytes")) < 95 * MIB
assert 600_000 <= total([holder, computer], "cpu_us") < 1_100_000
assert 20 * MIB <= total(family, "write_bytes") + 100 < 21 * MIB
assert 10 * MIB <= total([mover], "read_bytes") + 100 < 11 * MIB
assert mover["end"] > root["end"]

WORDS = {
    "tick_ms", "processes", "parent", "start", "end", "stages", "per_tick",
    "cpu_us", "memory_bytes", "read_bytes", "write_bytes",
}


def words(text):
    return set(re.findall(r'[^\d\s{}\[\]":,]+', text))


def names(path):
    return [process.get("name") for process in processes(path)]


# The recording gives away nothing but the processes' names, and its script not even those.
assert names("known") == ["secret) Z 1 ?"] * 4, family
assert words(open("known").read().replace('"name":"secret) Z 1 ?"', "")) == WORDS
standin("draft", "known", "-o", "script")
assert words(open("script").read()) - {"every"} == WORDS

# A process has the last name that it was seen with.
standin("record", "-o", "pipeline", "sh", "-c", "sleep 1 | cat")
assert names("pipeline") == ["sh", "sleep", "cat"]
table = standin("show", "pipeline").stdout.splitlines()[1:-1]
assert [row.split()[-1] for row in table] == ["name", "sh", "sleep", "cat"], table
standin("record", "-o", "renamed", "sh", "-c", "sleep 0.5; exec sleep 0.5")
assert names("renamed") == ["sleep", "sleep"]

PR_SET_NAME = 15
for raw, saved in [(b"", None), (b'a,{"\\\n[{\xc3\xa9', 'a,{"\\?[{??'), (b"sixteen-letters!", "sixteen-letters")]:
    rename = f"import ctypes, time; time.sleep(0.3); ctypes.CDLL(None).prctl({PR_SET_NAME}, {raw})"
    standin("record", "-o", "renamed", sys.executable, "-c", rename)
    assert names("renamed") == [saved], raw

# Children that come and go between samples, or during one, still have their work counted once.
storm = "for i in $(seq 600); do head -c 1048576 /dev/zero > /dev/null; done"
standin("record", "-o", "storm", "--tick-ms", "10", "sh", "-c", storm)
assert round(total(processes("storm"), "write_bytes") / MIB) == 600

# A server that leaves its children for Linux to collect keeps its own traffic.
server = """
import os, signal, time
signal.signal(signal.SIGCHLD, signal.SIG_IGN)
sink = os.open("/dev/null", os.O_WRONLY)
for _ in range(15):
    if os.fork() == 0:
        os.write(sink, bytes(5 << 20))
        time.sleep(0.25)
        os._exit(0)
    os.write(sink, bytes(1 << 20))
    time.sleep(0.1)
time.sleep(1)
"""
standin("record", "-o", "server", sys.executable, "-c", server)
written = round(total(processes("server")[:1], "write_bytes") / MIB)
assert written == 15, written

# Failures are reported, and a program isn't run if its recording couldn't be saved.
assert "exited with 7" in standin("record", "-o", "failed", "sh", "-c", "exit 7", code=1).stderr
assert len(processes("failed")) == 1
echoed = standin("record", "-o", "echoed", "sh", "-c", "cat; exit 7", input="telemetry\n", code=1)
assert echoed.stdout == "telemetry\n" and "exited with 7" in echoed.stderr and processes("echoed")
failed_first = ["--for", "2s", "sh", "-c", "sleep 60 & exit 7"]
assert "exited with 7" in standin("record", "-o", "failed", *failed_first, code=1).stderr
missing = standin("record", "-o", "unused", "./missing", code=1)
assert missing.stderr.startswith("error: can't start ./missing: no such file or folder\n"), missing
standin("record", "-o", "missing/out", "touch", "unused", code=1)
assert not os.path.exists("unused")
