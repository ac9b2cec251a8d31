#!/usr/bin/env python3
"""Presses Ctrl-C more than once, and at awkward times."""
import os
import signal
import subprocess
import sys
import time

from support import PROGRAM, processes, standin, stat, wait_until

# It's out of the terminal's reach, and takes five seconds to shut down.
SERVICE = """
import os, signal, time
def stop(*_): time.sleep(5); raise SystemExit
signal.signal(signal.SIGTERM, stop)
with open("new", "w") as file: file.write(str(os.getpid()))
os.rename("new", "service")
time.sleep(20)
"""
recorder = subprocess.Popen(
    [PROGRAM, "record", "-o", "twice", "sh", "-c", 'setsid "$@" &', "sh", sys.executable, "-c", SERVICE],
    start_new_session=True)
wait_until(lambda: os.path.exists("service"))
os.killpg(recorder.pid, signal.SIGINT)
time.sleep(1)
os.killpg(recorder.pid, signal.SIGINT)
assert recorder.wait(30) == 0
assert processes("twice") and not stat(open("service").read())

deaf = "trap '' INT TERM; sleep 0.5; kill -INT $PPID; sleep 1; kill -INT $PPID; exec sleep 5"
assert "recorded" in standin("record", "-o", "deaf", "sh", "-c", deaf).stderr
refusal = standin("play", "deaf", "--memory-cap", "16M", "--disk-cap", "64M", code=1)
assert "playback needs" in refusal.stderr
