#!/usr/bin/env python3
"""Runs the program beside processes that it inherited, some of which leave it their orphans."""
import contextlib
import json
import os
import random
import re
import shlex
import signal
import sys
import tempfile

from support import (
    FamilyLog, descendants, process, processes, save, stat, wait_until, with_stranger)

# A child that the recorder had from the start, as after `2> >(tee log)`, isn't one of the family.
# So it's not recorded, waited for or stopped.
for command in (["sleep", "0.2"], ["--for", "200ms", "sleep", "60"]):
    with with_stranger("exec sleep 60", "record", "-o", "alone", *command) as (recorder, stranger):
        assert recorder.wait(30) == 0
        assert len(processes("alone")) == 1 and stat(stranger)

# Nor is an orphan that such a child leaves.
leave_orphan = "sleep 0.3; (sleep 30 & echo $! > orphan)"
with with_stranger(leave_orphan, "record", "-o", "alone", "--for", "2s", "sleep", "1") as (recorder, _):
    assert recorder.wait(30) == 0
    printed = recorder.stdout.read()
    assert re.fullmatch(r"recorded 1 process and \d+ stages? over 1(\.\d)?s\n", printed), printed
    assert stat(int(open("orphan").read()))

# A child that the player had from the start, as after `> >(tee log)`, isn't taken for an actor.
save("brief", [process(None, 3, (0, {}))])
play_brief = ["play", "brief", "--memory-cap", "21M", "--disk-cap", "0"]
with with_stranger("exec sleep 60", *play_brief) as (player, stranger):
    assert player.wait(30) == 0 and stat(stranger), player.stdout.read()

# These strangers are drawn families. Each member waits, starts its children, and then exits or
# stays. It logs how it ends up.
STRANGERS = """
import json, os, sys, time
log, members = json.loads(sys.argv[1])

def live(me):
    _, delay, fate = members[me]
    time.sleep(delay)
    if fate == "detaches":
        os.setsid()
    for at, (parent, _, _) in enumerate(members):
        if parent == me and os.fork() == 0:
            live(at)
    with open(log, "a") as file:
        file.write(f"{fate} {os.getpid()}\\n")
    time.sleep(0 if fate == "exits" else 60)
    os._exit(0)

live(0)
"""
draw = random.Random(1)


@contextlib.contextmanager
def among_strangers(*arguments):
    """Yields the program once its strangers are all born, and then checks that none was stopped."""
    members = [
        (draw.randrange(at) if at else None, draw.choice([0, 0.1, 0.3]),
         draw.choice(["exits", "exits", "stays", "detaches"]))
        for at in range(draw.randint(1, 5))
    ]
    members += [(0, 0.2, "exits"), (len(members), 0, draw.choice(["stays", "detaches"]))]
    log = FamilyLog("log")
    strangers = shlex.join(
        ["exec", sys.executable, "-Sc", STRANGERS, json.dumps([log.path, members])])
    with with_stranger(strangers, *arguments) as (program, _):
        try:
            wait_until(lambda: len(log.pids("exits", "stays", "detaches")) == len(members))
            yield program
            assert all(map(stat, log.pids("stays", "detaches"))), members
        finally:
            for pid in filter(stat, log.pids("detaches")):
                os.kill(pid, signal.SIGKILL)


# The recorded program leaves an orphan of its own, in another session. That one is a member.
FAMILY = """
import os, sys, time
if os.fork() == 0:
    os.setsid()
    time.sleep(0.7)
    with open("new", "w") as file:
        file.write(str(os.getpid()))
    os.rename("new", "member")
    time.sleep(float(sys.argv[1]))
else:
    time.sleep(0.5)
"""
for ending in ["exit", "limit", signal.SIGTERM, signal.SIGINT, signal.SIGHUP] * 2:
    limit, seconds = ["--for", "2s"] * (ending == "limit"), "1" if ending == "exit" else "60"
    command = [sys.executable, "-Sc", FAMILY, seconds]
    with among_strangers("record", "-o", "recording", *limit, *command) as recorder:
        wait_until(lambda: os.path.exists("member"))
        if isinstance(ending, signal.Signals):
            recorder.send_signal(ending)
        assert recorder.wait(30) == 0
        family = processes("recording")
        assert [member.get("parent") for member in family] == [None, 0], (ending, family)
        assert "warning" not in recorder.stdout.read()
        assert not stat(open("member").read())
    os.remove("member")

# Playback is measured in the same way, and takes no stranger for an actor.
save("script", [process(None, 5, (0, {})), process(0, 15, (0, {}))])
for command in (["play"], ["tune", "--against", "script", "-o", "tuned", "--rounds", "1"]):
    with among_strangers(*command, "script", "--memory-cap", "25M", "--disk-cap", "0") as player:
        assert player.wait(30) == 0, player.stdout.read()

# Strangers change nothing else. The program gets its arguments, input and descriptors, and its
# failure is reported.
with open("input", "w") as file:
    file.write("typed\n")
with open("input") as typed, open("copy", "wb") as copy:
    echo = f'{{ cat; printf "[%s]" "$@"; }} > /proc/self/fd/{copy.fileno()}; exit 7'
    command = ["sh", "-c", echo, "sh", "", "--for", "a b", b"\xff"]
    with with_stranger("exec sleep 60", "record", "-o", "echo", *command,
                       stdin=typed, pass_fds=[copy.fileno()]) as (recorder, _):
        assert recorder.wait(30) == 1 and "exited with 7" in recorder.stdout.read()
assert open("copy", "rb").read() == b"typed\n[][--for][a b][\xff]"

# A terminal signals the whole group, and the recording is still kept. On one core, the signal that's
# passed on tends to come late.
os.sched_setaffinity(0, [min(os.sched_getaffinity(0))])
for sent in [signal.SIGINT, signal.SIGHUP, signal.SIGQUIT, signal.SIGTERM] * 3:
    with with_stranger("exec sleep 60", "record", "-o", "stopped", "sleep", "60") as (recorder, _):
        wait_until(lambda: len(descendants(recorder.pid)) == 3)
        os.killpg(recorder.pid, sent)
        assert recorder.wait(30) == 0 and len(processes("stopped")) == 1, sent
    os.remove("stopped")

# Playback ends by the signal that it's sent, and leaves no process of its own.
save("script", [process(None, 600, (0, {}))])
play = ["play", "script", "--memory-cap", "25M", "--disk-cap", "0"]
for sent in (signal.SIGINT, signal.SIGTERM, signal.SIGKILL):
    with tempfile.TemporaryDirectory(dir="/tmp") as folder:
        with with_stranger("exec sleep 60", *play, env={"TMPDIR": folder}) as (player, stranger):
            wait_until(lambda: len(descendants(player.pid)) == 3)
            own = set(descendants(player.pid)) - {stranger}
            player.send_signal(sent)
            assert player.wait(30) == -sent
            wait_until(lambda: not any(map(stat, own)))
            assert stat(stranger) and (os.listdir(folder) == [] or sent == signal.SIGKILL)
