#!/usr/bin/env python3
"""Reaches the two checks that playback makes as it runs, by slipping a process into its family."""
import contextlib
import ctypes
import glob
import os
import socket
import struct
import subprocess
import tempfile

from conducting import listen, obey
from support import MIB, PROGRAM, descendants, labeled, process, save, stat, wait_until

PIDFD_GETFD = 438


def line_to(actor, player):
    """Returns a copy of the socket on which the player cues an actor."""
    handle = os.pidfd_open(player)
    for path in glob.glob(f"/proc/{player}/fd/*"):
        with contextlib.suppress(FileNotFoundError):
            if os.readlink(path).startswith("socket:"):
                number = int(os.path.basename(path))
                line = socket.socket(fileno=ctypes.CDLL(None).syscall(PIDFD_GETFD, handle, number, 0))
                if struct.unpack("i", line.getsockopt(socket.SOL_SOCKET, socket.SO_PEERCRED, 4)) == (actor,):
                    return line


@contextlib.contextmanager
def intruder(parent, player, folder):
    """Has an actor start a child that the player knows nothing of, and yields the line to it."""
    [cues] = glob.glob(f"{folder}/*/cues")
    os.remove(cues)
    with listen(cues) as listener:
        with line_to(parent, player) as line:
            line.settimeout(30)
            obey(line, "start_child")
        with listener.accept()[0] as line:
            yield line


def intrude(command, ticks, mebibytes):
    """Gives the family a process that holds some memory, and returns what the player printed."""
    save("script", [process(parent, ticks, (0, {"write_bytes": 1000})) for parent in (None, 0)])
    arguments = [*command, "script", "--memory-cap", "60M", "--disk-cap", "1M"]
    with tempfile.TemporaryDirectory(dir="/tmp") as folder:
        player = subprocess.Popen(
            [PROGRAM, *arguments], env={"TMPDIR": folder},
            stdout=subprocess.PIPE, stderr=subprocess.STDOUT, encoding="utf-8")
        try:
            wait_until(lambda: len(descendants(player.pid)) == 2)
            actors = list(descendants(player.pid))
            wait_until(lambda: labeled(actors[1], "io", "wchar:") >= 1000)
            with intruder(actors[0], player.pid, folder) as line:
                obey(line, {"hold": {"memory_bytes": mebibytes * MIB}})
                assert player.wait(30) == 1
        finally:
            player.kill()
        assert not any(map(stat, actors)) and os.listdir(folder) == []
        assert not os.path.exists("tuned")
        # The build for tests adds a trace to an error, in indented lines.
        return [line.rstrip() for line in player.stdout if not line.startswith("  ")]


for command in (["play"], ["tune", "--against", "script", "-o", "tuned"]):
    # This script lasts an hour, so the check can't be waiting for its end.
    printed = intrude(command, ticks=36_000, mebibytes=60)
    assert printed == ["error: playback was stopped, since its measured memory passed the cap"], \
        printed

    # Under the cap it plays on, but there's no report on a family that isn't the script's.
    printed = intrude(command, ticks=50, mebibytes=30)
    assert printed == ["error: the family that /proc showed isn't the script's"], printed
