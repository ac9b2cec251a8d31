#!/usr/bin/env python3
"""Compares the memory that the player takes for itself with what `show` allows for it."""
import json
import re
import socket
import subprocess

from support import MIB, PROGRAM, labeled, process, save, standin

listener = socket.socket(socket.AF_UNIX)
listener.settimeout(30)
listener.bind("cues")
listener.listen()


def memory_cap(family):
    save("script", family, tick_ms=10)
    return int(re.search(r"--memory-cap (\d+)M", standin("show", "script").stdout)[1]) * MIB


def check_actor(cores):
    """Has an actor keep some cores busy and then rest, as it would on a machine with 256."""
    busy = {"cpu_us": cores * 10_000}
    actor = subprocess.Popen(
        [PROGRAM, "act", "--tick-ms=10", "--folder=."], env={"STET_CORES": "256"})
    with listener.accept()[0] as line:
        for usage in (busy, {}):
            line.sendall(json.dumps({"perform": usage}).encode() + b"\n")
            assert line.recv(1) == b"\n"
        held = labeled(actor.pid, "smaps_rollup", "Anonymous:") * 1024
    assert actor.wait(30) == 0

    early, late = process(None, 2, (0, busy), (1, {})), process(None, 2, (0, {}), (1, busy))
    allowed = memory_cap([early, late]) - memory_cap([late])
    assert held <= allowed, (cores, held, allowed)


check_actor(64)
