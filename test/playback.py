#!/usr/bin/env python3
"""Plays scripts for real, and watches from outside."""
import contextlib
import glob
import os
import resource
import signal
import subprocess
import tempfile
import time

from support import (
    MIB, PROGRAM, descendants, labeled, process, save, scratch_bytes, smallest_caps, standin, stat,
    wait_until)


@contextlib.contextmanager
def playing(family):
    """Starts playback under the smallest caps that it accepts."""
    save("script", family)
    memory, disk = smallest_caps("script")
    caps = ["--memory-cap", f"{memory}M", "--disk-cap", f"{disk}M"]
    with tempfile.TemporaryDirectory(dir="/tmp") as folder:
        player = subprocess.Popen(
            [PROGRAM, "play", "script", *caps], env={"TMPDIR": folder},
            stdout=subprocess.PIPE, stderr=subprocess.STDOUT, encoding="utf-8")
        try:
            yield player, folder, memory * MIB, disk * MIB
        finally:
            player.kill()


def footprint(pids):
    """Reads each process twice, so that what passes from one to another isn't counted for both."""
    def read():
        return [(labeled(pid, "smaps_rollup", "Pss:") * 1024, scratch_bytes(pid)) for pid in pids]
    pairs = list(zip(read(), read()))
    return [sum(min(first[kind], second[kind]) for first, second in pairs) for kind in (0, 1)]


# Cousins are born in one tick, a child outlives its parent, and a large load changes hands twice.
heavy = {"cpu_us": 20_000, "memory_bytes": 150 * MIB, "write_bytes": 20 * MIB}
family = [
    process(None, 20, (0, heavy), (10, {})),
    process(0, 30, (0, {}), (20, heavy)),
    process(0, 20, (0, {})),
    process(2, 20, (10, heavy)),
    process(1, 30, (10, {})),
    process(0, 30, (10, {})),
    process(3, 30, (10, {})),
    process(None, 30, (20, {})),
]
with playing(family) as (player, folder, memory_cap, disk_cap):
    parents, footprints = {}, []
    while player.poll() is None:
        with contextlib.suppress(OSError):  # An actor may exit while it's being read.
            living = descendants(player.pid)
            parents = living | parents
            footprints.append(footprint([player.pid, *living]))
        time.sleep(0.005)
    assert player.returncode == 0, player.stdout.read()
    pid_limit = int(open("/proc/sys/kernel/pid_max").read())
    born = sorted(parents, key=lambda pid: (pid - player.pid) % pid_limit)
    played = [None if parents[pid] == player.pid else born.index(parents[pid]) for pid in born]
    assert played == [member["parent"] for member in family], played
    assert 150 * MIB <= max(memory for memory, _ in footprints) <= memory_cap < 220 * MIB
    assert max(disk for _, disk in footprints) == disk_cap == 8 * MIB
    assert not any(map(stat, born)) and os.listdir(folder) == []

# However playback ends, no actor is left.
for victim, sent, code in [
    ("player", signal.SIGTERM, -signal.SIGTERM),
    ("player", signal.SIGINT, -signal.SIGINT),
    ("player", signal.SIGHUP, -signal.SIGHUP),
    ("player", signal.SIGQUIT, -signal.SIGQUIT),
    ("player", signal.SIGXCPU, -signal.SIGXCPU),
    ("player", signal.SIGKILL, -signal.SIGKILL),
    ("actor", signal.SIGKILL, 1),
]:
    lasting = [process(parent, 600, (0, {"write_bytes": MIB})) for parent in (None, 0, 1)]
    with playing(lasting) as (player, folder, _, _):
        wait_until(lambda: len(descendants(player.pid)) == 3)
        actors = list(descendants(player.pid))
        wait_until(lambda: labeled(actors[2], "io", "wchar:") >= MIB)
        os.kill(player.pid if victim == "player" else actors[1], sent)
        assert player.wait(30) == code, player.stdout.read()
        wait_until(lambda: not any(map(stat, actors)))
        left = [name for _, _, names in os.walk(folder) for name in names]
        assert left == (["cues"] if code == -signal.SIGKILL else []), left


# Nor is one left that was still being born.
def actors_in(folder):
    found = []
    for path in glob.glob("/proc/[0-9]*/cmdline"):
        with contextlib.suppress(OSError), open(path, "rb") as file:
            found += [path] if os.fsencode(folder) in file.read() else []
    return found


for sent in (signal.SIGTERM, signal.SIGKILL):
    crowd = [process(parent, 600, (0, {})) for parent in [None] + [0] * 200]
    with playing(crowd) as (player, folder, _, _):
        wait_until(lambda: len(actors_in(folder)) >= 5)
        player.send_signal(sent)
        assert player.wait(30) == -sent, player.stdout.read()
        wait_until(lambda: not actors_in(folder))

# The allowances hold even under the largest environment that Linux usually permits.
save("ten", [process(None, 3, (0, {}))] * 10)
standin("play", "ten", "--memory-cap", "57M", "--disk-cap", "0",
        env={f"PADDING_{index}": "x" * 100_000 for index in range(20)})

# A script that's too long to measure is refused before its curves are worked out.
save("long", [process(None, 50_000_000, (0, {"cpu_us": 1}))])
for command in (["play"], ["tune", "--against", "long", "-o", "tuned"]):
    refusal = standin(*command, "long", "--memory-cap", "220M", "--disk-cap", "0", code=1)
    assert "over the memory cap" in refusal.stderr
    assert resource.getrusage(resource.RUSAGE_CHILDREN).ru_maxrss * 1024 < 220 * MIB
