#!/usr/bin/env python3
"""Plays drawn families under every limit on open files, up to one that's enough."""
import os
import random
import resource
import subprocess
import tempfile

from support import PROGRAM, process, save

draw = random.Random(1)


def drawn_family():
    family, start = [], 0
    for _ in range(draw.randint(1, 14)):
        start += draw.choice([0, 0, 0, 1])
        living = [at for at, member in enumerate(family) if member["end"] > start]
        load = {"cpu_us": draw.choice([0, 30_000]), "write_bytes": draw.choice([0, 1000])}
        family.append(process(draw.choice([None, *living]), start + draw.randint(1, 4), (start, load)))
    return family


def plays_under(limit, command, inherited):
    """Returns whether it played. If it didn't, it has to say why, and leave nothing behind."""
    with tempfile.TemporaryDirectory(dir="/tmp") as folder:
        done = subprocess.run(
            [PROGRAM, *command, "script", "--memory-cap", "1G", "--disk-cap", "1G"],
            capture_output=True, encoding="utf-8", timeout=120, env={"TMPDIR": folder},
            pass_fds=inherited,
            preexec_fn=lambda: resource.setrlimit(resource.RLIMIT_NOFILE, (limit, limit)))
        assert os.listdir(folder) == []
    if done.returncode != 0:
        assert done.returncode == 1, done
        assert "the limit on open files is too low for this script" in done.stderr, done
    return done.returncode == 0


spares = [os.open("/dev/null", os.O_RDONLY) for _ in range(6)]
beyond = os.dup2(spares[0], 500)  # This is above every limit here, so it takes up no room.
for case in range(16):
    family, inherited = drawn_family(), spares[:draw.choice([0, 0, 2, 6])]
    save("script", family, tick_ms=10)
    command = [["play"], ["tune", "--against", "script", "-o", "tuned", "--rounds", "2"]][case % 2]
    most_alive = max(
        sum(other["start"] <= member["start"] < other["end"] for other in family)
        for member in family)

    # Under 9 the runtime may not get as far as the script. Nothing that could play is refused.
    limits = range(9 + len(inherited), 12 + len(inherited) + most_alive + 2)
    played = [plays_under(limit, command, [*inherited, beyond]) for limit in limits]
    assert played[-2:] == [True, True], (family, played)
