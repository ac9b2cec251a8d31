#!/usr/bin/env python3
"""Plays drawn families under every limit on open files, up to one that's enough."""
import os
import random
import resource
import subprocess
import tempfile

from support import PROGRAM, process, save

draw = random.Random(1)


def drawn_family():
    family, start = [], 0
    for _ in range(draw.randint(1, 14)):
        start += draw.choice([0, 0, 0, 1])
        living = [at for at, member in enumerate(family) if member["end"] > start]
        load = {"cpu_us": draw.choice([0, 5000]), "write_bytes": draw.choice([0, 1000])}
        family.append(process(draw.choice([None, *living]), start + draw.randint(1, 4), (start, load)))
    return family


def refusal(limit, command, inherited=()):
    """Returns None if it played. If it didn't, it has to say why, and leave nothing behind."""
    with tempfile.TemporaryDirectory(dir="/tmp") as folder:
        done = subprocess.run(
            [PROGRAM, *command, "script", "--memory-cap", "1G", "--disk-cap", "1G"],
            capture_output=True, encoding="utf-8", timeout=120, env={"TMPDIR": folder},
            pass_fds=inherited,
            preexec_fn=lambda: resource.setrlimit(resource.RLIMIT_NOFILE, (limit, limit)))
        assert os.listdir(folder) == []
    if done.returncode == 0:
        return None
    assert done.returncode == 1, done
    assert "the limit on open files is too low for this script" in done.stderr, done
    return done.stderr


spares = [os.open("/dev/null", os.O_RDONLY) for _ in range(6)]
beyond = os.dup2(spares[0], 500)  # This is above every limit here, so it takes up no room.
for case in range(16):
    family, inherited = drawn_family(), spares[:draw.choice([0, 0, 2, 6])]
    save("script", family, tick_ms=10)
    command = [["play"], ["tune", "--against", "script", "-o", "tuned", "--rounds", "2"]][case % 2]
    most_alive = max(
        sum(other["start"] <= member["start"] < other["end"] for other in family)
        for member in family)

    # Under 9 the runtime may not get as far as the script. Nothing that could play is refused.
    enough = 12 + len(inherited) + most_alive
    for limit in range(9 + len(inherited), enough):
        assert f"ulimit -n {enough}\n" in refusal(limit, command, [*inherited, beyond]), family
    for limit in (enough, enough + 1):
        assert refusal(limit, command, [*inherited, beyond]) is None, family

# A parent's threads may use up its own files before it starts a child, if there are cores for them.
save("script", [process(None, 2, (0, {"cpu_us": 36_000})), process(0, 2, (1, {}))], tick_ms=10)
for limit in [14, 15, 16] * 8:
    refusal(limit, ["play"])
assert refusal(17, ["play"]) is None
