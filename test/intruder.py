#!/usr/bin/env python3
"""Reaches the two checks that playback makes as it runs, by slipping a process into its family."""
import os
import shlex
import sys
import tempfile

from support import descendants, process, save, stat, wait_until, with_stranger


def intrude(command, ticks, mebibytes):
    """Has the player adopt an orphan that holds some memory, and returns what it printed."""
    save("script", [process(parent, ticks, (0, {"write_bytes": 1})) for parent in (None, 0)])
    hold = f"import time; held = b'x' * ({mebibytes} << 20); time.sleep(60)"
    leave_orphan = f"read _ < gate; {shlex.join([sys.executable, '-c', hold])} &"
    arguments = [*command, "script", "--memory-cap", "60M", "--disk-cap", "1M"]
    with tempfile.TemporaryDirectory(dir="/tmp") as folder:
        with with_stranger(leave_orphan, *arguments, env={"TMPDIR": folder}) as (player, stranger):
            wait_until(lambda: len(descendants(player.pid)) == 3)
            actors = set(descendants(player.pid)) - {stranger}
            with open("gate", "w") as gate:
                gate.write("go\n")
            assert player.wait(30) == 1
            assert not any(map(stat, actors)) and os.listdir(folder) == []
            assert not os.path.exists("tuned")
            # The build for tests adds a trace to an error, in indented lines.
            return [line.rstrip() for line in player.stdout if not line.startswith("  ")]


os.mkfifo("gate")
for command in (["play"], ["tune", "--against", "script", "-o", "tuned"]):
    # This script lasts an hour, so the check can't be waiting for its end.
    printed = intrude(command, ticks=36_000, mebibytes=60)
    assert printed == ["error: playback was stopped, since its measured memory passed the cap"], \
        printed

    # Under the cap it plays on, but there's no report on a family that isn't the script's.
    printed = intrude(command, ticks=50, mebibytes=30)
    assert printed == ["error: the family that /proc showed isn't the script's"], printed
