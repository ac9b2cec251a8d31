#!/usr/bin/env python3
"""Takes a real workload from its recording to a tuned script."""
import re

from support import (
    MIB, WORKLOAD, adjustments, error_as_drafted, match, mean_error, process, processes, save,
    standin)

CAPS = ["--memory-cap", "200M", "--disk-cap", "32M"]


def family(path):
    return [(process.get("parent"), process["start"], process["end"]) for process in processes(path)]


def tune(script, rounds):
    return standin("tune", script, "--against", "recording", "-o", "tuned", "--rounds", rounds, *CAPS)


standin("record", "-o", "recording", *WORKLOAD, "--secret-option")
standin("draft", "recording", "-o", "draft")
tune("draft", "0")
assert processes("tuned") == processes("draft")

# Half the writes is an error that no noise could hide, so tuning has to mend it.
with open("draft") as draft, open("spoiled", "w") as spoiled:
    spoiled.write(re.sub(r'(?<="write_bytes":)\d+', lambda n: str(int(n[0]) // 2), draft.read()))
report = tune("spoiled", "3").stdout
best = error_as_drafted(report)
assert len(adjustments(report)) == 3, report
for error, verdict in adjustments(report):
    assert verdict in ("kept", "dropped"), report
    assert error <= best if verdict == "kept" else error >= best, report
    best = min(best, error)
assert mean_error(report) == best, report

replay = standin("play", "tuned", "--against", "recording", *CAPS).stdout
assert match(replay, "writes") > 70 and match(replay, "memory") > 90, replay
assert family("tuned") == family("recording")
assert "secret" not in open("tuned").read()

# A file with names can be tuned as it is, and what's saved has none, from the first round on.
unnamed = [process(None, 3, (0, {"memory_bytes": 20 * MIB})), process(0, 3, (1, {}))]
save("named", [{"name": "secret", **member} for member in unnamed])
for rounds in ("0", "2"):
    standin("tune", "named", "--against", "named", "-o", "tuned", "--rounds", rounds, *CAPS)
    assert family("tuned") == family("named") and "name" not in open("tuned").read()
