#!/usr/bin/env python3
"""Takes a real workload from its recording to a tuned script."""
import re

from support import MIB, WORKLOAD, process, processes, save, standin

CAPS = ["--memory-cap", "200M", "--disk-cap", "32M"]


def family(path):
    return [(process.get("parent"), process["start"], process["end"]) for process in processes(path)]


def tune(script, rounds):
    return standin("tune", script, "--against", "recording", "-o", "tuned", "--rounds", rounds, *CAPS)


standin("record", "-o", "recording", *WORKLOAD, "--secret-option")
standin("draft", "recording", "-o", "draft")
tune("draft", "0")
assert processes("tuned") == processes("draft")

# Half the writes is an error that no noise could hide, so tuning has to mend it.
with open("draft") as draft, open("spoiled", "w") as spoiled:
    spoiled.write(re.sub(r'(?<="write_bytes":)\d+', lambda n: str(int(n[0]) // 2), draft.read()))
report = tune("spoiled", "3").stdout
best = float(re.search(r"as drafted: error ([\d.]+)%", report)[1])
rounds = re.findall(r"round \d: error ([\d.]+)%, (kept|dropped)", report)
assert len(rounds) == 3, report
for error, verdict in rounds:
    assert float(error) <= best if verdict == "kept" else float(error) >= best, report
    best = min(best, float(error))
assert f"mean error: {best:.2f}%" in report, report

replay = standin("play", "tuned", "--against", "recording", *CAPS).stdout
assert float(re.search(r"writes: ([\d.]+)% match", replay)[1]) > 70, replay
assert float(re.search(r"memory: ([\d.]+)% match", replay)[1]) > 90, replay
assert family("tuned") == family("recording")
assert "secret" not in open("tuned").read()

# A file with names can be tuned as it is, and what's saved has none, from the first round on.
unnamed = [process(None, 3, (0, {"memory_bytes": 20 * MIB})), process(0, 3, (1, {}))]
save("named", [{"name": "secret", **member} for member in unnamed])
for rounds in ("0", "2"):
    standin("tune", "named", "--against", "named", "-o", "tuned", "--rounds", rounds, *CAPS)
    assert family("tuned") == family("named") and "name" not in open("tuned").read()
