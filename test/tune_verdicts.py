#!/usr/bin/env python3
"""Tunes scripts whose adjustments can go only one way, and looks at what's saved."""
from support import (
    MIB, adjustments, curve, error_as_drafted, mean_error, process, processes, save, standin)


def load(level):
    """Moves all four curves together, so that noise in one can't change a verdict."""
    return {"cpu_us": 500 * level, "memory_bytes": MIB * level,
            "read_bytes": MIB * level // 100, "write_bytes": MIB * level // 100}


def tune(rounds, memory_cap, disk_cap):
    """Returns the report and each round's verdict."""
    report = standin(
        "tune", "script", "--against", "recording", "-o", "tuned", "--rounds", str(rounds),
        "--memory-cap", memory_cap, "--disk-cap", disk_cap).stdout
    return report, [verdict for _, verdict in adjustments(report)]


def stages(path):
    return [member["stages"] for member in processes(path)]


# The script has the right burst in the wrong process. Its family's curves already match, and a
# correction smears the burst over the child's one stage, which is far worse.
idle, burst = [(0, load(0))], [(0, load(0)), (3, load(100))]
save("recording", [process(None, 4, *idle), process(0, 4, *burst)], tick_ms=250)
save("script", [process(None, 4, *burst), process(0, 4, *idle)], tick_ms=250)
report, verdicts = tune(2, "1G", "1G")
assert verdicts == ["dropped", "dropped"], report
assert stages("tuned") == stages("script")
assert error_as_drafted(report) == mean_error(report), report

# Either cap leaves room for a level of about 40. From 10 toward 100, a whole step and a half step
# are over it, a quarter step reaches 32, and another quarter is over it again.
save("recording", [process(None, 4, (0, load(100)))], tick_ms=250)
save("script", [process(None, 4, (0, load(10)))], tick_ms=250)
over = "over a cap, so not played"
for caps in [("60M", "1G"), ("1G", "410K")]:
    report, verdicts = tune(2, *caps)
    assert verdicts == [over, over], report
    assert stages("tuned") == stages("script")

    report, verdicts = tune(4, *caps)
    assert verdicts == [over, over, "kept", over], report
    assert {size // MIB for size in curve(processes("tuned")[0], "memory_bytes")} <= {31, 32}
    assert (mean_error(report), "kept") in adjustments(report), report
