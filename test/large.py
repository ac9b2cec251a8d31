#!/usr/bin/env python3
"""Drafts an hour's recording, and records and plays a family of hundreds."""
import json
import random

from support import processes, standin

noise = random.Random(1)
stages = [
    {"start": tick, "per_tick": {"cpu_us": tick // 3000 % 2 * 80_000 + noise.randrange(4000)}}
    for tick in range(36_000)
]
with open("hour", "w") as file:
    family = [{"start": 0, "end": len(stages), "stages": stages}] * 10
    file.write(json.dumps({"tick_ms": 100, "processes": family}))
assert "10 processes and 120 stages" in standin("draft", "hour", "-o", "script").stdout

standin("record", "-o", "crowd", "sh", "-c", "for i in $(seq 300); do sleep 3 & done; wait")
assert len(processes("crowd")) >= 301
standin("play", "crowd", "--memory-cap", "2G", "--disk-cap", "100M")
