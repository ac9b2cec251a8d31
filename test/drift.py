#!/usr/bin/env python3
"""Drafts a noisy day whose rhythm drifts. It needn't be found, but gives the search far more to try."""
import os

from support import save_loop, seconds_worked, standin

os.nice(10)  # Other tests are timed.
save_loop("recording", 864_000, 20.37)
standin("draft", "recording", "-o", "script")
assert seconds_worked() < 60
