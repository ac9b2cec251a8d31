#!/usr/bin/env python3
"""Gives play and tune files of drawn shapes and sizes, and looks at the most memory that they take."""
import os
import random
import subprocess

from support import MIB, process, save, standin, with_peak_memory

os.nice(10)  # Other tests are timed.
START = '{"tick_ms":10,"processes":['
BRIEF = START + '{"start":0,"end":2,"stages":[{"start":0,"per_tick":{}}]}]}'


def crowd(size, stages, members=""):
    """Returns a script with as many stages as its size allows, and this many in each process."""
    listed = ",".join(f'{{"start":{tick},"per_tick":{{}}}}' for tick in range(stages))
    role = f'{{{members}"start":0,"end":{stages},"stages":[{listed}]}}'
    return START + ",".join([role] * max(size // (len(role) + 1) - 1, 1)) + "]}"


def rhythms(size, stages):
    """Returns a script with as many repeats as its size allows, and this many stages in each."""
    listed = ",".join(f'{{"start":{tick},"per_tick":{{}}}}' for tick in range(stages))
    starts = range(0, size // (len(listed) + 42) * 2 * stages, 2 * stages)
    parts = ",".join(f'{{"start":{start},"every":{stages},"stages":[{listed}]}}' for start in starts)
    return START + f'{{"start":0,"end":{starts.stop},"stages":[{parts}]}}]}}'


# Each takes about this many bytes. Most are as costly to decode, or to complain of, as they can be.
SHAPES = {
    "processes": lambda size: crowd(size, 1),
    "spare_room": lambda size: crowd(size, draw.choice([5, 9, 33, 65, 129])),
    "stages": lambda size: crowd(size, size // 32),
    "cut_short": lambda size: crowd(size, 33)[:-2],
    "long_name": lambda size: START + '{"%s":0}]}' % ("a" * size),
    "quoted_name": lambda size: '{"%s":0}' % ('aaaaaa\\"' * (size // 8)),
    "stages_and_name": lambda size: crowd(size // 2, 65)[:-1] + ',"%s":0}' % ("a" * (size // 2)),
    "names": lambda size: "{" + ",".join(f'"{n:x}":0' for n in range(size // 11)) + "}",
    "nesting": lambda size: START + "[" * (size // 8) + " " * (size * 7 // 8),
    "numbers": lambda size: START + "0," * (size // 2),
    "spaces": lambda size: crowd(0, 3) + " " * size,
    "repeats": lambda size: rhythms(size, 2),
    "long_rounds": lambda size: rhythms(size, draw.choice([5, 9, 33, 65, 129])),
    "named_processes": lambda size: crowd(size, 1, '"name":"a",'),
    "long_process_name": lambda size: crowd(0, 1, '"name":"%s",' % ("a" * size)),
}
draw = random.Random(1)


def write(path, text):
    with open(path, "w") as file:
        file.write(text)


def refusal(cap, *arguments, **options):
    """Checks that the program fails within the cap, and returns its message."""
    code, errors, peak = with_peak_memory(
        *arguments, "--memory-cap", str(cap), "--disk-cap", "0", **options)
    assert code == 1 and peak <= cap, (arguments, code, errors, peak, cap)
    return errors.splitlines()[0]


def is_unread(message):
    return "over the memory cap" in message and "show" in message


def check_least_cap(*arguments):
    """Closes in on the least cap under which the files are read, where there's least to spare."""
    low, high = 16 * MIB, 400 * MIB
    while high - low > MIB // 2:
        cap = (low + high) // 2
        low, high = (cap, high) if is_unread(refusal(cap, *arguments)) else (low, cap)
    assert high < 400 * MIB, arguments


# The recordings here are of other families, so every command fails however large its cap is.
write("brief", BRIEF)
write("small_crowd", crowd(MIB - 100, 33))
write("small_name", SHAPES["long_name"](MIB - 100))
for name, shape in SHAPES.items():
    for size in (draw.randrange(MIB, 3 * MIB), draw.randrange(3 * MIB, 20 * MIB)):
        write(name, shape(size))
        check_least_cap("play", "brief", "--against", name)
        small = draw.choice(["small_name", "small_crowd"])
        check_least_cap("tune", name, "--against", small, "-o", "out")

        # A pipe, whose size isn't known, gets the same answer.
        with subprocess.Popen(["cat", name], stdout=subprocess.PIPE) as cat:
            cap = draw.randrange(21 * MIB, 60 * MIB)
            piped = refusal(cap, "play", "brief", "--against", "/dev/stdin", stdin=cat.stdout)
        assert piped.replace("/dev/stdin", name) == refusal(cap, "play", "brief", "--against", name)

    # A file under 1 MB is read under any cap, and 16M is enough for two.
    write(name, shape(MIB - 200))
    assert not is_unread(refusal(16 * MIB, "play", name))
    assert not is_unread(refusal(16 * MIB, "tune", "small_crowd", "--against", name, "-o", "out"))
    os.remove(name)

# Nor does it matter if both are all processes, which cost the most for their size.
for members in ("", '"name":"a",'):
    write("first", crowd(MIB - 200, 1, members))
    assert not is_unread(refusal(16 * MIB, "tune", "first", "--against", "first", "-o", "out"))

write("first", crowd(8 * MIB, 65))
write("second", crowd(8 * MIB, 33))
check_least_cap("tune", "first", "--against", "second", "-o", "out")
write("deep", START + "[" * (160 * MIB))
refusal(180 * MIB, "play", "deep")
assert is_unread(refusal(16 * MIB, "play", "/dev/zero"))

# A file's text is gone by the time that its script needs the memory.
save("heavy", [process(None, 2, (0, {"memory_bytes": 200 * MIB - 8000}))])
for padding in (12, 24, 30, 40):
    write("padded", open("heavy").read() + " " * (padding * MIB))
    standin("play", "padded", "--memory-cap", "220M", "--disk-cap", "0")

standin("play", "/dev/stdin", "--memory-cap", "1000000T", "--disk-cap", "0", input=BRIEF)
