"""What the scripts in this folder share."""
import contextlib
import glob
import json
import os
import random
import re
import resource
import signal
import subprocess
import sys
import time

PROGRAM = os.environ["PROGRAM"]
WORKLOAD = [sys.executable, os.path.join(os.path.dirname(os.path.abspath(__file__)), "workload.py")]
MIB = 1 << 20

# A background job starts with these ignored, which the program would inherit and respect.
for ignored in (signal.SIGINT, signal.SIGHUP, signal.SIGQUIT):
    signal.signal(ignored, signal.SIG_DFL)


def standin(*arguments, code=0, **options):
    done = subprocess.run(
        [PROGRAM, *arguments], capture_output=True, encoding="utf-8", timeout=120, **options)
    assert done.returncode == code, done
    return done


@contextlib.contextmanager
def with_stranger(shell_line, *arguments, **options):
    """Starts the program with a child that it didn't start, and yields it and that child's pid."""
    launch = f'({shell_line}) > /dev/null 2>&1 & echo $!; exec "$@"'
    program = subprocess.Popen(
        ["sh", "-c", launch, "sh", PROGRAM, *arguments], start_new_session=True,
        stdout=subprocess.PIPE, stderr=subprocess.STDOUT, encoding="utf-8", **options)
    try:
        yield program, int(program.stdout.readline())
    finally:
        with contextlib.suppress(ProcessLookupError):
            os.killpg(program.pid, signal.SIGKILL)


def written(part):
    """A part is a repeat, or a stage as its start and what it uses in each tick."""
    return part if isinstance(part, dict) else {"start": part[0], "per_tick": part[1]}


def process(parent, end, *parts):
    parts = list(map(written, parts))
    return {"parent": parent, "start": parts[0]["start"], "end": end, "stages": parts}


def repeat(start, every, *stages):
    return {"start": start, "every": every, "stages": list(map(written, stages))}


def save(path, family, tick_ms=100):
    with open(path, "w") as file:
        json.dump({"tick_ms": tick_ms, "processes": family}, file)


def save_loop(path, ticks, period):
    """Every tick differs, and in one round out of five an edge falls a tick early or late."""
    noise = random.Random(1)
    used = [{"cpu_us": noise.randrange(2000), "memory_bytes": 10 * MIB} for _ in range(ticks)]
    for round in range(int(ticks / period)):
        start, end = (int(round * period) + edge + noise.choice([-1, 1] + [0] * 8) for edge in (2, 8))
        for tick in range(start, end):
            used[tick] = {"cpu_us": noise.randrange(95_000, 100_000),
                          "memory_bytes": noise.randrange(158 * MIB, 162 * MIB)}
        used[end - 1]["write_bytes"] = 8 * MIB
    save(path, [process(None, ticks, *enumerate(used))])


def match(report, name):
    """Returns the percentage by which a report says that a resource's curves match."""
    return float(re.search(rf"^{name}: ([\d.]+)% match$", report, re.M)[1])


def mean_error(report):
    return float(re.search(r"^mean error: ([\d.]+)%\n\Z", report, re.M)[1])


def error_as_drafted(report):
    return float(re.search(r"^as drafted: error ([\d.]+)%$", report, re.M)[1])


def adjustments(report):
    """Returns each error and verdict in a report of tune's. One that wasn't played has no error."""
    lines = re.findall(r"^round \d+: (?:error ([\d.]+)%, )?(.*)$", report, re.M)
    return [(float(error) if error else None, verdict) for error, verdict in lines]


def smallest_caps(path):
    """Returns the memory cap and the disk cap that `show` gives, in MiB."""
    caps = re.search(r"--memory-cap (\d+)M --disk-cap (\d+)M", standin("show", path).stdout)
    return int(caps[1]), int(caps[2])


def seconds_worked():
    used = resource.getrusage(resource.RUSAGE_CHILDREN)
    return used.ru_utime + used.ru_stime


def processes(path):
    with open(path) as file:
        return json.load(file)["processes"]


def curve(process, field):
    """Returns the field's value for each tick of the process's life."""
    stages = process["stages"]
    ends = [stage["start"] for stage in stages[1:]] + [process["end"]]
    return [s["per_tick"][field] for s, end in zip(stages, ends) for _ in range(s["start"], end)]


def stat(pid):
    """Returns the fields of a process's stat after its name, or None if it has exited."""
    try:
        with open(f"/proc/{pid}/stat", "rb") as file:
            fields = file.read().rpartition(b")")[2].decode().split()
    except (FileNotFoundError, ProcessLookupError):
        return None
    return None if fields[0] in "ZX" else fields


def descendants(pid):
    """Returns each descendant's parent, by pid."""
    parents = {}
    with contextlib.suppress(FileNotFoundError), open(f"/proc/{pid}/task/{pid}/children") as file:
        for child in map(int, file.read().split()):
            parents |= {child: pid} | descendants(child)
    return parents


class FamilyLog:
    """A file in which the members of a family each write lines of an event and their pid."""

    def __init__(self, path):
        self.path = path
        open(path, "w").close()

    def pids(self, *events):
        """Returns the pid of each line that has one of these events, in rising order."""
        with open(self.path) as file:
            return sorted(int(pid) for event, pid in map(str.split, file) if event in events)


def wait_until(condition):
    deadline = time.monotonic() + 30
    while not condition():
        assert time.monotonic() < deadline, "waited too long"
        time.sleep(0.01)


def labeled(pid, name, label):
    with open(f"/proc/{pid}/{name}") as file:
        return sum(int(line.split()[1]) for line in file if line.startswith(label))


def scratch_bytes(pid):
    """Returns the size of the nameless files that a process has opened."""
    files = [os.stat(fd) for fd in glob.glob(f"/proc/{pid}/fd/*") if int(os.path.basename(fd)) > 2]
    return sum(file.st_size for file in files if file.st_nlink == 0)


# Linux counts a process's memory from before its exec too, so a small launcher starts the program.
LAUNCHER = """
import os, sys
_, status, used = os.wait4(os.posix_spawn(sys.argv[1], sys.argv[1:], os.environ), 0)
print(os.waitstatus_to_exitcode(status), used.ru_maxrss * 1024)
"""


def with_peak_memory(*arguments, **options):
    """Returns the program's exit code, its errors and the most memory that it held."""
    done = subprocess.run(
        [sys.executable, "-ISc", LAUNCHER, PROGRAM, *arguments],
        capture_output=True, encoding="utf-8", timeout=120, check=True, **options)
    code, peak = map(int, done.stdout.splitlines()[-1].split())
    return code, done.stderr, peak
