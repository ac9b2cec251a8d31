# Reviews

Bugs 1 to 5 have since been fixed. The owner has settled every question below, and the smaller things:
they stay as they are. README.md lists those that can make a recording too low.

## 2027-01-09, at d6e2231

Two bugs were found.

### What was tried
- `record`: odd names and arguments, `nohup`, inherited children, forks, locked memory, a first
  thread that exits, and the edges of `--for`.
- `draft`: about 79,000 drawn families, with exact and rough rounds, amounts up to 2^53 and 1 to 100
  stages, checked for names, stage counts, means, and the error against `--no-repeats`.
- `play` and `tune`: 229 drawn families under the very caps that `show` prints, 1,000 processes, a
  chain of 20, signals, and odd values of $TMPDIR.
- Files: bad names, cut short, doubled, piped in, and an output that's a link to the recording.
- Everything ran as root, on four cores.

### Bug 1: a child that's the same size as its parent is measured with no memory
Record this, with `standin record -o run.json python3 pair.py`:

    import os, time
    if os.fork(): os._exit(0)
    os.fork()
    held = b"x" * (200 << 20)
    time.sleep(3)

**Right:** a peak of about 410 MiB, and a cap above that. Each of the two processes takes its 200 MiB
after the fork, and /proc showed 205,376 kB of `Private_Dirty` for each. NOTES.md says that memory is
the proportional set size, and excepts only a child of vfork.

**Seen**, in 14 of 16 runs: the child has `"memory_bytes":0` while it sleeps. Usually the family's
peak is 204.9 MiB, and `show` says `--memory-cap 229M`. Nothing warns of it, and the draft reports a
100% match. The supplier would size a computer with half of the memory.

This does it too, in 12 of 12 runs. /proc shows 200.7 MiB for each, and `show` has `0 B` for the child:

    #include <sys/mman.h>
    #include <unistd.h>
    char pool[200 << 20];
    int main(void) { fork(); mlockall(MCL_CURRENT | MCL_FUTURE); sleep(2); }

**Playback is measured wrongly too.** Take a script of 20 processes, each the child of the one
before, that each hold 50 MiB in ticks 0 to 10, at 100 ms a tick.
- `play` should report about 1,000 MiB. It reported a mean of 273, 607 and 607 MiB in three runs.
- `tune`, against that same file, should leave each process near 50 MiB. It raised 8, 7 and 2 of them
  to about 100 MiB. The last of those scripts asks for 1,088 MiB, and was called a 99.98% match.

### Bug 2: exact rounds are lost, though `--stages` has room for them
Draft this with `--stages 4`. The same ticks as plain stages give the same result.

    {"tick_ms":100,"processes":[{"start":0,"end":44,"stages":[
    {"start":0,"per_tick":{"memory_bytes":104857600,"read_bytes":1048576}},
    {"start":4,"every":11,"stages":[
    {"start":0,"per_tick":{"cpu_us":100000,"memory_bytes":104857600}},
    {"start":2,"per_tick":{"memory_bytes":104857600}},
    {"start":5,"per_tick":{"cpu_us":100000,"memory_bytes":105906176}}]}]}]}

**Right:** about 100% for processor. The file itself has four stages, and NOTES.md says that exact
rounds "lose nothing but noise in a draft, if `--stages` has room for one round and the stages around
it".

**Seen:** four plain stages, no repeat, and a 58.16% match for processor. With `--stages 5`, or with
`"end":121`, it's 100%. It's rare: one drawn family had it, and the report does show the loss.

### For the owner to decide
These look deliberate, but each could lead to a computer of the wrong size.
- **Should `show` give the workload's memory apart from the player's?** README.md says to size memory
  by what `show` prints. For 12 processes of 10 MiB each, over a day at the default tick, that's
  `--memory-cap 2927M`, nearly all of it for the player's own readings.
- **Should memory that comes and goes between samples count?** At `--tick-ms 1000`, a program that
  briefly filled 400 MiB was recorded with a peak of 492 KiB, and no warning.
- **Should files in memory count?** A program that kept 500 MiB in /dev/shm, unmapped, was recorded
  with under 2 MiB, and its cap was 34M.
- **Should `record` warn of work that it can't see?** Writing and syncing 200 MiB through a mapped file
  was recorded as no writes. A parent that ignores SIGCHLD, whose brief children kept one core busy,
  was recorded at 0.13 cores.
- **Should a last tick that's cut short be scaled?** A busy loop under `--tick-ms 10000 --for 1s` was
  recorded as 0.10 cores for 10 s.
- **Is an inferred parent good enough?** In `sh -c 'sleep 0.55; (sleep 1 &)'` the true parent is never
  seen, so the second `sleep` is given to its grandparent. `record` warns.

Smaller things: the recorded program doesn't get environment variables that begin with `STET_`.
Playback is refused, with a reason, if $TMPDIR is a symbolic link that lies in /tmp. SIGUSR1 leaves
playback's folder behind, as SIGKILL does.

## 2027-01-09, at 593dd1a

This review looked where the one above didn't. It found three more bugs, all in `record`.

### What was tried
- Stopping `record`: Ctrl-C once and twice, on a real terminal, and after the program had ended.
- Long recordings: up to an hour at 10 ms, and 51,674 processes, whose pids wrapped around.
- Hard families: daemons that fork twice, `strace -f`, 20,000 execs from a second thread, 12,000
  threads, 8 GiB of memory, and `standin play` itself. A Go build's totals were within 0.1% of Linux's.
- What `record` and `play` start with: SIGCHLD ignored, closed streams, and root with no capabilities.
- `draft`: seven kinds of day, such as a leak, random bursts and several timers. None took over 35 s.
- `play` and `tune`: 60 s ticks, thousands of brief processes with 64 open files, limits on file size,
  processor time and data, a 35 s pause, a killed or stopped process, and a removed scratch folder.
  None left a process or a file behind.
- Everything ran as root, on four cores.

### Bug 3: a second Ctrl-C throws the recording away, and leaves daemons running
This service takes a while to shut down:

    import signal, time
    def stop(*_): time.sleep(5); raise SystemExit
    signal.signal(signal.SIGINT, stop); signal.signal(signal.SIGTERM, stop)
    time.sleep(8)

On a terminal, run `standin record -o run.json sh -c 'setsid python3 svc.py &'`. Press Ctrl-C after
two seconds. Nothing is printed, so press it again a second later.

**Right:** run.json is saved, and the service is ended. README.md says that Ctrl-C "stops the family
sooner, and keeps the recording", and that it's saved even if stopping the family fails. Nothing says
that a second press discards what may be a day's run.

**Seen**, with gaps of 0.3, 1 and 1.8 s: `standin` dies of SIGINT with no message, there's no
run.json, and the service runs on. With `python3 svc.py` as the command, the recording is lost too.
With one press, or two that are 0.1 s apart, all is well.

**One press can do it too.** A SIGINT that came 0.8 s after the program had ended by itself lost the
whole of a 560 s recording. That was bug 4's program, for which `record` was still silently at work.

### Bug 4: `record` takes minutes to finish after a long run that starts background jobs
Record this with `standin record -o run.json --tick-ms 10 python3 jobs.py 3600`:

    import os, sys, time
    end = time.time() + int(sys.argv[1])
    while time.time() < end:
        os.system("sleep 0.02 &")
        for _ in range(10): time.sleep(0.004)

**Right:** the file is saved within seconds of the program's end. It has 68 MB, which `show` reads in
0.2 s.

**Seen:** `record` goes on for two minutes, with nothing printed or saved, and bug 3 can lose the
recording in that time. The wait grows at least as the square of the run's length:

| Run | Processes | Wait after it ends |
|-|-|-|
| 2 minutes | 3,018 | 0.3 s |
| 8 minutes | 11,808 | 1.8 s |
| 30 minutes | 45,112 | 16 s |
| 1 hour | 92,708 | 118 s |

Ten hours at the default tick have as many ticks as that hour, and README.md speaks of whole days. No
run that long was tried.

### Bug 5: a child is given to its grandparent, though its parent was recorded
Record this at the default tick. Each of processes 1 to 50 starts one `sleep`, and exits 10 ms later.

    import os, time
    for n in range(50):
        if os.fork() == 0:
            time.sleep(2 + n * 0.331)
            if os.fork() == 0: os.execlp("sleep", "sleep", "20")
            time.sleep(0.01); os._exit(0)
    for _ in range(100):
        if os.fork() == 0: time.sleep(40); os._exit(0)
    time.sleep(40)

**Right:** the first `sleep` has parent 1, the second has parent 2, and so on. README.md says that an
inferred parent is "the true one if that was recorded, and no older process exited in the same tick".
These parents are all recorded, and they exit three ticks apart. SPEC.md says that every recorded
process keeps its parent.

**Seen:** 2, 3 and 3 of the 50 had parent 0, in three runs. In one, process 177 was born in tick 106
with parent 0, while its true parent, 27, has `"end":108`, and no other process ended near then.
`record` gives only its usual warning, which also counts the 40 or more that it got right.

### For the owner to decide
- **Should one large burst make the smaller ones noise?** A program read 400 MiB as it started, and
  then 20 MiB at 30 irregular times. With `--stages 1000` its draft had 5 stages, and matched 32% for
  reads. README.md says that only noise is dropped, but not that noise is judged by the process's
  peak. No option keeps those bursts.
- **Should a page that's shared with another program count in full?** A program that mapped a 300 MiB
  file was recorded with 310 MiB. While an unrecorded copy of it ran too, that fell to 159 MiB, and
  its cap to 181M, with no warning. On the supplier's computer it would have nobody to share with.
- **Should `splice` count as traffic?** Copying a 300 MiB file with it was recorded as no writes, and
  under 2 MiB of reads. NOTES.md names only mapped files as left out.
- **Should `record` warn when it can't keep up with its tick?** One busy thread beside 12,000 idle
  ones was recorded with a peak of 1.58 cores. Its mean was right.

Smaller things: if the recorded program removes the output's folder, the recording is lost, with an
error. A script with no `#!` line is refused as not a program, though a shell would run it.
