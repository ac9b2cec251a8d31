# Reviews

## 2027-01-09, at d6e2231

Two bugs were found, and both are open.

### What was tried
- `record`: odd names and arguments, `nohup`, inherited children, forks, locked memory, a first
  thread that exits, and the edges of `--for`.
- `draft`: about 79,000 drawn families, with exact and rough rounds, amounts up to 2^53 and 1 to 100
  stages, checked for names, stage counts, means, and the error against `--no-repeats`.
- `play` and `tune`: 229 drawn families under the very caps that `show` prints, 1,000 processes, a
  chain of 20, signals, and odd values of $TMPDIR.
- Files: bad names, cut short, doubled, piped in, and an output that's a link to the recording.
- Everything ran as root, on four cores.

### Bug 1: a child that's the same size as its parent is measured with no memory
Record this, with `standin record -o run.json python3 pair.py`:

    import os, time
    if os.fork(): os._exit(0)
    os.fork()
    held = b"x" * (200 << 20)
    time.sleep(3)

**Right:** a peak of about 410 MiB, and a cap above that. Each of the two processes takes its 200 MiB
after the fork, and /proc showed 205,376 kB of `Private_Dirty` for each. NOTES.md says that memory is
the proportional set size, and excepts only a child of vfork.

**Seen**, in 14 of 16 runs: the child has `"memory_bytes":0` while it sleeps. Usually the family's
peak is 204.9 MiB, and `show` says `--memory-cap 229M`. Nothing warns of it, and the draft reports a
100% match. The supplier would size a computer with half of the memory.

This does it too, in 12 of 12 runs. /proc shows 200.7 MiB for each, and `show` has `0 B` for the child:

    #include <sys/mman.h>
    #include <unistd.h>
    char pool[200 << 20];
    int main(void) { fork(); mlockall(MCL_CURRENT | MCL_FUTURE); sleep(2); }

**Playback is measured wrongly too.** Take a script of 20 processes, each the child of the one
before, that each hold 50 MiB in ticks 0 to 10, at 100 ms a tick.
- `play` should report about 1,000 MiB. It reported a mean of 273, 607 and 607 MiB in three runs.
- `tune`, against that same file, should leave each process near 50 MiB. It raised 8, 7 and 2 of them
  to about 100 MiB. The last of those scripts asks for 1,088 MiB, and was called a 99.98% match.

### Bug 2: exact rounds are lost, though `--stages` has room for them
Draft this with `--stages 4`. The same ticks as plain stages give the same result.

    {"tick_ms":100,"processes":[{"start":0,"end":44,"stages":[
    {"start":0,"per_tick":{"memory_bytes":104857600,"read_bytes":1048576}},
    {"start":4,"every":11,"stages":[
    {"start":0,"per_tick":{"cpu_us":100000,"memory_bytes":104857600}},
    {"start":2,"per_tick":{"memory_bytes":104857600}},
    {"start":5,"per_tick":{"cpu_us":100000,"memory_bytes":105906176}}]}]}]}

**Right:** about 100% for processor. The file itself has four stages, and NOTES.md says that exact
rounds "lose nothing but noise in a draft, if `--stages` has room for one round and the stages around
it".

**Seen:** four plain stages, no repeat, and a 58.16% match for processor. With `--stages 5`, or with
`"end":121`, it's 100%. It's rare: one drawn family had it, and the report does show the loss.

### For the owner to decide
These look deliberate, but each could lead to a computer of the wrong size.
- **Should `show` give the workload's memory apart from the player's?** README.md says to size memory
  by what `show` prints. For 12 processes of 10 MiB each, over a day at the default tick, that's
  `--memory-cap 2927M`, nearly all of it for the player's own readings.
- **Should memory that comes and goes between samples count?** At `--tick-ms 1000`, a program that
  briefly filled 400 MiB was recorded with a peak of 492 KiB, and no warning.
- **Should files in memory count?** A program that kept 500 MiB in /dev/shm, unmapped, was recorded
  with under 2 MiB, and its cap was 34M.
- **Should `record` warn of work that it can't see?** Writing and syncing 200 MiB through a mapped file
  was recorded as no writes. A parent that ignores SIGCHLD, whose brief children kept one core busy,
  was recorded at 0.13 cores.
- **Should a last tick that's cut short be scaled?** A busy loop under `--tick-ms 10000 --for 1s` was
  recorded as 0.10 cores for 10 s.
- **Is an inferred parent good enough?** In `sh -c 'sleep 0.55; (sleep 1 &)'` the true parent is never
  seen, so the second `sleep` is given to its grandparent. `record` warns.

Smaller things: the recorded program doesn't get environment variables that begin with `STET_`.
Playback is refused, with a reason, if $TMPDIR is a symbolic link that lies in /tmp. SIGUSR1 leaves
playback's folder behind, as SIGKILL does.
