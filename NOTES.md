# Notes

## Rules that must always hold
1. A script gives away none of my program's names, arguments or file contents. A recording has its
   processes' names, so `draft` and `tune` save none, whatever file they're given.
2. Every recorded process keeps its parent and its order of birth, in the script and when it's played.
   There are two exceptions, both for a process whose parent exits before it's first seen:
   - `record` infers that parent, and warns. If the true one was recorded it's still kept, unless an
     older process exited in the same tick.
   - If a subreaper in the family adopts the process first, it's recorded as that one's child, with
     no warning.
3. Playback never takes more memory or disk than I allowed, even to refuse. If it would, it refuses.
   That holds however many rounds a script has.
4. An adjustment is kept only if it reduces the measured error.
5. Work is counted once: a child's isn't counted again when its parent collects it.
6. Memory that a process holds alone when it's sampled is counted in full, in a recording and in a
   playback.
7. When playback ends, however it ends, none of its processes or scratch files are left.
8. However often I press Ctrl-C, what was recorded is saved, and none of my program's processes is
   left running. `record` stops only what my program started.
9. A draft's peak memory is never below its recording's. Once it's tuned, the memory cap that `show`
   prints still isn't.
10. A script with repeats asks each process, in each tick, for just what the same script written out
    does.
11. Repeats never make a draft worse: its mean error is never above the one with `--no-repeats`.
12. Names change no number: a file gives the same stages, matches and caps with them as without.

## Other rules

### Recording
- A process that lives and dies between two samples isn't recorded. Its processor time and traffic
  count as its parent's, as do a recorded child's last moments. If the parent has SA_NOCLDWAIT, which
  /proc doesn't show, that work is lost, and each child may also cost its ancestors two ticks of
  their traffic.
- A process that's already an orphan when it's first seen gets, of the older recorded processes, the
  eldest that exited in that tick, or else the eldest that's alive, or else the one that lived
  latest. That parent's life is extended, idle, to cover the birth.
- For that, a process exits once all of its threads have begun to. A tick includes the sample that
  ends it, and a process that has exited when it's first seen does so in that tick.
- If `standin` has a child from the start, such as `tee` in `2> >(tee log)`, or is a container's first
  process, then `record`, `play` and `tune` do their work in a second `standin` process, and pass
  signals on to it.
- Memory is the proportional set size, so a shared page counts once. Where Linux hides that, as for
  a set-user-ID program, it's the resident size. Reserved huge pages count only if one process holds
  them alone.
- File traffic is the bytes of read and write calls, which includes pipes and terminals. `record`
  warns if Linux hid a process's traffic, and counts it when the process is collected.
- To tell a child of vfork from a new child that's just the same size, a sample waits until each has
  slept or run a little, for at most a second.
- Processes are read one after another. So memory can dip in a tick in which a forked child comes or
  goes, or rise in one in which a process that shared pages exits.
- SIGTERM, SIGHUP, SIGQUIT and SIGXCPU stop a recording as Ctrl-C does, unless `standin` was started
  to ignore them. After the first, or once the program has ended, they do nothing at all.
- A recording that's stopped early sends its family SIGTERM, and SIGKILL two seconds later.
- The recorded program doesn't get the environment variables that begin with `STET_`. A shell script
  with no `#!` line is refused as not a program, though a shell would run it.
- If the recorded program removes the folder that its recording was to be saved in, the recording is
  lost, with an error.
- If the recorded program fails, its recording is still saved, and `record` exits with 1. Ending
  because the recording was stopped isn't a failure.

### Files
- A recording has the same format as a script, so it can be shown or played. `record` writes no
  repeats, but every command reads them in a recording too, as if their rounds were written out.
- A process's name comes from its last sample even if it had exited by then. If that name is empty
  the process has none, whatever it was called before.
- A `name` that isn't 1 to 15 printable ASCII characters, even a null, makes a file invalid.
- `show` has a column for names only if some process has one. It prints each as it is, with its
  spaces.

### Drafting and tuning
- A process gets repeats only if they lower its own mean error, and the draft keeps them only if
  together they lower the family's. Otherwise, and on a tie, it's the draft of `--no-repeats`.
- A draft may spend spare stages on rounds that differ by more than noise, so one rough rhythm can
  come out as several repeats. A rhythm that's within the noise is a single stage.
- The *peak tick* is the first in which the whole recorded family's memory is highest. A stage that
  covers it, in a repeat or not, holds the larger of its mean memory and what its process was recorded
  with in that tick. Every other amount is its stage's mean, so too few stages flatten the other peaks.
- With `--stages` 3 or more, the ticks around the peak are kept apart, even from noise, where that's
  needed to keep a process's mean memory. With 1 or 2 that mean may rise.
- `tune` aims the peak tick's stage at the same amount as `draft`. It may take off the player's own
  memory, but never lowers it to more than 4 MiB below what was recorded in that tick.
- An error is a share of at least 1% of a core, 1 MiB or 64 KiB/s, so that idle curves match.
- Tuning reduces the mean of the four curves' errors, from one playback each. After an adjustment
  that's dropped, or is over a cap and so isn't played, later ones are half as large.

### Playback
- The memory cap is kept by counting. Linux doesn't enforce it, and it leaves out the kernel's own
  memory.
- The memory cap covers the stages, the scratch files, and 4 MiB for each living process, with
  256 KiB for each thread past eight that its busiest stage needs. For the conducting process it
  covers 16 MiB, 2 KiB a process, 512 bytes a stage and 256 bytes a reading.
- `play` and `tune` always read a file of up to 1 MiB. Larger ones share what the memory cap has above
  16 MiB, and one that might not fit is refused, with a pointer to `show`.
- A process's scratch file is as large as one tick's traffic, in blocks of 64 KiB, up to 8 MiB. It's
  never synced.
- Playback needs an open file for each living process, and about 12 more. If the hard limit on open
  files is lower, it refuses before it starts, with exit code 1, and says what limit it needs.
  A process with many threads can run out later, as it starts a child, which is reported too.
- A playing process adds up to 8 bytes of writes a tick, which shows only in a large idle family.
- Playback is refused, with the reason, if $TMPDIR is a symbolic link that lies in /tmp.
- SIGKILL or SIGUSR1 leaves playback's temporary folder behind, with only a socket in it.
