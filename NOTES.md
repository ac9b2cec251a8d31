# Notes

## Open questions
- Is a subreaper in the family an exception to rule 15? Linux doesn't show which of its children it
  adopted, so one that it adopts before any sample has seen it is recorded as its own, with no
  warning.

## Rules that must always hold
1. A script gives away none of my program's names, arguments or file contents. A recording has its
   processes' names, so `draft` and `tune` save none, whatever file they're given.
2. Every recorded process keeps its parent and its order of birth, in the script and when it's played.
   The exception is a process whose parent exits before it's first seen. `record` infers that
   parent, and warns.
3. Playback never takes more memory or disk than I allowed, even to refuse. If it would, it refuses.
   That holds however many rounds a script has.
4. An adjustment is kept only if it reduces the measured error.
5. Work is counted once: a child's isn't counted again when its parent collects it.
6. When playback ends, however it ends, none of its processes or scratch files are left.
7. A draft's peak memory is never below its recording's. Once it's tuned, the memory cap that `show`
   prints still isn't.
8. `record` stops only what my program started.
9. A script with repeats asks each process, in each tick, for just what the same script written out
   does.
10. Repeats never make a draft worse: its mean error is never above the one with `--no-repeats`.
11. Names change no number: a file gives the same stages, matches and caps with them as without.
12. A file from before there were names opens and shows as it did.
13. Memory that a process holds alone when it's sampled is counted in full, in a recording and in a
    playback.
14. However often I press Ctrl-C, what was recorded is saved, and none of my program's processes is
    left running.
15. A process whose parent was recorded keeps that parent, unless an older process exited in the same
    tick.

## Other rules
- A process that lives and dies between two samples isn't recorded. Its processor time and traffic
  count as its parent's, as do a recorded child's last moments. Its memory is missed.
- That work is lost if the parent ignores SIGCHLD. With SA_NOCLDWAIT, which /proc doesn't show, each
  child may also cost its ancestors two ticks of their traffic.
- A process that's already an orphan when it's first seen gets, of the older recorded processes, the
  eldest that exited in that tick, or else the eldest that's alive, or else the one that lived
  latest. That parent's life is extended, idle, to cover the birth.
- For that, a process exits once all of its threads have begun to. A tick includes the sample that
  ends it, and a process that has exited when it's first seen does so in that tick.
- A process that a subreaper in the family adopts before it's seen is recorded as that one's child.
- A child that `standin` has from the start, such as `tee` in `2> >(tee log)`, isn't measured, waited
  for or stopped, and nor are its orphans. With such a child, or as a container's first process,
  `record`, `play` and `tune` do their work in a second `standin` process, and pass signals on to it.
- Memory is the proportional set size, so a shared page counts once. Where Linux hides that, as for
  a set-user-ID program, it's the resident size. `record` warns if traffic was hidden, and counts it
  when the process is collected. Reserved huge pages count only if one process holds them alone.
- A child of vfork has no memory until it runs its own program. To tell it from a new child that's
  just the same size, a sample waits until each has slept or run a little, for at most a second.
- Processes are read one after another. So memory can dip in a tick in which a forked child comes or
  goes, or rise in one in which a process that shared pages exits.
- A recording that's stopped early sends its family SIGTERM, and SIGKILL two seconds later. Its last
  tick counts as a whole one, however little of it had passed.
- SIGTERM, SIGHUP, SIGQUIT and SIGXCPU stop a recording as Ctrl-C does, unless `standin` was started
  to ignore them. After the first, or once the program has ended, they do nothing at all.
- If the recorded program fails, its recording is still saved, and `record` exits with 1. Ending
  because the recording was stopped isn't a failure.
- A recording has the same format as a script, so it can be shown or played.
- `record` saves the short name that Linux keeps for each process, from the last sample that saw it,
  even if it had exited by then. Each byte that isn't printable ASCII becomes `?`. If that name is
  empty the process has none, whatever it was called before.
- Every command accepts a `name` of 1 to 15 printable ASCII characters, in any of a file's processes.
  Any other value, even null, makes the file invalid.
- `show` has a last column for names only if some process has one. It prints each as it is, with its
  spaces, and `-` for none.
- Every command reads repeats, in a recording too, as if their rounds were written out. But their
  stages count once: for `--stages`, in every printed count, and for the memory cap.
- `record` writes no repeats, and a script that has none is written as it was before there were any.
- Rounds that are exactly alike lose nothing but noise in a draft, if `--stages` has room for one
  round and the stages around it. With a one-off event in the middle, that's a round on each side.
- A process gets repeats only if they lower its own mean error, and the draft keeps them only if
  together they lower the family's. Otherwise, and on a tie, it's the draft of `--no-repeats`.
- A draft may spend spare stages on rounds that differ by more than noise, so one rough rhythm can
  come out as several repeats. A rhythm that's within the noise is a single stage.
- A stage in a repeat covers its ticks in all of the rounds. The rules below apply to it as to any
  stage, so the peak may have to stand outside a repeat.
- The *peak tick* is the first in which the whole recorded family's memory is highest. A stage that
  covers it holds the larger of its mean memory and what its process was recorded with in that tick.
  Every other amount is its stage's mean, so too few stages flatten the other peaks.
- With `--stages` 3 or more, each process's mean memory stays as recorded, but for rounding. Where
  that needs it, the ticks around the peak are kept apart, even from noise. With 1 or 2 it may rise.
- `tune` aims the peak tick's stage at the same amount as `draft`. It may take off the player's own
  memory, but never lowers it to more than 4 MiB below what was recorded in that tick.
- `tune` corrects a stage in a repeat once, from all of its rounds. It changes nothing but amounts.
- A stage asks for processor time, and not for a count of instructions.
- File traffic is the bytes of read and write calls. That includes pipes and terminals, and leaves
  out mapped files and `splice`.
- A workload's shape isn't secret. A script shows how many processes ran, when, and how hard.
- An error is a share of at least 1% of a core, 1 MiB or 64 KiB/s, so that idle curves match.
- Tuning reduces the mean of the four curves' errors, from one playback each. After an adjustment
  that's dropped, or is over a cap and so isn't played, later ones are half as large.
- The memory cap is kept by counting, and checked at each tick's end. Linux doesn't enforce it, and it
  leaves out the kernel's own memory.
- The memory cap covers the stages, the scratch files, and 4 MiB for each living process, with
  256 KiB for each thread past eight that its busiest stage needs. For the conducting process it
  covers 16 MiB, 2 KiB a process, 512 bytes a stage and 256 bytes a reading.
- Under any memory cap of 16M or more, `play` and `tune` stay within it while they read their files.
  A file of up to 1 MiB is always read. Larger ones share what the cap has above 16 MiB, and one that
  might not fit is refused, with a pointer to `show`. The cap that a script needs always has room for
  it and its recording, as `standin` writes them.
- A process's scratch file is as large as one tick's traffic, in blocks of 64 KiB, up to 8 MiB. It's
  never synced.
- Playback needs an open file for each living process, and about 12 more. If the hard limit on open
  files is lower, it refuses before it starts, with exit code 1, and says what limit it needs.
  A process with many threads can run out later, as it starts a child, which is reported too.
- A playing process adds up to 8 bytes of writes a tick, which shows only in a large idle family.
- SIGKILL leaves playback's temporary folder behind, with only a socket in it.
