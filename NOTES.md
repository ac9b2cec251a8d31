# Notes

## Open questions
- **Should the stand-in run faster on a faster processor?** The spec asks that the readings match,
  so a stage asks for processor *time*, and not for a count of instructions. Playback shows whether
  a machine has enough cores, memory and file bandwidth. It doesn't show how fast one core is.
- **Is "file traffic" what a process asks for, or what reaches the drive?** It's taken as the bytes
  that pass through read and write calls, which don't depend on the recording machine's cache.
  Linux counts pipes and terminals in those, and leaves out mapped files.
- **Is the shape of a workload a secret too?** It's taken not to be. A script shows how many
  processes ran, when, and how hard they worked.

## Rules that must always hold
1. A script gives away none of my program's names, arguments or file contents.
2. Every recorded process keeps its parent and its order of birth, in the script and when it's played.
3. Playback never takes more memory or disk than I allowed. If it would, it refuses.
4. An adjustment is kept only if it reduces the measured error.
5. Work is counted once: a child's isn't counted again when its parent collects it.
6. When playback ends, however it ends, none of its processes or scratch files are left.
