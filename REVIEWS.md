# Reviews

## 2027-01-07, at dd47e10: no bug found

### What I tried
- **Answers.** All four commands agreed with a separate model of README.md's words on 8,362 generated
  traces, from a file and from a pipe, with and without `--silence` and a part. The traces had from 1
  to 1,025 components, settling periods from 0 to 2^56 ms, and many ties. Runs and parts began and
  ended at the borders of words, pages and batches. Another 62 agreed without AVX-512.
- **Files.** A trace that's cut short, given twice or held inside another; links, a folder, a slow
  named pipe and a half-read standard input; a file that grows, shrinks, is renamed over or is deleted
  while it's read; a full disk; and the program piped into itself.
- **Options.** Odd TIMEs, names and `--top`s, and parts at each end of the trace.
- **Size.** Whole nights of up to 128 components, and short traces of up to 500,000.

### For the owner to decide
README.md or NOTES.md names each of these gaps, so I don't count them as bugs.

1. **A file that's overwritten while it's read gives a mix of two nights, and exits with 0.** I ran
   `report` on the invented night while `dd conv=notrunc` wrote the night of `--seed 2` over it. One
   try gave 6:26:02.158 asleep, where the nights have 6:27:21.185 and 6:27:50.572. A plain `cp` over
   the file does the same to `runs` if its output is waiting for a slow reader, such as a pager. Should
   a file that has changed since it was opened be refused?
2. **A spell that's under way at `--from` can lose its starter.** With README.md's small.trace,
   `report --from 5` says that radio started the spell, and `--from 7` says that nobody did. With
   `--from 9`, cpu regains 2 ms, though it has no run and isn't named for the spell. This is the open
   question in NOTES.md.
3. **`groups --top 10000` can take ten times as long as the default.** Take 8 hours with no settling
   period, in which each of 32 components is busy for 1 to 40 ms and then quiet for 1 to 10 ms, at
   random. That has 12.7 million groups, and takes 12 s by default and 102 s with `--top 10000`. With
   runs of up to 500 ms and gaps of up to 100 ms, it's 1.7 s and 15 s. README.md's only figures for
   that option are 1.1 s and 1.6 s. With a settling period of 2 s, no night that I tried took much
   over 5 s. Are phones that flicker like this all night worth the work?
4. **A night whose end was zeroed looks better than it was.** With its second half as zeros, the
   invented night is 90.6% asleep in place of 80.7%, with no warning. You've already ruled out a
   checksum, so this only shows the size of the error.
