# Reviews

## 2027-01-07, at dd47e10: no bug found

### What I tried
- **Answers.** All four commands agreed with a separate model of README.md's words on 8,362 generated
  traces, from a file and from a pipe, with and without `--silence` and a part. The traces had from 1
  to 1,025 components, settling periods from 0 to 2^56 ms, and many ties. Runs and parts began and
  ended at the borders of words, pages and batches. Another 62 agreed without AVX-512.
- **Files.** A trace that's cut short, given twice or held inside another; links, a folder, a slow
  named pipe and a half-read standard input; a file that grows, shrinks, is renamed over or is deleted
  while it's read; a full disk; and the program piped into itself.
- **Options.** Odd TIMEs, names and `--top`s, and parts at each end of the trace.
- **Size.** Whole nights of up to 128 components, and short traces of up to 500,000.

### For the owner to decide
README.md or NOTES.md names each of these gaps, so I don't count them as bugs.

1. **A file that's overwritten while it's read gives a mix of two nights, and exits with 0.** I ran
   `report` on the invented night while `dd conv=notrunc` wrote the night of `--seed 2` over it. One
   try gave 6:26:02.158 asleep, where the nights have 6:27:21.185 and 6:27:50.572. A plain `cp` over
   the file does the same to `runs` if its output is waiting for a slow reader, such as a pager. Should
   a file that has changed since it was opened be refused?
2. **A spell that's under way at `--from` can lose its starter.** With README.md's small.trace,
   `report --from 5` says that radio started the spell, and `--from 7` says that nobody did. With
   `--from 9`, cpu regains 2 ms, though it has no run and isn't named for the spell. This is the open
   question in NOTES.md.
3. **`groups --top 10000` can take ten times as long as the default.** Take 8 hours with no settling
   period, in which each of 32 components is busy for 1 to 40 ms and then quiet for 1 to 10 ms, at
   random. That has 12.7 million groups, and takes 12 s by default and 102 s with `--top 10000`. With
   runs of up to 500 ms and gaps of up to 100 ms, it's 1.7 s and 15 s. README.md's only figures for
   that option are 1.1 s and 1.6 s. With a settling period of 2 s, no night that I tried took much
   over 5 s. Are phones that flicker like this all night worth the work?
4. **A night whose end was zeroed looks better than it was.** With its second half as zeros, the
   invented night is 90.6% asleep in place of 80.7%, with no warning. You've already ruled out a
   checksum, so this only shows the size of the error.

## 2027-01-07, at b37e65d: no bug found

### What I tried
I looked where the review above didn't, and used the release build.
- **Long traces.** All four commands agreed with a separate model on three traces of 116 days (20 GB),
  with runs at 2^31, 2^32 and 2^33 ms and at each power of ten from 10,000. That included a part that
  begins after 2^32 ms, and a settling period longer than that. They also agreed on 250 shorter
  traces, with names of up to 40,001 characters and `STET_CORES` from 1 to 256.
- **Headers.** 20,000 headers, most with a stray or missing byte, were accepted or refused just as
  README.md and NOTES.md say, and `runs` was right for each one that was accepted. A header that
  promises up to 2^56 ms, with only two pages after it, is refused with 1.
- **Input and output.** Sockets, non-blocking pipes, a terminal, closed streams, odd file names, output
  that's appended to the trace, signals, and stopping and resuming. Memory stays small while the
  output's reader stalls. Files that are read in order follow NOTES.md when they grow or shrink.
- **Races.** 2,000 runs, eight at a time, each printed the same as reading in order.
- **The ticket's rule 2.** On the invented and the restless night, each command prints the same as it
  did before the ticket, at 0f769e9. It's within 2% of that time on four cores, and 7% on one.
- **The rest.** `invent` at the limits of its options, the given cases, README.md's examples on the
  invented night, and whole nights of up to 512 components.

### For the owner to decide
The four points above are still open. README.md or NOTES.md names these two gaps as well.

1. **`groups` can need gigabytes on a night that's far from pure noise.** Take 8 hours with a settling
   period of 100 ms, in which each component is busy for 1 to 20 ms and then quiet for 1 to 1,000 ms,
   at random. With 64 components that takes 0.8 GB and 4 s, and with 128 it takes 1.9 GB and 8 s,
   where `report` needs no more than 25 MB. README.md only gives a figure that large for pure noise.
   Do you have phones like this, and machines that would run short?
2. **A header that breaks off inside a name can take as much memory as the file.** If
   `component cp` is followed by 920 MB of states that are all the letter `a`, the trace is rightly
   refused with 1, after 2 s and 0.9 GB. It only matters if your states are letters or digits.
