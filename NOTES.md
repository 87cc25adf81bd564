# Notes

## Open questions
SPEC.md leaves these open. Each has the answer that the program gives today.

- **Was the phone asleep when the recording began?** The trace can't tell, so the first settling
  period never counts as sleep, and no component is credited with it. A spell that's under way at
  0 ms has no starter.
- **What is it to prolong a spell?** A run prolongs a spell if it isn't one of those that started
  it, and it outlasts every run that began before it. So a run that's hidden inside an earlier one
  prolongs nothing, and a starter is only named again if it comes back with another run.
- **Who is responsible in a tie?** All components whose runs begin in the same millisecond are
  named. None of them is credited with time that they share.
- **What does a trace look like?** No format is given, so the program has its own. A state that
  the header doesn't list as busy is quiet.
- **Should a trace have a checksum?** It has none, so damage to the pages is only noticed if it
  changes their size. If a crash leaves the end of a file as zeros, and state 0 is quiet, that time
  is reported as sleep. The alternative is a new format, with a checksum for each page.
- **Should names be limited in length?** They aren't, so memory grows with the header. The report
  pads every row to the longest name: one name of 100 KB among 20,000 components takes 3.8 GB. And
  a header that breaks off inside a name is read on for as long as the states could be part of that
  name. A limit would end both, but would refuse traces that are accepted today.

## Rules that must always hold
1. The asleep, settling and busy times add up exactly to the length of my trace.
2. The phone only counts as asleep once every component has been quiet for the whole settling period.
3. Silencing a component is never credited with time when another one was keeping the phone awake.
4. The sleep that I'm told I'd regain is just what I'd get from the same trace with that component quiet.
5. Every spell, with who started it and who prolonged it, is what a plain tick-by-tick pass finds.
6. A trace that's cut short, or has bytes left over, is refused, and never passes for a whole night.

## Other rules
- `report` prints nothing for a damaged trace. `spells` and `runs` print as they read, so they may
  print some lines before they find the damage and exit with 1.
- A file is judged by the size that it has when it's opened. Bytes that are added later aren't read,
  and if it shrinks before it has been read, the exit code is 2.
- A run or a spell that's still going on when the trace ends is listed as ending there.
- The report lists components by the sleep regained, most first, and in the header's order in a tie.
  Of two spells that are as long, it lists the earlier first.
- The report's times are exact. Its percentages are rounded, and may not add up to 100.
- Component names must differ. Each starts with a letter, and has only ASCII letters, digits and `_.-`.
- A trace needs at least one component, and may have any number. Its length and its settling period
  may each be from 0 to 2^56 ms.
