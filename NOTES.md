# Notes

## Open questions
None.

## Rules that must always hold
1. The asleep, settling and busy times add up exactly to the length of my trace, or of the part that
   I pick with `--from` and `--to`.
2. The phone only counts as asleep once every component has been quiet for the whole settling period.
3. Silencing a component is never credited with time when another one was keeping the phone awake.
4. The sleep that I'm told I'd regain is just what I'd get from the same trace with that component quiet.
5. Every spell, with who started it and who prolonged it, is what a plain tick-by-tick pass finds.
6. A trace that's cut short, or has bytes left over, is refused, and never passes for a whole night.
7. The held times that `groups` prints, with its `more` and `opening` lines, add up exactly to the
   report's settling and busy times.
8. The sleep that I'm told a group would regain is just what I'd get from the same trace with all of
   its members quiet.
9. With `--silence`, every answer is what the same trace would give with those components quiet,
   apart from the report's added line.
10. If a file's size or modification time changes while it's being read, no command exits with 0.

All of these hold for a part too. So what came before the part still decides when the phone can
sleep in it and who holds it awake, and damage after the part is still refused.

## Other rules
- The trace can't tell whether the phone was asleep when it began, so the first settling period never
  counts as sleep, and no component or group is credited with it. A spell that's under way at 0 ms
  has no starter.
- A run prolongs a spell if it isn't one of those that started it, and it outlasts every run that
  began before it. So a run that's hidden inside an earlier one prolongs nothing, and a starter is
  only named again if it comes back with another run.
- In a tie, all components whose runs begin in the same millisecond are named. None of them alone is
  credited with time that they share.
- A trace has the program's own format, which README.md gives. A state that the header doesn't list
  as busy is quiet.
- A trace has no checksum, so damage to the pages is only noticed if it changes their size.
- Names may be of any length, so memory grows with the header, and the report pads every row to the
  longest name. A header that breaks off inside a name is read on for as long as the states could be
  part of that name.
- `report` and `groups` print nothing for a damaged trace. `spells` and `runs` print as they read, so
  they may print some lines before they find the damage and exit with 1.
- A file that has changed is refused for that, in place of any damage, unknown name or wrong part that
  was found in it. One that's given as standard input is called "standard input", and is checked even
  if it has been partly read or is open for writing too.
- `report` and `groups` check the file before they print, and `groups` before it ranks, so a later
  change does no harm. `spells` and `runs` check it after their last line has been written, so a
  change while that waits for a slow reader is refused too.
- A run or a spell that's still going on when the trace ends is listed as ending there.
- The report lists components by the sleep regained, most first, and in the header's order in a tie.
  Of two spells that are as long, it lists the earlier first.
- The report's times are exact. Its percentages are rounded, and may not add up to 100.
- Component names must differ. Each starts with a letter, and has only ASCII letters, digits and `_.-`.
- A trace needs at least one component, and may have any number. Its length and its settling period
  may each be from 0 to 2^56 ms.
- `groups` lists the most held first. In a tie the smaller group comes first, and then the one with
  the earlier component in the header, at the first member where they differ.
- A group's `regained` includes the time of the groups within it that `--top` leaves out.
- `--silence` matches names exactly, with their case and any spaces. A name that's given twice counts
  once, and every component may be silenced.
- An empty name or a wrong `--top` exits with 2 before the trace is opened. A name that isn't in the
  header exits with 2 once the header has been read, so a damaged header is reported before it, and
  damaged pages aren't. Nothing is printed, and the message gives the first unknown name.
- A part's `regained` is the sleep won in the part, had the component or group been quiet all night.
  So a component that's only settling when the part begins may regain some, with no run in the part.
- A spell that begins just at `--from`, after a millisecond of sleep, has its starters as usual. The
  report ranks spells by their length within the part.
- A TIME has only ASCII digits, `:` and `.`, with no sign or spaces, and may begin with zeros. A
  fraction has exactly three digits.
- A wrong TIME exits with 2 before the trace is opened. A part that's empty, backwards or past the
  end exits with 2 once the header has been read, like an unknown name, which is reported first.
- `--to` may be the trace's length. A trace of 0 ms has no part, so either option is refused for it.
