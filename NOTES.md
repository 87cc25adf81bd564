# Notes

## Rules that must always hold
1. The asleep, settling and busy times add up exactly to the length of my trace, or of the part that
   I pick with `--from` and `--to`.
2. The phone only counts as asleep once every component has been quiet for the whole settling period.
3. Silencing a component or a group is never credited with time when another component was keeping
   the phone awake.
4. The sleep that I'm told a component or a group would regain is just what I'd get from the same
   trace with it quiet.
5. Every spell, with who started it and who prolonged it, is what a plain tick-by-tick pass finds.
6. A trace that's cut short, or has bytes left over, is refused, and never passes for a whole night.
7. The held times that `groups` prints, with its `more` and `opening` lines, add up exactly to the
   report's settling and busy times.
8. With `--silence`, every answer is what the same trace would give with those components quiet,
   apart from the report's added line.
9. If a file's size or modification time changes while it's being read, no command exits with 0.

All of these hold for a part too. So what came before the part still decides when the phone can
sleep in it and who holds it awake, and damage after the part is still refused.

## Other rules

### Traces
- A trace needs at least one component, and may have any number. Its length and its settling period
  may each be from 0 to 2^56 ms.
- Component names must differ. Each starts with a letter, and has only ASCII letters, digits and `_.-`.
- Names may be of any length, so memory grows with the header, and the report pads every row to the
  longest name. A header that breaks off inside a name is read on for as long as the states could be
  part of that name.

### Answers
- A run or a spell that's still going on when the trace ends is listed as ending there.
- The report's times are exact. Its percentages are rounded, and may not add up to 100.
- In a tie, the report lists components in the header's order, and the earlier spell first. `groups`
  lists the smaller group first, and then the one with the earlier component in the header, at the
  first member where they differ.
- A part's `regained` is the sleep won in the part, had the component or group been quiet all night.
- A spell that begins just at `--from`, after a millisecond of sleep, has its starters as usual. The
  report ranks spells by their length within the part.

### Options
- `--silence` matches names exactly, with their case and any spaces. A name that's given twice counts
  once, and every component may be silenced.
- A TIME has only ASCII digits, `:` and `.`, with no sign or spaces, and may begin with zeros. A
  fraction has exactly three digits.
- A trace of 0 ms has no part, so `--from` and `--to` are both refused for it.

### Refusals
- If several things are wrong, the first of these is reported:
  1. an empty name, a wrong `--top` or a wrong TIME, which is found before the trace is opened
  2. a file that has changed
  3. a damaged header
  4. the first name that isn't in the header
  5. a part that's empty, backwards or past the end
  6. damaged pages
- A command that's refused prints no answer, except that `spells` and `runs` print as they read. So
  they may print some lines before they find damaged pages or a change.
- `report` and `groups` check the file for a change before they print, and `groups` before it ranks,
  so a later change does no harm. `spells` and `runs` check it after their last line has been written,
  so a change while that waits for a slow reader is refused too.
- A file that's given as standard input is checked for a change even if it has been partly read or is
  open for writing too. The message calls it "standard input".
