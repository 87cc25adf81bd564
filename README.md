# broken-sleep

broken-sleep finds out what kept a phone from deep sleep during a night, and how much sleep it would
win back if a component stayed quiet. It's a command for battery engineers, who record a phone
overnight and then have to decide what to fix first.

Their recording is called a *trace*. It has the state of each component, such as the modem or the GPS,
for every millisecond. The phone can only sleep once all of its components have been quiet for a
*settling period*, so even a brief wake-up costs more than its own length.

## From a night's trace to what's worth silencing
Build the program from this folder, which also runs its proofs and tests, and takes a few minutes the
first time. If you have no trace of your own, `invent` writes eight hours of an invented phone
(230 MB).

    stet release -o out/broken-sleep
    out/broken-sleep invent > night.trace

**First, see where the night went.**

    out/broken-sleep report night.trace

That prints:

    A trace of 8:00:00.000, with a settling period of 2,000 ms

    asleep    6:27:21.185  80.7%
    settling  0:30:30.195   6.4%
    busy      1:02:08.620  12.9%

    component  runs         busy  started  prolonged     regained
    gps         120  0:55:47.623        0        120  0:47:46.460
    bluetooth   160  0:02:01.476      136          4  0:05:57.814
    modem       223  0:03:39.490       88          2  0:02:59.092
    wifi         33  0:03:16.127        0         31  0:01:32.425
    screen        5  0:00:55.073        0          5  0:00:37.578
    cpu         824  0:01:06.691      140        537  0:00:28.956
    sensors     637  0:00:08.165      533         18  0:00:04.307
    audio         5  0:00:04.914        0          1  0:00:00.000

    Of 1:32:38.815 awake, 0:33:12.183 can't be regained by silencing one component.

    The 10 longest of 898 waking spells

             at       length  started by  prolonged by
    4:08:21.414  0:00:46.750  cpu         cpu,gps,sensors
    4:19:31.841  0:00:46.670  cpu         gps
    7:26:57.632  0:00:46.511  cpu         gps
    5:43:53.239  0:00:45.854  cpu         gps
    0:54:41.521  0:00:45.545  cpu         gps
    6:40:06.358  0:00:45.325  cpu         wifi,gps
    5:34:17.313  0:00:45.033  cpu         gps
    6:32:29.808  0:00:44.868  cpu         gps
    2:52:35.173  0:00:44.747  cpu         cpu,gps,sensors
    6:18:22.946  0:00:44.652  cpu         gps

The column to read is `regained`, which is the sleep that you'd win by silencing that component
alone. Here the GPS costs almost 48 minutes. It never wakes the phone, but it keeps it awake once
something else has.

**Next, look for components that wake together.** The report says that 33 minutes can't be regained
by silencing any one component. `groups` gives the sleep that several would regain together. It
prints milliseconds, with tabs between the columns, which `expand` lines up.

    out/broken-sleep groups night.trace --top 3 | expand -t 10

That prints:

    held      regained  components
    2866460   2866460   gps
    1077983   1111246   cpu,sensors
    357814    357814    bluetooth
    1254558   -         (53 more)
    2000      -         (opening)

The CPU and the sensors each look harmless in the report, but silencing both would regain 1,111,246 ms,
or over 18 minutes.

**Last, try the fix.** `--silence` gives the night as it would have been with those components quiet.

    out/broken-sleep report night.trace --silence gps,cpu,sensors | head -n 6

That prints:

    A trace of 8:00:00.000, with a settling period of 2,000 ms
    Silencing cpu,gps,sensors regains 1:09:33.172

    asleep    7:36:54.357  95.2%
    settling  0:13:22.738   2.8%
    busy      0:09:42.905   2.0%

So quieting those three would take the phone from 80.7% asleep to 95.2%.

## What's proved, and what's only tested
**The main answers are proved, for any night.** Given who was busy in each millisecond, the asleep,
settling and busy times are right, and add up exactly. The runs and the spells are right too, as is
who started and prolonged each spell. The sleep that a component or a group would regain is exactly
what silencing it would win, and has none of the time when another component kept the phone awake.
It's also proved that just the listed states count as busy, and that a trace that's read in order is
refused if it's shorter or longer than its header says.

**The rest is only tested.** That's what the header and the options mean, how the proved stages hand
on to each other, how a file is shared among the cores, and the refusal of a file that changes while
it's read. It's also all that's done to print an answer, such as the report's order, its percentages
and its `Silencing` line. The tests compare the whole program with a plain pass that goes
millisecond by millisecond. [The last section](#the-proofs-and-tests-in-detail) has the full lists.

## What the words mean
- A **run** is one component's unbroken time in busy states.
- A millisecond is **busy** if any component is. It's **asleep** if it's quiet, and so was the whole
  settling period before it. Otherwise it's **settling**, as the trace is when it begins.
- A **spell** is an unbroken time without sleep. It's **started** by the runs that begin in its first
  millisecond, and **prolonged** by each other run that outlasts all those that began before it.
  A spell at 0 ms has no starter, since the trace doesn't show one.
- **Regained** is the sleep that there would be in addition, had that component alone stayed quiet.
  Time when two components both kept the phone awake is credited to neither.
- A component **holds** a millisecond if it's busy in it, or in the settling period before it.
- The **opening** is the trace's first settling period, or the whole trace if that's shorter. Each
  other awake millisecond belongs to one **group**: exactly the components that hold it.

In this small trace, `#` (state 35) is busy. The radio's 12 states come first, and then the CPU's.

    printf '%s\n' 'sleep-trace 1' 'length 12' 'settle 2' \
      'component radio 35' 'component cpu 35' data > small.trace
    printf '%s' '....###.....' '......###...' >> small.trace
    out/broken-sleep spells small.trace | expand -t 13

That prints:

    start        end          busy         settling     started_by   prolonged_by regained
    0            2            0            2            -            -            -
    4            11           5            2            radio        cpu          radio=2,cpu=2

Times are in milliseconds, and an end is the first one after the spell.

## Commands and options
| Command | Prints |
|-|-|
| `report TRACE` | the asleep, settling and busy times, the components from the most `regained` down, and the ten longest spells |
| `spells TRACE` | every waking spell |
| `runs TRACE` | every run, in the order that they end |
| `groups TRACE [--top N]` | the groups of components that lose the most sleep together: 20 by default, or from 1 to 10,000 |
| `invent [--minutes N] [--seed N]` | a trace of an invented phone: by default 8 hours, which is 230 MB |

The first four also take `--silence NAMES`, and then answer as if those components had stayed quiet.
`report` and `groups` take `--from TIME` and `--to TIME`, and then count just that part of the night.
If `--from`, `--to` or `--top` is given twice, the last counts.

A TRACE of `-` is standard input. The exit code is 1 for a damaged trace, and 2 for a wrong option
or part, an unknown name or a failure to read or write. If the output's reader goes away, as `head`
does, it's 141.

### Groups
In `groups`, `held` is the group's own milliseconds, and the most held comes first. `regained` is the
sleep that there would be in addition, had all of its members stayed quiet. So it includes the time of
the smaller groups within it, listed or not. The `held` column adds up to the report's settling and
busy times.

### Silencing
`--silence` takes names with commas between them, before or after TRACE, and may be repeated. Spells
may then split or vanish, others may start or prolong them, and each `regained` is on top of what the
silencing won. A silenced component keeps its row in the report, with zeros.

### A part of the night
To leave out the times when someone was handling the phone, give `report` or `groups` a `--from`, a
`--to` or both, before or after TRACE.

    out/broken-sleep report night.trace --from 0:30:00 --to 7:30:00 | head -n 6

That prints:

    A trace of 8:00:00.000, with a settling period of 2,000 ms
    From 0:30:00.000 to 7:30:00.000

    asleep    5:39:27.819  80.8%
    settling  0:26:36.057   6.3%
    busy      0:53:56.124  12.8%

A TIME counts from the trace's start. It's whole milliseconds, such as `90000`, or `H:MM:SS`, or
`H:MM:SS.mmm`. The **part** goes from the first time up to, but not including, the second. The
defaults are the trace's start and end, and a part can't be empty, backwards or past the end.

- Every column and total counts only the part, and percentages are of its length. A `Silencing` line
  gives the sleep regained in it. A spell's `at` is still from the trace's start.
- A run or a spell that's under way at the part's start counts once, from there. Such a spell names
  a starter or a prolonger only if that run reaches into the part.
- One that's still going on at the part's end is treated as if the trace ended there.
- The part has no opening of its own. The phone may be asleep from its first millisecond, or still
  settling after an earlier run. `(opening)` is as much of the trace's opening as lies in the part.

The whole trace is still read, so one that's cut short after the part is refused.

## The trace format
The header is these lines in this order, each ending with a line feed.

| Line | Meaning |
|-|-|
| `sleep-trace 1` | |
| `length 28800000` | the trace's length in milliseconds |
| `settle 2000` | the settling period in milliseconds |
| `component modem 2,16-31` | a name and its busy states, from 0 to 255. Any other state is quiet. There's a line for each component |
| `data` | |

Pages of 4,096 ms follow, and then a shorter one for any time that's left. A page has the first
component's state bytes for all of that time, then the second's, and so on.

## Limits
**A file that changes while it's read is refused** with 2, even if it's given as standard input. That's
so if its size or modification time, once it has been read, isn't what it was when it was opened.
`report` and `groups` then print nothing, but `spells` and `runs` may have printed lines that can't be
trusted. A file that's only renamed, renamed over or deleted still gives the night that was opened.

**A change that keeps both the size and the time can't be seen,** and can give a mix of two nights.
That may happen if the writer puts the time back, or writes twice within a tick of the disk's clock.
To replace a trace safely, write the new one under another name, and `mv` it into place.

**Damage that keeps a trace's size goes unnoticed,** since there's no checksum. If a crash leaves the
end of a file as zeros, and state 0 is quiet, that time is reported as sleep.

## Speed
A trace is read a few pages at a time, so memory doesn't grow with its length, except that `groups`
keeps each different group. A file is read on all cores, and `STET_CORES=1` limits that to one. A
pipe is read in order, and so is a file that's damaged or has more than 1,024 components.

These are the times for a night of eight hours on four cores of a Xeon, with the file in the system's
cache and the output thrown away. `slow/week.sh` measures them.

| Night | From a file | From a pipe |
|-|-|-|
| the invented one (8 components, 230 MB) | 0.02 s, in 3.5 MB | 0.15 s, in 2.4 MB |
| a restless one (32 components, 920 MB, 4 million runs): `report` and `spells` | 0.07 s, in 4 MB | 0.6 s, in 2.4 MB |
| the same: `runs` | 0.08 s, in 6 MB | 0.6 s, in 2.4 MB |
| the same: `groups`, of which it has 12,000 | 0.1 s, in 8 MB | 0.7 s, in 4.4 MB |

Most of a file's time goes to copying its bytes from the system, and a pipe goes as fast as `cat` can
fill it. If eight components change at every millisecond, the report takes 1.5 s, and listing the
115 million runs takes 1.4 s and 26 MB.

### What `groups` can cost
**Each different group takes about 150 bytes** with up to 64 components, 200 with 128, 300 with 512 and
450 with 1,024. That's whether it's listed or not. It also takes a microsecond or two. There may be a
new group whenever a component begins or stops holding the phone awake, so up to one for each
millisecond, which is 28.8 million in eight hours. The `(N more)` line counts those that aren't listed.
To foresee a night's cost, try ten minutes of it with `--to 0:10:00`, and scale that number up. That
errs on the high side if the same groups come back.

**A large `--top` adds time, but hardly any memory.** Each listed group's `regained` needs a search of
all the groups for those within it. That's slowest when the listed groups have most of the
components. Among 13 million groups, each thousand that are listed then add 6 to 15 s on four cores,
and over three times as much on one.

In these nights of eight hours, each component is busy and quiet in turn, for random times.

| Components | Settling | Busy | Quiet | Groups | Memory | Time | With `--top 10000` |
|-|-|-|-|-|-|-|-|
| 32 | 0 ms | 1–500 ms | 1–100 ms | 2.6 million | 0.4 GB | 3 s | 20 s |
| 32 | 0 ms | 1–40 ms | 1–10 ms | 12.7 million | 1.7 GB | 11 to 16 s | 71 to 95 s |
| 64 | 100 ms | 1–20 ms | 1–1,000 ms | 5.8 million | 0.8 GB | 4 s | 5 s |
| 128 | 100 ms | 1–20 ms | 1–1,000 ms | 10.5 million | 1.9 GB | 8 s | 11 s |

With no settling period, the restless night has half a million groups, and takes 1.1 s and 70 MB, or
1.6 s with `--top 10000`. If 32 components are pure noise, nearly every millisecond has its own group,
and the night takes 30 s and 3.8 GB.

## The proofs and tests in detail
The program works in stages: it reads the header, turns each page's bytes into busy and quiet
milliseconds, silences and cuts the pages, works out the answers, and prints them. To read a file on
all cores, it divides the pages into *batches*.

**The proofs are of single stages.** What the header and the options mean, how each stage hands on to
the next, and the printed text are only tested. So are dividing a file into batches, and taking their
results in order.

The proofs use the meanings under "What the words mean", which src/rules.stet and src/timeline.stet
define millisecond by millisecond. src/sweep_rules.stet says what a right spell is, and
src/promises.stet checks the definitions against the rules in NOTES.md. The proofs take the standard
library's claims as given. They don't rule out a panic, except where that's said below.

**Proved of reading a trace,** if it doesn't change meanwhile. Refusing a file that does is only
tested.
- A component counts as busy in just the milliseconds when it's in one of its busy states.
- Each page is read once, in order and from the right bytes. On all cores, that's proved within each
  batch.
- Once its header is accepted, a trace that's read in order is refused as damaged exactly when it's
  shorter or longer than the header says, unless a read or a later stage fails first. A file is only
  read on all cores if the system says that it has just the right size.
- No header line can make its parser panic.

**Proved of the answers,** for any pages and any number of components. For `report` and `groups`,
these also hold when the counting begins partway through the night.
- The asleep, settling and busy times are each right, and add up to the length that's counted.
- Every awake millisecond is in just one spell, and the spells come once each and in order. Each has
  the right start, end, busy and settling times.
- A spell names just those who started and prolonged it. If it's under way at `--from`, only runs
  that reach into the part are named, so it may show no starter.
- A component's `regained`, in each spell and in total, is exactly the sleep that silencing it would
  win back. It has none of the time when another was busy, or hadn't settled yet.
- Each component's busy time, and its numbers of runs and of spells started and prolonged, are right.
- The runs are found once each and in order, with their true starts and ends. A run that began in an
  earlier batch gets its true start too, but putting its line in the right place is only tested.
- A listed group has the right members, in the header's order. Its `held` is the number of
  milliseconds that belong to it, and is never 0.
- A group's `regained` is exactly the sleep that silencing all of its members would win back. It has
  none of the time when another component was busy, or hadn't settled yet.
- The held times of the listed groups, the rest and the opening add up to the settling and busy times.
- As many groups are listed as were asked for, if there are that many, and the rest are counted. The
  most held comes first, and none that's left out holds more than one that's listed.

**Proved of silencing and parts**
- Silencing makes just the named components quiet in a page, and leaves the others as they were. A
  list of names is refused just if one of them isn't in the header.
- A part has the bounds that were asked for, and is refused just if it's empty, backwards or past the
  end. Cutting a page for it keeps each millisecond before its end once, in order and unchanged.
- A part only names a component as starting or prolonging a spell if the whole night does too, and if
  it's busy in that part of the spell. One that's only settling there may still have some `regained`.
- No TIME can make its parser panic.

**Checked on every run,** with a panic if it isn't so
- For `report`, `spells` and `groups`, the pages add up to the length in the header, and just the
  part's length is counted. For `report`, no uncut page lies across the part's start.
- For `runs`, each batch begins where the one before it ended.

**Only tested,** mostly in src/end_to_end/ and test/
- The whole program against a plain tick-by-tick pass, from a pipe and from a file, on nights of up
  to twelve pages (49 s). That includes the report's order, its choice of spells and its time that
  can't be regained, the order of groups that tie, and that no group is listed twice.
- With `--silence`, each command against the same trace with those components quiet. That includes
  splitting the names, silencing every page that's read, and the report's `Silencing` line.
- With `--from` and `--to`, `report` and `groups` against the plain pass, with and without silencing.
  That includes the percentages and the report's added lines. What a TIME means is tested on
  generated times.
- On generated traces: one that has lost or gained bytes gets exit code 1, the reason and no report.
- On generated traces: a file that's overwritten, touched, grown or cut at any step of its reading is
  refused as changed, and one that's renamed, renamed over or deleted gives the same answer. With the
  built program, `spells` and `runs` do the same on real files, by name and as standard input.
- On generated headers: what a header means, and that one that breaks off is refused without
  reading the pages after it, unless they could be the rest of a name or a number.
- With the built program: all the cores agree with reading in order, and on a whole night, silencing
  each component or listed group regains just the sleep that was promised.
- By examples: the reason and the line that are given for a wrong header, the report's layout,
  an option that's given twice, and the refusal of a wrong name, `--top` or TIME, and of damage after
  a part.
