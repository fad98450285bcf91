# spacing

spacing is a command for the front desk of a small dental practice that wants to run late less
often. You tell it which visits to book on one chair, how long they tend to take, how often patients
don't come, and what waiting and an empty chair cost you. It prints a template for the day, with
each patient's likely wait and the chance of finishing late.

It carries the whole distribution of delay from slot to slot, with no sampling, and shifts and swaps
slots while the expected cost of waiting, idle chair time and overtime falls. You can also set
limits on waiting and on finishing late.

## Planning a day

Build the program once, from the top of this project.

    stet build -o tmp/spacing

You describe the day in a text file. This one has four visit types, one slot that has to stay put,
and the template that the desk uses now.

```sh
cat examples/tuesday.txt
```

```text
# One chair on a Tuesday.
hours 08:00-17:00
lunch 12:00-13:00
grid 10

# What a minute of each costs. Only the ratios matter.
waiting-cost 1
idle-cost 1
overtime-cost 4

# In a histogram, 20:14 means that 14 visits took 20 minutes.
visit checkup
  count 6
  no-show 10%
  lengths 15:6 20:14 25:11 30:5 40:2

visit filling
  count 4
  no-show 5%
  lengths 30:5 35:9 40:12 50:7 60:3 75:1

visit root canal
  count 1
  no-show 2%
  lengths 60:3 75:6 90:5 120:2

visit emergency
  count 1
  no-show 40%
  lengths 15:4 30:5 45:2

pin 11:00 emergency

# The template that we use now.
slot 08:00 filling
slot 08:40 filling
slot 09:20 checkup
slot 09:50 checkup
slot 10:20 filling
slot 11:30 checkup
slot 13:00 checkup
slot 13:30 checkup
slot 14:00 checkup
slot 14:30 root canal
slot 16:10 filling
```

Give that file to the program, and it prints a report.

```sh
tmp/spacing examples/tuesday.txt
```

```text
Start  Visit               Average wait  Half wait at most  9 in 10 at most
08:00  checkup                      0.0                  0                0
08:20  checkup                      3.4                  0               10
08:50  filling                      1.6                  0                5
09:30  filling                      5.4                  0               20
10:20  filling                      3.9                  0               15
11:00  emergency (pinned)           7.4                  0               20
11:30  checkup                      5.2                  0               20
12:00  -- lunch --
13:00  checkup                      0.0                  0                0
13:20  checkup                      3.4                  0               10
13:40  checkup                      6.2                  5               15
14:10  filling                      3.0                  0               10
14:50  root canal                   6.5                  0               20

                                 This template  Starting template
Chance of finishing after 17:00           2.5%              19.2%
Expected waiting, all patients            40.4               29.8
Expected idle chair time                  60.0               94.7
Expected overtime in lunch                 3.4                3.1
Expected overtime after 17:00              0.3                2.7
Expected cost                           115.28             147.49

Waits and other lengths are in minutes.
```

So a patient at 09:30 waits 5.4 minutes on average, not at all on at least half of all days, and 20
minutes or less on nine days in ten. The day finishes late 2.5% of the time, where the desk's own
template does 19.2% of the time.

The same file always gives the same template. A starting template is optional, and it's only changed
for a better one, so a result that you give back as `slot` lines comes out unchanged. One that
breaks a rule is left out with a warning that says why, and the day is still planned.

## The day file

Copy [examples/tuesday.txt](examples/tuesday.txt) and edit it. Each line is a keyword and a value,
and `#` begins a comment, even in a name such as `crown #14`. Times are on the 24-hour clock. Give
`-` as the file to read standard input. Byte-order marks at the start of a line are ignored, so
files that have them can be joined.

| Line | Meaning |
|-|-|
| `hours 08:00-17:00` | Opening and closing. |
| `lunch 12:00-13:00` | Optional. No slot starts in it, and work that runs into it is overtime. |
| `grid 10` | Slots may start every 10 minutes, counted from opening. |
| `waiting-cost 1` | What a minute of one patient's waiting costs. |
| `idle-cost 1` | What a minute of empty chair costs, from opening to the last start, apart from lunch. Time after the last visit is free. |
| `overtime-cost 4` | What a minute of work in lunch or after closing costs. If left out, 1.5 times the larger of the other two. |
| `visit root canal` | Begins a visit type, which the next three describe. |
| `count 6` | How many to book, including pinned ones. |
| `no-show 10%` | How often the patient doesn't come. If left out, 0%. |
| `lengths 20:14 25:11` | The histogram: 14 visits took 20 minutes, and 11 took 25. Shares work as well as counts, and it can take several lines. |
| `pin 11:00 emergency` | Optional. A slot that stays put. |
| `slot 08:00 filling` | Optional. A slot of your starting template, moved to the grid if it's off it. The pins are part of it already. |
| `late-limit 10%` | Optional. The highest chance of finishing after closing. |
| `wait-limit 30` | Optional. The highest "9 in 10 at most" for any slot, pinned or not, from 0 to 1440 minutes. |
| `wait-limit 10 root canal` | Optional. The same for one visit type. It replaces the general one, whether it's tighter or looser, and also works alone. |

[NOTES.md](NOTES.md) has the finer rules, and the assumptions behind the figures.

## Limits

Without limits, it's only the expected cost that falls, and the chance of finishing late isn't part
of that cost. `overtime-cost` prices each minute of work in lunch or after closing alike, so raising
it can move work from lunch to the end of the day, and make finishing late more likely. If that
chance or the longest waits are what you care about, add limits to the day file.

With these, the day may finish late on 2% of days. On nine days in ten, a checkup may wait at most
10 minutes, and any other visit at most 20.

```sh
cat examples/limits.txt
```

```text
# Limits to add to tuesday.txt.
late-limit 2%
wait-limit 20
wait-limit 10 checkup
```

Join them to the day above, and the report says whether each template keeps them.

```sh
cat examples/tuesday.txt examples/limits.txt | tmp/spacing -
```

```text
Start  Visit               Average wait  Half wait at most  9 in 10 at most  Wait limit
08:00  checkup                      0.0                  0                0          10
08:20  checkup                      3.4                  0               10          10
08:40  root canal                   6.2                  5               15          20
10:20  filling                      3.7                  0               20          20
11:00  emergency (pinned)           7.4                  0               20          20
11:40  checkup                      2.6                  0               10          10
12:00  -- lunch --
13:00  checkup                      0.0                  0                0          10
13:20  checkup                      3.4                  0               10          10
13:40  filling                      6.2                  5               15          20
14:30  filling                      3.9                  0               15          20
15:20  checkup                      3.2                  0               10          10
15:40  filling                      6.2                  5               20          20

                                 This template  Starting template  Without limits
Chance of finishing after 17:00           1.9%              19.2%            2.5%
Expected waiting, all patients            41.0               29.8            40.4
Expected idle chair time                  70.9               94.7            60.0
Expected overtime in lunch                 5.7                3.1             3.4
Expected overtime after 17:00              0.2                2.7             0.3
Expected cost                           135.48             147.49          115.28
Wait limits                               kept             missed          missed
Late limit                                kept             missed          missed

Waits and other lengths are in minutes.
```

`Without limits` is the template that the same file gives with its limit and `slot` lines removed.
So these limits raise the cost from 115.28 to 135.48. A slot with no wait limit shows `-`, and one
that's over its limit has `missed` after it. A figure that's exactly at its limit keeps it.

Templates compare by a score, which is these three in order. Lower is better, so the result may cost
more than your starting template.

1. The minutes by which slots exceed their wait limits, added up.
2. The percentage points by which the chance of finishing late exceeds its limit, rounded up.
3. The expected cost.

With both kinds of limit, the day is also planned with each kind alone and no starting template, and
the result scores no worse than those two. So if either keeps every limit, the result does.

**A tight limit can push work into lunch, or lengthen waits.** Only work after closing counts as
finishing late, so a late limit can crowd the morning. A wait limit can make the day finish late
more often, or move the waiting to visits that have a looser limit. Compare the whole of each column
before you adopt a template.

If the result misses a limit, the whole report is still printed, standard error says which limits it
misses, and the exit code is 4. That means that the search found no template to keep them all,
though one may exist.

## Starts that are off the grid

You can try another grid without retyping your starting template. If a `slot` line's start is within
the hours and outside lunch, but off the grid, it's moved to the nearest grid time that's also
within the hours and outside lunch. Of two that are equally near, it goes to the earlier. So on a
10-minute grid from 08:00, 08:15 becomes 08:10 and 08:16 becomes 08:20. With lunch from 12:00 to
12:45, 11:58 becomes 11:50 and 12:45 becomes 12:50. The grid counts from opening, in the afternoon
too.

Standard error has a warning for each start that's moved, in the order of the file.

    spacing: line 12: 08:15 was moved to 08:10, the nearest time on the grid

With its starts moved, that's your starting template, and the `Starting template` column has the
figures and verdicts for the moved times.

- A start that's typed outside the hours or during lunch isn't moved, so the starting template is
  left out, with a warning.
- It's also left out if two starts land on one time. Retype one of them.
- A pin is never moved. One that's off the grid is a mistake.

## Exit codes

| Code | Meaning |
|-|-|
| 0 | The day was planned, and any limits are kept. There may have been warnings. |
| 1 | The file has a mistake, or the day can't be booked. |
| 2 | The command line is wrong, or the file can't be read. |
| 3 | The report or a warning couldn't be written, whether or not a limit is missed too. If it was a warning, the whole report is still printed. |
| 4 | The day was planned, but a limit is missed. |

## How long it takes

These times were measured on four cores. Finer histograms and finer grids take longer, and so do
histograms that cover a wider range of lengths. Days of hundreds of slots aren't practical.

| Day | Histograms | Grid | Seconds |
|-|-|-|-|
| 12 to 52 slots | five-minute bars | 5 or 10 minutes | under 1 |
| 21 slots, with one kind of limit | five-minute bars | 5 minutes | 2 to 3 |
| 12 to 39 slots, with both kinds of limit | five-minute bars | 5 or 10 minutes | 2 to 6 |
| 20 to 40 slots, from 07:00 to 19:00 | one-minute bars | 5 minutes | 3 to 13 |
| 20 to 40 slots, from 07:00 to 19:00 | one-minute bars | 1 minute | 8 to 60 |
| 40 slots, with both kinds of limit | one-minute bars | 5 minutes | about 25 |
| 80 slots, from 07:00 to 19:00 | one-minute bars | 1 or 5 minutes | 7 to 50 |

## How sure it is

In short, it's proved that the template keeps your counts, the grid, lunch and your pins, and that
it scores no worse than your own. It's only tested that the figures are right, that the search finds
a good template, and that the report is printed rightly. So wherever a proof speaks of a wait, a
chance, a cost or a score, it takes that figure as the program works it out.

### The template is valid

These are proved, whatever the limits are.

- It has exactly the requested number of each visit type.
- Every start is on the grid, within the hours and not during lunch, and no two are the same.
- Every pin is in it, with its time and its visit type.

The proof rests on a check at run time. Before the search keeps a better template, it checks those
rules, and that check is proved to pass just the valid templates. A template that fails it is
skipped, and it's tested that none does.

### A day that can be booked gets a template

- It's proved that a day which has a valid template is never refused as one that can't be booked,
  unless a pin is given twice. Limits play no part in that.
- It's proved that any day which isn't refused gets a valid template for the search to begin from,
  that making this can't crash, and that each run of the search ends, though not how soon.
- It's only tested, on up to 69 slots, that the search, the forecast and the report don't crash.

### The result is no worse than what you had

These are proved. In the last two, costs within a billionth of each other count as equal.

- If your starting template is valid, the result is either that template or one that scores better.
- If a valid starting template or the template without limits keeps every limit, so does the result.
- It scores no worse than the template without limits, or than you'd get with no starting template.
- With both kinds of limit, it scores no worse, under all of them, than what you'd get with your
  `slot` lines and either kind removed.

### You're told what happened

| This is proved | This is only tested |
|-|-|
| A template's verdict is `kept` exactly when it keeps that limit. | Each verdict is in its column, and the right slots are marked. |
| If the result misses a limit, the exit code isn't 0. | The missed limits are named. |
| Before the day is planned, a line is sent to standard error for each start that was moved. | Those lines have the right words, in the right order. |
| If one of those lines can't be written, or the warning that the starting template was left out, the exit code is 3. | The whole report is still printed. |

Printing the template, and the reasons that are given for a refusal, are only tested too.

### The file is read as you wrote it

These are proved of `pin` and `slot` lines, once their words, times and names have been read.

- Every `pin` line becomes a pin, with its time and visit type.
- A `slot` line's start that's within the hours and outside lunch goes to the nearest grid time
  that is too, or the earlier of two, if there is one. Any other start stays as it was typed, and so
  does one that's on the grid. The starting template has a slot at each of those times.

The rest is only tested, including the limits, that the slots have the visit types that you typed,
and that none is added or lost.

- Generated days of any hours, with up to 1,440 slots and pins, have to read back as they were
  written. So do smaller ones with any mix of line breaks or of spaces, or with byte-order marks.
- Small generated days with starts off the grid have to give the same report, warnings and exit code
  as with those starts retyped by hand, apart from the lines about the moved starts.

### The figures are right

This is only tested. The waits, the cost, the chance of finishing late and the amounts by which a
limit is missed are compared with two slow models. One plays out every outcome of small generated
days, minute by minute, and the other handles days of up to 30 slots. The printed figures are
compared with both too, on up to 24 slots.

### The search finds a good template

This is only tested. The search is local, so a cheaper template may exist, and so may one that keeps
limits which the result misses.

| On these days | The result has to |
|-|-|
| A few tiny ones, with and without limits | Score as well as the best of all templates. |
| Small generated ones, and one of 21 slots | Gain nothing from moving one slot, shifting a run of them by one start, or swapping two. |
| The eight in [test/days](test/days), of 12 to 52 slots | Come within 1% of the cheapest template known, and within 0.3% on average. |
| 96 of one visit type | Come within 1% of searching from each way to share the visits around lunch and a pin. |
| The full day in [test/days/mixed.txt](test/days/mixed.txt) | Keep `late-limit 10%` and `wait-limit 30`, for a cost of at most 370. |
| Those in test/days, with seven other sets of limits | Keep them all, within 3% of the lowest cost known. |
| The four in [test/limit_days](test/limit_days) | Keep their limits, each within a given cost. |
| Sixteen generated ones with limits, each planned with waiting at 0, 0.1 and 1 | Keep the limits if either of the other two plans does, and by its own costs never be over 5% dearer than one of them and no closer to the limits. Where both miss, it may be further off on one day at most. |

It's also only tested that the same file gives the same template, and that a result which is given
back is unchanged.

## Working on it

Start at [src/main.stet](src/main.stet), which reads, plans and prints. The top of
[src/search.stet](src/search.stet) lists the stages of the search. To check a change, run
`stet prove --thorough` and then `stet test --thorough --scripts`.
