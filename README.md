# spacing

Spaces a day's appointments for one dental chair, to cut the expected cost of waiting, idle chair
time and overtime. It carries the whole distribution of delay from slot to slot, with no sampling,
and shifts and swaps slots while the expected cost falls. You can also set limits on waiting and on
finishing late.

    stet build -o tmp/spacing
    tmp/spacing examples/tuesday.txt

```text
Start  Visit               Average wait  Half wait at most  9 in 10 at most
08:00  checkup                      0.0                  0                0
08:20  checkup                      3.4                  0               10
08:50  filling                      1.6                  0                5
09:30  filling                      5.4                  0               20
10:20  filling                      3.9                  0               15
11:00  emergency (pinned)           7.4                  0               20
11:30  checkup                      5.2                  0               20
12:00  -- lunch --
13:00  checkup                      0.0                  0                0
13:20  checkup                      3.4                  0               10
13:40  checkup                      6.2                  5               15
14:10  filling                      3.0                  0               10
14:50  root canal                   6.5                  0               20

                                 This template  Starting template
Chance of finishing after 17:00           2.5%              19.2%
Expected waiting, all patients            40.4               29.8
Expected idle chair time                  60.0               94.7
Expected overtime in lunch                 3.4                3.1
Expected overtime after 17:00              0.3                2.7
Expected cost                           115.28             147.49

Waits and other lengths are in minutes.
```

So a patient at 09:30 waits 5.4 minutes on average, not at all on at least half of all days, and 20
minutes or less on nine days in ten.

It's the expected cost that falls. The chance of finishing late is reported, but isn't part of that
cost. `overtime-cost` prices each minute of work in lunch or after closing alike, so raising it can
move work from lunch to the end of the day, and make finishing late more likely. If that chance is
what you care about, set a limit.

## Limits

Add any of these lines to the day file. Here, the day may finish late on 2% of days, a checkup may
wait 10 minutes on nine days in ten, and any other visit 20.

    late-limit 2%
    wait-limit 20
    wait-limit 10 checkup

[examples/limits.txt](examples/limits.txt) has them, so you can try them on the day above:

    cat examples/tuesday.txt examples/limits.txt | tmp/spacing -

```text
Start  Visit               Average wait  Half wait at most  9 in 10 at most  Wait limit
08:00  checkup                      0.0                  0                0          10
08:20  checkup                      3.4                  0               10          10
08:40  root canal                   6.2                  5               15          20
10:20  filling                      3.7                  0               20          20
11:00  emergency (pinned)           7.4                  0               20          20
11:40  checkup                      2.6                  0               10          10
12:00  -- lunch --
13:00  checkup                      0.0                  0                0          10
13:20  checkup                      3.4                  0               10          10
13:40  filling                      6.2                  5               15          20
14:30  filling                      3.9                  0               15          20
15:20  checkup                      3.2                  0               10          10
15:40  filling                      6.2                  5               20          20

                                 This template  Starting template  Without limits
Chance of finishing after 17:00           1.9%              19.2%            2.5%
Expected waiting, all patients            41.0               29.8            40.4
Expected idle chair time                  70.9               94.7            60.0
Expected overtime in lunch                 5.7                3.1             3.4
Expected overtime after 17:00              0.2                2.7             0.3
Expected cost                           135.48             147.49          115.28
Wait limits                               kept             missed          missed
Late limit                                kept             missed          missed

Waits and other lengths are in minutes.
```

`Without limits` is the template that the same file gives with its limit and `slot` lines removed.
So these limits raise the cost from 115.28 to 135.48. A slot with no wait limit shows `-`, and one
that's over its limit has `missed` after it. A figure that's exactly at its limit keeps it.

Templates compare by a score, which is these three in order. Lower is better, so the result may cost
more than your starting template.

1. The minutes by which slots exceed their wait limits, added up.
2. The percentage points by which the chance of finishing late exceeds its limit, rounded up.
3. The expected cost.

With both kinds of limit, the day is also planned with each kind alone and no starting template, and
the result scores no worse than those two. So if either keeps every limit, the result does.

**A tight limit can push work into lunch, or lengthen waits.** Only work after closing counts as
finishing late, so a late limit can crowd the morning. A wait limit can make the day finish late
more often, or move the waiting to visits that have a looser limit. Compare the whole of each column
before you adopt a template.

If the result misses a limit, the whole report is still printed, standard error says which limits it
misses, and the exit code is 4. That means that the search found no template to keep them all,
though one may exist.

## The day file

Copy [examples/tuesday.txt](examples/tuesday.txt) and edit it. Each line is a keyword and a value,
and `#` begins a comment, even in a name such as `crown #14`. Times are on the 24-hour clock.
Byte-order marks at the start of a line are ignored, so files that have them can be joined.

| Line | Meaning |
|-|-|
| `hours 08:00-17:00` | Opening and closing. |
| `lunch 12:00-13:00` | Optional. No slot starts in it, and work that runs into it is overtime. |
| `grid 10` | Slots may start every 10 minutes, counted from opening. |
| `waiting-cost 1` | What a minute of one patient's waiting costs. |
| `idle-cost 1` | What a minute of empty chair costs, from opening to the last start, apart from lunch. |
| `overtime-cost 4` | What a minute of work in lunch or after closing costs. If left out, 1.5 times the larger of the other two. |
| `visit root canal` | Begins a visit type, which the next three describe. |
| `count 6` | How many to book, including pinned ones. |
| `no-show 10%` | How often the patient doesn't come. If left out, 0%. |
| `lengths 20:14 25:11` | The histogram: 14 visits took 20 minutes, and 11 took 25. Shares work as well as counts, and it can take several lines. |
| `pin 11:00 emergency` | Optional. A slot that stays put. |
| `slot 08:00 filling` | Optional. A slot of your starting template, moved to the grid if it's off it. The pins are part of it already. |
| `late-limit 10%` | Optional. The highest chance of finishing after closing. |
| `wait-limit 30` | Optional. The highest "9 in 10 at most" for any slot, pinned or not, from 0 to 1440 minutes. |
| `wait-limit 10 root canal` | Optional. The same for one visit type. It replaces the general one, whether it's tighter or looser, and also works alone. |

Give `-` as the file to read standard input. The exit code is 1 for a mistake in the file or a day
that can't be booked, 2 for a wrong command line or an unreadable file, 3 if output was lost, and
otherwise 4 if a limit is missed. A starting template that breaks a rule is left out, with a
warning. [NOTES.md](NOTES.md) has the assumptions behind the figures.

On four cores, a usual day with histograms in five-minute bars takes under a second. With a bar for
every minute, 20 to 40 slots take a few seconds, or 15 on a one-minute grid. From about 80 slots it
takes a minute or so, and hundreds aren't practical. One kind of limit makes it take several times as
long, unless the template without it keeps it already, and both kinds take up to three times as long
again. A full day of 21 slots then takes three to six seconds.

## Starts that are off the grid

You can try another grid without retyping your starting template. If a `slot` line's start is within
the hours and outside lunch, but off the grid, it's moved to the nearest grid time that's also
within the hours and outside lunch. Of two that are equally near, it goes to the earlier. So on a
10-minute grid from 08:00, 08:15 becomes 08:10 and 08:16 becomes 08:20. With lunch from 12:00 to
12:45, 11:58 becomes 11:50 and 12:45 becomes 12:50. The grid counts from opening, in the afternoon
too.

Standard error has a line for each move, in the order of the file. A move doesn't change the exit
code. But if that line, or the warning that the starting template was left out, can't be written,
the whole report is still printed and the exit code is 3, even if a limit is missed too.

    spacing: line 12: 08:15 was moved to 08:10, the nearest time on the grid

With its starts moved, that's your starting template. The `Starting template` column has the figures
and verdicts for the moved times, and the template is only changed for a better score.

- A start that's typed outside the hours or during lunch isn't moved, so the starting template is
  left out, with a warning.
- It's also left out if two starts land on one time. Retype one of them.
- A pin is never moved. One that's off the grid is a mistake.

## How sure it is

The proofs take the waits, the chance of finishing late, the expected cost and the amount by which a
limit is missed as the program works them out. They don't say that those figures are right, or that
the search finds a good template. Printing is only tested, and so is reading the file, apart from
what's said here of `pin` and `slot` lines.

**Proved of the result,** whatever the limits are:

- It has exactly the requested number of each visit type.
- Every start is on the grid, within the hours and not during lunch, and no two are the same.
- Every pin is in it, with its time and its visit type.
- If your starting template is valid, the result is either that template or one that scores better.
- It scores no worse than the template without limits, and no worse than you'd get with no starting
  template. Here, costs within a billionth of each other count as equal.
- With both kinds of limit, it scores no worse, under all of them, than what you'd get with your
  `slot` lines and either kind removed. Again, costs within a billionth count as equal.
- If a valid starting template or the template without limits keeps every limit, so does the result.
- If it misses a limit, the exit code isn't 0.

**Proved of your `pin` and `slot` lines,** once their words, times and names have been read:

- Every `pin` line becomes a pin, with its time and visit type.
- A `slot` line's start that's within the hours and outside lunch goes to the nearest grid time
  that is too, or the earlier of two, if there is one. Any other start stays as it was typed, and so
  does one that's on the grid. So none is moved into lunch or outside the hours.
- The starting template has a slot at each of those times. That the slots have the visit types that
  you typed, and that none is added or lost, is only tested.
- Before the day is planned, a line is sent to standard error for each start that was moved. What
  the lines say, and their order, are only tested.
- If writing one of those lines fails, or the warning that the starting template was left out, the
  exit code is 3. That the whole report is still printed is only tested.

**Also proved:**

- A day that has a valid template is never refused as one that can't be booked, unless a pin is
  given twice. Limits play no part in that.
- Any day that isn't refused gets a valid template for the search to begin from, and making that
  can't crash.
- A template's verdict is `kept` exactly when it keeps that limit. Putting each verdict in its
  column, and marking the slots, are only tested.
- Each run of the search ends, though the proof doesn't say how soon.

**Checked at run time:** before the search keeps a better template, it checks the counts, the starts
and the pins. That check is proved to pass just the valid templates. A template that fails it is
skipped, and it's tested that none does.

**Only tested:**

- The waits, the cost and the chance of finishing late, both as worked out and as printed. They're
  compared with playing out every outcome of small generated days, minute by minute, and with a
  second model on days of up to 30 slots (24 for the printed page).
- The minutes and points by which a limit is missed, against the same two models.
- The rest of reading the file, including its limits. Generated days of any hours, with up to 1,440
  slots and pins, have to read back as they were written, and smaller ones with any mix of line
  breaks or of spaces, or with byte-order marks.
- That a file with starts off the grid gives the same report, warnings and exit code as it does with
  them retyped by hand, apart from the lines about the moves. That's tried on small generated days.
- Printing the template, the reasons that are given for a refusal, and naming the missed limits.
- That the search, the forecast and the report don't crash. So that a day which can be booked gets
  its template is proved up to where the search begins, and tested from there, on up to 69 slots.
- That the same file gives the same template, and that a result which is given back is unchanged.
- That moving one slot, shifting a run of them by one start, or swapping two, doesn't improve the
  result. That's tried on small generated days, and on one of 21 slots.
- How cheap the result is. The search is local, so a cheaper template may exist. On a few tiny days,
  it's compared with trying every template. On the eight days in [test/days](test/days), of 12 to 52
  slots, it has to come within 1% of the cheapest template known, and within 0.3% on average. On
  96 days of one visit type, it has to come within 1% of searching from each way to share the visits
  around lunch and a pin.
- How well the search keeps limits. On a few tiny days, it's compared with trying every template. On
  the full day in [test/days/mixed.txt](test/days/mixed.txt), it has to keep `late-limit 10%` and
  `wait-limit 30` for a cost of at most 370. With seven other sets of limits on those days, it has
  to keep them all, within 3% of the lowest cost known. It also has to keep those of the four days
  in [test/limit_days](test/limit_days).
- That free or nearly free waiting is planned about as well as any other. Sixteen generated days
  with limits are each planned with waiting at 0, 0.1 and 1. By its own costs, no plan may miss
  limits that one of the other two keeps, or be over 5% dearer and no closer to them. Where both
  miss, it may be further off on one day at most. A better template may still exist.
