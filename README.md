# spacing

Spaces a day's appointments for one dental chair, to cut the expected cost of waiting, idle chair
time and overtime. It carries the whole distribution of delay from slot to slot, with no sampling,
and shifts and swaps slots while the expected cost falls.

    stet build -o tmp/spacing
    tmp/spacing examples/tuesday.txt

```text
Start  Visit               Average wait  Half wait at most  9 in 10 at most
08:00  checkup                      0.0                  0                0
08:20  checkup                      3.4                  0               10
08:50  filling                      1.6                  0                5
09:30  filling                      5.4                  0               20
10:20  filling                      3.9                  0               15
11:00  emergency (pinned)           7.4                  0               20
11:30  checkup                      5.2                  0               20
12:00  -- lunch --
13:00  checkup                      0.0                  0                0
13:20  checkup                      3.4                  0               10
13:40  checkup                      6.2                  5               15
14:10  filling                      3.0                  0               10
14:50  root canal                   6.5                  0               20

                                 This template  Starting template
Chance of finishing after 17:00           2.5%              19.2%
Expected waiting, all patients            40.4               29.8
Expected idle chair time                  60.0               94.7
Expected overtime in lunch                 3.4                3.1
Expected overtime after 17:00              0.3                2.7
Expected cost                           115.28             147.49

Waits and other lengths are in minutes.
```

So a patient at 09:30 waits 5.4 minutes on average, not at all on at least half of all days, and 20
minutes or less on nine days in ten.

It's the expected cost that falls. The chance of finishing late is reported, but isn't part of that
cost. `overtime-cost` prices each minute of work in lunch or after closing alike, so raising it can
move work from lunch to the end of the day, and make finishing late more likely. If that chance is
what you care about, try a few costs and compare the reports.

## The day file

Copy [examples/tuesday.txt](examples/tuesday.txt) and edit it. Each line is a keyword and a value,
and `#` begins a comment, even in a name such as `crown #14`. Times are on the 24-hour clock.

| Line | Meaning |
|-|-|
| `hours 08:00-17:00` | Opening and closing. |
| `lunch 12:00-13:00` | Optional. No slot starts in it, and work that runs into it is overtime. |
| `grid 10` | Slots may start every 10 minutes, counted from opening. |
| `waiting-cost 1` | What a minute of one patient's waiting costs. |
| `idle-cost 1` | What a minute of empty chair costs, from opening to the last start, apart from lunch. |
| `overtime-cost 4` | What a minute of work in lunch or after closing costs. If left out, 1.5 times the larger of the other two. |
| `visit root canal` | Begins a visit type, which the next three describe. |
| `count 6` | How many to book, including pinned ones. |
| `no-show 10%` | How often the patient doesn't come. If left out, 0%. |
| `lengths 20:14 25:11` | The histogram: 14 visits took 20 minutes, and 11 took 25. Shares work as well as counts, and it can take several lines. |
| `pin 11:00 emergency` | Optional. A slot that stays put. |
| `slot 08:00 filling` | Optional. A slot of your starting template. The pins are part of it already. |

Give `-` as the file to read standard input. The exit code is 1 for a mistake in the file or a day
that can't be booked, 2 for a wrong command line or an unreadable file, and 3 if output was lost. A
starting template that breaks a rule is left out, with a warning. [NOTES.md](NOTES.md) has the
assumptions behind the figures.

On four cores, a usual day with histograms in five-minute bars takes under a second. With a bar for
every minute, 20 to 40 slots take a few seconds, or 15 on a one-minute grid. From about 80 slots it
takes a minute or so, and hundreds aren't practical.

## How sure it is

**Proved,** for the day as it was read, of every template that reaches the report:

- It has exactly the requested number of each visit type.
- Every start is on the grid, within the hours and not during lunch, and no two are the same.
- Every pin is in it, with its time and its visit type.
- Its expected cost is no higher than a valid starting template's.

**Also proved:**

- Every `pin` line of a file that's accepted becomes a pin of the day, with its time and visit type.
  Cutting the file into lines and words, reading a time and matching a name are only tested.
- The check for a day that can't be booked passes every day that has a valid template, unless a pin
  is given twice. Every day that it passes gets a valid first layout, and making that can't crash.
- A valid starting template comes back unchanged unless the result costs less. The result is at
  least as cheap as searching from that template, and, to within a billionth, as planning without
  it.
- Each run of the search ends, though the proof doesn't say how soon.

In these proofs, the expected cost is whatever the program works it out to be. They don't say that
it's right, or that the search finds a cheap template.

**Checked at run time:** the search only accepts a move after checking the rules above, and that
check is proved to accept just the valid templates. A move that fails it is skipped, and it's tested
that none does.

**Only tested:**

- The waits, the cost and the chance of finishing late, both as worked out and as printed. They're
  compared with playing out every outcome of small generated days, minute by minute, and with a
  second model on days of up to 30 slots (24 for the printed page).
- The rest of reading the file. Generated days of any hours, with up to 1,440 slots and pins, have
  to read back as they were written, and smaller ones with any mix of line breaks or of spaces.
- Printing the template, and the reasons that are given for a refusal.
- That the search, the forecast and the report don't crash. So that a day which can be booked gets
  its template is proved as far as the first layout, and tested from there, on up to 69 slots.
- That the same file gives the same template.
- That moving one slot, shifting a run of them by one start, or swapping two, doesn't improve the
  result. That's tried on small generated days, and on one of 21 slots.
- How cheap the result is. The search is local, so a cheaper template may exist. On a few tiny days,
  it's compared with trying every template. On the eight days in [test/days](test/days), of 12 to 52
  slots, it has to come within 1% of the cheapest template known, and within 0.3% on average. On
  96 days of one visit type, it has to come within 1% of searching from each way to share the visits
  around lunch and a pin.
