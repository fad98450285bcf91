# Reviews

## 2027-01-07, at c754c4b

**No bug was found.**

### What was tried

- **Figures and rules.** 3,000 generated small days, against a separate model in exact fractions.
  They mixed odd grids, lunch at opening or closing, days that end at 24:00, zero costs, 100%
  no-shows, pins, limits and 2,275 moved starts. Every figure, verdict, move and exit code agreed,
  and every result that was given back came out unchanged. The 14 given cases match too.
- **The search.** On 399 days of a real size, it averaged 0.02% above a separate annealer, and was
  at worst 1.6% above. On 400 days whose limits were read off a known template, it kept them all.
  On 400 with the limits as tight as any known template allows, it missed two (gap 1).
- **Odd files.** A byte-order mark, CR LF, UTF-16, accents, escape codes, names that look like
  keywords, extreme numbers, a file given twice or cut short, a link, the program's own output, a
  full disk, and 50,000 moves told to a slow reader. Each was read rightly or refused with a reason.
- **Time.** Nothing took over half a minute, on up to 80 slots. With a bar for every minute and a
  one-minute grid, 20 to 32 slots took 21 to 27 seconds, where README.md says 15.

### Gaps for the owner to decide

1. **A limit that can be kept is sometimes missed.** README.md allows this, and the program says
   that it missed. This day exits with 4, finishing late on 4.6% of days at a cost of 883.89. With
   `late-limit 3%` it prints a template at 3.7%, costing 1307.83, which would have kept both of the
   limits below. So asking for more than you need can get you what asking for it didn't. Is that
   rare enough to leave?

       hours 08:00-17:00
       lunch 12:00-13:00
       grid 10
       waiting-cost 1
       idle-cost 10
       overtime-cost 10
       visit a
         count 1
         no-show 10%
         lengths 20:1 15:4 5:8 10:19
       visit b
         count 2
         no-show 20%
         lengths 180:2 135:1 65:2 110:8 90:10
       visit c
         count 4
         no-show 10%
         lengths 30:1 20:8 10:5 15:6
       visit d
         count 3
         lengths 90:2 70:4 30:8 55:6 45:8
       pin 13:00 a
       pin 09:50 c
       late-limit 4%
       wait-limit 30

2. **A quarter-hour book can still need retyping for a 10-minute grid.** These are the first two
   open questions in NOTES.md, and both behave as it says. With lunch until 12:45, a 12:45 slot is
   moved to 12:40, and the whole starting template is then left out because "12:40 is during lunch".
   A pin at 08:15 gets the day refused. Should that slot go to 12:50, and should pins move too?
3. **A move goes untold if standard error can't be written.** Change `slot 08:40` to `slot 08:45` in
   examples/tuesday.txt, and run it with `2>/dev/full`, as if logging to a full disk. It exits with
   0, and nothing in the report shows that the `Starting template` column is for a moved time.
   Should that exit with 3, as lost standard output does?

## 2027-01-07, at 5094f1f

A second review, of what the one above left out. **Two bugs were found.**

### Bugs

1. **With `waiting-cost 0` and a wait limit, the search misses limits that have room to spare, or
   gives a much dearer template.** That's a natural file for a desk that caps waits instead of
   pricing them.

       hours 08:00-16:00
       grid 15
       waiting-cost 0
       idle-cost 2
       overtime-cost 4
       visit emergency
         count 3
         no-show 40%
         lengths 15:4 30:5 45:2
       visit cleaning
         count 3
         no-show 8%
         lengths 40:3 45:9 50:3
       visit exam
         count 3
         no-show 12%
         lengths 10:20 15:45 20:25 25:7 35:3
       visit filling
         count 3
         no-show 5%
         lengths 30:5 35:9 40:12 50:7 60:3 75:1
       late-limit 25%
       wait-limit 10

   - **It did:** exit with 4, finishing late on 28.2% of days at a cost of 288.15. It does the same
     with a late limit of 15% or 20%.
   - **Right:** keep both limits, and exit with 0. That template with its 15:15 filling at 13:00,
     and its emergencies at 14:00, 14:45 and 15:30, keeps both, is late on 10.9% of days, and costs
     266.56. With `waiting-cost 1` the program keeps both, at 12.3%, though costs have no say in
     whether a limit can be kept.

   It can also exit with 0, so that nothing warns of it:

       hours 08:00-17:00
       grid 10
       waiting-cost 0
       idle-cost 1
       overtime-cost 2
       visit crown
         count 6
         no-show 3%
         lengths 50:4 60:9 75:5 90:2
       visit exam
         count 5
         no-show 12%
         lengths 10:20 15:45 20:25 25:7 35:3
       pin 09:00 exam
       wait-limit 15

   - **It did:** give a template that costs 109.57, and is late on 39.6% of days.
   - **Right:** about 82.42, late on 17.4%, so the answer is 33% too dear. That's crowns at 08:00,
     09:40, 11:00, 12:30, 13:50 and 15:40, and exams at 09:30, 12:20, 15:10 and 15:20. The program
     finds one as cheap with `waiting-cost 0.001`.

   **Why it's a bug,** though README.md allows that the search is local: the ticket on limits says
   that it "must find ways to keep limits that take several moves at once", and these are far from
   the near misses of gap 1 above. Of 377 days with limits, 17 were over 5% dearer than a separate
   annealer's template with `waiting-cost 0`, and none was over 1% with `waiting-cost 1`. Of 422
   more whose limits were kept with `waiting-cost 1`, 2 missed them with 0, and 10 were over 10% too
   dear. Most had no lunch, but one with lunch was 23% too dear. One day missed a limit with
   `waiting-cost 0.1` too.

2. **README.md's way of adding limits gets a good day refused, if the limits file begins with a
   byte-order mark.** Some Windows editors save one, and it's accepted at the start of a day file.

       printf '\357\273\277late-limit 2%%\n' > limits.txt
       cat examples/tuesday.txt limits.txt | tmp/main -

   - **It did:** exit with 1, saying `line 46: "late-limit" isn't one of these: hours, …,
     late-limit, wait-limit`. The mark is inside the quotes, where it can't be seen. If the file
     begins with a comment, as examples/limits.txt does, it says `"" isn't one of these`.
   - **Right:** plan the day, or else name the hidden character. Rule 7 in NOTES.md promises a
     template or the reason why not, and nothing that the user can see is wrong here.

### What else was tried

- **The search, on odd days.** 880 days against a separate annealer: free or nearly free waiting or
  idleness, up to eight pins, visits of one fixed length, light days, a three-hour lunch, grids of
  one and two minutes, and about 25 to 45 slots. Apart from bug 1, it kept every limit that the
  annealer kept, and was at worst 4.9% dearer.
- **Adding a late limit that the result already keeps,** on 472 days with a wait limit. None then
  missed it, and the worst was 2.4% dearer. But see gap 1 below.
- **Time with limits.** A full day with a bar for every minute took 8 to 11 seconds, and one with a
  stray bar of 1,440 minutes took 25. The report is the same on one, two and four cores.
- **Slips in the file.** Units, commas, en dashes, a `visit` line commented out, 4:10 for 16:10, and
  starts moved onto a pin or to closing were each refused or warned of. A pipe, a closed output, a
  file emptied during the run, wide letters and counts that are all 0 were handled rightly.

### Gaps for the owner to decide

1. **Adding a late limit can make the day finish late much more often.** This is gap 1 above, but
   the miss needn't be small. This day is late on 47.7% of days, at a cost of 132.28. Add
   `late-limit 48%`, which that template keeps, and it exits with 4, late on 80.0% at 144.01. It was
   1 of 377 such days. Should a result be no worse than the one with either limit alone?

       hours 08:00-16:00
       grid 5
       waiting-cost 1
       idle-cost 1
       overtime-cost 4
       visit exam
         count 3
         no-show 12%
         lengths 10:20 15:45 20:25 25:7 35:3
       visit crown
         count 4
         no-show 3%
         lengths 50:4 60:9 75:5 90:2
       visit cleaning
         count 2
         no-show 8%
         lengths 40:3 45:9 50:3
       visit checkup
         count 2
         no-show 10%
         lengths 15:6 20:14 25:11 30:5 40:2
       pin 12:00 crown
       wait-limit 10
