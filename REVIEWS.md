# Reviews

## 2027-01-07, at c754c4b

**No bug was found.**

### What was tried

- **Figures and rules.** 3,000 generated small days, against a separate model in exact fractions.
  They mixed odd grids, lunch at opening or closing, days that end at 24:00, zero costs, 100%
  no-shows, pins, limits and 2,275 moved starts. Every figure, verdict, move and exit code agreed,
  and every result that was given back came out unchanged. The 14 given cases match too.
- **The search.** On 399 days of a real size, it averaged 0.02% above a separate annealer, and was
  at worst 1.6% above. On 400 days whose limits were read off a known template, it kept them all.
  On 400 with the limits as tight as any known template allows, it missed two (gap 1).
- **Odd files.** A byte-order mark, CR LF, UTF-16, accents, escape codes, names that look like
  keywords, extreme numbers, a file given twice or cut short, a link, the program's own output, a
  full disk, and 50,000 moves told to a slow reader. Each was read rightly or refused with a reason.
- **Time.** Nothing took over half a minute, on up to 80 slots. With a bar for every minute and a
  one-minute grid, 20 to 32 slots took 21 to 27 seconds, where README.md says 15.

### Gaps for the owner to decide

1. **A limit that can be kept is sometimes missed.** README.md allows this, and the program says
   that it missed. This day exits with 4, finishing late on 4.6% of days at a cost of 883.89. With
   `late-limit 3%` it prints a template at 3.7%, costing 1307.83, which would have kept both of the
   limits below. So asking for more than you need can get you what asking for it didn't. Is that
   rare enough to leave?

       hours 08:00-17:00
       lunch 12:00-13:00
       grid 10
       waiting-cost 1
       idle-cost 10
       overtime-cost 10
       visit a
         count 1
         no-show 10%
         lengths 20:1 15:4 5:8 10:19
       visit b
         count 2
         no-show 20%
         lengths 180:2 135:1 65:2 110:8 90:10
       visit c
         count 4
         no-show 10%
         lengths 30:1 20:8 10:5 15:6
       visit d
         count 3
         lengths 90:2 70:4 30:8 55:6 45:8
       pin 13:00 a
       pin 09:50 c
       late-limit 4%
       wait-limit 30

2. **A quarter-hour book can still need retyping for a 10-minute grid.** These are the first two
   open questions in NOTES.md, and both behave as it says. With lunch until 12:45, a 12:45 slot is
   moved to 12:40, and the whole starting template is then left out because "12:40 is during lunch".
   A pin at 08:15 gets the day refused. Should that slot go to 12:50, and should pins move too?
3. **A move goes untold if standard error can't be written.** Change `slot 08:40` to `slot 08:45` in
   examples/tuesday.txt, and run it with `2>/dev/full`, as if logging to a full disk. It exits with
   0, and nothing in the report shows that the `Starting template` column is for a moved time.
   Should that exit with 3, as lost standard output does?
