# Notes

## Rules that must always hold

1. Whatever my limits are, the template has exactly as many of each visit type as I asked for, and
   each slot that I pinned keeps its time and its visit type.
2. Whatever my limits are, every start is on the booking grid, while we're open, and never during
   lunch. No two patients share a start, even to cover no-shows.
3. If my visits can be booked at all, I get a template, whatever my limits are and however long it
   takes to plan. If they can't, or I mistyped something, I'm told why.
4. Under all of my limits, the result never scores worse than any of these, so if one of them keeps
   every limit, the result does. Costs within a billionth of each other count as equal.
   - My starting template, if that's valid once its starts are moved to the grid.
   - The template without limits.
   - With both kinds of limit, the template that I'd get with my `slot` lines and either kind
     removed.
5. The waits, the cost and the chance of finishing late are what my histograms and no-show rates
   imply for the template that's printed.
6. The report says `kept` exactly when that template keeps the limit, and a result that misses one
   never exits with 0.
7. A start is only moved if it's off the grid, and never into lunch, outside the hours or without
   telling me. If that warning, or the one that my starting template was left out, can't be written,
   the exit code is 3.

## Other rules that a user would notice

### How the day runs

- Patients come on time or not at all, and are seen in the order booked. One visit's length says
  nothing about another's.
- If the morning runs into lunch, every morning patient is still seen. The afternoon isn't delayed
  unless the morning runs past the end of lunch.
- A visit may run past closing, so a day with too much work is planned and shown as late. Ending
  exactly at closing isn't late.
- A slot may start at the end of lunch, but not at its beginning or at closing. The day doesn't
  cross midnight.
- A slot's wait assumes that its patient comes. The day's total counts only those who do.
- A chance that's nearly 0% or 100% prints as <0.1% or >99.9%.

### Limits

- If the template without limits already keeps them, it's the result, unless the starting template
  leads to one that's as good. So where those two cost the same, the starting template stays.
- `late-limit 0%` means never, so any chance of finishing late misses it. Other late limits allow a
  trillionth for rounding error.
- Words after a wait limit's number name a visit type, so `wait-limit 30 minutes` is a mistake.
- A wait limit for a visit type whose count is 0 is allowed, and is always kept.

### Starts that are moved to the grid

- A start that's moved onto a pin of its own visit type is that pin, like a `slot` line that repeats
  it.
- A start is moved across lunch, if the nearest time that can be booked is on the other side.
- Moved starts are told before any warning that the starting template was left out. None is told if
  the file is refused.

### The day file

- Keywords and visit names match in any case. A setting, a visit type, a length or a pin that's
  given twice is a mistake, and so is a `slot` line that names an unknown visit type.
- A pin that can't be kept gets the day refused.
- A line, and so a comment, ends at any kind of line break, including a bare carriage return. Any
  run of spaces, tabs or no-break spaces counts as one space, even in a name.
- Lengths are whole minutes from 1 to 1440. Costs and histogram counts run from 0 to a trillion.
