# Notes

## Open questions about the spec

The spec is a brief, so these were decided here. Each would change the templates that come out.

- **Does "either kind of limit alone" keep my `slot` lines?** No, they're removed too (rule 12). So
  a starting template could lead one kind of limit to a template that both kinds don't find.
- **How many chairs?** One. Patients come on time or not at all, are seen in the order booked, and
  one visit's length says nothing about another's.
- **May two slots share a start?** No, so the program never double-books to cover no-shows.
- **What happens when the morning runs into lunch?** Every morning patient is still seen, the
  minutes worked in lunch count as overtime, and the afternoon doesn't move unless the morning runs
  past the end of lunch. If lunch were free to work through, the best template would always do so.
- **What is idle time?** Minutes with an empty chair from opening until the last slot's start, apart
  from lunch. Time after the last visit is free. Counting it would make idleness just another name
  for overtime, since the amount of work in the day is fixed.
- **What does overtime cost?** The spec has the desk enter only the costs of waiting and idleness.
  Overtime may be given too, and is otherwise 1.5 times the larger of those two.
- **What if the starting template isn't valid?** The program says why, leaves it out, and still
  plans the day. A pin that can't be kept is an error.

## Rules that must always hold

1. The template has exactly as many of each visit type as I asked for.
2. Every start is on the booking grid, while we're open, and never during lunch.
3. A slot that I pinned keeps its time and its visit type.
4. No two patients are booked for the same time.
5. The result never scores worse than my starting template, if that's valid once its starts are
   moved to the grid, or than the template without limits. So if either keeps every limit, the
   result does. Templates compare by the minutes over their wait limits, added up, then by the
   percentage points over the late limit, rounded up, and then by expected cost.
6. The waits, the cost and the chance of finishing late are what my histograms and no-show rates
   imply for the template that's printed.
7. If my visits can be booked at all, I get a template. If they can't, or I mistyped something, I'm
   told why.
8. The report says `kept` exactly when that template keeps the limit, and a result that misses one
   never exits with 0.
9. No limit changes my counts, moves a pin, books a forbidden start or gets a bookable day refused.
10. A start is never moved into lunch or outside the hours, or without telling me. If a move, or the
    warning that my starting template was left out, can't be written, the exit code is 3.
11. A start that's on the grid is read as I typed it, so a file with only those has no moves.
12. With both kinds of limit, the result never scores worse, under all of them, than the template
    that I'd get with my `slot` lines and either kind removed.

## Other rules that a user would notice

- The same file always gives the same template.
- A starting template is only changed for a better score, never for an equal one. So a result that's
  given back as the starting template comes out unchanged.
- A start that's moved onto a pin of its own visit type is that pin, like a `slot` line that repeats
  it.
- A start is moved across lunch, if the nearest time that can be booked is on the other side.
- Moves are told before any warning that the starting template was left out. A file that's refused
  has no moves.
- If the starting template and the one without limits cost the same but for rounding, the starting
  template stays. Costs within a billionth of each other count as equal, in rules 5 and 12 too.
- `late-limit 0%` means never, so any chance of finishing late misses it. Other late limits allow a
  trillionth for rounding error.
- Words after a wait limit's number name a visit type, so `wait-limit 30 minutes` is a mistake.
- Finishing late has no price of its own, so only `late-limit` holds its chance down.
- No day is refused for its size, however long it takes to plan.
- If the template without limits already keeps them, it's the result, unless the starting template
  leads to one that's as good.
- A wait limit for a visit type whose count is 0 is allowed, and is always kept.
- A visit may run past closing, so a day with too much work is planned and shown as late. Only a day
  with more visits than bookable starts is refused. Ending exactly at closing isn't late.
- A slot may start at the end of lunch, but not at its beginning or at closing. The grid doesn't
  restart after lunch, and the day doesn't cross midnight.
- A slot's wait assumes that its patient comes. The day's total counts only those who do.
- Keywords and visit names match in any case. A setting, a visit type, a length or a pin that's
  given twice is a mistake, and so is a `slot` line that names an unknown visit type.
- A line, and so a comment, ends at any kind of line break, including a bare carriage return. Any
  run of spaces, tabs or no-break spaces counts as one space, even in a name.
- Lengths are whole minutes from 1 to 1440. Costs and histogram counts run from 0 to a trillion.
- A chance that's nearly 0% or 100% prints as <0.1% or >99.9%.
