import ./day { Span }
import ./samples { short_day }

fn at(hour: Int, minute: Int) -> Time { hour * 60 + minute }

test "a start goes to the nearest grid time, and from halfway to the earlier one" {
  hours = short_day().hours
  expect snapped_start(hours, at(11, each(10..=15))) == at(11, 10)
  expect snapped_start(hours, at(11, each(16..=20))) == at(11, 20)
}

test "the grid counts from opening in the afternoon too, and an odd one has no halfway" {
  hours = Hours { ..short_day().hours, grid: 25 }
  expect snapped_start(hours, at(13, each(0, 17))) == at(13, 5)
  expect snapped_start(hours, at(13, 18)) == at(13, 30)
}

test "a start outside the hours or during lunch isn't snapped" {
  start = each(at(10, 58), at(12, 0), at(12, 2), at(12, 58), at(14, 0), at(14, 2))
  expect snapped_start(Hours { ..short_day().hours, grid: each(10, 25) }, start) == start
}

test "a start snaps away from lunch and closing" {
  expect snapped_start(short_day().hours, at(11, 58)) == at(11, 50)
  expect snapped_start(short_day().hours, at(13, 58)) == at(13, 50)
}

test "a start crosses lunch if that's nearer, or as near and earlier" {
  hours = Hours { ..short_day().hours, lunch: Span { from: at(11, 55), until: at(12, 5) } }
  expect snapped_start(Hours { ..hours, grid: 70 }, at(11, 54)) == at(12, 10)
  expect snapped_start(Hours { ..hours, grid: 130 }, at(12, 5)) == at(11, 0)
}

test "a start isn't snapped to midnight, or past it" {
  open = Span { from: 0, until: at(24, 0) }
  expect snapped_start(Hours { open, lunch: none, grid: 10 }, at(23, 59)) == at(23, 50)
  expect snapped_start(Hours { open, lunch: none, grid: 50 }, at(23, 59)) == at(23, 20)
  expect snapped_start(Hours { open, lunch: none, grid: 1440 }, at(23, 59)) == 0
}

test "a start stays if no time can be booked" {
  hours = Hours { ..short_day().hours, open: Span { from: at(12, 0), until: at(14, 0) }, grid: 120 }
  expect snapped_start(hours, at(13, 30)) == at(13, 30)
}
