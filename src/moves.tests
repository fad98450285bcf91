// Applies a move to visits 0, 1 and 2, which are at positions 0, 1 and 5 of 8. Returns the position
// and the visit of each slot.
fn after(move: Move) -> List<(Int, Int)>? {
  placements = [
    Placement { position: 0, visit: 0 },
    Placement { position: 1, visit: 1 },
    Placement { position: 5, visit: 2 },
  ]
  moved = try move.applied_to(placements, 8)
  moved.map(placed => (placed.position, Int(placed.visit)))
}

test "a shift moves a run, unless something is in the way" {
  expect after(:shift(0, 1, 1)) == [(1, 0), (2, 1), (5, 2)]
  expect after(:shift(2, 2, -1)) == [(0, 0), (1, 1), (4, 2)]
  expect after(:shift(0, 0, 1)) is none
  expect after(:shift(0, 2, -1)) is none
  expect after(:shift(2, 2, 3)) is none
}

test "a swap keeps the starts, unless the visits bring their gaps" {
  expect after(:swap(0, 2)) == [(0, 2), (1, 1), (5, 0)]
  expect after(:swap_with_gaps(0, 1)) == [(0, 1), (4, 0), (5, 2)]
  expect after(:swap_with_gaps(0, 2)) is none  // The last visit would start at 8.
}

test "a visit moves elsewhere in the order" {
  expect after(:reorder(2, 0)) == [(0, 2), (4, 0), (5, 1)]
}

test "a slot jumps over others to a free time" {
  expect after(:jump(0, 7)) == [(1, 1), (5, 2), (7, 0)]
  expect after(:jump(0, 5)) is none
}

test "every run is shifted both ways, however long it is" {
  tried = Set.of(shifts(60))
  for last in 0..60 {
    for first in 0..=last {
      expect tried.has(:shift(first, last, 1)) and tried.has(:shift(first, last, -1))
    }
  }
}

test "every two slots are rearranged, and every slot tries every free time" {
  tried = Set.of(rearrangements(60, 150))
  for last in 0..60 {
    for position in 0..150 { expect tried.has(:jump(last, position)) }
    for first in 0..last {
      expect tried.has(:swap(first, last)) and tried.has(:swap_with_gaps(first, last))

      // For neighbors, a reorder is the same as a swap with gaps.
      if first + 1 < last {
        expect tried.has(:reorder(first, last)) and tried.has(:reorder(last, first))
      }
    }
  }
}
