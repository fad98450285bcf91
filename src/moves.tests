// Applies a move to visits 0, 1 and 2, which are at positions 0, 1 and 5 of 8. Returns the position
// and the visit of each slot.
fn after(move: Move) -> List<(Int, Int)>? {
  placements = [
    Placement { position: 0, visit: 0 },
    Placement { position: 1, visit: 1 },
    Placement { position: 5, visit: 2 },
  ]
  moved = try move.applied_to(placements, 8)
  moved.map(placed => (placed.position, Int(placed.visit)))
}

test "a shift moves a run, unless something is in the way" {
  expect after(:shift(0, 1, 1)) == [(1, 0), (2, 1), (5, 2)]
  expect after(:shift(2, 2, -1)) == [(0, 0), (1, 1), (4, 2)]
  expect after(:shift(0, 0, 1)) is none
  expect after(:shift(0, 2, -1)) is none
  expect after(:shift(2, 2, 3)) is none
}
