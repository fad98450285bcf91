// The changes that the search tries. They work on the unpinned slots, earliest first.
import ./layout { Placement }

pub type Move =
  | shift(first: Size, last: Size, steps: Int)  // moves a run of slots earlier or later

// Slots that are packed tightly can only gain by moving together, so every run is tried.
pub fn shifts(slot_count: Size) -> List<Move> {
  var all = List<Move>()
  for first in 0..slot_count {
    for last in reverse first..slot_count {
      all.push(:shift(first, last, 1))
      all.push(:shift(first, last, -1))
    }
  }

  all
}

fn shift(edit run: [Placement], steps: Int) {
  for edit placed in run { placed.position += steps }
}

fn fits(placements: [Placement], room: Size) -> Bool {
  placements.all(placed => 0 <= placed.position < room)
    and every at in 1..placements.size { placements[at - 1].position < placements[at].position }
}

// Returns none if two slots would collide, or one would leave the `room` free times.
pub fn Move.applied_to(self, placements: [Placement], room: Size) -> List<Placement>? {
  var moved = copy placements
  match self {
    :shift(first, last, steps) => shift(edit moved[first..=last], steps)
  }

  if fits(moved, room) { moved } else { none }
}
