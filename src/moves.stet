// The changes that the search tries. They work on the unpinned slots, earliest first.
import random { Rng }
import ./layout { Placement }

pub type Move =
  | shift(first: Size, last: Size, steps: Int)  // moves a run of slots earlier or later
  | swap(first: Size, last: Size)               // exchanges two visits, and keeps every start
  | swap_with_gaps(first: Size, last: Size)     // each visit brings the gap that follows it
  | reorder(from: Size, to: Size)               // a visit and its gap move elsewhere in the order
  | jump(at: Size, position: Size)              // one slot goes to another free time

// Slots that are packed tightly can only gain by moving together, so every run is tried.
pub fn shifts(slot_count: Size) -> List<Move> {
  var all = List<Move>()
  for first in 0..slot_count {
    for last in reverse first..slot_count {
      all.push(:shift(first, last, 1))
      all.push(:shift(first, last, -1))
    }
  }

  all
}

pub fn rearrangements(slot_count: Size, room: Size) -> List<Move> {
  var all = List<Move>()
  for first in 0..slot_count {
    for last in first + 1..slot_count {
      all.extend([:swap(first, last), :swap_with_gaps(first, last)])
      if last > first + 1 { all.extend([:reorder(first, last), :reorder(last, first)]) }
    }

    for position in 0..room { all.push(:jump(first, position)) }
  }

  all
}

// Half of these are shifts. Few are jumps, since most of the free times are far too crowded.
pub fn random_move(edit rng: Rng, slot_count: Size, room: Size) -> Move {
  require 0 < slot_count <= room

  one = rng.below(slot_count)
  other = rng.below(slot_count)
  (first, last) = (min(one, other), max(one, other))
  match rng.below(8) {
    0 | 1 => :shift(first, last, 1)
    2 | 3 => :shift(first, last, -1)
    4 if first < last => :swap(first, last)
    5 if first < last => :swap_with_gaps(first, last)
    6 if first < last => :reorder(one, other)
    else => :jump(one, rng.below(room))
  }
}

// A visit, and the number of positions from its start to the next one's.
data Block { visit: Size, gap: Int }

// Lets `change` reorder the visits, each with its gap. The last one's gap is the same as its
// neighbor's, since nothing follows it.
fn change_order(edit placements: [Placement], change: fn(edit List<Block>)) {
  require placements.size >= 2

  var blocks = List.filled_by(placements.size, at => {
    next = min(at + 1, placements.size - 1)
    Block {
      visit: placements[at].visit,
      gap: placements[next].position - placements[next - 1].position,
    }
  })

  change(edit blocks)

  var position = placements[0].position
  for at, block in blocks {
    placements[at] = Placement { position, visit: block.visit }
    position += block.gap
  }
}

fn shift(edit run: [Placement], steps: Int) {
  for edit placed in run { placed.position += steps }
}

fn fits(placements: [Placement], room: Size) -> Bool {
  placements.all(placed => 0 <= placed.position < room)
    and every at in 1..placements.size { placements[at - 1].position < placements[at].position }
}

// Returns none if two slots would collide, or one would leave the `room` free times.
pub fn Move.applied_to(self, placements: [Placement], room: Size) -> List<Placement>? {
  var moved = copy placements
  match self {
    :shift(first, last, steps) => shift(edit moved[first..=last], steps)
    :swap(first, last) => {
      moved[first].visit = placements[last].visit
      moved[last].visit = placements[first].visit
    }
    :swap_with_gaps(first, last) => change_order(edit moved, blocks => blocks.swap(first, last))
    :reorder(from, to) => change_order(edit moved, blocks => {
      block = blocks.remove(from)
      blocks.insert(to, block)
    })
    :jump(at, position) => {
      moved[at].position = position
      moved.sort_by(placed => placed.position)
    }
  }

  if fits(moved, room) { moved } else { none }
}
