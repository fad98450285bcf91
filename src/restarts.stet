// Finds the cheapest template without limits. A climb can get stuck where no single move helps, so
// this restarts it from several first layouts.
import parallel
import random
import ./climb { climb }
import ./day { Day, Slot }
import ./forecast { expected_cost }
import ./layout { can_be_booked }
import ./rules { is_valid }

// One climb's work grows with about the fourth power of the slots, so a crowded day gets fewer.
table restart_count(slot_count: Int) -> Int {
  0..=24  => 64
  25..=32 => 32
  33..=48 => 8
  else    => 4
}

// The seed is the restart's number, so the same day always gets the same template.
fn visit_order(day: Day, number: Size) -> List<Size> {
  proved require can_be_booked(day)
  claim layout.completes_pins(day, result)

  var order = layout.unpinned_visits(day), rng = random.new(u64(number))
  rng.shuffle(edit order)
  order
}

// A day with few visit types has few orders. A restart whose order was already tried would only
// find the same template again, so it begins from random times.
pub fn first_layout(day: Day, number: Size) -> List<Slot> {
  proved require can_be_booked(day)
  claim is_valid(day, result)
  claim never panics

  order = visit_order(day, number)
  is_new = every earlier in 0..number { visit_order(day, earlier) != order }
  if is_new { return layout.first_template(day, order) }

  var rng = random.new(u64(number))
  layout.scattered_template(day, order, edit rng)
}

pub fn climb_from_layout(day: Day, number: Size) -> List<Slot> {
  proved require can_be_booked(day)
  claim is_valid(day, result)
  claim terminates

  climb(day, first_layout(day, number))
}

pub fn cheapest_climb(day: Day) -> List<Slot> {
  proved require can_be_booked(day)
  claim is_valid(day, result)
  claim every number in 0..restart_count(layout.unpinned_visits(day).size) {
    expected_cost(day, result) <= expected_cost(day, climb_from_layout(day, number))
  }

  count = restart_count(layout.unpinned_visits(day).size)
  found = parallel.filled_by(count, number => climb_from_layout(day, number))
  found.min_by(slots => expected_cost(day, slots)) else panic("there's at least one restart")
}
