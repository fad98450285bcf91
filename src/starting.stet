// Decides whether the desk's starting template can be used. The search and the report are only
// given one that can.
import ./day { Day, Slot }
import ./rules { Breach, is_valid }

pub type Starting = not_given | left_out(Breach) | valid(List<Slot>)

pub spec fn valid_or_none(day: Day, given: List<Slot>?) -> List<Slot>? {
  if given is some(slots) and is_valid(day, slots) { given } else { none }
}

pub fn check_starting(day: Day, given: List<Slot>?) -> Starting {
  claim result.usable() == valid_or_none(day, given)
  claim (result is :not_given) == (given is none)

  slots = given else return :not_given
  if rules.find_breach(day, slots) is some(breach) { :left_out(breach) } else { :valid(slots) }
}

pub fn Starting.usable(self) -> List<Slot>? {
  if self is :valid(slots) { slots } else { none }
}
