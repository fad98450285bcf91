// Reads the values that follow a keyword in a day file.
import ./day { Chance, Minutes, Span, Time, WaitLimit, Weight, minutes_per_day }

// What should have been there, worded to follow "expected".
pub data BadValue { expected: Text }

// No two slots share a start, so no day has room for more.
type Count = Int where 0 <= it <= minutes_per_day

fn parse_whole(text: Str) -> Int? { Int.of(try text.parse_digits(10)) }

fn parse_decimal(text: Str) -> F64? {
  if not text.bytes.all(byte => byte.is_digit() or byte == '.') { return none }
  text.to_float()
}

fn parse_time(text: Str) -> Time? {
  (hour_text, some(minute_text)) = text.cut(':') else return none
  hour = try parse_whole(hour_text)
  minute = try parse_whole(minute_text)
  if hour > 24 or minute > 59 or minute_text.size != 2 { return none }
  Time.of(hour * 60 + minute)
}

pub fn time(text: Str) -> Time {
  parse_time(text) else fail BadValue { expected: "a time on the 24-hour clock, such as 14:30" }
}

pub fn span(text: Str) -> Span {
  (from_text, some(until_text)) = text.cut('-')
    else fail BadValue { expected: "two times with a dash between them, such as 12:00-13:00" }
  from = time(from_text.trim())
  until = time(until_text.trim())
  if from >= until {
    fail BadValue { expected: "an end that's later than the start, on the 24-hour clock" }
  }

  Span { from, until }
}

pub fn minutes(text: Str) -> Minutes {
  if parse_whole(text) is some(number) and Minutes.of(number) is some(valid) { return valid }
  fail BadValue { expected: "a whole number of minutes from 1 to {minutes_per_day}" }
}

pub fn wait_limit(text: Str) -> WaitLimit {
  if parse_whole(text) is some(number) and WaitLimit.of(number) is some(valid) { return valid }
  fail BadValue { expected: "a whole number of minutes from 0 to {minutes_per_day}" }
}

pub fn count(text: Str) -> Count {
  if parse_whole(text) is some(number) and Count.of(number) is some(valid) { return valid }
  fail BadValue { expected: "a whole number from 0 to {minutes_per_day}" }
}

pub fn weight(text: Str) -> Weight {
  if parse_decimal(text) is some(number) and Weight.of(number) is some(valid) { return valid }
  fail BadValue { expected: "a number from 0 to a trillion, such as 2 or 0.5" }
}

// The sign is required, since 0.1 alone could mean a tenth or a thousandth.
pub fn percentage(text: Str) -> Chance {
  if text.strip_suffix("%") is some(digits)
      and parse_decimal(digits.trim()) is some(percent)
      and Chance.of(percent / 100.0) is some(chance) {
    return chance
  }

  fail BadValue { expected: "a percentage from 0% to 100%, with its % sign" }
}

// Reads one bar of a histogram, such as 30:12 for twelve visits of 30 minutes.
pub fn bar(text: Str) -> (Minutes, Weight) {
  (minutes_text, some(weight_text)) = text.cut(':')
    else fail BadValue { expected: "minutes and how often, such as 20:5 30:12" }
  (minutes(minutes_text), weight(weight_text))
}
