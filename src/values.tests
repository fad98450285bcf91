import ./day { clock_text }

test "times" {
  expect time(each("8:05", "08:05")) == 485
  expect time(
    each("", "8", "8:5", "8:60", "24:01", "-1:00", "8:00pm", "9223372036854775807:00")
  ) fails BadValue { .. }
}

test "every time reads back as it's printed" {
  for minute in 0..=minutes_per_day { expect time(clock_text(minute)) == minute }
}

test "spans" {
  expect span(each("12:00-13:00", "12:00 - 13:00")) == Span { from: 720, until: 780 }
  expect span(each("12:00", "12:00-", "12:00-12:00", "12:00-1:00")) fails BadValue { .. }
}

test "whole numbers" {
  expect minutes("1") == 1 and minutes("1440") == 1440
  expect minutes(each("", "0", "1441", "7.5", "-5", "18446744073709551615")) fails BadValue { .. }
  expect wait_limit("0") == 0 and wait_limit("1440") == 1440
  expect wait_limit(each("", "1441", "7.5", "-1", "+5", "10%")) fails BadValue { .. }
  expect count("0") == 0 and count("1440") == 1440
  expect count(each("1441", "-1", "six")) fails BadValue { .. }
}

test "weights" {
  expect weight("0") == 0.0 and weight("2.5") == 2.5 and weight("1000000000000") == 1.0e12
  expect weight(
    each("", ".", "1.2.3", "1,5", "-1", "nan", "inf", "1000000000001", "9".repeat(400))
  ) fails BadValue { .. }
}

test "percentages" {
  expect percentage(each("12.5%", "12.5 %")) == 0.125
  expect percentage("0%") == 0.0 and percentage("100%") == 1.0
  expect percentage(each("0.1", "%", "100.1%", "-1%")) fails BadValue { .. }
}

test "bars" {
  expect bar("30:12") == (30, 12.0)
  expect bar(each("30", "30:", ":12", "0:12", "30:1:2")) fails BadValue { .. }
}
