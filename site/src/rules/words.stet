// How numbers and times are written on the page.
import ../rules/tariff { Cents }

pub fn dollars(amount: Cents) -> Text {
  sign = if amount < 0 { "−" } else { "" }
  "{sign}${(amount.abs() / 100).with_commas()}.{(amount.abs() % 100).zero_pad(2)}"
}

expect dollars(123_456_705) == "$1,234,567.05" and dollars(-5) == "−$0.05" and dollars(0) == "$0.00"

pub fn percent(part: Int, whole: Int) -> Text {
  if whole == 0 { return "–" }
  sign = if part < 0 { "−" } else { "" }
  "{sign}{(F64(part.abs()) * 100.0 / F64(whole)).to_fixed(1)}%"
}

expect percent(1, 3) == "33.3%" and percent(-1, 8) == "−12.5%" and percent(0, 0) == "–"

pub fn servers(count: Int) -> Text {
  if count == 1 { "1 server" } else { "{count.with_commas()} servers" }
}

// The day is only named if the usage covers more than one.
pub fn hour_name(hour: Int, hours: Int) -> Text {
  time = "{(hour % 24).zero_pad(2)}:00"
  if hours <= 24 { time } else { "Day {hour / 24 + 1} {time}" }
}

expect hour_name(9, 24) == "09:00" and hour_name(47, 168) == "Day 2 23:00"
