// The shapes and scales of the usage charts. They're drawn in hours and servers, with the servers
// negated since an SVG's y runs downward, and the browser stretches them to fit.

pub const gridlines = 4

// Returns a top for an axis that's above `largest`, and that puts the gridlines at round numbers.
pub fn axis_top(largest: Int) -> Int {
  var magnitude = 1
  loop {
    for tenths in [10, 15, 20, 25, 30, 40, 50, 60, 80] {
      top = magnitude * tenths / 10 * gridlines
      if top > largest { return top }
    }

    magnitude *= 10
  }
}

expect axis_top(0) == 4 and axis_top(399) == 400 and axis_top(400) == 600

// The corners of a polygon that has a flat step for each hour of a load.
pub fn outline(load: [Int]) -> Text {
  var points = "0,0"
  for hour, servers in load { points += " {hour},{-servers} {hour + 1},{-servers}" }
  "{points} {load.size},0"
}

expect outline([3, 0]) == "0,0 0,-3 1,-3 1,0 2,0 2,0"

pub data Tick { key hour: Int, label: Text }

pub fn time_ticks(hours: Int) -> List<Tick> {
  step = if hours <= 24 { hours.ceil_div(6) } else { hours.ceil_div(24 * 7) * 24 }
  List.filled_by(hours.ceil_div(step), index => {
    hour = index * step
    Tick { hour, label: if hours <= 24 { "{hour.zero_pad(2)}:00" } else { "Day {hour / 24 + 1}" } }
  })
}

expect time_ticks(24)[5] == Tick { hour: 20, label: "20:00" }
expect time_ticks(744).last() == Tick { hour: 720, label: "Day 31" }

// For hours that aren't in the order of time. A tick says how many are to its left.
pub fn count_ticks(hours: Int) -> List<Tick> {
  step = [1, 2, 4, 6, 12, 24, 50, 100].first_where(it => hours <= 7 * it) else 150
  List.filled_by(hours.ceil_div(step), index => Tick {
    hour: index * step,
    label: "{index * step} h",
  })
}

expect count_ticks(24)[5] == Tick { hour: 20, label: "20 h" } and count_ticks(168).size == 7

// The hour under the pointer, or the nearest one if it has left the chart.
pub fn hour_at(event: PointerEvent, hours: Int) -> Int {
  (event.x / event.width * F64(hours)).floor().to_int_clamped(0, hours - 1)
}

pub fn servers_at(event: PointerEvent, top: Int) -> Int {
  ((1.0 - event.y / event.height) * F64(top)).round().to_int_clamped(0, top)
}

// How far along an axis a value is, as a percentage.
pub fn along(value: Int, whole: Int) -> F64 { F64(value) * 100.0 / F64(max(whole, 1)) }
