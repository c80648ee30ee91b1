// The hours of a load, with the busiest first and the earlier first in a tie.
pub fn busiest_first(load: [Int]) -> List<Int> {
  claim result.size == load.size and every hour in 0..load.size { result.has(hour) }
  claim every hour in result { 0 <= hour < load.size }
  claim every later in 1..result.size {
    load[result[later - 1]] > load[result[later]]
      or (load[result[later - 1]] == load[result[later]] and result[later - 1] < result[later])
  }

  var hours = List.filled_by(load.size, hour => Int(hour))
  hours.sort_by(hour => (-load[hour], hour))
  hours
}

expect busiest_first([30, 11, 45, 30, 30]) == [2, 0, 3, 4, 1]
