test "adjusting one method keeps the ratio of the other two" {
  blend = Blend { total_use: 10, peak_use: 30, shapley: 60 }
  expect blend.adjusted(:shapley, 20) == Blend { total_use: 20, peak_use: 60, shapley: 20 }
  expect blend.adjusted(:total_use, 70) == Blend { total_use: 70, peak_use: 10, shapley: 20 }
  expect blend.adjusted(:peak_use, 93) == Blend { total_use: 1, peak_use: 93, shapley: 6 }
}

test "methods that had nothing share evenly" {
  expect Blend.only(:shapley).adjusted(:shapley, 40)
    == Blend { total_use: 30, peak_use: 30, shapley: 40 }
}

test "setting a method to what it has changes nothing" (
  first: Percent,
  second: Percent,
  method: Method,
) {
  blend = Blend.led_by(:total_use, first, min(second, 100 - first))
  expect blend.adjusted(method, blend.percent(method)) == blend
}
