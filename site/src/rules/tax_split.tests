// The divisions of one kind are twins, and each kind runs in an hour of its own.
fn of_kinds(kinds: [Int]) -> Usage {
  Usage { hours: 8, rows: kinds.map(kind => List.filled_by(8, hour => Int(hour == kind))) }
}

test "the odd cents go to the largest remainders, and to the earlier in a tie" {
  expect split([40_274, 39_555, 25_171], 9.975, of_kinds([0, 1, 2])) == [4017, 3946, 2511]

  // Each owes half a cent, and three cents would be one too many.
  expect split([10, 10, 10], 5, of_kinds([0, 1, 2])) == [1, 1, 0]
}

test "the twin that paid the odd cent of the bill doesn't pay that of the tax too" {
  expect split([102, 101], 20, of_kinds([0, 1])) == [21, 20]
  expect split([102, 101], 20, of_kinds([0, 0])) == [20, 21]
}

test "nor does a division that runs less than the other" {
  expect split([102, 101], 20, Usage { hours: 1, rows: [[999], [1000]] }) == [20, 21]
  expect split([102, 101], 20, Usage { hours: 1, rows: [[1000], [999]] }) == [21, 20]
}

test "a twin is rounded up ahead of its turn, if it has to be" {
  // The exact taxes are 1.2, 0.8, 0.8, 0.8 and 0.8 cents, and only the first and last are twins.
  expect split([3, 2, 2, 2, 2], 40, of_kinds([0, 1, 2, 3, 4])) == [1, 1, 1, 1, 0]
  expect split([3, 2, 2, 2, 2], 40, of_kinds([0, 1, 2, 3, 0])) == [1, 1, 1, 0, 1]
}

test "twins stay within a cent, even where a tax can't be rounded up or down" {
  expect split([3, 2, 2, 2, 2, 2, 2, 2], 40, of_kinds([0; 8])) == [0, 1, 1, 1, 1, 1, 1, 1]
}

test "a division that runs nothing has no tax, even if the odd cent can't stay where it fell" {
  expect split([0, 1, 0], 50, Usage { hours: 1, rows: [[0], [1], [1]] }) == [0, 0, 1]
}
