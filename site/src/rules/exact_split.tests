import ./sharing

expect split(100, [1, 1, 1]) == [34, 33, 33] and split(100, [1, 0, 2]) == [33, 0, 67]

// Both remainders are half a cent.
expect split(3, [5, 1]) == [3, 0] and split(3, [1, 5]) == [1, 2]

test "the 37th digit of a weight can decide an odd cent" {
  large = i128(1_000_000_000_000_000_000) * 1_000_000_000_000_000_000
  expect split(10_000_000_000_000_001, [large, large + 1])
    == [5_000_000_000_000_000, 5_000_000_000_000_001]
}

type Weights = List<u8> where 1 <= it.size <= 8

test "it agrees with the library's split, however fine the weights' unit is" (
  amount: Size,
  small: Weights,
  unit: Size,
) {
  if small.all(weight => weight == 0) { return }
  fine = small.map(weight => i128(weight) * (i128(unit) + 1) * (i128(unit) + 3))
  expect split(amount, fine) == sharing.split(amount, small.map(weight => Int(weight)))
}
