test "a rate is from 0 to 50, with up to three decimals" {
  expect read_rate("8.875") == 8.875 and read_rate(" 20 ") == 20 and read_rate(".5") == 0.5
  expect read_rate("0") == 0 and read_rate("50.000") == 50
  expect read_rate(each("-1", "-0.001", "50.001", "8.8755", "abc", "", "8,875", "20%")) is none
  expect read_rate("9".repeat(30)) is none
}

test write_rate {
  0     => "0"
  20    => "20"
  0.05  => "0.05"
  10.5  => "10.5"
  8.875 => "8.875"
}

test "any rate reads back as it's written" (rate: TaxRate) {
  expect read_rate(write_rate(rate)) == rate
}

test tax_on {
  10, 5          => 1
  10, 4.999      => 0
  10, 50         => 5
  105_000, 9.975 => 10_474
}
