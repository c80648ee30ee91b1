import ./companies {
  company_of_trillions, dollar_ten_times, largest_company, market_for, market_of, small_company,
  three_offices,
}
import ./examples { Example }
import ./settlement { Settlement, settle }
import ./tariff { Commitment, Tariff }

const by_use = Blend.only(:total_use)

fn adjusted(priced: Market, mix: Blend = by_use, commitment: Commitment? = none) -> Settlement {
  cheapest = priced.deals[priced.usage.everyone()].commitment
  settle(priced, commitment else cheapest, mix, is_adjusted: true)
}

fn savings(settled: Settlement) -> List<(Int, Int)> {
  settled.breakaways.map(found => (Int(found.group), found.saving()))
}

test "the bills move just as far as it takes, and the waste follows them" {
  offices = market_for(three_offices())
  settled = adjusted(offices)
  expect settled.adjustment == Adjustment {
    percent: 5,
    bills: [405_98, 394_04, 249_98],
    by_blend: [402_74, 395_55, 251_71],
    by_hourly_prices: [467_50, 365_50, 217_00],
  }

  expect settled.bills == [405_98, 394_04, 249_98] and settled.breakaways.is_empty()
  expect settled.unused == [44_08, 42_78, 27_14]

  by_peak = adjusted(offices, Blend.only(:peak_use))
  expect by_peak.adjustment?.percent == 0 and by_peak.bills == [450_00, 375_00, 225_00]
}

test "a blend of all three methods is moved" {
  sun = Example.follow_the_sun.scenario()
  settled = adjusted(market_for(sun), sun.blend)
  expect settled.adjustment?.percent == 7 and settled.breakaways.is_empty()
  expect settled.bills == [21_944_10, 17_793_32, 30_705_21, 22_521_54, 8_774_83]
}

test "with an excess, groups may go on saving that much" {
  small = market_for(small_company())
  settled = adjusted(small, commitment: 35)
  expect settled.adjustment?.percent == 37 and settled.bills == [240_31, 99_72, 129_97]
  expect savings(settled) == [(0b111, 10_00), (0b100, 9_97), (0b011, 3)]

  resized = adjusted(small)
  expect resized.adjustment?.percent == 100 and resized.bills == [300_00, 40_00, 120_00]
  expect resized.breakaways.is_empty()
}

test "it's the rounded bills that have to keep everyone, and not the exact shares" {
  // The first and the last would pay $23.00 alone, and their exact shares come to a little more.
  settled = adjusted(market_of([[10, 5, 0], [10, 5, 0], [0, 10, 7]]))
  expect settled.adjustment?.percent == 75 and settled.bills == [13_00, 13_00, 10_00]
  expect settled.breakaways.is_empty()
}

test "with no discount, everyone ends up at full price" {
  dear = market_of([[30, 0], [0, 20], [10, 10]], Tariff { ..dollar_ten_times, committed: 1.20 })
  settled = adjusted(dear, Blend.only(:peak_use))
  expect settled.adjustment?.percent == 100 and settled.bills == [300_00, 200_00, 200_00]
}

test "if nobody runs anything, both ends are an even split" {
  even: List<Int> = [30_00, 30_00]
  expect adjusted(market_of([[0, 0], [0, 0]], dollar_ten_times), commitment: 5).adjustment
    == Adjustment { percent: 0, bills: even, by_blend: even, by_hourly_prices: even }
}

test "at 0% an odd cent stays where the blend put it" {
  // The exact shares are 7.5 and 1.5 cents, and the blend's 16 digits break that tie for the
  // second.
  tied = market_of([[5], [1]], Tariff { on_demand: 0.01, committed: 0.01, repeats: 1 })
  settled = adjusted(tied, commitment: 9)
  expect settled.adjustment?.percent == 0 and settled.bills == settle(tied, 9, by_use).bills
  expect settled.bills == [7, 2]
}

test "on a bill of trillions, no group is a cent out" {
  set_time_limit(120s)
  huge = market_for(company_of_trillions())
  expect hourly.prices(huge.tariff, huge.usage.load(255))
    == List.filled(300, 500_00) + List.filled(120, 185_55) + List.filled(324, 185_54)

  settled = adjusted(huge)
  expect settled.adjustment?.percent == 100 and settled.breakaways.is_empty()
  expect settled.bills
    == [8_505_058_084_568_64]
      + List.filled(4, 5_489_835_300_000_00)
      + List.filled(3, 3_014_811_470_255_04)
  expect huge.deals[0b1].cost == settled.bills[0]
}

test "the largest company's exact shares don't overflow" {
  set_time_limit(120s)
  largest = market_for(largest_company())
  each_bill = 50_000 * 100_000 * 744 * 366
  way = Way(largest, Blend { total_use: 33, peak_use: 33, shapley: 34 })
  for percent in [1, 50, 99] {
    expect way.bills_at(percent, 8 * each_bill) == List.filled(8, each_bill)
  }
}
