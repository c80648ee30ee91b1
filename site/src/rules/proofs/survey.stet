part of survey

proof fn largest_saving_comes_first(market: Market, bills: [Cents], sample: Sample) {
  require is_largest_saving(sample.temptation, market, bills)
  claim every settled: Settlement {
    if settlement.are_those_overcharged(settled.breakaways, market, bills)
        and settlement.is_by_saving(settled.breakaways) {
      sample.agrees_with(settled)
    }
  }
}
