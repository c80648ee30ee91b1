import ./companies { market_for }
import ./examples { Example }

test "each sample agrees with the settlement for its blend" {
  company = each(Example.follow_the_sun, Example.day_and_night).scenario()
  priced = market_for(company)
  cheapest = priced.deals[priced.usage.everyone()]
  found = samples(priced, cheapest.commitment)
  expect Set.of(found.map(sample => sample.blend)).size == 231
  for sample in found {
    worst = settle(priced, cheapest.commitment, sample.blend).breakaways.first()
    expect sample.temptation == (worst?.saving() else 0)
  }
}

test "the nearest stable blend passes over a nearer one that's a cent short" {
  halfway = Blend { total_use: 50, peak_use: 0, shapley: 50 }
  found = [
    Sample { blend: Blend.only(:total_use), temptation: 1 },
    Sample { blend: Blend.only(:shapley), temptation: 0 },
    Sample { blend: halfway, temptation: 0 },
  ]
  expect nearest_stable(found, Blend.only(:total_use)) == halfway
  expect nearest_stable(found[..1], halfway) is none
}
