// The odds that the monkey types a sentence, when it's left to type that many words.
import ./fraction { Fraction }
import ./habits { Habits }
import ./pairs { Pair, distinct, pairs_of }

// Either the odds are above zero, or there's a pair to blame.
pub type Odds = impossible(missing: List<Pair>) | possible(Fraction)

pub fn odds_of(sentence: Str, habits: Habits) -> Odds {
  spec route = pairs_of(sentence)
  spec practiced = habits.practiced

  // Odds of zero name at least one pair, and exactly those that are needed but weren't practiced.
  claim if result is :impossible(missing) {
    missing.size > 0 and every pair: Pair {
      missing.has(pair) == (route.has(pair) and not practiced.has(pair))
    }
  }

  // None is named twice, so the list's size is the number of pairs that are missing.
  claim if result is :impossible(missing) {
    every later in 0..missing.size {
      every earlier in 0..later { missing[earlier] != missing[later] }
    }
  }

  // Other odds are the product of the chances along the way, and are never zero in disguise.
  claim if result is :possible(odds) {
    odds.top.value() * all_ways(route, practiced)
        == right_ways(route, practiced) * odds.bottom.value()
      and all_ways(route, practiced) > 0
      and 0 < odds.top.value() <= odds.bottom.value()
      and every pair in route { practiced.has(pair) }
  }

  missing = missing_pairs(sentence, habits)
  if missing.size > 0 { return :impossible(missing) }
  :possible(product_of_chances(pairs_of(sentence), habits).in_lowest_terms())
}

// The product of how often each pair of the route was practiced.
pub spec fn right_ways(route: [Pair], practiced: [Pair]) -> Int {
  claim result >= 0

  last = route.last() else return 1
  right_ways(route[..route.size - 1], practiced) * practiced.count(seen => seen == last)
}

// The product of how often each pair's first key was practiced, whatever came next.
pub spec fn all_ways(route: [Pair], practiced: [Pair]) -> Int {
  claim result >= 0

  last = route.last() else return 1
  all_ways(route[..route.size - 1], practiced) * practiced.count(seen => seen.from == last.from)
}

fn product_of_chances(route: [Pair], habits: Habits) -> Fraction {
  proved require every pair in route { habits.practiced.has(pair) }
  claim result.top.value() == right_ways(route, habits.practiced)
  claim result.bottom.value() == all_ways(route, habits.practiced)
  claim 0 < result.top.value() <= result.bottom.value()

  last = route.last() else return Fraction(1, 1)
  chance = habits.chance(last)
  product_of_chances(route[..route.size - 1], habits).times(Fraction(chance.times, chance.out_of))
}

// The pairs that the sentence needs and the monkey lacks, each once, in the sentence's order.
pub fn missing_pairs(sentence: Str, habits: Habits) -> List<Pair> {
  claim every pair: Pair {
    result.has(pair) == (pairs_of(sentence).has(pair) and not habits.practiced.has(pair))
  }

  distinct(pairs_of(sentence).filter(pair => not habits.practiced.has(pair)))
}
