// A target's route is the pairs that spell it. This says what any other pair does to the monkey's
// hopes of following it.
import ./habits { Chance, Habits }
import ./odds { all_ways, right_ways }
import ./pairs { Pair, distinct }

pub type Role =
  | wanted      // The target has this pair.
  | wrong_turn  // It leads off the route, from a key that the target has.
  | harmless    // It starts at a key that the target lacks, so it can't change the odds.

pub fn role_of(pair: Pair, route: [Pair]) -> Role {
  claim (result == :wanted) == route.has(pair)
  claim (result == :harmless) == every step in route { step.from != pair.from }

  if route.has(pair) { return :wanted }
  if route.any(step => step.from == pair.from) { :wrong_turn } else { :harmless }
}

pub data Arrow { key pair: Pair, role: Role, chance: Chance }

pub fn Arrow.is_missing(self) -> Bool { @chance.times == 0 }

// An arrow for each habit, and for each pair that the route still lacks. The route's come last, so
// that they're drawn on top.
pub fn arrows_for(habits: Habits, route: [Pair]) -> List<Arrow> {
  claim every pair: Pair {
    result.any(arrow => arrow.pair == pair) == (habits.practiced.has(pair) or route.has(pair))
  }

  claim every later in 0..result.size {
    every earlier in 0..later { result[earlier].pair != result[later].pair }
  }

  claim every arrow in result {
    arrow.chance.times == habits.practiced.count(seen => seen == arrow.pair)
      and arrow.chance.out_of == habits.practiced.count(seen => seen.from == arrow.pair.from)
  }

  claim every arrow in result {
    (arrow.role == :wanted) == route.has(arrow.pair)
      and (arrow.role == :harmless) == every step in route { step.from != arrow.pair.from }
  }

  // An arrow is drawn as missing just when the odds would name it.
  claim every arrow in result {
    arrow.is_missing() == (route.has(arrow.pair) and not habits.practiced.has(arrow.pair))
  }

  off_route = habits.practiced.filter(pair => not route.has(pair))
  distinct(off_route + route)
    .map(pair => Arrow { pair, role: role_of(pair, route), chance: habits.chance(pair) })
}

// "Harmless" is true: practicing such a pair once more leaves the odds just as they were.
pub proof fn harmless_pair_keeps_the_odds(pair: Pair, route: [Pair], practiced: [Pair]) {
  require role_of(pair, route) == :harmless
  claim right_ways(route, practiced + [pair]) == right_ways(route, practiced)
  claim all_ways(route, practiced + [pair]) == all_ways(route, practiced)
}
