// A target's route is the pairs that spell it. This says what any other pair does to the monkey's
// hopes of following it.
import ./habits { Chance, Habits }
import ./pairs { Pair, distinct }

pub type Role =
  | wanted      // The target has this pair.
  | wrong_turn  // It leads off the route, from a key that the target has.
  | harmless    // It starts at a key that the target lacks, so it can't change the odds.

pub fn role_of(pair: Pair, route: [Pair]) -> Role {
  if route.has(pair) { return :wanted }
  if route.any(step => step.from == pair.from) { :wrong_turn } else { :harmless }
}

pub data Arrow { key pair: Pair, role: Role, chance: Chance }

pub fn Arrow.is_missing(self) -> Bool { @chance.times == 0 }

// An arrow for each habit, and for each pair that the route still lacks. The route's come last, so
// that they're drawn on top.
pub fn arrows_for(habits: Habits, route: [Pair]) -> List<Arrow> {
  claim every pair: Pair {
    result.any(arrow => arrow.pair == pair) == (habits.practiced.has(pair) or route.has(pair))
  }

  off_route = habits.practiced.filter(pair => not route.has(pair))
  distinct(off_route + route)
    .map(pair => Arrow { pair, role: role_of(pair, route), chance: habits.chance(pair) })
}
