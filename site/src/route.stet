// A target's route is the pairs that spell it. This says what any other pair does to the monkey's
// hopes of following it.
import ./pairs { Pair }

pub type Role =
  | wanted      // The target has this pair.
  | wrong_turn  // It leads off the route, from a key that the target has.
  | harmless    // It starts at a key that the target lacks, so it can't change the odds.

pub fn role_of(pair: Pair, route: [Pair]) -> Role {
  if route.has(pair) { return :wanted }
  if route.any(step => step.from == pair.from) { :wrong_turn } else { :harmless }
}
