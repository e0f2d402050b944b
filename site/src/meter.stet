// Places odds along the meter that runs from impossible to the coach's, as a percentage of its
// length.
import ./fraction { Fraction }
import ./odds { Odds }
import ./pairs { distinct, pairs_of }
import ./puzzle { Puzzle }

// Up to here, the meter fills as the missing pairs are taught.
pub const possible_mark = 30.0

// From there on the scale is logarithmic, and the coach's odds are at the far end.
const length_of_tenfold = 35.0

pub fn mark_for(odds: Fraction, puzzle: Puzzle) -> F64 {
  tenfolds = (puzzle.par.to_float() / odds.to_float()).log10()
  (100.0 - tenfolds * length_of_tenfold).clamp(possible_mark, 100.0)
}

pub fn filled_length(odds: Odds, puzzle: Puzzle) -> F64 {
  match odds {
    :possible(fraction) => mark_for(fraction, puzzle)
    :impossible(missing) => {
      needed = distinct(pairs_of(puzzle.target())).size
      possible_mark * F64(needed - missing.size) / F64(needed)
    }
  }
}
