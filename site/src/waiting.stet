// How long the monkey takes to score a hit, on average, once it's up to speed.
import ./fraction { Fraction }
import ./puzzle { Puzzle }

pub const tries_per_second = 100_000

pub table Unit | seconds: Size {
  minute       | 60
  hour         | 60 * 60
  day          | 24 * 60 * 60
  year         | 365 * 24 * 60 * 60
}

pub type Wait = under_a_minute | lasting(count: Fraction, unit: Unit)

pub fn average_wait(odds: Fraction) -> Wait {
  require not odds.is_zero()

  // The wait in seconds is `tries` over `rate`.
  spec tries = odds.bottom.value()
  spec rate = odds.top.value() * 100_000
  claim (result is :under_a_minute) == (tries < 60 * rate)

  // The count is exact, so a wait is never made to look shorter than it is.
  claim if result is :lasting(count, unit) {
    count.top.value() * unit.seconds * rate == tries * count.bottom.value()
  }

  // Its unit is the largest of which there's at least one.
  claim if result is :lasting(_, unit) {
    every other: Unit {
      (other.seconds <= unit.seconds) == (tries >= other.seconds * rate)
    }
  }

  unit = Unit.all.last_where(unit => takes_at_least(odds, unit)) else return :under_a_minute
  :lasting(odds.times(Fraction(tries_in(unit), 1)).inverse(), unit)
}

// Whether even the coach's lesson takes an hour or more.
pub fn is_long_shot(puzzle: Puzzle) -> Bool {
  claim result == (puzzle.coach.all_ways() >= 3600 * 100_000 * puzzle.coach.right_ways())

  takes_at_least(puzzle.par, :hour)
}

fn takes_at_least(odds: Fraction, unit: Unit) -> Bool {
  not Fraction(1, tries_in(unit)).is_less_than(odds)
}

fn tries_in(unit: Unit) -> Size { unit.seconds * tries_per_second }
