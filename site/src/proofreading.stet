// Compares a try with the target. A slip is one key that's wrong, extra or left out.

// A near miss has at most one slip for every four keys of the target, rounded up.
pub fn slips_allowed(target: Str) -> Int {
  claim target.size <= 4 * result < target.size + 4

  target.size.ceil_div(4)
}

pub spec fn fewest_slips(typed: [u8], target: [u8]) -> Int {
  claim result >= 0 and (result == 0) == (typed == target)

  slips_so_far(typed, target, typed.size, target.size)
}

// The fewest slips between the first `done` keys that were typed and the target's first `due`.
pub spec fn slips_so_far(typed: [u8], target: [u8], done: Int, due: Int) -> Int {
  require 0 <= done <= typed.size, 0 <= due <= target.size
  decreases done + due
  claim (done - due).abs() <= result <= max(done, due)
  claim (result == 0) == (typed[..done] == target[..due])

  if done == 0 or due == 0 { return done + due }
  slip = if typed[done - 1] == target[due - 1] { 0 } else { 1 }
  replaced = slips_so_far(typed, target, done - 1, due - 1) + slip
  extra = slips_so_far(typed, target, done - 1, due) + 1
  left_out = slips_so_far(typed, target, done, due - 1) + 1
  min(replaced, min(extra, left_out))
}

// If a try's first `done` keys are too far from every start of the target, more keys can't save it.
proof fn stays_hopeless(typed: [u8], target: [u8], limit: Int, done: Int, later: Int, due: Int) {
  require 0 <= done <= later <= typed.size, 0 <= due <= target.size
  require every n in 0..=target.size { slips_so_far(typed, target, done, n) > limit }
  decreases later + due
  claim slips_so_far(typed, target, later, due) > limit

  if later > done {
    stays_hopeless(typed, target, limit, done, later - 1, due)
    if due > 0 {
      stays_hopeless(typed, target, limit, done, later - 1, due - 1)
      stays_hopeless(typed, target, limit, done, later, due - 1)
    }
  }
}

// The fewest slips that explain what was typed, or none if that's more than `limit`. Most tries are
// hopeless, and this gives up on them early.
pub fn count_slips(typed: [u8], target: [u8], limit: Int) -> Int? {
  claim (result is none) == (fewest_slips(typed, target) > limit)
  claim if result is some(slips) { slips == fewest_slips(typed, target) }

  if (typed.size - target.size).abs() > limit { return none }

  // row[n] is the fewest slips between the keys read so far and the target's first n.
  var row: List<Int> = List.filled_by(target.size + 1, n => n)
  for done, pressed in typed {
    invariant every n in 0..row.size { row[n] == slips_so_far(typed, target, done, n) }

    var diagonal = row[0], least = done + 1
    row[0] = done + 1
    for at, wanted in target {
      invariant row.size == target.size + 1 and diagonal == slips_so_far(typed, target, done, at)
      invariant every n in 0..=at {
        row[n] == slips_so_far(typed, target, done + 1, n) and least <= row[n]
      }

      // The rest of the row is still as the key before left it.
      invariant every n in at + 1..row.size { row[n] == slips_so_far(typed, target, done, n) }

      replaced = diagonal + (if pressed == wanted { 0 } else { 1 })
      diagonal = row[at + 1]
      row[at + 1] = min(replaced, min(diagonal, row[at]) + 1)
      least = min(least, row[at + 1])
    }

    if least > limit {
      proof stays_hopeless(typed, target, limit, done + 1, typed.size, target.size)
      return none
    }
  }

  if row[target.size] <= limit { row[target.size] } else { none }
}

pub type Mark = right(u8) | wrong(u8) | left_out

// Marks each key that was typed, and each place where one was left out, with the fewest slips.
pub fn proofread(typed: [u8], target: [u8]) -> List<Mark> {
  pressed = typed.first() else return List.filled(target.size, Mark.left_out)
  wanted = target.first() else return typed.map(extra => Mark.wrong(extra))
  if pressed == wanted { return marked(:right(pressed), typed[1..], target[1..]) }

  slips =
    count_slips(typed, target, typed.size + target.size) else panic("that's the most possible")
  if count_slips(typed[1..], target[1..], slips - 1) is not none {
    marked(:wrong(pressed), typed[1..], target[1..])
  } else if count_slips(typed[1..], target, slips - 1) is not none {
    marked(:wrong(pressed), typed[1..], target)
  } else {
    marked(:left_out, typed, target[1..])
  }
}

fn marked(first: Mark, typed: [u8], target: [u8]) -> List<Mark> {
  [first] + proofread(typed, target)
}
