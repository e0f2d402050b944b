// Compares a try with the target. A slip is one key that's wrong, extra or left out.

// A near miss has at most one slip for every four keys of the target, rounded up.
pub fn slips_allowed(target: Str) -> Int { target.size.ceil_div(4) }

// The fewest slips that explain what was typed, or none if that's more than `limit`. Most tries are
// hopeless, and this gives up on them early.
pub fn count_slips(typed: [u8], target: [u8], limit: Int) -> Int? {
  if (typed.size - target.size).abs() > limit { return none }

  // row[n] is the fewest slips between the keys read so far and the target's first n.
  var row: List<Int> = List.filled_by(target.size + 1, n => n)
  for done, pressed in typed {
    var diagonal = row[0], least = done + 1
    row[0] = done + 1
    for at, wanted in target {
      replaced = diagonal + (if pressed == wanted { 0 } else { 1 })
      diagonal = row[at + 1]
      row[at + 1] = min(replaced, min(diagonal, row[at]) + 1)
      least = min(least, row[at + 1])
    }

    if least > limit { return none }
  }

  if row[target.size] <= limit { row[target.size] } else { none }
}

pub type Mark = right(u8) | wrong(u8) | left_out

// Marks each key that was typed, and each place where one was left out, with the fewest slips.
pub fn proofread(typed: [u8], target: [u8]) -> List<Mark> {
  pressed = typed.first() else return List.filled(target.size, Mark.left_out)
  wanted = target.first() else return typed.map(extra => Mark.wrong(extra))
  if pressed == wanted { return marked(:right(pressed), typed[1..], target[1..]) }

  slips =
    count_slips(typed, target, typed.size + target.size) else panic("that's the most possible")
  if count_slips(typed[1..], target[1..], slips - 1) is not none {
    marked(:wrong(pressed), typed[1..], target[1..])
  } else if count_slips(typed[1..], target, slips - 1) is not none {
    marked(:wrong(pressed), typed[1..], target)
  } else {
    marked(:left_out, typed, target[1..])
  }
}

fn marked(first: Mark, typed: [u8], target: [u8]) -> List<Mark> {
  [first] + proofread(typed, target)
}
