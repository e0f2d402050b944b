// The definition, which is far too slow for the page.
fn plain_slips(typed: [u8], target: [u8]) -> Int {
  if typed.is_empty() or target.is_empty() { return typed.size + target.size }
  replaced = plain_slips(typed[1..], target[1..]) + (if typed[0] == target[0] { 0 } else { 1 })
  min(replaced, 1 + min(plain_slips(typed[1..], target), plain_slips(typed, target[1..])))
}

// Up to six keys out of three, so that two texts often have some in common.
fn few_keys(numbers: [u8]) -> List<u8> { numbers[..min(numbers.size, 6)].map(n => 'A' + n % 3) }

test "slips are counted as the definition says, up to the limit" (a: List<u8>, b: List<u8>) {
  (typed, target) = (few_keys(a), few_keys(b))
  slips = plain_slips(typed, target)
  for limit in 0..=6 {
    expect count_slips(typed, target, limit) == if slips <= limit { some(slips) } else { none }
  }
}

test "the marks spell what was typed, and there's one for each slip" (a: List<u8>, b: List<u8>) {
  (typed, target) = (few_keys(a), few_keys(b))
  marks = proofread(typed, target)
  expect marks.count(mark => mark is not :right(_)) == plain_slips(typed, target)
  expect typed == marks.filter_map(mark => match mark {
    :right(pressed) | :wrong(pressed) => some(pressed)
    :left_out => none
  })
}

expect proofread("CHAT", "CAT") == [:right('C'), :wrong('H'), :right('A'), :right('T')]
expect proofread("AM", "CAM") == [:left_out, :right('A'), :right('M')]
expect slips_allowed("THE CAT SAT") == 3 and slips_allowed("THE ENDS") == 2
