// The monkey's keys are the capital letters and the space bar, and all that it can learn is which
// key follows which.

pub type Key = u8

// The space before a word is its start, and the space after it is its end.
pub const space: Key = ' '

pub data Pair { from: Key, to: Key }

// The pairs that it takes to type a word or a sentence. AT has three: ␣A, AT and T␣.
pub fn pairs_of(text: Str) -> List<Pair> {
  claim result.size == text.size + 1
  claim result[0].from == space and result[text.size].to == space
  claim every i in 0..text.size { result[i].to == text[i] and result[i + 1].from == text[i] }

  List.filled_by(text.size + 1, i => Pair {
    from: if i == 0 { space } else { text[i - 1] },
    to: if i == text.size { space } else { text[i] },
  })
}

// Every pair in these words, once for each time that it occurs.
pub fn pairs_in(words: [Text]) -> List<Pair> { words.flat_map(word => pairs_of(word)) }

// Each item once, in the order that they first appear.
pub fn distinct<T: Equal + Copy + Owned>(items: [T]) -> List<T> {
  claim every item in items { result.has(item) }
  claim every item in result { items.has(item) }
  claim every later in 0..result.size {
    every earlier in 0..later { result[earlier] != result[later] }
  }

  var kept = List<T>()
  for item in items {
    if not kept.has(item) { kept.push(item) }
  }

  kept
}
