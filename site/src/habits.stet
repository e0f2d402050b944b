// What the monkey remembers of its practice words.
import ./pairs { Key, Pair, pairs_in, pairs_of, space }

// In practice, a key was pressed `out_of` times, and the key in question came next `times` of
// those.
pub data Chance { times: Size, out_of: Size } where times <= out_of

pub type Habits { pub readonly practiced: List<Pair> }
  // Whatever letter practice led to, it led on from, and so on to the end of a word.
  claim leads_to_an_end(@practiced)

pub spec fn leads_to_an_end(pairs: [Pair]) -> Bool {
  every at in 0..pairs.size {
    pairs[at].to == space or (at + 1 < pairs.size and pairs[at + 1].from == pairs[at].to)
  }
}

pub fn Habits.new(words: [Text]) -> Habits {
  claim result.practiced == words.flat_map(word => pairs_of(word))
  claim result.knows(space) == (words.size > 0)

  practiced = pairs_in(words)
  proof words_lead_to_an_end(words)
  Habits { practiced }
}

proof fn words_lead_to_an_end(words: [Text]) {
  require every word in words { pairs_of(word) returns _ }
  claim leads_to_an_end(words.flat_map(word => pairs_of(word)))

  if words.size > 0 { words_lead_to_an_end(words[..words.size - 1]) }
}

// Whether practice ever went on from this key.
pub spec fn Habits.knows(self, key: Key) -> Bool {
  any seen in @practiced { seen.from == key }
}

pub fn Habits.chance(self, pair: Pair) -> Chance {
  claim result.times == @practiced.count(seen => seen == pair)
  claim result.out_of == @practiced.count(seen => seen.from == pair.from)
  claim (result.times > 0) == @practiced.has(pair)

  next_keys = @keys_after(pair.from)
  Chance { times: next_keys.count(key => key == pair.to), out_of: next_keys.size }
}

// The keys that followed this one, once for each time that they did. To pick evenly from this list
// is to pick each key with exactly its chance.
pub fn Habits.keys_after(self, key: Key) -> List<Key> {
  claim result.size == @practiced.count(seen => seen.from == key)
  claim every to: Key {
    result.count(next => next == to) == @practiced.count(seen => seen == Pair { from: key, to })
  }

  @practiced.filter(seen => seen.from == key).map(seen => seen.to)
}
