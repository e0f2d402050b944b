// What the monkey remembers of its practice words.
import ./pairs { Key, Pair, pairs_in, pairs_of }

// In practice, a key was pressed `out_of` times, and the key in question came next `times` of
// those.
pub data Chance { times: Size, out_of: Size } where times <= out_of

pub type Habits { pub readonly practiced: List<Pair> }

pub fn Habits.new(words: [Text]) -> Habits {
  claim result.practiced == words.flat_map(word => pairs_of(word))

  Habits { practiced: pairs_in(words) }
}

pub fn Habits.chance(self, pair: Pair) -> Chance {
  claim result.times == @practiced.count(seen => seen == pair)
  claim result.out_of == @practiced.count(seen => seen.from == pair.from)
  claim (result.times > 0) == @practiced.has(pair)

  next_keys = @keys_after(pair.from)
  Chance { times: next_keys.count(key => key == pair.to), out_of: next_keys.size }
}

// The keys that followed this one, once for each time that they did. To pick evenly from this list
// is to pick each key with exactly its chance.
pub fn Habits.keys_after(self, key: Key) -> List<Key> {
  claim result.size == @practiced.count(seen => seen.from == key)
  claim every to: Key {
    result.count(next => next == to) == @practiced.count(seen => seen == Pair { from: key, to })
  }

  @practiced.filter(seen => seen.from == key).map(seen => seen.to)
}
