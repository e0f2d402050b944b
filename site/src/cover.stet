// Decides whether any lesson teaches a target. Unlike search.stet, it pays no heed to the odds, and
// never overlooks a lesson.
import ./lesson { Lesson, lesson_size }
import ./pairs { Pair, distinct, pairs_of }
import ./shelves { ranked_words }

// The pairs of the target that one word teaches. Many words have the same share.
type Share = List<Pair>

// At most eight allowed words that have all of the target's pairs between them.
pub fn enough_words(target: Str) -> List<Text>? {
  claim if result is none {
    every lesson: Lesson { lesson.target != target or not lesson.teaches_target() }
  }

  needed = distinct(pairs_of(target))
  words = ranked_words(target)
  shares = distinct(words.map(word => share_of(word, needed)))

  // There's least to try if the rarest pairs and the largest shares come first.
  missing = needed.sorted_by(pair => shares.count(share => share.has(pair)))

  // Any lesson that taught the target would give a cover.
  prove every lesson: Lesson {
    if lesson.target == target and lesson.teaches_target() {
      is_cover(lesson.words.map(word => share_of(word, needed)), missing, shares, lesson_size)
    }
  } by {
    shares_have_what_words_teach(lesson.words, needed)
  }

  chosen = try find_cover(missing, shares, lesson_size)
  chosen.map(share => {
    words.first_where(word => share_of(word, needed) == share) else panic("a share has a word")
  })
}

fn share_of(word: Str, needed: [Pair]) -> Share {
  claim every pair: Pair {
    result.has(pair) == (needed.has(pair) and pairs_of(word).has(pair))
  }

  taught = pairs_of(word)
  needed.filter(pair => taught.has(pair))
}

proof fn shares_have_what_words_teach(words: [Text], needed: [Pair]) {
  require every word in words {
    pairs_of(word) returns _ and share_of(word, needed) returns _
  }

  claim every pair in needed {
    not words.flat_map(word => pairs_of(word)).has(pair)
      or any share in words.map(word => share_of(word, needed)) { share.has(pair) }
  }

  if words.size > 0 {
    shares_have_what_words_teach(words[..words.size - 1], needed)
  }
}

spec fn is_cover(chosen: [Share], missing: [Pair], shares: [Share], room: Int) -> Bool {
  chosen.size <= room and every share in chosen { shares.has(share) } and every pair in missing {
    any share in chosen { share.has(pair) }
  }
}

spec fn is_hopeless(missing: [Pair], shares: [Share], room: Int) -> Bool {
  every chosen: List<Share> { not is_cover(chosen, missing, shares, room) }
}

fn find_cover(missing: [Pair], shares: [Share], room: Size) -> List<Share>? {
  claim match result {
    some(chosen) => is_cover(chosen, missing, shares, room)
    none => is_hopeless(missing, shares, room)
  }

  first = missing.first() else return []
  if room == 0 { return none }

  var dead_ends = List<List<Pair>>()
  for at, share in shares {
    // A dead end is some of the missing pairs, which don't fit in the room that one share leaves.
    invariant every pairs in dead_ends {
      is_hopeless(pairs, shares, room - 1) and every pair in pairs { missing.has(pair) }
    }

    // So far, each way to teach the first pair has led to one.
    invariant every tried in shares[..at] {
      not tried.has(first) or leaves_one_of(dead_ends, tried)
    }

    if not share.has(first) or leaves_one_of(dead_ends, share) { continue }
    rest = missing.filter(pair => not share.has(pair))
    if find_cover(rest, shares, room - 1) is some(others) { return others + [share] }
    dead_ends.push(rest)
  }

  prove every chosen: List<Share> { not is_cover(chosen, missing, shares, room) } by {
    is_no_cover(chosen, missing, shares, room, dead_ends)
  }

  none
}

// If some pairs couldn't be taught in the room that's left, then nor can those and more.
fn leaves_one_of(dead_ends: [List<Pair>], share: [Pair]) -> Bool {
  dead_ends.any(pairs => pairs.all(pair => not share.has(pair)))
}

// One of a cover's shares has the first pair, and its others would cover the dead end that it
// leaves.
proof fn is_no_cover(
  chosen: [Share],
  missing: [Pair],
  shares: [Share],
  room: Int,
  dead_ends: [List<Pair>],
) {
  require missing.size > 0
  require every pairs in dead_ends {
    is_hopeless(pairs, shares, room - 1) and every pair in pairs { missing.has(pair) }
  }

  require every share in shares { not share.has(missing[0]) or leaves_one_of(dead_ends, share) }
  claim not is_cover(chosen, missing, shares, room)

  if not is_cover(chosen, missing, shares, room) { return }
  at = chosen.find_where(share => share.has(missing[0])) else return
  left = dead_ends.first_where(pairs => pairs.all(pair => not chosen[at].has(pair))) else return
  prove is_cover(chosen[..at] + chosen[at + 1..], left, shares, room - 1)
}
