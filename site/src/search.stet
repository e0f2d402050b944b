// A search for a good lesson. It works in floats and nothing about it is proved, so it only
// proposes words, and puzzle.stet decides whether they'll do.
import random
import ./lesson { Lesson, allowed_words, lesson_size }
import ./pairs { Key, pairs_of, space }

const key_count = 27

// A score is the logarithm of the odds, except that a missing pair costs this much.
const missing_cost = 30.0

// How many of the best lesson's words are thrown away at the start of a round.
const shaken_words = 3

// The search keeps a counter for each key, and after those, one for each pair.
const counter_count = key_count + key_count * key_count

// A word has at most seven pairs, so no counter gets past this table.
const logarithms = List.filled_by(lesson_size * 7 + 1, count => F64(max(count, 1)).ln())

fn key_counter(key: Key) -> Int {
  if key == space { 0 } else { Int(key) - 'A' + 1 }
}

// The counters that a text adds one to.
fn counters_of(text: Str) -> List<Int> {
  var counters = List<Int>()
  for pair in pairs_of(text) {
    counters.push(key_counter(pair.from))
    counters.push(key_count * (1 + key_counter(pair.from)) + key_counter(pair.to))
  }

  counters
}

type Candidate { word: Text, counters: List<Int> }

// The counts of the words that are being tried, and how often the target uses each counter.
type Tally { uses: List<F64>, counts: List<Int>, score: F64 = 0.0 }

fn Tally.new(target: Str) -> Tally {
  var uses = List.filled(counter_count, 0.0)
  for counter in counters_of(target) { uses[counter] += 1.0 }
  Tally { uses, counts: List.filled(counter_count, 0) }
}

// How the score changes when a counter goes up from `count`. A pair's count is the top of a chance,
// and a key's count is the bottom.
fn step_up(counter: Int, count: Int) -> F64 {
  is_key = counter < key_count
  if count == 0 {
    return if is_key { 0.0 } else { missing_cost }
  }

  growth = logarithms[count + 1] - logarithms[count]
  if is_key { -growth } else { growth }
}

fn Tally.add(edit self, candidate: Candidate) {
  for counter in candidate.counters {
    @score += @uses[counter] * step_up(counter, @counts[counter])
    @counts[counter] += 1
  }
}

fn Tally.remove(edit self, candidate: Candidate) {
  for counter in candidate.counters {
    @counts[counter] -= 1
    @score -= @uses[counter] * step_up(counter, @counts[counter])
  }
}

fn Tally.score_with(edit self, candidate: Candidate) -> F64 {
  before = @score
  @add(candidate)
  after = @score
  for counter in candidate.counters { @counts[counter] -= 1 }
  @score = before
  after
}

// Scores this close together differ only by rounding.
fn exceeds(score: F64, other: F64) -> Bool { score > other + 1.0e-9 }

// Swaps one chosen word at a time for the best that could take its place, until no swap helps.
// Returns the score.
fn climb(edit chosen: [Int], candidates: [Candidate], take tally: Tally) -> F64 {
  for index in chosen { tally.add(candidates[index]) }
  loop {
    start = tally.score
    for slot in 0..chosen.size {
      var best = tally.score
      tally.remove(candidates[chosen[slot]])
      for index, candidate in candidates {
        score = tally.score_with(candidate)
        if exceeds(score, best) and not chosen.has(index) {
          chosen[slot] = index
          best = score
        }
      }

      tally.add(candidates[chosen[slot]])
    }

    if not exceeds(tally.score, start) { return tally.score }
  }
}

// The best eight words that this many rounds find. They're always the same for the same target.
// It sets out from `start`, made up to eight with the first words on the list.
pub fn propose_words(target: Str, rounds: Int, start: [Text] = []) -> List<Text> {
  tally = Tally(target)
  allowed = allowed_words(target)
  candidates = allowed.map(word => Candidate {
    word,
    counters: counters_of(word).filter(counter => tally.uses[counter] > 0.0),
  })

  var rng = random.new(1)
  var best = Lesson(target, start + allowed).words.map(word => {
    allowed.find(word) else panic("a lesson's words are allowed")
  })

  var best_score = 0.0
  for _ in 0..rounds {
    var chosen = copy best
    rng.shuffle(edit chosen)
    for slot in 0..shaken_words {
      index = rng.below(candidates.size)
      if not chosen.has(index) { chosen[slot] = index }
    }

    // A tie is taken too, so that the search keeps wandering.
    score = climb(edit chosen, candidates, tally)
    if not exceeds(best_score, score) { (best, best_score) = (chosen, score) }
  }

  best.map(index => candidates[index].word).sorted()
}
