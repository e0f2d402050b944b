import random
import ./pairs { distinct, pairs_of }
import ./puzzle { built_in }

fn manuscript_of(tries: [Str]) -> Manuscript {
  var manuscript = Manuscript(Lesson("THE CAT SAT"))
  for text in tries { manuscript.record(copy text) }
  manuscript
}

test "a try is a hit, a near miss of up to three slips, or neither" {
  manuscript = manuscript_of(["THEM CAP SAD", "THE CAT SAT", "THEM CAP SAME", "THE CAT SATE"])
  expect manuscript.page.map(attempt => attempt.slips else -1) == [3, 0, -1, 1]
  expect (manuscript.tries, manuscript.near_misses, manuscript.hits) == (4, 2, 1)
  expect manuscript.latest_hit == 2
}

test "the five closest calls are kept, without repeats or hits" {
  manuscript = manuscript_of([
    "THEM CAP SAD", "THE CAP SAD", "THE CAT SAD", "THE CAT SAD", "THE CAT SAT", "THE BAT SAD",
    "THEY CAP SAD", "THE CAT CAT",
  ])
  expect manuscript.closest.map(attempt => attempt.number) == [3, 8, 2, 6, 1]
}

test "a full page stays until the next try begins another" {
  var manuscript = manuscript_of(List.filled(80, "THE CAT SAT"))
  expect manuscript.page_number() == 1 and manuscript.page.size == 80 and manuscript.page_has_hit()
  manuscript.record("A A A")
  expect manuscript.page_number() == 2 and manuscript.page.size == 1
  expect not manuscript.page_has_hit()
}

test "a long run stops at the end of the first page that has a hit" (seed: u8) {
  // The odds are 1 in 218.
  var manuscript = Manuscript(Lesson("THE END", words_of("AND BAND BEND ENJOY EYE HE THEM THEN")))
  var rng = random.new(seed)
  manuscript.type_tries(100_000, edit rng)
  expect manuscript.is_page_full() and manuscript.hits > 0
  expect manuscript.page.count(attempt => attempt.text == "THE END") == manuscript.hits
}

test "every try has as many words as the target, and takes each step as often as its chance says" {
  lesson = built_in()[each(0..9)].coach
  var manuscript = Manuscript(lesson), rng = random.new(7), typed = List<Text>()
  for _ in 0..25 {
    manuscript.type_tries(80, edit rng)
    typed.append(manuscript.page.map(attempt => attempt.text))
  }

  expect manuscript.tries == 2000 and typed.size == 2000
  expect typed.all(text => text.words().list().size == lesson.target.words().list().size)

  (practiced, pressed) = (pairs_in(lesson.words), typed.flat_map(text => pairs_of(text)))
  expect pressed.all(pair => practiced.has(pair))
  for pair in distinct(practiced) {
    chance = F64(practiced.count(seen => seen == pair))
      / F64(practiced.count(seen => seen.from == pair.from))
    expected = chance * F64(pressed.count(seen => seen.from == pair.from))

    // This allows four standard deviations.
    expect (F64(pressed.count(seen => seen == pair)) - expected).abs()
      <= 4.0 * (expected * (1.0 - chance)).sqrt()
  }
}

test "the tally and the closest calls are those of all the pages, and not just the last" (
  seed: u8,
) {
  lesson = Lesson("THE END", words_of("AND BAND BEND ENJOY EYE HE THEM THEN"))
  var manuscript = Manuscript(lesson), rng = random.new(seed), typed = List<Attempt>()
  for _ in 0..4 {
    manuscript.type_tries(80, edit rng)
    typed.extend(manuscript.page)
  }

  hits = typed.filter(attempt => attempt.text == "THE END")
  near = typed.filter(attempt => attempt.slips is some(1..=2))
  expect (manuscript.hits, manuscript.near_misses) == (hits.size, near.size)
  expect manuscript.latest_hit == hits.last()?.number

  firsts = near.filter(attempt => near.first_where(other => other.text == attempt.text) == attempt)
  expect manuscript.closest == firsts.sorted_by(attempt => attempt.slips else 0).first_items(5)
}
