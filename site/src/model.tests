// Compares the whole page with a plain model of the spec, which shares no code with it.
import big { Nat }
import random
import test_tabs { BrowserTab, css, open_tab }
import ./helpers {
  another_tab_saves, card, edit_to, lesson_shown, pick_up, saved_in, target_shown, teach, text_of,
  width_shown,
}
import ./progress { Notes, Progress }
import ./puzzle { built_in }
import ./targets { puzzle_for }
import ./word_list { all_words }

with test_tabs

// Each pair is two characters, and a space stands for a start or an end.
fn model_pairs(words: [Text]) -> List<Text> {
  words.flat_map(word => List.filled_by(word.size + 1, at => copy " {word} "[at..at + 2]))
}

fn model_chance(pair: Str, words: [Text]) -> (Int, Int) {
  practiced = model_pairs(words)
  (practiced.count(seen => seen == pair), practiced.count(seen => seen[0] == pair[0]))
}

fn model_name(pair: Str) -> Text {
  "{pair[..1].replace(" ", "start")}→{pair[1..].replace(" ", "end")}"
}

// The odds, which aren't in lowest terms.
fn model_odds(target: Str, words: [Text]) -> (Nat, Nat) {
  var top = Nat.from_u64(1), bottom = Nat.from_u64(1)
  for pair in model_pairs([target]) {
    (times, out_of) = model_chance(pair, words)
    top = top.mul(Nat.from_u64(u64(times)))
    bottom = bottom.mul(Nat.from_u64(u64(out_of)))
  }

  (top, bottom)
}

fn model_bananas(target: Str, words: [Text], coach_words: [Text]) -> Int {
  ((top, bottom), (coach_top, coach_bottom)) =
    (model_odds(target, words), model_odds(target, coach_words))
  if words.size < 8 or top.is_zero() { return 0 }
  1 + [10, 2].count(parts => {
    top.mul(Nat.from_u64(u64(parts))).mul(coach_bottom).compare(coach_top.mul(bottom)) >= 0
  })
}

fn multiply(number: Nat, factor: u64) -> Nat { number.mul(Nat.from_u64(factor)) }

fn nearest_whole(top: Nat, bottom: Nat) -> Int? {
  division = try multiply(top, 2).add(bottom).div_rem(multiply(bottom, 2))
  division.quotient.to_integer().to_int()
}

// A figure has a decimal place while it's below 100, and a name from a million up.
fn model_figure(top: Nat, bottom: Nat) -> Text {
  var name = "", scale = copy bottom, limit = 1_000_000
  for prefix in ["m", "b", "tr", "quadr", "quint", "sext", "sept", "oct", "non", "dec"] {
    if nearest_whole(top, scale) is some(whole) and whole < limit { break }
    (name, scale, limit) = (" {prefix}illion", multiply(scale, u64(limit)), 1000)
  }

  tenths = nearest_whole(multiply(top, 10), scale) else panic("the figure is small")
  if tenths < 1000 and tenths % 10 > 0 { return "{tenths / 10}.{tenths % 10}{name}" }
  whole = nearest_whole(top, scale) else panic("the figure is small")
  "{whole.with_commas()}{name}"
}

fn model_wait(top: Nat, bottom: Nat) -> Text {
  var wait = "under a minute", unit = multiply(top, 100_000)
  for (name, factor) in [("minute", 60), ("hour", 60), ("day", 24), ("year", 365)] {
    unit = multiply(unit, u64(factor))
    if bottom.compare(unit) < 0 { break }
    figure = model_figure(bottom, unit)
    wait = if figure == "1" { "1 {name}" } else { "{figure} {name}s" }
  }

  wait
}

fn expect_wait(tab: BrowserTab, target: Str, words: [Text], coach_words: [Text]) {
  (coach_top, coach_bottom) = model_odds(target, coach_words)
  is_long_shot = coach_bottom.compare(multiply(coach_top, 100_000 * 60 * 60)) >= 0
  expect tab.texts(css(".ends span"))
    == ["impossible", if is_long_shot { "a long shot" } else { "plausible" }]

  (top, bottom) = model_odds(target, words)
  if top.is_zero() {
    expect not tab.screen().contains("tries a second")
  } else {
    expect text_of(tab, ".outlook")
      == "On average, it takes {model_figure(bottom, top)} tries. "
        + "That's {model_wait(top, bottom)} at 100,000 tries a second."
  }
}

fn expect_steps(tab: BrowserTab, target: Str, words: [Text]) {
  expect target_shown(tab) == target.replace(" ", "")
  expect tab.texts(css(".step")) == model_pairs([target]).map(pair => {
    (times, out_of) = model_chance(pair, words)
    if times == 0 { "0" } else { "{times}/{out_of}" }
  })
}

fn expect_odds(tab: BrowserTab, target: Str, words: [Text]) {
  var missing = List<Text>()
  for pair in model_pairs([target]) {
    if model_chance(pair, words).0 == 0 and not missing.has(pair) { missing.push(pair) }
  }

  expect tab.texts(css(".missing-pairs button")) == missing.map(pair => model_name(pair))
  expect (text_of(tab, ".headline") == "Impossible") == (missing.size > 0)
  if missing.size > 0 { return }

  shown =
    tab.texts(css(".fraction > span")).filter_map(text => Nat.parse_decimal(text.replace(",", "")))
  (top, bottom) = model_odds(target, words)
  common = top.gcd(bottom)
  expect shown.map(number => number.mul(common)) == [top, bottom]
}

fn expect_arrows(tab: BrowserTab, target: Str, words: [Text]) {
  route = model_pairs([target])
  pairs = Set.of(model_pairs(words) + route)
  expect tab.count(css(".arrow")) == pairs.size
  var drawn = List<(F64, F64)>()
  for pair in pairs {
    (times, out_of) = model_chance(pair, words)
    role = if route.has(pair) {
      "wanted"
    } else if " {target}".contains(pair[..1]) {
      "wrong_turn"
    } else {
      "harmless"
    }

    kind = if times == 0 { ".missing" } else { ":not(.missing)" }
    chance = if times == 0 { "never practiced" } else { "{times} in {out_of}" }
    expect tab.count(css(".arrow.{role}{kind}[aria-label='{model_name(pair)}: {chance}']")) == 1
    drawn.push((F64(times) / F64(max(out_of, 1)), width_shown(tab, "{model_name(pair)}: {chance}")))
  }

  // A thicker arrow is a likelier step, whatever their roles.
  for (chance, width) in drawn {
    expect drawn.all(
      ((other_chance, other_width)) => (width > other_width) == (chance > other_chance)
    )
  }
}

fn expect_page(tab: BrowserTab, target: Str, words: [Text], coach_words: [Text]) {
  expect lesson_shown(tab) == words.join(" ")
  expect text_of(tab, ".words-panel h2 small") == "{words.size} of 8"
  expect tab.count(css(".tray .marks i")) == model_pairs(words).size
  expect_steps(tab, target, words)
  expect_odds(tab, target, words)
  expect_wait(tab, target, words, coach_words)
  expect_arrows(tab, target, words)
  expect tab.count(css(".meter .earned")) == model_bananas(target, words, coach_words)
}

test "every built-in target's page agrees with the model, from no words to the coach's eight" {
  set_time_limit(120s)
  coach = built_in()[each(0..9)].coach
  tab = open_tab("/?say={coach.target.replace(" ", "+")}")
  expect_page(tab, coach.target, [], coach.words)
  teach(tab, coach.words.join(" "))
  expect_page(tab, coach.target, coach.words, coach.words)
}

test "the page agrees with the model for the most pairs, the most words and a very long word" {
  set_time_limit(120s)
  target = each("THORNIGHT CLOUDEER SWAMP", "A I A I A I A I A I A AM", "INTERNATIONALIZATION")
  coach_words = puzzle_for(target).coach.words
  tab = open_tab("/?say={target.replace(" ", "+")}")
  expect_page(tab, target, [], coach_words)
  teach(tab, coach_words.join(" "))
  expect_page(tab, target, coach_words, coach_words)
}

test "a crowded web agrees with the model, and each key lists all that follows it" {
  set_time_limit(120s)
  words: List<Text> = [
    "ADMIRE", "BRONZE", "CATNIP", "DELUXE", "FLYING", "HURRAH", "OBJECT", "SUBWAY",
  ]
  coach = built_in()[6].coach
  tab = open_tab("/?say=the+quick+brown+fox")
  teach(tab, words.join(" "))
  expect_page(tab, coach.target, words, coach.words)

  for from in " ABCDEFGHIJKLMNOPQRSTUVWXYZ".chars {
    tab.click("What follows {"{from}".replace(" ", "space")}")
    expect text_of(tab, ".next-keys strong")
      == if from == ' ' { "To start a word:" } else { "After {from}:" }
    leaving = Set.of(model_pairs(words).filter(pair => pair.starts_with("{from}")))
    expect tab.count(css(".next")) == leaving.size
    for pair in leaving {
      (times, out_of) = model_chance(pair, words)
      expect tab.texts(css(".next")).has("{pair[1..].replace(" ", "end")} {times}/{out_of}")
    }
  }
}

// Most lessons that are picked at random are impossible, so these stay near the coach's.
test "the page agrees with the model when any one of the coach's words is swapped for another" {
  set_time_limit(120s)
  which = each(0..9)
  coach = built_in()[which].coach
  tab = open_tab("/?say={coach.target.replace(" ", "+")}")
  others = all_words.filter(
    word => not coach.words.has(word) and not " {coach.target} ".contains(" {word} ")
  )
  var rng = random.new(which)
  for place in 0..8 {
    var words = copy coach.words
    words[place] = others[rng.below(others.size)]
    another_tab_saves(tab, Progress {
      by_target: Map.of([coach.target], target => (target, Notes { words })),
    })

    expect_page(tab, coach.target, words, coach.words)
  }
}

// Each O makes the wait nine times as long, so these run from seconds to billions of years.
test "the wait agrees with the model in every unit" {
  set_time_limit(120s)
  target = "O".repeat(each(6, 7, 8, 9, 11, 13, 14, 20, 24))
  words: List<Text> = ["OX", "ZOO", "ON", "OF", "OR", "OLD", "OWL", "OAK"]
  tab = open_tab("/?say={target}")
  teach(tab, words.join(" "))
  expect_wait(tab, target, words, puzzle_for(target).coach.words)
}

fn model_missing_count(target: Str, words: [Text]) -> Int {
  Set.of(model_pairs([target]).filter(pair => model_chance(pair, words).0 == 0)).size
}

fn model_verdict(target: Str, words: [Text], others: [Text]) -> Text {
  ((top, bottom), (other_top, other_bottom)) =
    (model_odds(target, words), model_odds(target, others))
  lead = if top.is_zero() or other_top.is_zero() {
    model_missing_count(target, others) - model_missing_count(target, words)
  } else {
    top.mul(other_bottom).compare(other_top.mul(bottom))
  }

  if lead > 0 { "better" } else if lead < 0 { "worse" } else { "same" }
}

fn model_forecast(target: Str, words: [Text]) -> Text {
  missing = model_missing_count(target, words)
  if missing > 0 {
    return if missing == 1 { "1 pair missing" } else { "{missing} pairs missing" }
  }

  (top, bottom) = model_odds(target, words)
  figure = model_figure(bottom, top)
  is_exact = bottom.gcd(top) == top and not figure.contains("illion")
  "{if is_exact { "" } else { "about " }}1 in {figure}"
}

// Picks the word up, reads all that's forecast for it, and returns the lesson of each swap.
fn expect_swaps(tab: BrowserTab, target: Str, words: [Text], word: Str) -> List<List<Text>> {
  outcomes = words.map(drop => words.map(kept => if kept == drop { copy word } else { copy kept }))
  best = outcomes.find_where(outcome => {
    outcomes.all(other => model_verdict(target, other, outcome) != "better")
  }) else panic("some swap is unbeaten")

  pick_up(tab, word)
  tab.focus("Put down {word}")
  expect text_of(tab, ".forecast")
    == "{word} in place of {words[best]}: {model_forecast(target, outcomes[best])}"
  expect tab.texts(css(".figure")) == outcomes.map(outcome => model_forecast(target, outcome))
  expect tab.texts(css(".verdict"))
    == outcomes.map(outcome => model_verdict(target, outcome, words))
  expect text_of(tab, ".tray li:has(.rosette) .letters") == words[best]
  outcomes
}

// Each run wanders off from the coach's lesson, into impossible ones, and then retraces its steps.
test "forecasts, swaps and undos agree with the model" {
  set_time_limit(120s)
  which = each(0..11)
  targets: List<Text> =
    built_in().map(puzzle => copy puzzle.target()) + ["THORNIGHT CLOUDEER SWAMP", "O".repeat(24)]
  target = targets[which]
  coach_words = puzzle_for(target).coach.words
  tab = open_tab("/?say={target.replace(" ", "+")}")
  teach(tab, coach_words.join(" "))

  var rng = random.new(which), lessons: List<List<Text>> = [coach_words]
  for step in 0..4 {
    words = copy lessons[step]
    offered = tab.texts(css(".bank .word-card:not(.chosen) .letters"))
    outcomes = expect_swaps(tab, target, words, offered[rng.below(offered.size)])
    place = rng.below(8)
    tab.click(card(words[place]))
    tab.type("Search the word list", "")
    expect lesson_shown(tab) == outcomes[place].join(" ")
    expect_odds(tab, target, outcomes[place])
    lessons.push(outcomes[place])
  }

  for words in reverse lessons[..4] {
    tab.click("Undo")
    expect lesson_shown(tab) == words.join(" ")
    expect_odds(tab, target, words)
  }
}

fn model_is_solution(target: Str, words: [Text]) -> Bool {
  words.size == 8 and model_missing_count(target, words) == 0
}

fn model_edit(notes: Notes, wording: Str) -> Notes {
  words = notes.words.filter(word => not " {wording} ".contains(" {word} "))
  best_words = notes.best_words.filter(word => not " {wording} ".contains(" {word} "))
  is_best = model_is_solution(wording, words)
    and (not model_is_solution(wording, best_words)
      or model_verdict(wording, words, best_words) == "better")
  Notes { words, best_words: if is_best { words } else { best_words } }
}

// GUM suits HI MUM better and KIWI suits HI MOM, and the later wordings take words away.
test "after each of a run of edits, the save, the page and the hint are the new wording's" {
  set_time_limit(120s)
  shared: List<Text> = ["HIM", "SKI", "MOO", "ROOM", "MUD", "HUM", "HID"]
  var sentence = "HI MOM", notes = Notes { words: shared + ["GUM"], best_words: shared + ["KIWI"] }
  var progress = Progress {}
  progress.by_target[sentence] = notes
  tab = open_tab("/?say=hi+mom")
  another_tab_saves(tab, progress)
  tab.click("Ask the old coach")

  for wording in ["HI TOM", "HI MUM", "MOM HI", "HI GUM", "THORNIGHT CLOUDEER SWAMP", "HID HIM"] {
    edit_to(tab, sentence, wording.lower_ascii())
    (sentence, notes) = (wording, model_edit(notes, wording))
    expect saved_in(tab).by_target.keys() == [wording] and saved_in(tab).by_target[wording] == notes
    expect_page(tab, wording, notes.words, puzzle_for(wording).coach.words)

    fresh = open_tab(tab.address())
    for asking in [tab, fresh] { asking.click("Ask the old coach") }
    expect text_of(tab, ".advice") != "" and text_of(tab, ".advice") == text_of(fresh, ".advice")
    fresh.close()
  }
}
