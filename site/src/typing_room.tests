import test_tabs { BrowserTab, becomes_true, css, open_tab, wait }
import ./helpers { fraction_shown, good_lesson, lesson_shown, teach, text_of, tries, type_page }
import ./pairs { distinct }
import ./proofreading { count_slips }

with test_tabs

fn words_in_place(typed: Text) -> List<Text> {
  var found = List<Text>()
  if typed.starts_with("THE ") { found.push("THE") }
  if typed.contains(" CAT ") { found.push("CAT") }
  if typed.ends_with(" SAT") { found.push("SAT") }
  found
}

test "an untaught monkey can't type, and one that lacks a pair can only babble" {
  tab = open_tab("/")
  expect tab.is_disabled("Type one page") and tab.is_disabled("Type until it's right")
  teach(tab, "SAD")
  expect tab.is_disabled("Type until it's right")
  expect type_page(tab) == List.filled(80, "SAD SAD SAD")
  expect text_of(tab, ".tally dd") == "80 | 0 | 0 | 0.00"
}

test "the highlights and the tally agree with what's on the page" {
  tab = open_tab("/")
  teach(tab, good_lesson)
  typed = type_page(tab)
  near = typed.filter(text => count_slips(text, "THE CAT SAT", 3) is some(1..=3))
  expect near.size > 0 and tab.texts(css(".paper .near-miss")) == near
  expect text_of(tab, ".tally dd") == "80 | {near.size} | 0 | 0.01"
  closest = tab.texts(css(".closest .attempt"))
  expect closest.size > 0 and closest.all(text => near.has(text))
  expect closest.size == min(5, Set.of(near).size)
  expect text_of(tab, ".tally .note") == "A near miss has at most 3 keys wrong, extra or left out."
  expect tab.texts(css(".closest small"))
    == closest.map(text => "try {(typed.find(text) else -1) + 1}")
  expect tab.texts(css(".paper b"))
    == typed.filter(text => not near.has(text)).flat_map(words_in_place)
  expect text_of(tab, ".outlook")
    == "On average, it takes 5,444 tries. That's under a minute at 100,000 tries a second."

  _ = type_page(tab)
  expect tries(tab) == 160 and text_of(tab, ".page-number") == "Page 2"
  expect tab.texts(css(".tally dd"))[1] == "{near.size + tab.count(css(".paper .near-miss"))}"

  // That's 160 tries at 9 in 49,000.
  expect tab.texts(css(".tally dd"))[3] == "0.03"
}

test "a near miss shows which key was wrong, extra or left out" {
  (word, slip, left_out) = each(("CAP", "P", 0), ("CHAT", "H", 0), ("AT", "", 1))
  tab = open_tab("/?say=cat")
  teach(tab, word)
  tab.click("Type one page")
  wait(200ms)
  expect text_of(tab, ".closest .attempt") == word and text_of(tab, ".closest .slip") == slip
  expect tab.count(css(".closest .left-out")) == left_out
}

test "the monkey keeps going until the target is on the page, and can then do it again" {
  set_time_limit(120s)
  tab = open_tab("/")
  teach(tab, good_lesson)
  var hits = 0
  for _ in 0..2 {
    before = tries(tab)
    tab.click("Type until it's right")
    expect becomes_true(60s, () => not tab.is_visible("Stop"))
    on_page = tab.texts(css(".paper .attempt"))
    at = on_page.find_last_where(text => text == "THE CAT SAT") else panic("there's no hit")
    number = tries(tab) - 80 + at + 1
    expect number > before and tab.texts(css(".hit"))[0] == "THE CAT SAT"
    hits += on_page.count(text => text == "THE CAT SAT")
    expect tab.texts(css(".tally dd"))[2] == "{hits}"
    expect tab.has_text(css(".outlook"), "It typed THE CAT SAT on try {number.with_commas()},")
  }
}

test "Stop stops it, and the next page carries on from there" {
  tab = open_tab("/")
  teach(tab, "SAD")
  tab.click("Type one page")
  wait(500ms)
  tab.click("Stop")
  stopped_at = tries(tab)
  wait(5s)
  expect 0 < stopped_at < 80 and tries(tab) == stopped_at
  tab.click("Type one page")
  wait(5s)
  expect tries(tab) == 80
}

test "changing the lesson in mid-run stops the monkey and starts a fresh page" {
  tab = open_tab("/")
  teach(tab, good_lesson)
  tab.click("Type until it's right")
  wait(300ms)
  tab.click("Remove THAT")
  wait(1s)
  expect tries(tab) == 0 and tab.count(css(".attempt")) == 0 and not tab.is_visible("Stop")
}

test "the button by the odds types one page of babble, or goes on to a hit if there can be one" {
  set_time_limit(120s)
  tab = open_tab("/")
  expect tab.is_disabled("Set the monkey typing")
  teach(tab, "SAD")
  tab.click("Set the monkey typing")
  expect tab.count(css(".typist.typing")) == 1
  wait(10s)
  expect tries(tab) == 80 and tab.count(css(".typist.typing")) == 0

  tab.click("Clear")
  teach(tab, good_lesson)
  tab.click("Set the monkey typing")
  tab.click("Set the monkey typing")
  expect becomes_true(60s, () => tab.count(css(".hit")) > 0)
}

test "each run types new tries, even after a reload" {
  tab = open_tab("/")
  teach(tab, good_lesson)
  var pages = Set<List<Text>>()
  for run in 0..3 {
    if run == 2 { tab.reload() }
    pages.add(type_page(tab))
  }

  expect pages.size == 3 and pages.all(page => page.size == 80)
}

test "a long target gets tries of its own length, from all eight words" {
  tab = open_tab("/?say=the+quick+brown+fox")
  teach(tab, "AGE BOX BRICK BROW DOWN FOAM QUIZ THEM")
  typed = type_page(tab)
  expect typed.size == 80 and typed.all(text => text.words().list().size == 4)

  // Each of the words has a pair that none of the others teaches.
  for pair in ["AG", "OX", "CK", "RO", "WN", "FO", "IZ", "TH"] {
    expect typed.any(text => text.contains(pair))
  }
}

test "the old pages don't come back when a change to the lesson is undone" {
  tab = open_tab("/")
  teach(tab, "SAD")
  _ = type_page(tab)
  expect tries(tab) == 80
  teach(tab, "THAT")
  tab.click("Remove THAT")
  expect tries(tab) == 0 and tab.count(css(".attempt")) == 0
}

test "a monkey stops when a second tab changes its lesson, even to no words at all" {
  (tab, other) = (open_tab("/"), open_tab("/"))
  teach(tab, "SAD")
  for each_tab in [tab, other] { each_tab.click("Type one page") }
  wait(300ms)
  expect tries(tab) > 0 and tries(other) > 0
  other.click("Clear")
  wait(1s)
  for each_tab in [tab, other] {
    expect tries(each_tab) == 0 and not each_tab.is_visible("Stop")
  }
}

test "a hidden tab's monkey starts over even if a second tab puts its lesson straight back" {
  (tab, other) = (open_tab("/"), open_tab("/"))
  teach(tab, "SAD")
  tab.click("Type one page")
  wait(300ms)
  expect tries(tab) > 0
  tab.hide()
  for button in ["Clear", "Undo"] { other.click(button) }
  wait(1s)
  tab.show()
  expect lesson_shown(tab) == "SAD" and tries(tab) == 0 and not tab.is_visible("Stop")
}

test "the closest calls are the first five different ones, where all are as close" {
  tab = open_tab("/?say=cat")
  teach(tab, "BAT HAT MAT OAT RAT SAT")
  _ = type_page(tab)
  different = distinct(tab.texts(css(".paper .near-miss")))
  expect different.size == 6 and tab.texts(css(".closest .attempt")) == different[..5]
}

test "a wait of years is called that, and its target a long shot" {
  set_time_limit(120s)
  tab = open_tab("/?say=See+you+later,+alligator")
  expect text_of(tab, ".ends span") == "impossible | a long shot"
  teach(tab, "AERIAL LLAMA GATE STORY SEED LIGHT YOUR MENU")
  expect fraction_shown(tab) == "1/10,616,832,000,000"
  expect text_of(tab, ".outlook")
    == "On average, it takes 10.6 trillion tries. That's 3.4 years at 100,000 tries a second."
  expect tab.count(css(".meter .earned")) == 3 and tab.is_enabled("Type until it's right")
}

test "a wait of minutes is plausible" {
  tab = open_tab("/?say=to+be+or+not+to+be")
  teach(tab, "BEE BELT NO NOR OLIVE PHOTO TOE TOO")
  expect fraction_shown(tab) == "729/53,687,091,200"
  expect text_of(tab, ".outlook")
    == "On average, it takes 73.6 million tries. That's 12.3 minutes at 100,000 tries a second."
  expect text_of(tab, ".ends span") == "impossible | plausible"
}

test "a wait of hours is a long shot" {
  set_time_limit(120s)
  tab = open_tab("/?say=I+think+therefore+I+am")
  teach(tab, "ARE CHEFS INFORM INK JAM TAXI THIN WERE")
  expect fraction_shown(tab) == "1/905,969,664"
  expect text_of(tab, ".outlook")
    == "On average, it takes 906 million tries. That's 2.5 hours at 100,000 tries a second."
  expect text_of(tab, ".ends span") == "impossible | a long shot"
}

test "a wait of 32 seconds is under a minute, and goes with its lesson" {
  tab = open_tab("/?say=monkey+see+monkey+do")
  teach(tab, "BEE DONKEY KEY MONEY MONK MOUSE SEA SO")
  expect fraction_shown(tab) == "3/9,604,000"
  expect text_of(tab, ".outlook")
    == "On average, it takes 3.2 million tries. That's under a minute at 100,000 tries a second."
  tab.click("Clear")
  expect text_of(tab, ".outlook") == "The monkey needs a practice word before it can type."
}
