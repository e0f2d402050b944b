// Swapping a word into a full lesson.
import test_tabs { BrowserTab, css, open_tab, wait }
import ./helpers {
  another_tab_saves, card, first_try, fraction_shown, is_in_window, lesson_shown, phone_tab,
  pick_up, saved_with, teach, text_of, tries, was_refused, word_in_hand,
}

with test_tabs

fn cards_shown(tab: BrowserTab) -> List<Text> {
  tab.texts(css(".tray .letters")).map(word => {
    parts = tab.texts(css("[aria-label^='Swap {word} for '] :is(.figure, .verdict, .rosette)"))
    "{word}: {parts.join(", ")}"
  })
}

test "with a full lesson, pointing at a word or focusing it forecasts its best swap" {
  tab = open_tab("/")
  teach(tab, first_try)
  tab.hover(css("h1"))
  expect text_of(tab, ".forecast") == "Now: about 1 in 100,663"
  tab.hover("Pick up SAME")
  expect text_of(tab, ".forecast") == "SAME in place of CATCH: 1 in 24,192"
  tab.focus("Pick up THAN")
  expect text_of(tab, ".forecast").starts_with("THAN in place of ")
  tab.hover("Put back HEAT")
  expect text_of(tab, ".forecast") == "Without HEAT: 1 pair missing"
}

test "each card shows what swapping it would give, and a screen reader hears the same" {
  tab = open_tab("/")
  teach(tab, first_try)
  tab.click("Pick up SAME")
  expect cards_shown(tab) == [
    "THAT: 2 pairs missing, worse", "CAKE: 1 in 49,152, better", "SAFE: about 1 in 100,663, same",
    "HEAT: 1 pair missing, worse", "CAME: 1 in 49,152, better", "CARE: 1 in 49,152, better",
    "CASE: 1 in 32,768, better", "CATCH: 1 in 24,192, better, best",
  ]
  expect tab.name_of(card("THAT")) == "Swap THAT for SAME: 2 pairs missing, worse"
  expect tab.name_of(card("CATCH")) == "Swap CATCH for SAME: 1 in 24,192, better, the best swap"
}

test "clicking a card swaps it, and the new word takes its place" {
  tab = open_tab("/")
  teach(tab, first_try)
  expect text_of(tab, ".harvest") == "1 of 27"
  tab.click("Pick up SAME")
  tab.click(card("CATCH"))
  expect fraction_shown(tab) == "1/24,192"
  expect text_of(tab, ".harvest") == "2 of 27" and word_in_hand(tab) == ""
  tab.click("Pick up THEM")
  tab.click(card("CASE"))
  expect fraction_shown(tab) == "5/43,904"
  expect text_of(tab, ".harvest") == "3 of 27"
  tab.reload()
  expect lesson_shown(tab) == "THAT CAKE SAFE HEAT CAME CARE THEM SAME"
  tab.hover("Pick up BAT")
  expect text_of(tab, ".forecast") == "BAT in place of CAKE: about 1 in 5,444"
}

test "an impossible lesson's swaps go by missing pairs, and a worse one can be made" {
  tab = open_tab("/?say=the+end")
  teach(tab, "BAT CAKE DO GO THEM AND BOX QUIZ")
  pick_up(tab, "ENJOY")
  expect cards_shown(tab) == [
    "BAT: 1 in 2,304, better, best", "CAKE: 1 pair missing, better", "DO: 1 in 2,304, better",
    "GO: 1 in 4,608, better", "THEM: 3 pairs missing, worse", "AND: 2 pairs missing, same",
    "BOX: 1 in 4,608, better", "QUIZ: 1 in 4,608, better",
  ]
  tab.click(card("THEM"))
  expect lesson_shown(tab) == "BAT CAKE DO GO ENJOY AND BOX QUIZ"
  expect tab.count(css(".missing-pairs button")) == 3
}

test "a swap is judged by its exact odds, and not by its rounded figure" {
  tab = open_tab("/?say=monkey+see+monkey+do")
  teach(tab, "BEE DONKEY KEY TAKE MONK MOUSE SEA SO")
  expect fraction_shown(tab) == "9/39,337,984"
  expect text_of(tab, ".headline") == "about 1 in 4.4 million"
  pick_up(tab, "DOG")
  expect cards_shown(tab)[3] == "TAKE: about 1 in 4.4 million, worse, best"
  tab.click(card("TAKE"))
  expect fraction_shown(tab) == "1/4,374,000"
}

test "a word that's put down leaves the lesson and the save as they were" {
  tab = open_tab("/")
  teach(tab, first_try)
  saved = tab.stored(:local, "progress")
  for way in ["Cancel", "Put down SAME", "Escape", "Escape in the search box"] {
    tab.click("Pick up SAME")
    expect word_in_hand(tab) == "SAME" and tab.stored(:local, "progress") == saved
    match way {
      "Escape" => tab.press("escape")
      "Escape in the search box" => tab.press_in("Search the word list", "escape")
      else => tab.click(way)
    }

    expect word_in_hand(tab) == "" and tab.count(css(".figure")) == 0
    expect lesson_shown(tab) == first_try and tab.stored(:local, "progress") == saved
  }
}

test "another word on the list is picked up instead, or taken out if it's in the lesson" {
  tab = open_tab("/")
  teach(tab, first_try)
  tab.click("Pick up THEM")
  tab.click("Pick up SAME")
  expect word_in_hand(tab) == "SAME" and cards_shown(tab)[6] == "CASE: 1 in 32,768, better"
  tab.click("Put back HEAT")
  expect lesson_shown(tab) == "THAT CAKE SAFE CAME CARE CASE CATCH" and word_in_hand(tab) == ""
  tab.click("Add HEAT")
  expect word_in_hand(tab) == ""
}

test "a change of lesson or target puts the word down, wherever it comes from" {
  (tab, other) = (open_tab("/"), open_tab("/"))
  teach(tab, first_try)
  tab.click("Pick up SAME")
  match each("Clear", "a hint", "another target", "another tab") {
    "Clear" => tab.click("Clear")
    "a hint" => for _ in 0..2 { tab.click(css(".hint")) }
    "another target" => {
      tab.click("Next target")
      expect word_in_hand(tab) == ""
      tab.back()
    }
    else => other.click("Remove THAT")
  }

  expect word_in_hand(tab) == "" and tab.count(css(".figure")) == 0
}

test "the word stays in hand through a search, a dialog and a change to another target" {
  (tab, other) = (open_tab("/"), open_tab("/?say=the+end"))
  teach(tab, first_try)
  tab.click("Pick up SAME")
  tab.type("Search the word list", "zoo")
  tab.click("H→E: 1 in 3")
  tab.click("How it works")
  tab.press("escape")
  teach(other, "AND")
  expect tab.count(css("dialog")) == 0 and word_in_hand(tab) == "SAME"
}

test "the monkey types on while a word is in hand, and starts over at the swap" {
  tab = open_tab("/")
  teach(tab, first_try)
  tab.click("Type one page")
  wait(300ms)
  tab.click("Pick up SAME")
  wait(5s)
  expect tries(tab) == 80
  tab.click(card("CATCH"))
  expect tries(tab) == 0
}

test "a swap in a tab that slept through a change is refused" {
  tab = open_tab("/")
  teach(tab, first_try)
  tab.click("Pick up SAME")
  another_tab_saves(tab, saved_with(tab, "THE CAT SAT", "BAT CATCH"), is_heard: false)
  tab.click(card("CATCH"))
  expect lesson_shown(tab) == "BAT CATCH" and word_in_hand(tab) == ""
  expect was_refused(tab)
}

test "the keyboard goes to the cards with the word, and back to the list without it" {
  tab = open_tab("/")
  teach(tab, first_try)
  for keys in ["escape", "tab enter", "tab tab tab escape"] {
    tab.press_in("Pick up SAME", "enter")
    expect tab.is_focused(css("#hand"))
    for key in keys.words() { tab.press(key) }
    expect tab.is_focused("Pick up SAME")
  }

  for key in "enter tab tab tab tab enter".words() { tab.press(key) }
  expect lesson_shown(tab) == "THAT SAME SAFE HEAT CAME CARE CASE CATCH"
  expect tab.is_focused(css(".tray"))
}

test "on a small phone, tapping a word brings the cards and Cancel into view" {
  set_time_limit(120s)
  tab = phone_tab()
  teach(tab, first_try)
  tab.scroll_by(css(".finder"), 0.0, 600.0)
  wait(1s)
  expect not is_in_window(tab, "Remove THAT", 375.0, 667.0)
  tab.tap("Pick up THEM")
  wait(1s)
  for target in first_try.words().list().map(word => card(word)) + ["Cancel"] {
    expect is_in_window(tab, target, 375.0, 667.0) and not tab.overflows_horizontally(target)
  }

  expect is_in_window(tab, "Put down THEM", 375.0, 667.0)
  expect tab.count(css(".figure")) == 8 and not tab.overflows_horizontally(css("html"))
  tab.tap(card("CASE"))
  expect lesson_shown(tab) == "THAT CAKE SAFE HEAT CAME CARE THEM CATCH"
}

test "Cancel fits beside the other buttons on the narrowest phones" {
  set_time_limit(120s)
  tab = phone_tab()
  teach(tab, first_try)
  tab.click("Pick up SAME")
  tab.click(card("THAT"))
  pick_up(tab, "BRONZE")
  for width in [320, 360] {
    tab.resize(width, 640)
    expect tab.is_visible("Restore my best") and not tab.overflows_horizontally(css("#lesson"))
  }
}

test "neither a long forecast nor picking a word up moves the list" {
  set_time_limit(120s)
  tab = open_tab("/?say=monkey+see+monkey+do")
  teach(tab, "BEE DONKEY KEY TAKE MONK MOUSE SEA SO")
  tab.type("Search the word list", "bronze")
  for width in [375, 1366] {
    tab.resize(width, 768)
    tab.hover(css("h1"))
    at_rest = list_offset(tab)
    tab.hover("Pick up BRONZE")
    expect list_offset(tab) == at_rest
    tab.click("Pick up BRONZE")
    expect list_offset(tab) == at_rest
    tab.press("escape")
  }
}

fn list_offset(tab: BrowserTab) -> F64 {
  (tab.bounding_box(css(".bank")).y - tab.bounding_box(css(".words-panel")).y).round()
}
