import test_tabs { css, open_tab }
import ./helpers { lesson_shown, teach, text_of }

with test_tabs

test "words go into the lesson, and come out from the tray or the list" {
  tab = open_tab("/")
  teach(tab, "THAT CAP SAD")
  expect lesson_shown(tab) == "THAT CAP SAD"
  tab.click("Remove CAP")
  tab.click("Put back THAT")
  expect lesson_shown(tab) == "SAD" and tab.count(css(".vacant")) == 7
  tab.click("Clear")
  expect lesson_shown(tab) == "" and tab.is_disabled("Clear")
}

test "a ninth word is refused, with the reason" {
  tab = open_tab("/")
  teach(tab, "AN BE DO GO HE IF ME NO THAT")
  expect lesson_shown(tab) == "AN BE DO GO HE IF ME NO"
  expect tab.has_text(css(".toast"), "The lesson is full. Take a word out to make room for THAT.")
}

test "a word of the target isn't on offer, and searching for it says why" {
  tab = open_tab("/")
  tab.type("Search the word list", " cat ")
  expect text_of(tab, ".bank .letters") == "CATCH"
  expect text_of(tab, ".notice") == "CAT is in the target, so it's forbidden."
  tab.type("Search the word list", "qq")
  expect text_of(tab, ".notice") == "No word on the list has those letters."
}

test "words are shelved by the target's pairs, and marked with what each pair does" {
  tab = open_tab("/")
  tab.type("Search the word list", "tha")
  expect text_of(tab, ".bank h3") == "With 4 of the target's pairs | With 2 of the target's pairs"
  expect text_of(tab, ".bank .letters") == "THAT | THAN | THANK"
  tab.type("Search the word list", "thank")

  // ␣T and TH are wanted, HA and AN lead astray, and NK and K␣ start outside the target.
  for role in ["wanted", "wrong_turn", "harmless"] { expect tab.count(css(".bank .{role}")) == 2 }
}

test "a word's badge counts only the pairs that are still missing" {
  tab = open_tab("/")
  teach(tab, "TEN")
  tab.type("Search the word list", "tha")
  expect text_of(tab, ".new-pairs") == "+3 | +1 | +1"
}

test "the whole list can be shown" {
  tab = open_tab("/")
  expect tab.count(css(".bank .word-card")) == 90
  tab.click("Show all 832 words")
  expect tab.count(css(".bank .word-card")) == 832
}

test "pointing at a word forecasts the odds with it or without it" {
  tab = open_tab("/")
  teach(tab, "THAT CAP SAME")
  expect text_of(tab, ".forecast") == "Now: 1 pair missing"
  tab.hover("Add THEM")

  // THE is 1/2·2/3·1/2·1/2, and CAT and SAT are each 1/4·1·1/3·1/3.
  expect text_of(tab, ".forecast") == "With THEM: 1 in 15,552"
  tab.hover("Remove THAT")
  expect text_of(tab, ".forecast") == "Without THAT: 5 pairs missing"
  expect lesson_shown(tab) == "THAT CAP SAME"
}
