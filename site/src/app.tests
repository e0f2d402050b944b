import test_tabs { css, open_tab }
import ./helpers { lesson_shown, teach, text_of }

with test_tabs

test "words go into the lesson, and come out from the tray or the list" {
  tab = open_tab("/")
  teach(tab, "THAT CAP SAD")
  expect lesson_shown(tab) == "THAT CAP SAD"
  tab.click("Remove CAP")
  tab.click("Put back THAT")
  expect lesson_shown(tab) == "SAD" and tab.count(css(".vacant")) == 7
  tab.click("Clear")
  expect lesson_shown(tab) == "" and tab.is_disabled("Clear")
}

test "a ninth word is refused, with the reason" {
  tab = open_tab("/")
  teach(tab, "AN BE DO GO HE IF ME NO THAT")
  expect lesson_shown(tab) == "AN BE DO GO HE IF ME NO"
  expect tab.has_text(css(".toast"), "The lesson is full. Take a word out to make room for THAT.")
}

test "a word of the target isn't on offer, and searching for it says why" {
  tab = open_tab("/")
  tab.type("Search the word list", " cat ")
  expect text_of(tab, ".bank .letters") == "CATCH"
  expect text_of(tab, ".notice") == "CAT is in the target, so it's forbidden."
  tab.type("Search the word list", "qq")
  expect text_of(tab, ".notice") == "No word on the list has those letters."
}

test "words are shelved by the target's pairs, and marked with what each pair does" {
  tab = open_tab("/")
  tab.type("Search the word list", "tha")
  expect text_of(tab, ".bank h3") == "With 4 of the target's pairs | With 2 of the target's pairs"
  expect text_of(tab, ".bank .letters") == "THAT | THAN | THANK"
  tab.type("Search the word list", "thank")

  // ␣T and TH are wanted, HA and AN lead astray, and NK and K␣ start outside the target.
  for role in ["wanted", "wrong_turn", "harmless"] { expect tab.count(css(".bank .{role}")) == 2 }
}

test "a word's badge counts only the pairs that are still missing" {
  tab = open_tab("/")
  teach(tab, "TEN")
  tab.type("Search the word list", "tha")
  expect text_of(tab, ".new-pairs") == "+3 | +1 | +1"
}

test "the whole list can be shown" {
  tab = open_tab("/")
  expect tab.count(css(".bank .word-card")) == 90
  tab.click("Show all 832 words")
  expect tab.count(css(".bank .word-card")) == 832
}

test "pointing at a word forecasts the odds with it or without it" {
  tab = open_tab("/")
  teach(tab, "THAT CAP SAME")
  expect text_of(tab, ".forecast") == "Now: 1 pair missing"
  tab.hover("Add THEM")

  // THE is 1/2·2/3·1/2·1/2, and CAT and SAT are each 1/4·1·1/3·1/3.
  expect text_of(tab, ".forecast") == "With THEM: 1 in 15,552"
  tab.hover("Remove THAT")
  expect text_of(tab, ".forecast") == "Without THAT: 5 pairs missing"
  expect lesson_shown(tab) == "THAT CAP SAME"
}

test "each step of the target shows its chance, with starts and ends" {
  tab = open_tab("/")
  expect tab.texts(css(".key")).join("") == "THECATSAT"
  teach(tab, "THAT CAP SAME")
  expect tab.texts(css(".step")).join(" ") == "1/3 1/2 0 1/1 1/3 1/1 1/3 1/2 1/3 1/1 1/3 1/2"
  expect tab.attribute(css(".step.missing"), "aria-label") == "H→E: never practiced"
}

test "clicking a step lists just the words that teach it, until it's clicked again" {
  tab = open_tab("/")
  tab.type("Search the word list", "zz")
  tab.click("start→C: never practiced")
  expect tab.value("Search the word list") == ""
  listed = tab.texts(css(".bank .letters"))
  expect listed.has("CUP") and listed.all(word => word.starts_with("C") and word != "CAT")
  tab.click("start→C: never practiced")
  expect tab.is_visible("Add THAT")
}

test "a pair's list gives way to a search, or to its own button" {
  tab = open_tab("/")
  tab.click("H→E: never practiced")
  expect not tab.is_visible("Add THAT")
  tab.click("Words with H→E")
  expect tab.is_visible("Add THAT")
  tab.click("H→E: never practiced")
  tab.type("Search the word list", "zoo")
  expect text_of(tab, ".bank .letters") == "ZOO | ZOOM" and not tab.is_visible("Words with H→E")
}
