import test_tabs { BrowserTab, becomes_true, css, open_tab, wait }
import ./helpers { fraction_shown, is_in_window, lesson_shown, target_shown, teach, text_of }

with test_tabs

test "README.md's first game goes as it says" {
  set_time_limit(120s)
  tab = open_tab("/")
  expect target_shown(tab) == "THECATSAT" and text_of(tab, ".headline") == "Impossible"
  missing = tab.texts(css(".missing-pairs button"))
  expect missing.size == 10 and missing.has("T→H") and missing.has("E→end")

  // It doesn't search, so each word has to be on the first list.
  for word in ["THAT", "CAKE", "SAME"] { tab.click("Add {word}") }
  expect text_of(tab, ".missing-pairs button") == "H→E"
  tab.click("Add THEM")

  // THE is 2/4·2/3·1/2·2/3, and CAT and SAT are each 1/4·1·1/3·1/3.
  expect fraction_shown(tab) == "1/11,664"
  for word in ["BAT", "CAME", "HEAT", "SAFE"] { tab.click("Add {word}") }
  expect fraction_shown(tab) == "9/49,000" and text_of(tab, ".headline") == "about 1 in 5,444"
  expect text_of(tab, ".goal") == "You've matched the old coach!"
  expect text_of(tab, ".harvest") == "3 of 27"

  tab.click("Set the monkey typing")
  expect becomes_true(60s, () => not tab.is_visible("Stop"))
  expect tab.texts(css(".hit")).has("THE CAT SAT") and tab.is_visible("Next target")
}

test "words go into the lesson, and come out from the tray or the list" {
  tab = open_tab("/")
  teach(tab, "THAT CAP SAD")
  expect lesson_shown(tab) == "THAT CAP SAD"
  tab.click("Remove CAP")
  tab.click("Put back THAT")
  expect lesson_shown(tab) == "SAD" and tab.count(css(".vacant")) == 7
  tab.click("Clear")
  expect lesson_shown(tab) == "" and tab.is_disabled("Clear")
}

test "a ninth word is picked up, and not added" {
  tab = open_tab("/")
  teach(tab, "AN BE DO GO HE IF ME NO")
  tab.click("Pick up THAT")
  expect lesson_shown(tab) == "AN BE DO GO HE IF ME NO" and tab.count(css(".toast")) == 0
  expect text_of(tab, "#hand") == "THAT in hand"
}

test "a word of the target isn't on offer, and searching for it says why" {
  tab = open_tab("/")
  tab.type("Search the word list", " cat ")
  expect text_of(tab, ".bank .letters") == "CATCH | CATNIP"
  expect text_of(tab, ".notice") == "CAT is in the target, so it's forbidden."
  tab.type("Search the word list", "qq")
  expect text_of(tab, ".notice") == "No word on the list has those letters."
}

test "words are shelved by the target's pairs, and marked with what each pair does" {
  tab = open_tab("/")
  tab.type("Search the word list", "tha")
  expect text_of(tab, ".bank h3") == "With 4 of the target's pairs | With 2 of the target's pairs"
  expect text_of(tab, ".bank .letters") == "THAT | THAN | THANK"
  tab.type("Search the word list", "thank")

  // ␣T and TH are wanted, HA and AN lead astray, and NK and K␣ start outside the target.
  for role in ["wanted", "wrong_turn", "harmless"] { expect tab.count(css(".bank .{role}")) == 2 }
}

test "a word's badge counts only the pairs that are still missing" {
  tab = open_tab("/")
  teach(tab, "TEN")
  tab.type("Search the word list", "tha")
  expect text_of(tab, ".new-pairs") == "+3 | +1 | +1"
}

test "the whole list can be shown" {
  tab = open_tab("/")
  expect tab.count(css(".bank .word-card")) == 90
  tab.click("Show all 882 words")
  expect tab.count(css(".bank .word-card")) == 882
}

test "pointing at a word forecasts the odds with it or without it" {
  tab = open_tab("/")
  teach(tab, "THAT CAP SAME")
  expect text_of(tab, ".forecast") == "Now: 1 pair missing"
  tab.hover("Add THEM")

  // THE is 1/2·2/3·1/2·1/2, and CAT and SAT are each 1/4·1·1/3·1/3.
  expect text_of(tab, ".forecast") == "With THEM: 1 in 15,552"
  tab.hover("Remove THAT")
  expect text_of(tab, ".forecast") == "Without THAT: 5 pairs missing"
  expect lesson_shown(tab) == "THAT CAP SAME"
}

test "each step of the target shows its chance, with starts and ends" {
  tab = open_tab("/")
  expect target_shown(tab) == "THECATSAT"
  teach(tab, "THAT CAP SAME")
  expect tab.texts(css(".step")).join(" ") == "1/3 1/2 0 1/1 1/3 1/1 1/3 1/2 1/3 1/1 1/3 1/2"
  expect tab.attribute(css(".step.missing"), "aria-label") == "H→E: never practiced"
}

test "clicking a step lists just the words that teach it, until it's clicked again" {
  tab = open_tab("/")
  tab.type("Search the word list", "zz")
  tab.click("start→C: never practiced")
  expect tab.value("Search the word list") == ""
  listed = tab.texts(css(".bank .letters"))
  expect listed.has("CUP") and listed.all(word => word.starts_with("C") and word != "CAT")
  tab.click("start→C: never practiced")
  expect tab.is_visible("Add THAT")
}

test "a pair's list gives way to a search, or to its own button" {
  tab = open_tab("/")
  tab.click("H→E: never practiced")
  expect not tab.is_visible("Add THAT")
  tab.click("Words with H→E")
  expect tab.is_visible("Add THAT")
  tab.click("H→E: never practiced")
  tab.type("Search the word list", "zoo")
  expect text_of(tab, ".bank .letters") == "ZOO | ZOOM" and not tab.is_visible("Words with H→E")
}

test "odds of zero name every missing pair, and each finds its words" {
  tab = open_tab("/")
  expect tab.count(css(".missing-pairs button")) == 10
  teach(tab, "THAT CAP")
  expect text_of(tab, ".headline") == "Impossible"
  expect text_of(tab, ".missing-pairs button") == "H→E | E→end | start→S | S→A"
  expect text_of(tab, "figcaption") == "I've never seen E come after H."

  // Six of the ten pairs are known, and they share the meter's first 30%.
  expect (tab.attribute(css(".fill"), "style") else "").contains("width: 18")
  tab.click("S→A")
  expect tab.is_visible("Add SAFE") and not tab.is_visible("Add SHE")
}

test "the odds are shown as an exact fraction, and earn bananas once there are eight words" {
  tab = open_tab("/")
  teach(tab, "THAT CAP SAME THEM")
  expect text_of(tab, ".headline") == "1 in 15,552"
  expect text_of(tab, ".goal") == "Add 4 more words to earn bananas."
  expect tab.count(css(".meter .earned")) == 0

  // 27 to the 12th power is 150,094,635,296,999,121.
  expect text_of(tab, ".untrained") == "Hitting keys blindly, it's about 1 in 150 quadrillion."

  // THE is 2/8·2/3·1/2·1/2, and CAT and SAT are each 1/8·1·1/3·1/3.
  teach(tab, "BY DO GO NO")
  expect fraction_shown(tab) == "1/124,416"
  expect tab.count(css(".meter .earned")) == 1
  expect text_of(tab, ".goal") == "A second banana takes about 1 in 54,444."
}

test "better words earn the second banana and the third" {
  tab = open_tab("/")
  teach(tab, "THAT THEM CAKE CAME SAFE SAME BAT DO")

  // THE is 2/8·2/4·1/2·4/5, and CAT and SAT are each 2/8·1·2/6·2/4.
  expect text_of(tab, ".headline") == "1 in 11,520"
  expect text_of(tab, ".goal") == "A third banana takes about 1 in 10,889."
  expect tab.count(css(".meter .earned")) == 2

  tab.click("Remove DO")
  teach(tab, "HEAT")

  // THE is 2/8·2/5·2/3·4/6, and CAT and SAT are each 2/8·1·3/7·3/5.
  expect fraction_shown(tab) == "9/49,000"
  expect text_of(tab, ".headline") == "about 1 in 5,444"
  expect text_of(tab, ".goal") == "You've matched the old coach!"
  expect tab.count(css(".meter .earned")) == 3
}

test "the coach suggests a word, then a swap, and then has nothing to add" {
  tab = open_tab("/")
  tab.click("Ask the old coach")
  tab.click("Try THAT")
  expect lesson_shown(tab) == "THAT"

  teach(tab, "THEM CAKE CAME SAFE DO SAME BAT")
  tab.click("Ask the old coach")
  tab.click("Swap DO for HEAT")
  expect lesson_shown(tab) == "THAT THEM CAKE CAME SAFE HEAT SAME BAT"
  tab.click("Ask the old coach")
  expect tab.is_visible("“I have nothing left to teach you.”")
}

// Asks for a hint and takes it, and returns what it said.
fn take_hint(tab: BrowserTab) -> Text {
  tab.click("Ask the old coach")
  hint = text_of(tab, ".advice")
  tab.click(hint)
  hint
}

test "of the coach's words that tie, a hint brings in the earliest" {
  tab = open_tab("/?say=the+end")

  // The second, third and seventh tie with other words.
  for word in ["THEN", "AND", "ENGINE", "BAND", "EYE", "THEM", "BEND", "ENJOY"] {
    expect take_hint(tab) == "Try {word}"
    if word == "ENGINE" { expect fraction_shown(tab) == "1/162" }
  }

  expect fraction_shown(tab) == "9/1,792"
}

test "of the coach's swaps that tie, a hint makes the earliest" {
  tab = open_tab("/?say=the+end")
  teach(tab, "BAT CAKE DO GO THEM AND BOX QUIZ")

  // The first four tie with other swaps.
  for swap in [
    "BAT for ENJOY", "DO for BEND", "GO for EYE", "BOX for THEN", "QUIZ for ENGINE",
    "CAKE for BAND",
  ] {
    expect take_hint(tab) == "Swap {swap}"
  }

  expect lesson_shown(tab) == "ENJOY BAND BEND EYE THEM AND THEN ENGINE"
  tab.click("Ask the old coach")
  expect tab.is_visible("“I have nothing left to teach you.”")
}

test "a hint may lower the odds on the way to the coach's" {
  tab = open_tab("/")
  teach(tab, "BAT CAKE THEM SAME THEN SAFE COAT GOAT")
  expect fraction_shown(tab) == "27/160,000"
  for (swap, odds) in [
    ("THEN for CAME", "81/501,760"), ("COAT for THAT", "81/490,000"), ("GOAT for HEAT", "9/49,000"),
  ] {
    expect take_hint(tab) == "Swap {swap}" and fraction_shown(tab) == odds
  }
}

test "a hint is put away when the lesson changes" {
  tab = open_tab("/")
  tab.click("Ask the old coach")
  teach(tab, "THAT")
  expect not tab.is_visible("Try THAT") and tab.is_visible("Ask the old coach")
}

test "an old hint doesn't come back unasked" {
  tab = open_tab("/")
  tab.click("Ask the old coach")
  tab.click("Try THAT")
  tab.click("Clear")
  expect text_of(tab, ".hint") == "Ask the old coach"
}

test "the help's worked example is what the page works out" {
  tab = open_tab("/?say=cat")
  teach(tab, "CAP BAT")
  tab.click("How it works")
  expect text_of(tab, ".sum") == "{tab.texts(css(".step")).join(" × ")} = 1/4"
  tab.click("Got it")
  expect tab.count(css("dialog")) == 0 and text_of(tab, ".headline") == "1 in 4"
}

test "the help explains swapping and Undo, and opens at its start on a phone" {
  tab = open_tab("/")
  tab.resize(375, 667)
  tab.click("How it works")
  expect tab.texts(css(".help strong")).last_items(2) == ["swap a word", "Undo"]
  expect is_in_window(tab, css(".help h2"), 375.0, 667.0)
}

test "the page fits a phone, even with a long target and a page of typing" {
  tab = open_tab("/?say={each("THE+QUICK+BROWN+FOX", "INTERNATIONALIZATION")}")
  tab.resize(360, 740)
  teach(tab, "BANANA CIRCLE")
  tab.click("Type one page")
  wait(1s)
  expect tab.count(css(".alert")) == 0 and not tab.overflows_horizontally(css("html"))
}

test "every panel holds its contents at the narrow end of each layout" {
  set_time_limit(120s)
  tab = open_tab("/?say=the+quick+brown+fox")
  teach(tab, "BRONZE")
  for width in [320, 360, 720, 1180] {
    tab.resize(width, 740)
    for part in ["html", ".target-panel", ".words-panel", ".web-panel", ".odds-panel", ".room"] {
      expect not tab.overflows_horizontally(css(part))
    }
  }
}

test "a word that a search takes off the list is no longer forecast" {
  tab = open_tab("/")
  tab.hover("Add THAT")
  expect text_of(tab, ".forecast") == "With THAT: 6 pairs missing"
  tab.type("Search the word list", "qq")
  expect text_of(tab, ".forecast") == "Now: 10 pairs missing"
}

test "a word that's cleared from under the pointer is no longer forecast" {
  tab = open_tab("/")
  teach(tab, "ZOO")
  tab.hover("Remove ZOO")
  tab.press_in("Clear", "enter")
  tab.hover(css("h1"))
  expect text_of(tab, ".forecast") == "Now: 10 pairs missing" and tab.count(css(".trace")) == 0
}

test "the keyboard can find out what the count of bananas is" {
  tab = open_tab("/")
  tab.press("tab")
  wait(1s)
  expect tab.is_visible("Bananas earned on the built-in targets")
}

test "whatever has a tooltip can be reached with Tab" {
  tab = open_tab("/")
  teach(tab, each("SAD", "THAT CAP SAME THEM"))
  tab.click(each("Targets", "How it works"))
  expect tab.count(css("[data-tip]")) > 0
  expect text_of(tab, "[data-tip]:not(button):not([href]):not([tabindex='0'])") == ""
}

test "hints can be asked for and taken from the keyboard alone" {
  tab = open_tab("/")
  tab.focus("Ask the old coach")
  for _ in 0..16 { tab.press("enter") }
  expect text_of(tab, ".goal") == "You've matched the old coach!"
}

test "once the lesson has changed, or changed back, the page is as a new tab shows it" {
  set_time_limit(120s)
  tab = open_tab("/")
  teach(tab, "THAT ZOO")
  tab.click(each("Ask the old coach", "Type one page"))
  tab.hover(each("Remove ZOO", "Add THEM"))
  wait(200ms)

  other = open_tab("/")
  other.type("Search the word list", "zoo")
  for change in ["Remove ZOO", "Add ZOO"] {
    other.click(change)
    tab.hover(css("h1"))
    fresh = open_tab("/")
    expect tab.screen() == fresh.screen() and tab.count(css("svg *")) == fresh.count(css("svg *"))
  }
}

test "clicking about at random breaks nothing" {
  set_time_limit(120s)
  tab = open_tab("/")
  teach(tab, "THAT THEM CAKE SAME")
  tab.run_random_steps(60)
}
