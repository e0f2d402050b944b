// Undo and Redo, on the page.
import test_tabs { BrowserTab, css, open_tab, wait }
import ./helpers {
  agree, another_tab_saves, card, first_try, fraction_shown, has_no_history, lesson_shown, pick_up,
  saved_in, saved_with, tab_on_hi_mom, teach, text_of, tries, type_page, was_refused, word_in_hand,
  write,
}
import ./progress { Progress }

with test_tabs

fn swap(tab: BrowserTab, drop: Str, add: Str) {
  pick_up(tab, add)
  tab.click(card(drop))
}

test "swaps are undone in order, the bananas stay, and a new step ends Redo" {
  tab = open_tab("/")
  expect has_no_history(tab)
  teach(tab, first_try)
  swap(tab, "CATCH", "SAME")
  swap(tab, "CASE", "THEM")
  for _ in 0..2 { tab.click("Undo") }
  expect lesson_shown(tab) == first_try and text_of(tab, ".harvest") == "3 of 27"
  expect tab.is_visible("Restore my best")
  tab.click("Redo")
  expect fraction_shown(tab) == "1/24,192" and tab.is_enabled("Redo")
  tab.click("Remove HEAT")
  expect tab.is_disabled("Redo")
}

test "picking a word up isn't a step, and Undo puts it down" {
  tab = open_tab("/")
  teach(tab, first_try)
  tab.click("Pick up SAME")
  if each(false, true) { tab.press("escape") }
  tab.click("Undo")
  expect lesson_shown(tab) == "THAT CAKE SAFE HEAT CAME CARE CASE" and word_in_hand(tab) == ""
}

test "each kind of change is one step, and going back or forth is saved" {
  tab = open_tab("/")
  teach(tab, first_try)
  var lessons: List<Text> = [first_try]
  for change in ["a hint", "Remove CAKE", "Add BAT", "a swap", "Clear", "Restore my best"] {
    match change {
      "a hint" => for _ in 0..2 { tab.click(css(".hint")) }
      "a swap" => swap(tab, "SAFE", "ZOO")
      else => tab.click(change)
    }

    lessons.push(lesson_shown(tab))
  }

  for (button, expected) in [("Undo", lessons.reversed()), ("Redo", lessons)] {
    for words in expected[1..] {
      tab.click(button)
      expect lesson_shown(tab) == words
      expect saved_in(tab).lesson("THE CAT SAT").words.join(" ") == words
    }
  }

  tab.reload()
  expect lesson_shown(tab) == lessons[6] and has_no_history(tab)
}

test "an undo or a redo starts the monkey's pages over" {
  tab = open_tab("/")
  teach(tab, "SAD THAT")
  for button in ["Undo", "Redo"] {
    _ = type_page(tab)
    expect tries(tab) == 80
    tab.click(button)
    expect tries(tab) == 0
  }
}

test "each target has its own history, which survives a visit to another" {
  tab = open_tab("/")
  teach(tab, "BAT CAKE")
  tab.click("Next target")
  expect has_no_history(tab)
  teach(tab, "AND")
  tab.back()
  tab.click("Undo")
  expect lesson_shown(tab) == "BAT"
  tab.forward()
  expect lesson_shown(tab) == "AND" and tab.is_enabled("Undo") and tab.is_disabled("Redo")
}

test "a sentence that's removed and written again has no history" {
  tab = tab_on_hi_mom("HIM")

  // With no words, it's removed unasked, and its lesson is the same before and after.
  is_cleared = each(false, true)
  if is_cleared { tab.click("Clear") }
  tab.click("Targets")
  tab.click("Remove HI MOM")
  if not is_cleared { agree(tab) }
  tab.click("Close")
  write(tab, "HI MOM")
  expect lesson_shown(tab) == "" and has_no_history(tab)
}

test "Undo works when nothing can be saved" {
  tab = open_tab("/")
  tab.set_storage_full(true)
  teach(tab, "THAT CAP")
  tab.click("Undo")
  expect lesson_shown(tab) == "THAT"
  tab.click("Redo")
  expect lesson_shown(tab) == "THAT CAP"
}

// It's left on THE CAT SAT.
fn tab_with_two_histories() -> BrowserTab {
  tab = open_tab("/")
  teach(tab, "BAT")
  tab.click("Next target")
  teach(tab, "AND")
  tab.back()
  tab
}

test "another tab's change ends that target's history, and no other's" {
  tab = tab_with_two_histories()
  if each(false, true) {
    teach(open_tab("/"), "CAKE")
  } else {
    another_tab_saves(tab, saved_with(tab, "THE CAT SAT", "BAT CAKE"), is_heard: false)
    tab.click("Undo")
    expect was_refused(tab)
  }

  expect lesson_shown(tab) == "BAT CAKE" and has_no_history(tab)
  expect saved_in(tab).lesson("THE CAT SAT").words == ["BAT", "CAKE"]
  tab.forward()
  tab.click("Undo")
  expect lesson_shown(tab) == ""
}

test "a history doesn't come back when another tab undoes its own change" {
  (tab, other) = (tab_with_two_histories(), open_tab("/?say=the+end"))
  teach(other, "BEND")
  other.click("Undo")
  tab.forward()
  expect lesson_shown(tab) == "AND" and has_no_history(tab)
}

test "a tab that wakes by changing one target forgets the history of another that it missed" {
  tab = tab_with_two_histories()
  another_tab_saves(tab, saved_with(tab, "THE END", "AND BEND"), is_heard: false)
  tab.click("Undo")
  expect lesson_shown(tab) == "" and tab.is_enabled("Redo") and not was_refused(tab)
  tab.forward()
  expect lesson_shown(tab) == "AND BEND" and has_no_history(tab)
}

test "neither Undo nor Redo brings back a sentence that another tab has removed" {
  (button, is_heard) = (each("Undo", "Redo"), each(false, true))
  tab = tab_on_hi_mom("HIM")
  tab.click(if button == "Undo" { "Clear" } else { "Undo" })
  another_tab_saves(tab, Progress {}, is_heard: is_heard)
  if not is_heard {
    tab.click(button)
    expect was_refused(tab)
  }

  expect lesson_shown(tab) == "" and has_no_history(tab) and saved_in(tab).by_target.is_empty()
}

test "the keys undo and redo, wherever the last click left the focus" {
  modifier = each("ctrl", "meta")
  tab = open_tab("/")
  teach(tab, first_try)
  tab.click("Ask the old coach")
  tab.click("Swap CASE for THEM")
  hinted = "THAT CAKE SAFE HEAT CAME CARE THEM CATCH"
  expect lesson_shown(tab) == hinted
  tab.click("Clear")
  for (keys, words) in [("z", hinted), ("z", first_try), ("shift+z", hinted), ("z", first_try)] {
    tab.press("{modifier}+{keys}")
    expect lesson_shown(tab) == words
  }

  for keys in ["z", "shift+z"] {
    tab.press_in("Search the word list", "{modifier}+{keys}")
    expect lesson_shown(tab) == first_try
  }

  tab.reload()
  tab.press("{modifier}+z")
  expect lesson_shown(tab) == first_try and has_no_history(tab) and not was_refused(tab)
}

test "the keys leave the lesson alone while a dialog is open" {
  tab = tab_on_hi_mom("HIM MOON")
  tab.click("Undo")
  for presses in [["How it works"], ["Targets"], ["Targets", "Remove HI MOM"]] {
    for button in presses { tab.click(button) }
    for keys in ["ctrl+z", "ctrl+shift+z"] {
      tab.press(keys)
      expect saved_in(tab).lesson("HI MOM").words == ["HIM"]
    }

    for _ in presses { tab.press("escape") }
  }

  tab.press("ctrl+z")
  expect lesson_shown(tab) == ""
}
