// Taking a sentence of one's own off the list of targets.
import test_tabs { BrowserTab, css, open_tab }
import ./helpers {
  agree, another_tab_saves, good_lesson, lesson_shown, own_targets, phone_tab, saved_in, saved_with,
  tab_on_hi_mom, target_shown, teach, text_of, write,
}
import ./progress { Notes, Progress }
import ./puzzle { built_in }

with test_tabs

fn question(tab: BrowserTab) -> Text { text_of(tab, ".confirm h2") }

test "a sentence with no words goes at once, and for good" {
  tab = open_tab("/")
  write(tab, "HI MON")
  tab.click("Targets")
  expect own_targets(tab) == "HI MON" and text_of(tab, ".targets button") == "Edit | Remove"
  tab.click("Remove HI MON")
  expect question(tab) == "" and own_targets(tab) == ""
  expect target_shown(tab) == "THECATSAT" and tab.address() == "/?say=THE%20CAT%20SAT"
  tab.reload()
  tab.click("Targets")
  expect tab.count(css(".targets a")) == 9 and tab.count(css(".targets button")) == 0
}

test "a sentence with words goes only if the player agrees, and then starts afresh" {
  tab = open_tab("/")
  teach(tab, good_lesson)
  write(tab, "HI MOM")
  teach(tab, "HIM")
  (address, saved) = (tab.address(), tab.stored(:local, "progress"))
  tab.click("Targets")
  for uses_escape in [false, true] {
    tab.click("Remove HI MOM")
    expect question(tab) == "Remove HI MOM?"
    if uses_escape { tab.press("escape") } else { tab.click("Cancel") }
    expect own_targets(tab) == "HI MOM" and lesson_shown(tab) == "HIM"
    expect tab.address() == address and tab.stored(:local, "progress") == saved
  }

  tab.click("Remove HI MOM")
  agree(tab)
  expect own_targets(tab) == "" and target_shown(tab) == "THECATSAT"
  expect lesson_shown(tab) == good_lesson and text_of(tab, ".harvest") == "3 of 27"
  tab.visit(address)
  expect target_shown(tab) == "HIMOM" and lesson_shown(tab) == ""
}

test "a best lesson is asked about even after Clear, and doesn't come back with its sentence" {
  tab = tab_on_hi_mom("HIM TAXI MOON FROM DO GO BE AN")
  tab.click("Clear")
  expect tab.is_visible("Restore my best")
  tab.click("Targets")
  tab.click("Remove HI MOM")
  agree(tab)
  tab.click("Close")
  write(tab, "HI MOM")
  expect target_shown(tab) == "HIMOM" and lesson_shown(tab) == ""
  expect not tab.is_visible("Restore my best")
}

test "removing a sentence that isn't being played leaves the page, and the others' order" {
  tab = open_tab("/")
  for sentence in ["HI MON", "HI MOM", "GO ON"] { write(tab, sentence) }
  teach(tab, "GOT")
  address = tab.address()
  tab.click("Targets")
  tab.click("Remove HI MON")
  expect own_targets(tab) == "HI MOM | GO ON"
  expect tab.address() == address and lesson_shown(tab) == "GOT"
}

test "Remove works from the keyboard, and leaves the focus in the list" {
  words = each("", "HIM")
  tab = tab_on_hi_mom(words)
  tab.click("Targets")
  tab.focus(css(".own a"))
  for _ in 0..2 { tab.press("tab") }
  expect tab.is_focused("Remove HI MOM")
  tab.press("enter")
  if words != "" {
    expect tab.is_focused("Cancel")
    tab.press("tab")
    tab.press("enter")
  }

  expect own_targets(tab) == "" and tab.is_focused(css(".targets"))
}

test "Remove works by touch on a small phone, and covers none of a long sentence" {
  set_time_limit(120s)
  long = "O".repeat(24)
  var progress = Progress {}
  progress.by_target[long] = Notes { words: ["BAT"] }
  tab = phone_tab(width: 320, height: 640)
  another_tab_saves(tab, progress)
  tab.tap("Targets")
  expect not tab.bounding_box("Remove {long}").overlaps(tab.bounding_box(css(".own strong")))
  expect not tab.overflows_horizontally(css(".picker"))
  tab.tap("Remove {long}")
  expect not tab.overflows_horizontally(css(".confirm"))
  tab.tap(css(".confirm button", text: "Remove"))
  expect own_targets(tab) == ""
}

test "what another tab has just saved outlasts a removal, even if this one hasn't heard of it" {
  (words, is_heard) = (each("", "HIM"), each(false, true))
  tab = tab_on_hi_mom(words)
  tab.click("Targets")

  // The other tab saves just before the last press, so any question is already open.
  if words != "" { tab.click("Remove HI MOM") }
  var newer = saved_in(tab)
  newer.record(built_in()[0].coach)
  newer.by_target["GO ON"] = Notes { words: ["GOT"], best_words: ["GONE"] }
  another_tab_saves(tab, newer, is_heard: is_heard)
  if words != "" { agree(tab) } else { tab.click("Remove HI MOM") }

  expect saved_in(tab).by_target == newer.by_target.filter((target, _) => target != "HI MOM")
  expect own_targets(tab) == "GO ON"
  expect lesson_shown(tab) == good_lesson and text_of(tab, ".harvest") == "3 of 27"
}

test "a tab that slept through a sentence's first word still asks" {
  tab = open_tab("/")
  write(tab, "HI MOM")
  tab.click("Targets")
  another_tab_saves(tab, saved_with(tab, "HI MOM", "HIM"), is_heard: false)
  tab.click("Remove HI MOM")
  expect question(tab) == "Remove HI MOM?"
  tab.click("Cancel")
  expect own_targets(tab) == "HI MOM" and lesson_shown(tab) == "HIM"
}

test "a tab that slept through a removal doesn't bring the old lesson back" {
  tab = open_tab("/?say=hi+mom")
  teach(tab, "HIM")
  another_tab_saves(tab, Progress {}, is_heard: false)
  teach(tab, "MOON")
  expect lesson_shown(tab) == "" and saved_in(tab).by_target.is_empty()
}

test "two tabs can remove the same sentence at once, while a third is playing it" {
  playing = open_tab("/")
  write(playing, "GO ON")
  write(playing, "HI MOM")
  teach(playing, "HIM")
  tabs = [open_tab("/?say=hi+mom"), open_tab("/?say=hi+mom")]
  for tab in tabs {
    tab.click("Targets")
    tab.click("Remove HI MOM")
  }

  for tab in tabs {
    agree(tab)
    expect own_targets(tab) == "GO ON" and target_shown(tab) == "THECATSAT"
  }

  expect target_shown(playing) == "HIMOM" and lesson_shown(playing) == ""
}

test "a double click doesn't also remove the sentence that moves up" {
  tab = open_tab("/")
  for sentence in ["HI MON", "HI MOM"] { write(tab, sentence) }
  tab.resize(1280, 900)
  tab.click("Targets")
  expect tab.bounding_box("Remove HI MON").y == tab.bounding_box("Remove HI MOM").y
  tab.double_click("Remove HI MON")
  expect own_targets(tab) == "HI MOM"
}
