// Editing a sentence of one's own, on the page.
import test_tabs { BrowserTab, css, open_tab, role, wait }
import ./helpers {
  another_tab_saves, card, edit_to, fraction_shown, has_no_history, is_in_window, lesson_shown,
  own_targets, phone_tab, pick_up, saved_in, saved_with, start_edit, tab_on_hi_mom, target_shown,
  teach, text_of, tries, with_kiwi, word_in_hand, write,
}
import ./lesson { Lesson }
import ./progress { Progress }
import ./puzzle { built_in }

with test_tabs

fn expect_refusal(tab: BrowserTab, written: Str, reason: Str) {
  expect text_of(tab, ".editor [role=alert]") == reason
  expect tab.value(css(".editor input")) == written
}

test "an edited sentence is played with its words, and keeps its place after a reload" {
  tab = tab_on_hi_mom(with_kiwi)
  expect fraction_shown(tab) == "3/4,000"
  write(tab, "GOOD NIGHT")
  tab.click("Targets")
  tab.click(css(".targets strong", text: "THE END"))
  start_edit(tab, "HI MOM", "hi, mum!")
  tab.press("enter")
  for _ in 0..2 {
    expect tab.count(css("dialog")) == 0 and tab.address() == "/?say=HI%20MUM"
    expect target_shown(tab) == "HIMUM" and lesson_shown(tab) == with_kiwi and has_no_history(tab)
    expect fraction_shown(tab) == "3/2,000" and text_of(tab, ".headline") == "about 1 in 667"
    tab.click("Targets")
    expect own_targets(tab) == "HI MUM | GOOD NIGHT"
    tab.reload()
  }
}

test "the words stay through a wording that they can't teach" {
  tab = tab_on_hi_mom(with_kiwi)
  expect tab.count(css(".meter .earned")) > 0
  edit_to(tab, "HI MOM", "HI TOM")
  expect lesson_shown(tab) == with_kiwi and text_of(tab, ".headline") == "Impossible"
  expect text_of(tab, ".missing-pairs button") == "start→T | T→O"
  expect tab.count(css(".meter .earned")) == 0
  edit_to(tab, "HI TOM", "HI MOM")
  expect fraction_shown(tab) == "3/4,000"
}

test "the best lesson comes along after Clear" {
  tab = tab_on_hi_mom(with_kiwi)
  tab.click("Clear")
  edit_to(tab, "HI MOM", "HI MUM")
  expect lesson_shown(tab) == ""
  tab.click("Restore my best")
  expect lesson_shown(tab) == with_kiwi and fraction_shown(tab) == "3/2,000"
}

test "a lesson that now beats the best one becomes the best" {
  tab = tab_on_hi_mom(with_kiwi)
  pick_up(tab, "GUM")
  tab.click(card("KIWI"))
  expect fraction_shown(tab) == "1/1,728" and tab.is_visible("Restore my best")
  edit_to(tab, "HI MOM", "HI MUM")
  expect fraction_shown(tab) == "1/648" and not tab.is_visible("Restore my best")
  tab.click("Clear")
  tab.click("Restore my best")
  expect lesson_shown(tab) == "HIM SKI MOO ROOM MUD HUM HID GUM"
}

test "a practice word that's in the new wording is taken out for good, and the page says so" {
  tab = tab_on_hi_mom(with_kiwi)
  edit_to(tab, "HI MOM", "HI MUM")
  expect tab.count(css(".toast")) == 0
  edit_to(tab, "HI MUM", "HI MUD")
  rest = "HIM SKI MOO ROOM HUM HID KIWI"
  expect target_shown(tab) == "HIMUD" and lesson_shown(tab) == rest
  expect tab.has_text(css(".toast"), "Your lesson has lost MUD. Your best lesson has lost MUD.")
  edit_to(tab, "HI MUD", "HI MOM")
  expect lesson_shown(tab) == rest and not tab.is_visible("Restore my best")
}

test "a refused edit, Cancel and the same wording all leave the save and the history" {
  tab = tab_on_hi_mom("HIM")
  saved = tab.stored(:local, "progress")
  tab.click("Targets")
  tab.click("Edit HI MOM")
  for (written, reason) in [
    ("hi mom & dad", "The typewriter has only the letters A to Z and a space bar."),
    ("happy birthday to you", "No eight words on the list can teach it. Try a shorter one."),
    ("", "Write a few words first."),
  ] {
    tab.type("New wording for HI MOM", written)
    expect tab.count(role(:alert)) == 0
    tab.click("Save")
    expect_refusal(tab, written, reason)
  }

  tab.click("Cancel")
  tab.click("Edit HI MOM")
  expect tab.value("New wording for HI MOM") == "HI MOM" and tab.count(role(:alert)) == 0
  tab.type("New wording for HI MOM", "Hi  mom.")
  tab.click("Save")
  expect own_targets(tab) == "HI MOM" and tab.count(css(".editor")) == 0
  expect tab.stored(:local, "progress") == saved
  tab.click("Close")
  tab.click("Undo")
  expect lesson_shown(tab) == ""
}

test "an edit never overwrites another target, whether it's built in or one's own" {
  tab = tab_on_hi_mom("HIM")
  write(tab, "GO ON")
  saved = tab.stored(:local, "progress")
  written = each("hi mom", "the end")
  edit_to(tab, "GO ON", written)
  expect_refusal(tab, written, "That sentence is already on the list.")
  expect tab.stored(:local, "progress") == saved and target_shown(tab) == "GOON"
}

test "an edit to any built-in target is refused" {
  tab = tab_on_hi_mom("HIM")
  saved = tab.stored(:local, "progress")
  start_edit(tab, "HI MOM", "")
  for puzzle in built_in() {
    tab.type("New wording for HI MOM", puzzle.target())
    expect tab.count(role(:alert)) == 0
    tab.click("Save")
    expect_refusal(tab, puzzle.target(), "That sentence is already on the list.")
    expect tab.stored(:local, "progress") == saved
  }

  expect tab.value("New wording for HI MOM") == "TO BE OR NOT TO BE"
}

test "other targets keep their histories, and the old wording starts afresh" {
  tab = open_tab("/")
  for _ in 0..4 {
    teach(tab, "BAT")
    tab.click("Next target")
  }

  write(tab, "HI MOM")
  teach(tab, "HIM")
  edit_to(tab, "HI MOM", "HI MUM")
  for target in ["THE CAT SAT", "THE END", "GO BANANAS", "MAKE IT SO"] {
    tab.click("Targets")
    tab.click(css(".targets strong", text: target))
    expect lesson_shown(tab) == "BAT"
    tab.click("Undo")
    expect lesson_shown(tab) == ""
  }

  write(tab, "HI MOM")
  expect lesson_shown(tab) == "" and has_no_history(tab)
}

test "editing there and back brings back no history, pages or word in hand" {
  tab = tab_on_hi_mom(with_kiwi)
  tab.click("Type one page")
  wait(200ms)
  pick_up(tab, "GUM")
  expect tries(tab) != 0 and word_in_hand(tab) == "GUM"
  for (sentence, wording) in [("HI MOM", "HI MUM"), ("HI MUM", "HI MOM")] {
    edit_to(tab, sentence, wording)
    wait(200ms)
    expect tries(tab) == 0 and word_in_hand(tab) == "" and has_no_history(tab)
  }
}

test "Back goes to the last target, and skips a wording that has gone" {
  tab = tab_on_hi_mom("")
  is_playing_it = each(false, true)
  if not is_playing_it { write(tab, "GO ON") }
  edit_to(tab, "HI MOM", "HI MUM")
  tab.back()
  expect target_shown(tab) == if is_playing_it { "THECATSAT" } else { "GOON" }
}

test "the edit has the word that another tab added, and that tab is left with no lesson" {
  tab = tab_on_hi_mom("HIM")
  start_edit(tab, "HI MOM", "HI MUM")
  other = open_tab("/?say=hi+mom")
  teach(other, "SKI")
  tab.click("Save")
  expect target_shown(tab) == "HIMUM" and lesson_shown(tab) == "HIM SKI"
  expect target_shown(other) == "HIMOM" and lesson_shown(other) == "" and has_no_history(other)
}

test "the edit is made to a save that this tab slept through" {
  tab = tab_on_hi_mom("HIM")
  start_edit(tab, "HI MOM", "HI MUM")
  var newer = saved_with(tab, "HI MOM", "HIM SKI")
  newer.record(built_in()[0].coach)
  another_tab_saves(tab, newer, is_heard: false)
  tab.click("Save")
  expect target_shown(tab) == "HIMUM" and lesson_shown(tab) == "HIM SKI" and has_no_history(tab)
  expect saved_in(tab).by_target.keys() == ["HI MUM", "THE CAT SAT"]
  expect text_of(tab, ".harvest") == "3 of 27"
}

test "the text stays if another tab has removed the sentence, or written the new wording" {
  set_time_limit(120s)
  (is_removed, is_heard) = (each(false, true), each(false, true))
  tab = tab_on_hi_mom("HIM")
  write(tab, "GO ON")
  start_edit(tab, "HI MOM", "hi mum")
  var newer = saved_in(tab)
  if is_removed { newer.forget("HI MOM") } else { newer.record(Lesson("HI MUM", ["GUM"])) }
  another_tab_saves(tab, newer, is_heard: is_heard)
  tab.press("enter")
  expect_refusal(
    tab,
    "hi mum",
    if is_removed {
      "This sentence has been removed or edited in another tab."
    } else {
      "That sentence is already on the list."
    },
  )

  expect saved_in(tab) == newer and target_shown(tab) == "GOON"
  expect tab.is_focused("New wording for HI MOM")
  tab.click("Cancel")
  expect own_targets(tab) == if is_removed { "GO ON" } else { "HI MOM | GO ON | HI MUM" }
}

test "of two tabs that edit a sentence at once, the second is refused" {
  tabs = [tab_on_hi_mom("HIM"), open_tab("/")]
  start_edit(tabs[0], "HI MOM", "HI MUM")
  start_edit(tabs[1], "HI MOM", "HI TOM")
  for tab in tabs { tab.click("Save") }
  expect_refusal(tabs[1], "HI TOM", "This sentence has been removed or edited in another tab.")
  expect own_targets(tabs[1]) == "HI MUM" and lesson_shown(tabs[0]) == "HIM"
}

test "the edited sentence doesn't get the history of one that another tab removed" {
  tab = tab_on_hi_mom("HIM")
  write(tab, "HI MUM")
  teach(tab, "HIM")
  var newer = saved_in(tab)
  newer.forget("HI MUM")
  another_tab_saves(tab, newer, is_heard: false)
  edit_to(tab, "HI MOM", "HI MUM")
  expect tab.count(css("dialog")) == 0 and lesson_shown(tab) == "HIM" and has_no_history(tab)
}

test "an edit that the browser won't save is refused, and can be made once it will" {
  tab = tab_on_hi_mom("HIM")
  saved = tab.stored(:local, "progress")
  tab.set_storage_full(true)
  edit_to(tab, "HI MOM", "HI MUM")
  expect_refusal(tab, "HI MUM", "The browser wouldn't save the edit, so it hasn't been made.")
  expect target_shown(tab) == "HIMOM" and lesson_shown(tab) == "HIM"
  expect tab.stored(:local, "progress") == saved
  tab.set_storage_full(false)
  if each(false, true) {
    tab.click("Save")
    tab.reload()
    expect target_shown(tab) == "HIMUM" and lesson_shown(tab) == "HIM"
  } else {
    tab.click("Close")
    tab.click("Undo")
    expect lesson_shown(tab) == "" and saved_in(tab).by_target.keys() == ["HI MOM"]
  }
}

test "an edit that wasn't saved never erases what another tab saves" {
  tab = tab_on_hi_mom("HIM")
  var newer = saved_in(tab)
  newer.record(built_in()[0].coach)
  tab.set_storage_full(true)
  edit_to(tab, "HI MOM", "HI MUM")
  tab.set_storage_full(false)
  another_tab_saves(tab, newer, is_heard: each(false, true))
  tab.click("Save")
  expect saved_in(tab).lesson("THE CAT SAT") == built_in()[0].coach
  expect saved_in(tab).by_target.keys() == ["HI MUM", "THE CAT SAT"] and lesson_shown(tab) == "HIM"
}

test "Edit works from the keyboard, and an edit that ends goes back to its button" {
  tab = tab_on_hi_mom("HIM")
  tab.click("Targets")
  tab.focus(css(".own a"))
  tab.press("tab")
  for keys in [["enter"], ["x", "tab", "tab", "enter"]] {
    tab.press("enter")
    expect tab.is_focused("New wording for HI MOM")
    for key in keys { tab.press(key) }
    expect own_targets(tab) == "HI MOM" and tab.is_focused("Edit HI MOM")
  }

  for key in ["enter", "s", "escape"] { tab.press(key) }
  expect tab.count(css("dialog")) == 0 and saved_in(tab).by_target.keys() == ["HI MOM"]
  tab.click("Targets")
  tab.focus("Edit HI MOM")
  for key in ["enter", "s", "enter"] { tab.press(key) }
  expect target_shown(tab) == "HIMOMS" and lesson_shown(tab) == "HIM"
}

test "Edit on a second sentence drops what was typed for the first" {
  tab = tab_on_hi_mom("")
  write(tab, "GO ON")
  start_edit(tab, "HI MOM", "HI MUM")
  tab.click("Edit GO ON")
  expect own_targets(tab) == "HI MOM" and tab.value(css(".editor input")) == "GO ON"
  expect tab.is_focused("New wording for GO ON")
}

// The dialog scrolls, so it can hide what's within the window.
fn expect_editor_in_view(tab: BrowserTab) {
  (dialog, editor) = (tab.bounding_box(css(".picker")), tab.bounding_box(css(".editor")))
  expect editor.y >= dialog.y and editor.y + editor.height <= dialog.y + dialog.height
  for part in [css(".editor input"), "Save", "Cancel"] {
    expect is_in_window(tab, part, 375.0, 667.0)
  }

  for part in ["html", ".picker", ".editor"] { expect not tab.overflows_horizontally(css(part)) }
}

test "Edit works by touch on a phone, with its buttons and any problem in view" {
  set_time_limit(120s)
  sentence = each("I THINK THEREFORE I AM", "O".repeat(24))
  tab = phone_tab()
  write(tab, sentence)
  tab.tap("Targets")
  tab.tap("Edit {sentence}")
  expect_editor_in_view(tab)
  tab.type("New wording for {sentence}", "HI MOM")
  tab.tap("Close")
  expect saved_in(tab).by_target.keys() == [sentence]

  tab.tap("Targets")
  expect own_targets(tab) == sentence
  tab.tap("Edit {sentence}")
  tab.type("New wording for {sentence}", "route 66")
  tab.tap("Save")
  expect_refusal(tab, "route 66", "The typewriter has only the letters A to Z and a space bar.")
  expect_editor_in_view(tab)
  tab.type("New wording for {sentence}", "HI MOM")
  tab.tap("Save")
  expect target_shown(tab) == "HIMOM" and saved_in(tab).by_target.keys() == ["HI MOM"]
}

test "the text box keeps the focus and stays in view when another tab removes its sentence" {
  set_time_limit(120s)
  var progress = Progress {}
  for size in 1..=12 { progress.keep_target("O".repeat(size)) }
  tab = phone_tab()
  another_tab_saves(tab, progress)
  start_edit(tab, "O", "OH")
  progress.forget("O")
  another_tab_saves(tab, progress)
  expect tab.is_focused("New wording for O")
  expect_editor_in_view(tab)
  tab.tap("Cancel")
  expect tab.is_focused(css(".targets"))
}

test "a double click on Edit or Cancel doesn't also press what takes its place" {
  set_time_limit(120s)
  tab = open_tab("/")
  for sentence in ["HI MON", "HI MOM", "GO ON"] { write(tab, sentence) }
  tab.resize(each(375, 1280), 800)
  tab.click("Targets")
  for sentence in ["HI MON", "HI MOM", "GO ON"] {
    tab.double_click("Edit {sentence}")
    expect tab.value("New wording for {sentence}") == sentence
    wait(1s)
    tab.double_click("Cancel")
    expect own_targets(tab) == "HI MON | HI MOM | GO ON" and target_shown(tab) == "GOON"
    wait(1s)
  }
}
