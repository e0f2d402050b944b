import json
import test_tabs { BrowserTab, css }
import ./progress { Progress }

// A full lesson for THE CAT SAT that earns one banana, and that swaps can improve.
pub const first_try = "THAT CAKE SAFE HEAT CAME CARE CASE CATCH"

// Finds each word in the list and adds it.
pub fn teach(tab: BrowserTab, words: Str) {
  for word in words.words() {
    tab.type("Search the word list", word)
    tab.click("Add {word}")
  }

  tab.type("Search the word list", "")
}

pub fn write(tab: BrowserTab, sentence: Str) {
  tab.click("Targets")
  tab.type("Or write your own", sentence)
  tab.click("Coach it")
}

// Opens Targets, and types a new wording for the sentence without saving it.
pub fn start_edit(tab: BrowserTab, sentence: Str, written: Str) {
  tab.click("Targets")
  tab.click("Edit {sentence}")
  tab.type("New wording for {sentence}", written)
}

pub fn edit_to(tab: BrowserTab, sentence: Str, written: Str) {
  start_edit(tab, sentence, written)
  tab.click("Save")
}

pub fn pick_up(tab: BrowserTab, word: Str) {
  tab.type("Search the word list", word)
  tab.click("Pick up {word}")
}

// The card of one of the lesson's words, while another is in hand.
pub fn card(word: Str) -> Text { css(".tray [aria-label^='Swap {word} for ']") }

pub fn word_in_hand(tab: BrowserTab) -> Text { text_of(tab, "#hand strong") }

pub fn text_of(tab: BrowserTab, selector: Str) -> Text { tab.texts(css(selector)).join(" | ") }

pub fn target_shown(tab: BrowserTab) -> Text { tab.texts(css(".key")).join("") }

pub fn lesson_shown(tab: BrowserTab) -> Text { tab.texts(css(".tray .letters")).join(" ") }

// Targets has to be open.
pub fn own_targets(tab: BrowserTab) -> Text { tab.texts(css(".targets strong"))[9..].join(" | ") }

pub fn has_no_history(tab: BrowserTab) -> Bool {
  tab.is_disabled("Undo") and tab.is_disabled("Redo")
}

pub fn saved_in(tab: BrowserTab) -> Progress {
  json.decode<Progress>(tab.stored(:local, "progress") else panic("the test saved a lesson"))
}

pub fn is_in_window(tab: BrowserTab, target: Str, width: F64, height: F64) -> Bool {
  box = tab.bounding_box(target)
  box.x >= 0.0 and box.y >= 0.0 and box.x + box.width <= width and box.y + box.height <= height
}

pub fn width_shown(tab: BrowserTab, label: Str) -> F64 {
  width = tab.attribute(css("[aria-label='{label}'] .shaft"), "stroke-width")
  width?.to_float() else panic("an arrow has a width")
}
