// What the tests share: some lessons, the player's steps, what the page shows, and the save.
import json
import test_tabs { BrowserTab, css, open_blank_tab, open_tab, wait }
import ./lesson { Lesson, words_of }
import ./progress { Progress }

// A full lesson for THE CAT SAT that earns one banana, and that swaps can improve.
pub const first_try = "THAT CAKE SAFE HEAT CAME CARE CASE CATCH"

// The coach's lesson for THE CAT SAT.
pub const good_lesson = "BAT CAKE CAME HEAT SAFE SAME THAT THEM"

// A full lesson for HI MOM, with odds of 3 in 4,000.
pub const with_kiwi = "HIM SKI MOO ROOM MUD HUM HID KIWI"

// For comparing lessons without ranking.stet.
pub fn float_odds(lesson: Lesson) -> F64 {
  if lesson.odds() is :possible(odds) { odds.to_float() } else { 0.0 }
}

// Opening a tab.

pub fn phone_tab(width: Int = 375, height: Int = 667) -> BrowserTab {
  tab = open_blank_tab()
  tab.add_touch_screen()
  tab.resize(width, height)
  tab.visit("/")
  tab
}

pub fn tab_on_hi_mom(words: Str) -> BrowserTab {
  tab = open_tab("/")
  write(tab, "HI MOM")
  teach(tab, words)
  tab
}

// The player's steps.

// Finds each word in the list and adds it.
pub fn teach(tab: BrowserTab, words: Str) {
  for word in words.words() {
    tab.type("Search the word list", word)
    tab.click("Add {word}")
  }

  tab.type("Search the word list", "")
}

pub fn pick_up(tab: BrowserTab, word: Str) {
  tab.type("Search the word list", word)
  tab.click("Pick up {word}")
}

// The card of one of the lesson's words, while another is in hand.
pub fn card(word: Str) -> Text { css(".tray [aria-label^='Swap {word} for ']") }

pub fn write(tab: BrowserTab, sentence: Str) {
  tab.click("Targets")
  tab.type("Or write your own", sentence)
  tab.click("Coach it")
}

// Opens Targets, and types a new wording for the sentence without saving it.
pub fn start_edit(tab: BrowserTab, sentence: Str, written: Str) {
  tab.click("Targets")
  tab.click("Edit {sentence}")
  tab.type("New wording for {sentence}", written)
}

pub fn edit_to(tab: BrowserTab, sentence: Str, written: Str) {
  start_edit(tab, sentence, written)
  tab.click("Save")
}

// Says yes to removing a sentence.
pub fn agree(tab: BrowserTab) { tab.click(css(".confirm button", text: "Remove")) }

// Waits until the page is finished, and returns its tries.
pub fn type_page(tab: BrowserTab) -> List<Text> {
  tab.click("Type one page")
  wait(3s)
  tab.texts(css(".paper .attempt"))
}

// What the page shows.

pub fn text_of(tab: BrowserTab, selector: Str) -> Text { tab.texts(css(selector)).join(" | ") }

pub fn target_shown(tab: BrowserTab) -> Text { tab.texts(css(".key")).join("") }

pub fn lesson_shown(tab: BrowserTab) -> Text { tab.texts(css(".tray .letters")).join(" ") }

pub fn word_in_hand(tab: BrowserTab) -> Text { text_of(tab, "#hand strong") }

pub fn fraction_shown(tab: BrowserTab) -> Text { tab.texts(css(".fraction > span")).join("") }

pub fn tries(tab: BrowserTab) -> Int {
  tab.texts(css(".tally dd"))[0].replace(",", "").to_int() else panic("the tries are a number")
}

// Targets has to be open.
pub fn own_targets(tab: BrowserTab) -> Text { tab.texts(css(".targets strong"))[9..].join(" | ") }

pub fn has_no_history(tab: BrowserTab) -> Bool {
  tab.is_disabled("Undo") and tab.is_disabled("Redo")
}

// Whether there's just one notice that a click was made on an old lesson.
pub fn was_refused(tab: BrowserTab) -> Bool {
  notice = "The lesson had been changed in another tab. Here it is as it stands."
  tab.count(css(".toast"), showing: notice) == 1
}

pub fn is_in_window(tab: BrowserTab, target: Str, width: F64, height: F64) -> Bool {
  box = tab.bounding_box(target)
  box.x >= 0.0 and box.y >= 0.0 and box.x + box.width <= width and box.y + box.height <= height
}

pub fn width_shown(tab: BrowserTab, label: Str) -> F64 {
  width = tab.attribute(css("[aria-label='{label}'] .shaft"), "stroke-width")
  width?.to_float() else panic("an arrow has a width")
}

// The save.

pub fn saved_in(tab: BrowserTab) -> Progress {
  json.decode<Progress>(tab.stored(:local, "progress") else panic("the test saved a lesson"))
}

// The save as it would be if this target were given these words.
pub fn saved_with(tab: BrowserTab, target: Str, words: Str) -> Progress {
  var progress = saved_in(tab)
  progress.record(Lesson(target, words_of(words)))
  progress
}

// If it isn't heard, `tab` sleeps through it, as a frozen tab does.
pub fn another_tab_saves(tab: BrowserTab, progress: Progress, is_heard: Bool = true) {
  tab.store(:local, "progress", json.encode(progress), is_heard: is_heard)
}
