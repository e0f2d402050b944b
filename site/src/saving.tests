// Whatever a player makes is still there on their next visit, unless they took it away themselves.
import json
import random
import test_tabs { BrowserTab, css, open_tab, role }
import ./helpers { another_tab_saves, lesson_shown, own_targets, saved_in, text_of, write }
import ./lesson { Lesson, words_of }
import ./progress { Progress }
import ./puzzle { built_in }
import ./word_list { all_words }

with test_tabs

type Move =
  | write_sentence
  | add_word
  | remove_word
  | take_hint
  | restore
  | clear
  | undo
  | redo
  | reload

// Before a move, the tab may sleep through a change that another makes to its lesson.
data Turn { oversleeps: Bool, move: Move }

const sentences: List<Text> = ["HI MOM", "GO ON"]

fn make_move(tab: BrowserTab, move: Move, sentence: Str) {
  match move {
    :write_sentence => write(tab, sentence)
    :add_word => {
      tab.click(css("#offer-{tab.texts(css(".bank .word-card:not(.chosen, .held) .letters"))[0]}"))
      if tab.is_visible("Cancel") { tab.click(css(".tray li:first-child button")) }
    }
    :remove_word if lesson_shown(tab) != "" => tab.click(css(".tray li:first-child button"))
    :take_hint => for _ in 0..2 {
      if tab.count(css(".hint")) > 0 { tab.click(css(".hint")) }
    }
    :restore if tab.is_visible("Restore my best") => tab.click("Restore my best")
    :clear if tab.is_enabled("Clear") => tab.click("Clear")
    :undo if tab.is_enabled("Undo") => tab.click("Undo")
    :redo if tab.is_enabled("Redo") => tab.click("Redo")
    :reload => tab.reload()
    else => {}
  }
}

test "every sentence that's written is kept, and no word goes without having been seen" {
  set_time_limit(120s)
  var turns = List<Turn>(), rng = random.new(each(0..6))
  for move in Move.all {
    for oversleeps in [false, true] { turns.push(Turn { oversleeps, move }) }
  }

  rng.shuffle(edit turns)

  var progress = Progress {}, playing = "THE CAT SAT", written = List<Text>()
  progress.record(built_in()[0].coach)
  progress.record(Lesson(playing, words_of("BAT DO")))
  tab = open_tab("/")
  another_tab_saves(tab, progress)

  for at, turn in turns {
    if turn.oversleeps {
      progress = saved_in(tab)
      progress.record(Lesson(playing, [all_words[at]] + progress.lesson(playing).words))
      another_tab_saves(tab, progress, is_heard: false)
    }

    seen = words_of(lesson_shown(tab))
    unseen = saved_in(tab).lesson(playing).words.filter(word => not seen.has(word))
    sentence = sentences[written.size % sentences.size]
    make_move(tab, turn.move, sentence)
    kept = saved_in(tab).lesson(playing).words
    expect unseen.all(word => kept.has(word))

    if turn.move == :write_sentence {
      playing = sentence
      written.push(playing)
    }
  }

  tab.visit("/")
  tab.click("Targets")
  expect own_targets(tab) == written.join(" | ")
}

fn says_save_is_unreadable(tab: BrowserTab) -> Bool {
  tab.texts(role(:alert)).has("Your saved lessons couldn't be read, so this is a fresh start.")
}

test "wherever a save is cut short, the page either has its bananas or says that it's lost" {
  set_time_limit(120s)
  var progress = Progress {}
  progress.record(built_in()[0].coach)
  whole = json.encode(progress)
  tab = open_tab("/")
  for lost in 0..=whole.size by 7 {
    tab.store(:local, "progress", whole[..whole.size - lost])
    tab.reload()
    expect text_of(tab, ".harvest") == if lost == 0 { "3 of 27" } else { "0 of 27" }
    expect says_save_is_unreadable(tab) == (lost > 0)
  }
}

test "whatever the player does, the notice stays just as long as the unreadable text does" {
  set_time_limit(120s)
  damaged = each("", "null", `{"by_target":{"THE CAT SAT":{"words":[1]}}}`)
  for move in Move.all {
    for is_full in [false, true] {
      tab = open_tab("/", browser: "{move.name} {is_full}")
      tab.store(:local, "progress", damaged)
      tab.reload()
      tab.set_storage_full(is_full)
      make_move(tab, move, "GO ON")
      is_replaced = not is_full and move is :write_sentence | :add_word | :take_hint
      expect says_save_is_unreadable(tab) == not is_replaced
      expect tab.stored(:local, if is_replaced { "progress.unread" } else { "progress" }) == damaged
      tab.close()
    }
  }
}

test "a tab that's open when the save is damaged says so, and saves what it still has" {
  tab = open_tab("/")
  tab.click("Add THAT")
  tab.store(:local, "progress", "broken")
  expect says_save_is_unreadable(tab) and lesson_shown(tab) == "THAT"
  tab.click("Add CAKE")
  expect not says_save_is_unreadable(tab)
  expect saved_in(tab).lesson("THE CAT SAT").words == ["THAT", "CAKE"]
}
