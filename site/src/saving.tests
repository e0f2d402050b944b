// Whatever a player makes is still there on their next visit, unless they took it away themselves.
// saving_when_full.tests and saving_when_damaged.tests have the ways that saving can go wrong.
import random
import test_tabs { BrowserTab, css, open_tab }
import ./helpers {
  another_tab_saves, fraction_shown, lesson_shown, own_targets, saved_in, saved_with, teach,
  text_of, was_refused, write,
}
import ./lesson { Lesson, words_of }
import ./progress { Progress }
import ./puzzle { built_in }
import ./word_list { all_words }

with test_tabs

test "the lesson is still there after a reload, and in a second tab" {
  tab = open_tab("/")
  teach(tab, "THAT CAP")
  tab.reload()
  expect lesson_shown(tab) == "THAT CAP"
  other = open_tab("/")
  teach(other, "SAME")
  teach(tab, "THEM")
  expect lesson_shown(tab) == "THAT CAP SAME THEM" and lesson_shown(other) == lesson_shown(tab)
}

test "the best full lesson can be brought back after a worse one" {
  tab = open_tab("/")
  teach(tab, "THAT THEM CAKE CAME SAFE SAME BAT HEAT")
  expect not tab.is_visible("Restore my best")
  tab.click("Remove HEAT")
  teach(tab, "DO")
  tab.click("Restore my best")
  expect lesson_shown(tab) == "THAT THEM CAKE CAME SAFE SAME BAT HEAT"
}

// The text is written out, so that a change to the format can't change the test too.
test "a save that's in players' browsers opens, and is written back in the same form" {
  kiwi = `["HIM","SKI","MOO","ROOM","MUD","HUM","HID","KIWI"]`
  saved = `{"by_target":{"HI MOM":{"words":["HIM"],"best_words":`
    + kiwi
    + `},"THE END":`
    + `{"words":[],"best_words":["AND","BAND","BEND","ENGINE","ENJOY","EYE","THEM","THEN"]}}}`
  tab = open_tab("/")
  tab.store(:local, "progress", saved)
  tab.visit("/?say=hi+mom")
  expect lesson_shown(tab) == "HIM" and text_of(tab, ".harvest") == "3 of 27"
  tab.click("Restore my best")
  expect fraction_shown(tab) == "3/4,000"
  expect tab.stored(:local, "progress") == saved.replace(`["HIM"]`, kiwi)
}

test "a short lesson isn't kept as the best, however good its odds are" {
  tab = open_tab("/")
  teach(tab, "THAT THEM CAKE SAME")
  tab.click("Clear")
  expect not tab.is_visible("Restore my best")
}

test "a tab that slept through another's changes doesn't wipe them out" {
  tab = open_tab("/")
  teach(tab, "BAT")
  tab.hide()
  another_tab_saves(tab, saved_with(tab, "THE CAT SAT", "BAT CAKE SAME"), is_heard: false)
  tab.show()
  tab.click("Add THAT")
  expect lesson_shown(tab) == "BAT CAKE SAME"
  expect was_refused(tab)
  tab.click("Add THAT")
  expect lesson_shown(tab) == "BAT CAKE SAME THAT"
}

pub type Move =
  | write_sentence
  | add_word
  | remove_word
  | take_hint
  | restore
  | clear
  | undo
  | redo
  | reload

// Before a move, the tab may sleep through a change that another makes to its lesson.
data Turn { oversleeps: Bool, move: Move }

const sentences: List<Text> = ["HI MOM", "GO ON"]

pub fn make_move(tab: BrowserTab, move: Move, sentence: Str) {
  match move {
    :write_sentence => write(tab, sentence)
    :add_word => {
      tab.click(css("#offer-{tab.texts(css(".bank .word-card:not(.chosen, .held) .letters"))[0]}"))
      if tab.is_visible("Cancel") { tab.click(css(".tray li:first-child button")) }
    }
    :remove_word if lesson_shown(tab) != "" => tab.click(css(".tray li:first-child button"))
    :take_hint => for _ in 0..2 {
      if tab.count(css(".hint")) > 0 { tab.click(css(".hint")) }
    }
    :restore if tab.is_visible("Restore my best") => tab.click("Restore my best")
    :clear if tab.is_enabled("Clear") => tab.click("Clear")
    :undo if tab.is_enabled("Undo") => tab.click("Undo")
    :redo if tab.is_enabled("Redo") => tab.click("Redo")
    :reload => tab.reload()
    else => {}
  }
}

test "every sentence that's written is kept, and no word goes without having been seen" {
  set_time_limit(120s)
  var turns = List<Turn>(), rng = random.new(each(0..6))
  for move in Move.all {
    for oversleeps in [false, true] { turns.push(Turn { oversleeps, move }) }
  }

  rng.shuffle(edit turns)

  var save = Progress {}, playing = "THE CAT SAT", written = List<Text>()
  save.record(built_in()[0].coach)
  save.record(Lesson(playing, words_of("BAT DO")))
  tab = open_tab("/")
  another_tab_saves(tab, save)

  for at, turn in turns {
    if turn.oversleeps {
      save = saved_in(tab)
      save.record(Lesson(playing, [all_words[at]] + save.lesson(playing).words))
      another_tab_saves(tab, save, is_heard: false)
    }

    seen = words_of(lesson_shown(tab))
    unseen = saved_in(tab).lesson(playing).words.filter(word => not seen.has(word))
    sentence = sentences[written.size % sentences.size]
    make_move(tab, turn.move, sentence)
    kept = saved_in(tab).lesson(playing).words
    expect unseen.all(word => kept.has(word))

    if turn.move == :write_sentence {
      playing = sentence
      written.push(playing)
    }
  }

  tab.visit("/")
  tab.click("Targets")
  expect own_targets(tab) == written.join(" | ")
}
