import test_tabs { css, open_tab, role }
import ./helpers { another_tab_saves, lesson_shown, saved_with, teach, text_of, was_refused }

with test_tabs

test "the lesson is still there after a reload, and in a second tab" {
  tab = open_tab("/")
  teach(tab, "THAT CAP")
  tab.reload()
  expect lesson_shown(tab) == "THAT CAP"
  other = open_tab("/")
  teach(other, "SAME")
  teach(tab, "THEM")
  expect lesson_shown(tab) == "THAT CAP SAME THEM" and lesson_shown(other) == lesson_shown(tab)
}

test "the best full lesson can be brought back after a worse one" {
  tab = open_tab("/")
  teach(tab, "THAT THEM CAKE CAME SAFE SAME BAT HEAT")
  expect not tab.is_visible("Restore my best")
  tab.click("Remove HEAT")
  teach(tab, "DO")
  tab.click("Restore my best")
  expect lesson_shown(tab) == "THAT THEM CAKE CAME SAFE SAME BAT HEAT"
}

test "a short lesson isn't kept as the best, however good its odds are" {
  tab = open_tab("/")
  teach(tab, "THAT THEM CAKE SAME")
  tab.click("Clear")
  expect not tab.is_visible("Restore my best")
}

test "an edited save can't smuggle in the target's words, repeats or made-up words" {
  tab = open_tab("/")
  tab.store(
    :local,
    "progress",
    `{"by_target":{"THE CAT SAT":{"words":["THE","AT","AT","CATS","é"]}}}`,
  )
  tab.reload()
  expect lesson_shown(tab) == "AT"
}

test "the game can be played when nothing can be saved" {
  tab = open_tab("/")
  tab.set_storage_full(true)
  teach(tab, "THAT CAP")
  expect lesson_shown(tab) == "THAT CAP"
}

test "a tab that slept through another's changes doesn't wipe them out" {
  tab = open_tab("/")
  teach(tab, "BAT")
  tab.hide()
  another_tab_saves(tab, saved_with(tab, "THE CAT SAT", "BAT CAKE SAME"), is_heard: false)
  tab.show()
  tab.click("Add THAT")
  expect lesson_shown(tab) == "BAT CAKE SAME"
  expect was_refused(tab)
  tab.click("Add THAT")
  expect lesson_shown(tab) == "BAT CAKE SAME THAT"
}

test "a save that can't be read gets a notice, until new progress is saved" {
  notice = "Your saved lessons couldn't be read, so this is a fresh start."
  tab = open_tab("/")
  expect tab.count(role(:alert)) == 0
  tab.store(:local, "progress", "broken")
  for _ in 0..2 {
    tab.reload()
    expect tab.texts(role(:alert)) == [notice] and text_of(tab, ".harvest") == "0 of 27"
  }

  teach(tab, "BAT")
  expect tab.count(role(:alert)) == 0
  tab.reload()
  expect tab.count(role(:alert)) == 0 and lesson_shown(tab) == "BAT"
  expect tab.stored(:local, "progress.unread") == "broken"
}

test "forgetting a sentence leaves the rest in their order" {
  var progress = Progress {}
  for sentence in ["HI MON", "HI MOM", "GO ON", "SO BE IT"] { progress.keep_target(sentence) }
  progress.forget("HI MON")
  expect progress.by_target.keys() == ["HI MOM", "GO ON", "SO BE IT"]
}

test "a sentence isn't untaught while either of its lessons has a word" {
  notes = each(Notes { words: ["HIM"] }, Notes { best_words: ["HIM"] })
  var progress = Progress {}
  progress.by_target["HI MOM"] = notes
  progress.keep_target("HI MON")
  expect not progress.forget_if_untaught("HI MOM") and progress.forget_if_untaught("HI MON")
  expect progress.by_target.keys() == ["HI MOM"] and progress.by_target["HI MOM"] == notes
}
