import test_tabs { css, open_tab, role, wait }
import ./helpers {
  another_tab_saves, lesson_shown, own_targets, target_shown, teach, text_of, write,
}
import ./progress { Progress }
import ./puzzle { built_in }

with test_tabs

test "each target keeps its own lesson, and Back returns to the last one" {
  tab = open_tab("/")
  teach(tab, "THAT")
  tab.click("Targets")
  tab.click(css(".targets strong", text: "THE END"))
  expect target_shown(tab) == "THEEND" and lesson_shown(tab) == "" and tab.count(css("dialog")) == 0
  teach(tab, "CAT")
  tab.back()
  expect target_shown(tab) == "THECATSAT" and lesson_shown(tab) == "THAT"
}

test "Next target goes through the list, and the last has none" {
  tab = open_tab("/?say=monkey+see+monkey+do")
  tab.click("Next target")
  expect target_shown(tab) == "TOBEORNOTTOBE" and not tab.is_visible("Next target")
}

test "a new target drops the old one's filter and stops its typing" {
  tab = open_tab("/")
  teach(tab, "SAD")
  tab.click("start→C: never practiced")
  tab.click("Type one page")
  tab.click("Next target")
  wait(200ms)
  expect not tab.is_visible("Words with start→C") and tab.is_visible("Add THEN")
  expect not tab.is_visible("Stop") and tab.count(css(".attempt")) == 0
}

test "bananas are kept for the best lesson, and added up over the targets" {
  tab = open_tab("/")
  teach(tab, "THAT THEM CAKE CAME SAFE SAME BAT DO")
  tab.click("Clear")
  tab.click("Next target")
  teach(tab, "AND BAND BEND ENJOY EYE HE THEM THEN")
  expect text_of(tab, ".harvest") == "5 of 27"
  tab.click("Targets")
  expect tab.count(css(".targets > :nth-child(1) .earned")) == 2
  expect tab.count(css(".targets > :nth-child(2) .earned")) == 3
  expect tab.texts(css(".targets small"))[0] == "Coach: about 1 in 5,444"
}

test "a sentence of one's own is refused with a reason, or played and then listed" {
  tab = open_tab("/")
  write(tab, "")
  expect tab.texts(role(:alert)) == ["Write a few words first."]
  tab.type("Or write your own", "Iraq")
  expect tab.count(css(".problem")) == 0
  tab.click("Coach it")
  expect tab.texts(role(:alert)) == ["No practice word that's allowed can teach A→Q."]

  tab.type("Or write your own", "Hi, Mom!")
  tab.click("Coach it")
  expect target_shown(tab) == "HIMOM" and tab.count(css("dialog")) == 0
  teach(tab, "HID")
  tab.reload()
  expect target_shown(tab) == "HIMOM" and lesson_shown(tab) == "HID"
  tab.click("Targets")
  expect text_of(tab, ".targets [aria-current] strong") == "HI MOM"
}

test "a sentence of one's own is kept even before it has a practice word" {
  tab = open_tab("/")
  write(tab, "Hi, Mom!")
  tab.visit("/")
  tab.click("Targets")
  expect own_targets(tab) == "HI MOM"
}

test "writing a built-in target plays it, and doesn't make it one's own" {
  tab = open_tab("/?say=the+end")
  teach(tab, "THEM")
  write(tab, "HI MOM")
  expect target_shown(tab) == "HIMOM" and not tab.is_visible("Next target")
  write(tab, "The end!")
  expect target_shown(tab) == "THEEND" and lesson_shown(tab) == "THEM" and tab.is_enabled("Undo")
  tab.click("Targets")
  expect own_targets(tab) == "HI MOM"
  tab.click("Close")
  tab.click("Next target")
  expect target_shown(tab) == "GOBANANAS"
}

test "a link's sentence becomes one's own at its first word, and stays so after Undo" {
  tab = open_tab("/?say=hi+mom")
  tab.click("Targets")
  expect own_targets(tab) == "" and tab.stored(:local, "progress") is none
  for (button, words) in [("Add HIM", "HIM"), ("Undo", "")] {
    tab.click("Close")
    tab.click(button)
    tab.click("Targets")
    expect lesson_shown(tab) == words and own_targets(tab) == "HI MOM"
  }
}

test "a link to a sentence that can't be a target says so, and offers the first" {
  tab = open_tab("/?say=route+66")
  expect target_shown(tab) == "THECATSAT"
  expect tab.has_text(css(".alert"), "The typewriter has only the letters A to Z and a space bar.")
}

test "a sign that stands for a word is refused in a new sentence, an edit or a link" {
  set_time_limit(120s)
  reason = "The typewriter has only the letters A to Z and a space bar."
  tab = open_tab("/")
  write(tab, "hi，mom！")
  expect target_shown(tab) == "HIMOM"
  tab.click("Targets")
  tab.click("Edit HI MOM")
  for sign in "＆＠＃％﹠﹫﹟﹪§¶‰".chars {
    for (field, button) in [("Or write your own", "Coach it"), ("New wording for HI MOM", "Save")] {
      tab.type(field, "hi mom {sign} dad")
      tab.click(button)
    }

    expect tab.texts(role(:alert)) == [reason, reason]
  }

  tab.visit("/?say=hi+%EF%BC%A0+mom")
  expect tab.texts(role(:alert)) == ["This link's sentence can't be played. {reason}"]
}

test "every built-in target's bananas count toward the harvest" {
  tab = open_tab("/")
  var progress = Progress {}
  for puzzle in built_in() { progress.record(puzzle.coach) }
  another_tab_saves(tab, progress)
  expect text_of(tab, ".harvest") == "27 of 27"
  tab.click("Targets")
  expect tab.count(css(".targets .earned")) == 27
}
