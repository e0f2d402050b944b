// While the storage is full, a change that the page shows is either saved, or the page says that it
// isn't.
import random
import test_tabs { BrowserTab, css, open_tab, wait }
import ./helpers {
  agree, another_tab_saves, edit_to, fraction_shown, has_no_history, lesson_shown, own_targets,
  saved_in, saved_with, tab_on_hi_mom, target_shown, teach, with_kiwi, write,
}
import ./progress { Progress }
import ./word_list { all_words }

with test_tabs

const notice = "Your changes couldn't be saved on this device."

fn says_unsaved(tab: BrowserTab) -> Bool { tab.screen().contains(notice) }

fn clashes_shown(tab: BrowserTab) -> Int {
  tab.count(css(".toast"), showing: "The lesson had been changed in another tab")
}

// HI MOM has HIM, which is saved, and SKI, which isn't. The storage is still full.
fn tab_with_ski_unsaved() -> BrowserTab {
  tab = tab_on_hi_mom("HIM")
  tab.set_storage_full(true)
  teach(tab, "SKI")
  expect says_unsaved(tab)
  tab.click("Dismiss")
  expect not says_unsaved(tab)
  tab
}

test "the game can be played when nothing can be saved" {
  tab = open_tab("/")
  tab.set_storage_full(true)
  teach(tab, "THAT CAP")
  expect lesson_shown(tab) == "THAT CAP"
}

test "once there's room, a tab saves its work beside another tab's" {
  tab = tab_with_ski_unsaved()
  tab.set_storage_full(false)
  teach(open_tab("/"), "BAT")
  teach(tab, "MOO ROOM MUD HUM HID KIWI")
  expect not says_unsaved(tab) and clashes_shown(tab) == 0 and lesson_shown(tab) == with_kiwi
  expect fraction_shown(tab) == "3/4,000"
  expect saved_in(tab).lesson("HI MOM").words.join(" ") == with_kiwi

  edit_to(tab, "HI MOM", "HI MUM")
  tab.reload()
  expect lesson_shown(tab) == with_kiwi and fraction_shown(tab) == "3/2,000"
  tab.visit("/")
  expect lesson_shown(tab) == "BAT"
}

test "the notice comes back after Dismiss, and a lesson that another tab saved wins" {
  tab = tab_with_ski_unsaved()
  teach(tab, "MOO")
  expect says_unsaved(tab)
  tab.set_storage_full(false)
  teach(open_tab("/?say=hi+mom"), "MUD")
  teach(tab, "HUM")
  expect clashes_shown(tab) == 1 and lesson_shown(tab) == "HIM MUD" and not says_unsaved(tab)
  teach(tab, "KIWI")
  tab.reload()
  expect lesson_shown(tab) == "HIM MUD KIWI"
}

test "there's one notice, which stays until the work is saved" {
  tab = tab_with_ski_unsaved()
  teach(tab, "MOO MUD")
  tab.set_storage_full(false)
  wait(1m)
  expect tab.count(css(".toast"), showing: notice) == 1
  tab.click("Undo")
  expect not says_unsaved(tab) and saved_in(tab).lesson("HI MOM").words == ["HIM", "SKI", "MOO"]
}

test "a target that isn't being played is named when its unsaved changes give way" {
  tab = tab_with_ski_unsaved()
  tab.back()
  tab.set_storage_full(false)
  teach(open_tab("/?say=hi+mom"), "MUD")
  teach(tab, "BAT")
  expect tab.has_text(css(".toast"), "so your unsaved changes to HI MOM are gone.")
  expect saved_in(tab).lesson("THE CAT SAT").words == ["BAT"]
  tab.forward()
  expect lesson_shown(tab) == "HIM MUD" and has_no_history(tab)
}

test "one notice names every target that gives way, and stands for the refused Undo too" {
  tab = tab_on_hi_mom("HIM")
  write(tab, "GO ON")
  teach(tab, "GOT")
  tab.set_storage_full(true)
  teach(tab, "GOLD")
  tab.back()
  teach(tab, "SKI")
  tab.set_storage_full(false)
  other = open_tab("/?say=hi+mom")
  teach(other, "MUD")
  other.visit("/?say=go+on")
  teach(other, "NO")

  tab.click("Undo")
  expect tab.count(css(".toast")) == 1
    and tab.is_visible(
      "The lesson had been changed in another tab, so your unsaved changes to HI MOM and GO ON are gone."
    )
  expect lesson_shown(tab) == "HIM MUD" and has_no_history(tab)
  expect saved_in(tab).lesson("GO ON").words == ["GOT", "NO"]
}

test "a sentence that another tab removed has no history when a tab with unsaved work rewrites it" {
  tab = tab_on_hi_mom("HIM")
  tab.click("Undo")
  tab.back()
  tab.set_storage_full(true)
  teach(tab, "BAT")
  tab.set_storage_full(false)
  another_tab_saves(tab, Progress {})

  // Its lesson is empty again, just as its history left it.
  write(tab, "HI MOM")
  expect target_shown(tab) == "HIMOM" and has_no_history(tab)
}

test "a refused edit with nothing else unsaved leaves no notice" {
  tab = open_tab("/")
  write(tab, "HI MOM")
  tab.set_storage_full(true)
  edit_to(tab, "HI MOM", "HI MUM")
  expect not says_unsaved(tab) and tab.count(css(".editor [role=alert]")) == 1
}

test "an edit takes unsaved words along, and one that's refused leaves them to be saved" {
  tab = tab_with_ski_unsaved()
  edit_to(tab, "HI MOM", "HI MUM")
  expect says_unsaved(tab) and tab.count(css(".editor [role=alert]")) == 1
  tab.set_storage_full(false)
  teach(open_tab("/"), "BAT")
  tab.click("Save")
  expect not says_unsaved(tab) and saved_in(tab).by_target.keys() == ["HI MUM", "THE CAT SAT"]
  expect saved_in(tab).lesson("HI MUM").words == ["HIM", "SKI"]
}

test "unsaved work outlasts a save that has been cleared or damaged" {
  text = each(none, some("broken"))
  tab = tab_with_ski_unsaved()
  tab.set_storage_full(false)
  tab.store(:local, "progress", text)
  teach(tab, "MOO")
  expect saved_in(tab).lesson("HI MOM").words == ["HIM", "SKI", "MOO"] and clashes_shown(tab) == 0
  expect tab.stored(:local, "progress.unread") == text
}

test "two tabs that both have unsaved work both save it" {
  (tab, other) = (tab_with_ski_unsaved(), open_tab("/"))
  other.set_storage_full(true)
  teach(other, "BAT")
  expect says_unsaved(other)
  for each_tab in [tab, other] { each_tab.set_storage_full(false) }
  teach(tab, "MOO")
  teach(other, "CAKE")
  expect saved_in(tab).lesson("HI MOM").words == ["HIM", "SKI", "MOO"]
  expect saved_in(tab).lesson("THE CAT SAT").words == ["BAT", "CAKE"]
}

test "an unsaved sentence goes last, and one that another tab has edited keeps its place" {
  tab = open_tab("/")
  for sentence in ["HI MOM", "GO ON"] { write(tab, sentence) }
  tab.set_storage_full(true)
  write(tab, "HI TOM")
  tab.set_storage_full(false)
  edit_to(open_tab("/"), "HI MOM", "HI MUM")
  teach(tab, "HIM")
  tab.reload()
  tab.click("Targets")
  expect own_targets(tab) == "HI MUM | GO ON | HI TOM"
}

type Move = add_word | write_sentence | remove_sentence

// Before a move, the storage fills or empties, and another tab may give a target a new lesson.
data Turn { is_full: Bool, is_raced: Bool, move: Move }

const targets: List<Text> = ["THE CAT SAT", "HI MOM", "GO ON"]

fn words_saved(tab: BrowserTab) -> Map<Text, List<Text>> {
  progress = saved_in(tab)
  Map.of(progress.by_target.keys(), target => (copy target, progress.lesson(target).words))
}

test "each change is saved or said not to be, and only gives way, with a word, to another tab's" {
  set_time_limit(120s)
  var turns = List<Turn>(), rng = random.new(each(0..6))
  for move in [Move.add_word, :add_word, :write_sentence, :remove_sentence] {
    for is_full in [false, true, true] {
      for is_raced in [false, true] { turns.push(Turn { is_full, is_raced, move }) }
    }
  }

  rng.shuffle(edit turns)
  tab = open_tab("/")
  teach(tab, "BAT")

  // `due` is what the save would hold if there had always been room.
  var due = words_saved(tab), playing = targets[0]
  for at, turn in turns {
    tab.set_storage_full(turn.is_full)
    var is_overruled = false
    if turn.is_raced {
      target = targets[rng.below(targets.size)]
      is_overruled = due.get(target) != words_saved(tab).get(target)
      due[target] = [all_words[100 + at]]
      another_tab_saves(tab, saved_with(tab, target, due[target][0]), is_heard: rng.below(2) == 0)
    }

    before = words_saved(tab)
    sentence = targets[1 + rng.below(2)]
    tab.click("Targets")
    can_remove = tab.is_visible("Remove {sentence}")
    if turn.move != :remove_sentence or not can_remove { tab.click("Close") }

    var is_refused = false
    match turn.move {
      :add_word => {
        is_refused = lesson_shown(tab) != (due.get(playing) else []).join(" ")
        word = all_words[200 + at]
        teach(tab, word)
        if not is_refused { due.get_or_insert(playing, []).push(word) }
      }
      :remove_sentence if can_remove => {
        tab.click("Remove {sentence}")
        if tab.count(css(".confirm")) > 0 { agree(tab) }
        tab.click("Close")
        due.retain((target, _) => target != sentence)
        if playing == sentence { playing = targets[0] }
      }
      else => {
        write(tab, sentence)
        _ = due.get_or_insert(sentence, [])
        playing = sentence
      }
    }

    is_saved = words_saved(tab) == due
    expect is_saved or (turn.is_full and words_saved(tab) == before)
    expect says_unsaved(tab) == not is_saved
    expect lesson_shown(tab) == (due.get(playing) else []).join(" ")
    expect (clashes_shown(tab) > 0) == (is_overruled or is_refused)

    wait(20s)
    if not is_saved { tab.click("Dismiss") }
  }
}
