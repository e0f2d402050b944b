// A damaged save never breaks a rule of the game, and one that can't be read gets a notice.
import json
import test_tabs { BrowserTab, open_tab, role }
import ./helpers { lesson_shown, saved_in, teach, text_of }
import ./progress { Progress }
import ./puzzle { built_in }
import ./saving { Move, make_move }

with test_tabs

const notice = "Your saved lessons couldn't be read, so this is a fresh start."

fn says_save_is_unreadable(tab: BrowserTab) -> Bool { tab.texts(role(:alert)).has(notice) }

test "an edited save can't smuggle in the target's words, repeats or made-up words" {
  tab = open_tab("/")
  tab.store(
    :local,
    "progress",
    `{"by_target":{"THE CAT SAT":{"words":["THE","AT","AT","CATS","é"]}}}`,
  )
  tab.reload()
  expect lesson_shown(tab) == "AT"
}

test "a save that can't be read gets a notice, until new progress is saved" {
  tab = open_tab("/")
  expect tab.count(role(:alert)) == 0
  tab.store(:local, "progress", "broken")
  for _ in 0..2 {
    tab.reload()
    expect tab.texts(role(:alert)) == [notice] and text_of(tab, ".harvest") == "0 of 27"
  }

  teach(tab, "BAT")
  expect tab.count(role(:alert)) == 0
  tab.reload()
  expect tab.count(role(:alert)) == 0 and lesson_shown(tab) == "BAT"
  expect tab.stored(:local, "progress.unread") == "broken"
}

test "wherever a save is cut short, the page either has its bananas or says that it's lost" {
  set_time_limit(120s)
  var progress = Progress {}
  progress.record(built_in()[0].coach)
  whole = json.encode(progress)
  tab = open_tab("/")
  for lost in 0..=whole.size by 7 {
    tab.store(:local, "progress", whole[..whole.size - lost])
    tab.reload()
    expect text_of(tab, ".harvest") == if lost == 0 { "3 of 27" } else { "0 of 27" }
    expect says_save_is_unreadable(tab) == (lost > 0)
  }
}

test "whatever the player does, the notice stays just as long as the unreadable text does" {
  set_time_limit(120s)
  damaged = each("", "null", `{"by_target":{"THE CAT SAT":{"words":[1]}}}`)
  for move in Move.all {
    for is_full in [false, true] {
      tab = open_tab("/", browser: "{move.name} {is_full}")
      tab.store(:local, "progress", damaged)
      tab.reload()
      tab.set_storage_full(is_full)
      make_move(tab, move, "GO ON")
      is_replaced = not is_full and move is :write_sentence | :add_word | :take_hint
      expect says_save_is_unreadable(tab) == not is_replaced
      expect tab.stored(:local, if is_replaced { "progress.unread" } else { "progress" }) == damaged
      tab.close()
    }
  }
}

test "a tab that's open when the save is damaged says so, and saves what it still has" {
  tab = open_tab("/")
  tab.click("Add THAT")
  tab.store(:local, "progress", "broken")
  expect says_save_is_unreadable(tab) and lesson_shown(tab) == "THAT"
  tab.click("Add CAKE")
  expect not says_save_is_unreadable(tab)
  expect saved_in(tab).lesson("THE CAT SAT").words == ["THAT", "CAKE"]
}
