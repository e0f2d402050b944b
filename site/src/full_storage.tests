// A change that the page shows is either saved, or the page says that it isn't.
import test_tabs { BrowserTab, css, open_tab }
import ./helpers { edit_to, lesson_shown, saved_in, teach, write }

with test_tabs

const notice = "Your changes couldn't be saved on this device."

fn says_unsaved(tab: BrowserTab) -> Bool { tab.screen().contains(notice) }

fn clashes_shown(tab: BrowserTab) -> Int {
  tab.count(css(".toast"), showing: "The lesson had been changed in another tab")
}

// HI MOM has HIM, which is saved, and SKI, which isn't. The storage is still full.
fn tab_with_ski_unsaved() -> BrowserTab {
  tab = open_tab("/")
  write(tab, "HI MOM")
  teach(tab, "HIM")
  tab.set_storage_full(true)
  teach(tab, "SKI")
  expect says_unsaved(tab)
  tab.click("Dismiss")
  expect not says_unsaved(tab)
  tab
}

test "once there's room, a tab saves its work beside another tab's" {
  tab = tab_with_ski_unsaved()
  tab.set_storage_full(false)
  teach(open_tab("/"), "BAT")
  teach(tab, "MOO ROOM MUD HUM HID KIWI")
  eight = "HIM SKI MOO ROOM MUD HUM HID KIWI"
  expect not says_unsaved(tab) and clashes_shown(tab) == 0 and lesson_shown(tab) == eight
  expect tab.texts(css(".fraction > span")) == ["3", "/", "4,000"]
  expect saved_in(tab).lesson("HI MOM").words.join(" ") == eight

  edit_to(tab, "HI MOM", "HI MUM")
  tab.reload()
  expect lesson_shown(tab) == eight and tab.texts(css(".fraction > span")) == ["3", "/", "2,000"]
  tab.visit("/")
  expect lesson_shown(tab) == "BAT"
}

test "the notice comes back after Dismiss, and a lesson that another tab saved wins" {
  tab = tab_with_ski_unsaved()
  teach(tab, "MOO")
  expect says_unsaved(tab)
  tab.set_storage_full(false)
  teach(open_tab("/?say=hi+mom"), "MUD")
  teach(tab, "HUM")
  expect clashes_shown(tab) == 1 and lesson_shown(tab) == "HIM MUD" and not says_unsaved(tab)
  teach(tab, "KIWI")
  tab.reload()
  expect lesson_shown(tab) == "HIM MUD KIWI"
}
