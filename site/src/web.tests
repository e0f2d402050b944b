import test_tabs { BrowserTab, css, open_tab }
import ./helpers { teach, text_of, width_shown }
import ./point { Point }

with test_tabs

fn arrows_are(tab: BrowserTab, kind: Str, labels: Str) -> Bool {
  expected = labels.split_text(", ").list()
  tab.count(css(".arrow{kind}")) == expected.size
    and expected.all(label => tab.count(css(".arrow{kind}[aria-label='{label}']")) == 1)
}

test "the web has an arrow for each habit and each missing pair, by what it does" {
  tab = open_tab("/")
  expect tab.count(css(".arrow")) == 10 and tab.count(css(".arrow.missing")) == 10
  teach(tab, "THAT CAP SAME")
  expect arrows_are(tab, ".missing", "H→E: never practiced")
  expect arrows_are(tab, ".wrong_turn", "H→A: 1 in 1, A→P: 1 in 3, A→M: 1 in 3")
  expect arrows_are(tab, ".harmless", "P→end: 1 in 1, M→E: 1 in 1")
  expect tab.count(css(".arrow.wanted:not(.missing)")) == 9
}

test "a likelier step has a thicker arrow" {
  tab = open_tab("/")

  // The first arrow is the wrong turn A→D, whose chance falls from 1/1 to 1/2.
  first_shaft = css(".arrow:first-of-type .shaft")
  teach(tab, "SAD")
  expect tab.attribute(first_shaft, "stroke-width") == "5.5"
  teach(tab, "THAT")
  expect tab.attribute(first_shaft, "stroke-width") == "3.25"
}

test "a harmless step that's certain is thicker than an unlikely one, and a missing one is thinner" {
  tab = open_tab("/")
  teach(tab, "THAT BE DO GO IF ME NO UP")
  unlikely = width_shown(tab, "start→T: 1 in 8")
  expect width_shown(tab, "H→E: never practiced") < unlikely < width_shown(tab, "B→E: 1 in 1")
}

test "a key shows its chances, likeliest first, until it's chosen again" {
  tab = open_tab("/")
  teach(tab, "THAT CAP SAME BAT")
  tab.click("What follows A")
  expect text_of(tab, ".next") == "T 2/4 | M 1/4 | P 1/4"
  expect arrows_are(tab, ":not(.dimmed)", "A→P: 1 in 4, A→M: 1 in 4, A→T: 2 in 4")
  tab.press_in("What follows T", "enter")
  expect text_of(tab, ".next") == "end 2/3 | H 1/3"
  tab.click("What follows Z")
  expect tab.is_visible("nothing has been practiced yet.")
  tab.click("What follows Z")
  expect tab.count(css(".dimmed")) == 0
}

test "pointing at a word traces its pairs in the web" {
  tab = open_tab("/")
  tab.hover("Add CHAT")
  expect tab.count(css(".trace")) == 5
  tab.hover(css("h1"))
  expect tab.count(css(".trace")) == 0
}

// The first point in an attribute such as "M 1.5 -2 C …" or "translate(1.5 -2)".
fn first_point(tab: BrowserTab, selector: Str, attribute: Str) -> Point {
  text = tab.attribute(css(selector), attribute) else panic("{selector} has no {attribute}")
  numbers = text.replace("(", " ").replace(")", " ").words().list().filter_map(n => n.to_float())
  Point { x: numbers[0], y: numbers[1] }
}

test "an arrow starts at its first key, and its point is at its second" {
  tab = open_tab("/")
  teach(tab, "CAP")
  tail = first_point(tab, "[aria-label='A→P: 1 in 1'] .shaft", "d")
  point = first_point(tab, "[aria-label='A→P: 1 in 1'] .point", "d")
  expect tail.distance_to(first_point(tab, "[aria-label='What follows A']", "transform")) < 20.0
  expect point.distance_to(first_point(tab, "[aria-label='What follows P']", "transform")) < 20.0
}

test "the legend doesn't push a small phone's page sideways" {
  tab = open_tab("/")
  tab.resize(320, 640)
  expect not tab.overflows_horizontally(css("html"))
}
