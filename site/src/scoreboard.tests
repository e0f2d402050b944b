import test_tabs { BrowserTab, css, open_tab }
import ./helpers { another_tab_saves, fraction_shown, is_in_window, lesson_shown, teach, text_of }
import ./progress { Progress }
import ./puzzle { built_in }

with test_tabs

// The percentage in a style such as "width: 18%".
fn percent(tab: BrowserTab, selector: Str) -> Text {
  style = tab.attribute(css(selector), "style") else panic("{selector} has no style")
  (before, _) = style.cut('%')
  before.cut(':').1?.trim() else panic("{style} has no value")
}

test "the meter's marks and its filling are on one scale" {
  tab = open_tab("/")

  // A tenfold takes 35% of the meter, so a half takes 10.5%.
  expect [1, 2, 3].map(n => percent(tab, ".mark:nth-of-type({n})")) == ["30", "65", "89.5"]
  expect percent(tab, ".fill") == "0"

  // 1 in 11,520 is 2.116 times as long as the coach's odds, which is 0.3255 of a tenfold.
  teach(tab, "THAT THEM CAKE CAME SAFE SAME BAT DO")
  expect percent(tab, ".fill") == "88.6"
}

test "the monkey cheers up as the lesson improves, and three bananas leave the coach to catch" {
  tab = open_tab("/?say=the+end")
  expect tab.count(css("figure .puzzled")) == 1
  teach(tab, "AND BAND BEND ENJOY EYE HE THEM")
  expect tab.count(css("figure .hopeful")) == 1
  teach(tab, "THEN")
  expect tab.count(css("figure .delighted")) == 1
  expect text_of(tab, ".headline") == "about 1 in 218"
  expect text_of(tab, ".goal") == "All three! The old coach's best is about 1 in 199."
}

test "every missing pair is named, however many there are" {
  tab = open_tab("/?say=the+quick+brown+fox")
  expect text_of(tab, ".reason p") == "Exactly 0, for want of 20 pairs:"
  expect tab.texts(css(".missing-pairs button")) == [
    "start→T", "T→H", "H→E", "E→end", "start→Q", "Q→U", "U→I", "I→C", "C→K", "K→end",
    "start→B", "B→R", "R→O", "O→W", "W→N", "N→end", "start→F", "F→O", "O→X", "X→end",
  ]
}

test "a denominator too long for a machine integer is shown in full" {
  tab = open_tab("/?say={"o".repeat(24)}")
  teach(tab, "OX ZOO ON OF OR OLD OWL OAK")

  // ␣O is 7/8, and the 23 OOs and O␣ are each 1/9.
  expect fraction_shown(tab) == "7/638,131,544,614,980,078,906,888"
  expect text_of(tab, ".headline") == "about 1 in 91.2 sextillion"
  expect text_of(tab, ".outlook")
    == "On average, it takes 91.2 sextillion tries. "
      + "That's 28.9 billion years at 100,000 tries a second."
}

test "a numerator too long for a machine integer is shown in full" {
  tab = open_tab("/?say={"o".repeat(24)}")
  teach(tab, "OX ZOO MOO TOO BOOK COOK FOOD GOOD")

  // ␣O is 1/8, each of the 23 OOs is 7/15, and O␣ is 3/15.
  expect fraction_shown(tab) == "27,368,747,340,080,916,343/44,890,965,856,075,286,865,234,375,000"

  // 27 to the 25th power is 6.083 × 10^35.
  expect text_of(tab, ".untrained") == "Hitting keys blindly, it's about 1 in 608 decillion."
}

test "on a laptop, the monkey can be set typing without scrolling, for each built-in target" {
  set_time_limit(120s)
  tab = open_tab("/")
  tab.resize(1366, 768)
  var progress = Progress {}
  for puzzle in built_in() {
    tab.visit("/?say={puzzle.target().replace(" ", "+")}")
    expect lesson_shown(tab) == "" and is_in_window(tab, "Set the monkey typing", 1366.0, 768.0)
    progress.record(puzzle.coach)
    another_tab_saves(tab, progress)
    expect lesson_shown(tab) == puzzle.coach.words.join(" ")
    expect is_in_window(tab, "Set the monkey typing", 1366.0, 768.0)
  }
}
