// Swapping a word into a full lesson.
import test_tabs { BrowserTab, css, open_tab }
import ./helpers { card, first_try, lesson_shown, pick_up, teach, text_of, word_in_hand }

with test_tabs

fn cards_shown(tab: BrowserTab) -> List<Text> {
  tab.texts(css(".tray .letters")).map(word => {
    parts = tab.texts(css("[aria-label^='Swap {word} for '] :is(.figure, .verdict, .rosette)"))
    "{word}: {parts.join(", ")}"
  })
}

test "with a full lesson, pointing at a word or focusing it forecasts its best swap" {
  tab = open_tab("/")
  teach(tab, first_try)
  expect text_of(tab, ".forecast") == "Now: about 1 in 100,663"
  tab.hover("Pick up SAME")
  expect text_of(tab, ".forecast") == "SAME in place of CATCH: 1 in 24,192"
  tab.focus("Pick up THAN")
  expect text_of(tab, ".forecast").starts_with("THAN in place of ")
  tab.hover("Put back HEAT")
  expect text_of(tab, ".forecast") == "Without HEAT: 1 pair missing"
}

test "each card shows what swapping it would give, and a screen reader hears the same" {
  tab = open_tab("/")
  teach(tab, first_try)
  tab.click("Pick up SAME")
  expect cards_shown(tab) == [
    "THAT: 2 pairs missing, worse", "CAKE: 1 in 49,152, better", "SAFE: about 1 in 100,663, same",
    "HEAT: 1 pair missing, worse", "CAME: 1 in 49,152, better", "CARE: 1 in 49,152, better",
    "CASE: 1 in 32,768, better", "CATCH: 1 in 24,192, better, best",
  ]
  expect tab.name_of(card("THAT")) == "Swap THAT for SAME: 2 pairs missing, worse"
  expect tab.name_of(card("CATCH")) == "Swap CATCH for SAME: 1 in 24,192, better, the best swap"
}

test "clicking a card swaps it, and the new word takes its place" {
  tab = open_tab("/")
  teach(tab, first_try)
  expect text_of(tab, ".harvest") == "1 of 27"
  tab.click("Pick up SAME")
  tab.click(card("CATCH"))
  expect text_of(tab, ".fraction > span") == "1 | / | 24,192"
  expect text_of(tab, ".harvest") == "2 of 27" and word_in_hand(tab) == ""
  tab.click("Pick up THEM")
  tab.click(card("CASE"))
  expect text_of(tab, ".fraction > span") == "5 | / | 43,904"
  expect text_of(tab, ".harvest") == "3 of 27"
  tab.reload()
  expect lesson_shown(tab) == "THAT CAKE SAFE HEAT CAME CARE THEM SAME"
  tab.hover("Pick up BAT")
  expect text_of(tab, ".forecast") == "BAT in place of CAKE: about 1 in 5,444"
}

test "an impossible lesson's swaps go by missing pairs, and a worse one can be made" {
  tab = open_tab("/?say=the+end")
  teach(tab, "BAT CAKE DO GO THEM AND BOX QUIZ")
  pick_up(tab, "ENJOY")
  expect cards_shown(tab) == [
    "BAT: 1 in 2,304, better, best", "CAKE: 1 pair missing, better", "DO: 1 in 2,304, better",
    "GO: 1 in 4,608, better", "THEM: 3 pairs missing, worse", "AND: 2 pairs missing, same",
    "BOX: 1 in 4,608, better", "QUIZ: 1 in 4,608, better",
  ]
  tab.click(card("THEM"))
  expect lesson_shown(tab) == "BAT CAKE DO GO ENJOY AND BOX QUIZ"
  expect tab.count(css(".missing-pairs button")) == 3
}

test "a swap is judged by its exact odds, and not by its rounded figure" {
  tab = open_tab("/?say=monkey+see+monkey+do")
  teach(tab, "BEE DONKEY KEY TAKE MONK MOUSE SEA SO")
  expect text_of(tab, ".fraction > span") == "9 | / | 39,337,984"
  expect text_of(tab, ".headline") == "about 1 in 4.4 million"
  pick_up(tab, "DOG")
  expect cards_shown(tab)[3] == "TAKE: about 1 in 4.4 million, worse, best"
  tab.click(card("TAKE"))
  expect text_of(tab, ".fraction > span") == "1 | / | 4,374,000"
}
