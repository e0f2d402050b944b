// Swapping a word into a full lesson.
import test_tabs { open_tab }
import ./helpers { first_try, teach, text_of }

with test_tabs

test "with a full lesson, pointing at a word or focusing it forecasts its best swap" {
  tab = open_tab("/")
  teach(tab, first_try)
  expect text_of(tab, ".forecast") == "Now: about 1 in 100,663"
  tab.hover("Add SAME")
  expect text_of(tab, ".forecast") == "SAME in place of CATCH: 1 in 24,192"
  tab.focus("Add THEM")
  expect text_of(tab, ".forecast").starts_with("THEM in place of ")
  tab.hover("Put back HEAT")
  expect text_of(tab, ".forecast") == "Without HEAT: 1 pair missing"
}
