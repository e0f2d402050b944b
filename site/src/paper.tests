// What's shown of the monkey's typing.
import test_tabs { BrowserTab, css, open_tab, wait }
import ./helpers { another_tab_saves, teach, text_of, type_page, write }
import ./lesson { Lesson }
import ./masking { masked_words }
import ./progress { Progress }
import ./search { propose_words }

with test_tabs

// The words of the page's text and of its labels.
fn words_shown(tab: BrowserTab) -> Set<Text> {
  var letters = ""
  for byte in tab.screen().bytes {
    letters.push(if byte is 'A'..='Z' | '*' { byte } else { ' ' })
  }

  Set.of(letters.words().list().map(word => copy word))
}

test "a masked try is counted and highlighted by its real letters" {
  tab = open_tab("/")
  write(tab, "WHAT")
  teach(tab, "SHAKE BAT")
  typed = type_page(tab)
  expect typed.size == 80 and Set.of(typed) == Set.of(["SHAKE", "BAKE", "BAT", "****"])
  masked = typed.filter(text => text == "****")
  expect tab.texts(css(".paper .near-miss")) == masked
  expect text_of(tab, ".tally dd") == "80 | {masked.size} | 0 | 0.00"
  expect text_of(tab, ".closest .attempt") == "****" and text_of(tab, ".closest .slip") == "*"
  expect not tab.screen().contains("SHAT")
}

test "a word of the target is never masked" {
  tab = open_tab("/")
  write(tab, "SHAT")
  teach(tab, "SHAKE BAT")
  expect text_of(tab, ".headline") == "1 in 4"
  expect not type_page(tab).has("****") and tab.texts(css(".hit")).has("SHAT")
}

test "the coach's lesson for I THINK THEREFORE I AM shows no slur, and hides no other word" {
  set_time_limit(120s)
  tab = open_tab("/?say=I+think+therefore+I+am")
  teach(tab, "INFORM ARE THIN CHEFS INK JAM TAXI WERE")
  expect text_of(tab, ".headline") == "about 1 in 906 million"
  var seen = Set<Text>()
  for _ in 0..10 {
    _ = type_page(tab)
    expect not words_shown(tab).has("THINK".replace("T", "C"))
    for word in tab.texts(css(".paper .attempt")).join(" ").words() { seen.add(word) }
  }

  for word in ["*****", "THIN", "INK", "THINK", "CHIN"] { expect seen.has(word) }
}

test "a listed word is all stars, in a near miss or any other try, unless it's the target's" {
  set_time_limit(120s)
  word = masked_words[9 * each(0..masked_words.size / 9)]
  lesson = propose_words(word, 20)
  for target in [word, word[..word.size - 1], "THE {word}", "MY MY MY"] {
    tab = open_tab("/?say={target}", browser: target)
    var progress = Progress {}
    progress.record(Lesson(target, lesson))
    another_tab_saves(tab, progress)
    is_own = target.words().list().has(word)
    due: Text = if is_own { word } else { "*".repeat(word.size) }
    var has_appeared = false
    for _ in 0..20 {
      typed = type_page(tab).join(" ").words().list().map(shown => copy shown)
      seen = words_shown(tab)
      expect masked_words.all(listed => not seen.has(listed) or target.words().list().has(listed))
      has_appeared = typed.has(due)
      if has_appeared { break }
    }

    expect has_appeared
    tab.close()
  }
}
