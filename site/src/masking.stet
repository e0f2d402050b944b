// Hides the slurs and obscenities that the monkey may type. Only what's shown is masked.
import ./lesson { words_of }
import ./proofreading { Mark, proofread }

const source: Str = embed "masked_words.txt"

pub const masked_words: List<Text> = source.words().list().map(word => copy word)

const has_no_stars: Bool = masked_words.all(word => word.size > 0 and word[0] != '*')

// The words of a try as they're shown.
pub fn shown_words(typed: Str, target: Str) -> List<Text> {
  spec real = words_of(typed)
  claim result.size == real.size
  claim every at in 0..real.size {
    if masked_words.has(real[at]) and not words_of(target).has(real[at]) {
      result[at].size == real[at].size and every key in result[at].bytes { key == '*' }
    } else {
      result[at] == real[at]
    }
  }

  // Nobody is shown a listed word that they didn't ask for.
  claim every word in result { not masked_words.has(word) or words_of(target).has(word) }

  wanted = words_of(target)
  words_of(typed).map(word => {
    if masked_words.has(word) and not wanted.has(word) { stars(word.size) } else { copy word }
  })
}

fn stars(count: Size) -> Text {
  claim result.size == count and every key in result.bytes { key == '*' }
  claim not masked_words.has(result)

  prove has_no_stars
  "*".repeat(count)
}

// Marks a try by its real keys, and then puts the ones that are shown in their places.
pub fn shown_marks(typed: Str, target: Str) -> List<Mark> {
  shown = shown_words(typed, target).join(" ")
  var marks = proofread(typed, target), at = 0
  for edit mark in marks {
    match mark {
      :right(_) => mark = :right(shown[at])
      :wrong(_) => mark = :wrong(shown[at])
      :left_out => continue
    }

    at += 1
  }

  marks
}
