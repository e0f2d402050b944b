import ./helpers { with_kiwi }
import ./targets { puzzle_for }

const with_gum = "HIM SKI MOO ROOM MUD HUM HID GUM"

fn notes_of(words: Str, best_words: Str) -> Notes {
  Notes {
    words: words.words().list().map(word => copy word),
    best_words: best_words.words().list().map(word => copy word),
  }
}

// HI MOM is between two other sentences.
fn progress_with(notes: Notes) -> Progress {
  var progress = Progress {}
  progress.by_target["GO ON"] = notes_of("GOT", "GONE")
  progress.by_target["HI MOM"] = notes
  progress.keep_target("SO BE IT")
  progress
}

fn reworded(notes: Notes, wording: Str) -> Notes {
  var progress = progress_with(notes)
  reword(edit progress, "HI MOM", puzzle_for(wording))
  expect progress.by_target.keys() == ["GO ON", wording, "SO BE IT"]
  expect progress.by_target["GO ON"] == notes_of("GOT", "GONE")
  progress.by_target[wording]
}

test "both lessons come along, even to a wording that they can't teach" {
  (words, wording) = (each("", "SKI HIM", with_kiwi), each("HI MUM", "HI TOM"))
  expect reworded(notes_of(words, with_kiwi), wording) == notes_of(words, with_kiwi)
}

test "the lesson becomes the best only if it beats it under the new wording" {
  expect reworded(notes_of(with_gum, with_kiwi), "HI MUM") == notes_of(with_gum, with_gum)
  expect reworded(notes_of(with_kiwi, with_gum), "HI MUM") == notes_of(with_kiwi, with_gum)
  tied = words_of(with_gum).reversed().join(" ")
  expect reworded(notes_of(tied, with_gum), "HI MUM") == notes_of(tied, with_gum)
}

test "a word of the new wording leaves both lessons" {
  rest = "HIM SKI MOO ROOM HUM HID KIWI"
  expect reworded(notes_of("MUD HIM", with_kiwi), "HI MUD") == notes_of("HIM", rest)
}

test "the note names the words that each lesson loses" {
  before = progress_with(notes_of("GUM HIM", with_kiwi))
  for (wording, losses) in [
    ("HI GUM", "Your lesson has lost GUM."),
    ("KIWI MUD", "Your best lesson has lost MUD and KIWI."),
    ("HI HIM", "Your lesson has lost HIM. Your best lesson has lost HIM."),
  ] {
    expect note_of_lost_words(before, "HI MOM", wording)
      == "A target's own words are forbidden. {losses}"
  }

  expect note_of_lost_words(before, "HI MOM", "HI GUMS") is none
}

test "a best lesson that has lost a word gives way to a full one" {
  full = "HIM SKI MOO ROOM LOUD HUM HID MUG"
  expect reworded(notes_of(full, with_kiwi), "HI MUD") == notes_of(full, full)
}

test "words that a damaged save had hidden stay out" {
  var progress = Progress {}
  progress.by_target["GO ON"] = notes_of("GO GOT GOT é", "ON")
  reword(edit progress, "GO ON", puzzle_for("HI MOM"))
  expect progress.by_target["HI MOM"] == notes_of("GOT", "")
}

test "a wording that's on the list is refused, and so is a sentence that isn't" {
  before = progress_with(notes_of("HIM", with_kiwi))
  var progress = copy before
  for wording in ["GO ON", "SO BE IT", "THE END"] {
    expect reword(edit progress, "HI MOM", puzzle_for(wording)) fails EditRefusal.taken
  }

  expect reword(edit progress, "HI MON", puzzle_for("HI MUM")) fails EditRefusal.gone
  expect progress == before and progress.by_target.keys() == before.by_target.keys()
}
