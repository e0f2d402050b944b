// The monkey at the keys. It looks only at the key that it pressed last.
import random { Rng }
import ./habits { Habits }
import ./pairs { Key, Pair, space }

// The monkey presses millions of keys, so what may follow each one is looked up in advance.
pub type Monkey { habits: Habits, choices: List<List<Key>> }
  claim @choices.size == 256
  claim every from: Key {
    every to: Key {
      @choices[from].count(choice => choice == to)
        == @habits.practiced.count(seen => seen == Pair { from, to })
    }
  }

pub fn Monkey.new(habits: Habits) -> Monkey {
  claim result.habits == habits

  Monkey { habits, choices: List.filled_by(256, from => habits.keys_after(Key(from))) }
}

// Whatever key practice led to, it also led on from, so a monkey that can start is never stuck.
pub fn Monkey.can_start(self) -> Bool { not @choices[space].is_empty() }

fn Monkey.key_after(self, from: Key, edit rng: Rng) -> Key {
  claim @habits.practiced.has(Pair { from, to: result })

  choices = @choices[from]
  to = choices[rng.below(choices.size)]
  prove choices.count(choice => choice == to) > 0
  prove @habits.practiced.count(seen => seen == Pair { from, to }) > 0
  to
}

// One try, which is however many letters it takes to finish this many words.
pub fn Monkey.type_words(self, word_count: Int, edit rng: Rng) -> Text {
  require word_count > 0 and @can_start()

  var typed = "", last = space, finished = 0
  loop {
    last = @key_after(last, edit rng)
    if last == space { finished += 1 }
    if finished == word_count { return typed }
    typed.push_char(Char(last))
  }
}
