// The monkey at the keys. It looks only at the key that it pressed last.
import random { Rng }
import ./habits { Habits }
import ./pairs { Key, Pair, pairs_of, space }

// The monkey presses millions of keys, so what may follow each one is looked up in advance.
pub type Monkey { pub readonly habits: Habits, choices: List<List<Key>> }
  claim @choices.size == 256
  claim every from: Key {
    @choices[from].size == @habits.practiced.count(seen => seen.from == from)
  }
  claim every from: Key {
    every to: Key {
      @choices[from].count(choice => choice == to)
        == @habits.practiced.count(seen => seen == Pair { from, to })
    }
  }

pub fn Monkey.new(habits: Habits) -> Monkey {
  claim result.habits == habits

  Monkey { habits, choices: List.filled_by(256, from => habits.keys_after(Key(from))) }
}

pub fn Monkey.can_start(self) -> Bool {
  claim result == @habits.knows(space)

  not @choices[space].is_empty()
}

fn Monkey.key_after(self, from: Key, edit rng: Rng) -> Key {
  proved require @habits.knows(from)
  claim never panics
  claim @habits.practiced.has(Pair { from, to: result })
  claim result == space or @habits.knows(result)

  // It's one draw among all of the key's choices, so each next key has just its chance.
  claim Rng.below.calls.size == 1
  claim last Rng.below(_, size) returned at
    and size == @choices[from].size
    and result == @choices[from][at]

  choices = @choices[from]
  to = choices[rng.below(choices.size)]
  prove choices.count(choice => choice == to) > 0
  to
}

// One try, which is however many letters it takes to finish this many words.
pub fn Monkey.type_words(self, word_count: Int, edit rng: Rng) -> Text {
  require word_count > 0 and @can_start()

  proved require every seen in @habits.practiced { seen.to is ' ' | 'A'..='Z' }

  // A monkey that can start is never stuck.
  claim never panics
  claim result.bytes.count(key => key == space) == word_count - 1
  claim every pair in pairs_of(result) { @habits.practiced.has(pair) }

  // Each key is drawn from what follows the one before, and no draw is thrown away.
  claim before Monkey.key_after(_, from, _) {
    if Monkey.key_after never called { from == space } else { last Monkey.key_after returned from }
  }

  claim Monkey.key_after.calls.size == result.size + 1
  claim every at in 0..result.size { Monkey.key_after.calls[at].result == result[at] }

  var typed = "", pressed = space, finished = 0
  loop {
    invariant finished < word_count and typed.bytes.count(key => key == space) == finished
    invariant @habits.knows(pressed) and pressed == (typed.bytes.last() else space)
    invariant every at in 0..typed.size {
      @habits.practiced.has(Pair {
        from: if at == 0 { space } else { typed[at - 1] },
        to: typed[at],
      })
    }

    invariant Monkey.key_after.calls.size == typed.size
    invariant every at in 0..typed.size { Monkey.key_after.calls[at].result == typed[at] }
    invariant if Monkey.key_after never called {
      pressed == space
    } else {
      last Monkey.key_after returned pressed
    }

    pressed = @key_after(pressed, edit rng)
    if pressed == space { finished += 1 }
    if finished == word_count { return typed }
    typed.push_char(Char(pressed))
  }
}
