// All that the monkey has typed since its lesson last changed. Only the last page is kept in full.
import random { Rng }
import ./lesson { Lesson, words_of }
import ./monkey { Monkey }
import ./pairs { pairs_in }
import ./proofreading { count_slips, slips_allowed }

pub const tries_per_page = 80
const closest_kept = 5

// A try with no slips is a hit, and one with a few is a near miss. Any other's slips are none.
pub data Attempt { key number: Int, text: Text, slips: Int? }

pub type Manuscript {
  pub readonly lesson: Lesson,
  pub readonly tries: Int = 0,
  pub readonly near_misses: Int = 0,
  pub readonly hits: Int = 0,
  pub readonly latest_hit: Int? = none,
  pub readonly page: List<Attempt> = [],
  // The different near misses with the fewest slips, and among equals the earliest.
  pub readonly closest: List<Attempt> = [],
}

pub fn Manuscript.new(lesson: Lesson) -> Manuscript { Manuscript { lesson } }

pub fn Manuscript.page_number(self) -> Int { max(1, @tries.ceil_div(tries_per_page)) }

pub fn Manuscript.is_page_full(self) -> Bool { @page.size == tries_per_page }

// Types this many tries, but stops at the end of a page that has a hit, so that it can be seen.
pub fn Manuscript.type_tries(edit self, count: Int, edit rng: Rng) {
  require not @lesson.words.is_empty()

  // Each try is by the habits that the odds come from, and has as many words as the target.
  claim before Monkey.type_words(typist, length, _) {
    typist.can_start()
      and typist.habits.practiced == pairs_in(old @lesson.words)
      and length == words_of(old @lesson.target).size
  }

  monkey = Monkey(@lesson.habits())
  word_count = words_of(@lesson.target).size
  for _ in 0..count {
    @record(monkey.type_words(word_count, edit rng))
    if @is_page_full() and @page_has_hit() { return }
  }
}

pub fn Manuscript.page_has_hit(self) -> Bool {
  @latest_hit is some(number) and number > @tries - @page.size
}

fn Manuscript.record(edit self, take text: Text) {
  if @is_page_full() { @page.clear() }
  @tries += 1
  slips = count_slips(text, @lesson.target, slips_allowed(@lesson.target))
  attempt = Attempt { number: @tries, text, slips }
  match slips {
    some(0) => (@hits, @latest_hit) = (@hits + 1, some(@tries))
    some(_) => @note_near_miss(attempt)
    none => {}
  }

  @page.push(attempt)
}

fn Manuscript.note_near_miss(edit self, attempt: Attempt) {
  @near_misses += 1
  if @closest.any(kept => kept.text == attempt.text) { return }
  @closest.push(attempt)
  @closest.sort_by(kept => kept.slips else panic("a near miss has a count of slips"))
  @closest.truncate(closest_kept)
}
