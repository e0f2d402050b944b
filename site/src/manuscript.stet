// All that the monkey has typed since its lesson last changed. Only the last page is kept in full.
import random { Rng }
import ./lesson { Lesson, words_of }
import ./monkey { Monkey }
import ./pairs { pairs_in }
import ./proofreading { count_slips, fewest_slips, slips_allowed }

pub const tries_per_page = 80
const closest_kept = 5

// A try with no slips is a hit, and one with a few is a near miss. Any other's slips are none.
pub data Attempt { key number: Int, text: Text, slips: Int? }

pub type Manuscript {
  pub readonly lesson: Lesson,
  pub readonly tries: Int = 0,
  pub readonly near_misses: Int = 0,
  pub readonly hits: Int = 0,
  pub readonly latest_hit: Int? = none,
  pub readonly page: List<Attempt> = [],
  // The different near misses with the fewest slips, and among equals the earliest.
  pub readonly closest: List<Attempt> = [],
}
  claim @hits >= 0 and @near_misses >= 0 and @hits + @near_misses <= @tries
  // The page has the latest tries, in order, since the last multiple of a page.
  claim @page.size == if @tries == 0 { 0 } else { (@tries - 1) % tries_per_page + 1 }
  claim every at in 0..@page.size { @page[at].number == @tries - @page.size + at + 1 }
  claim every attempt in @page { is_marked_right(attempt, @lesson.target) }
  claim @closest.size <= closest_kept
  claim every attempt in @closest {
    is_marked_right(attempt, @lesson.target) and attempt.slips is some(1..)
  }
  // The latest hit is a real one, and none on the page is later.
  claim every attempt in @page {
    attempt.text != @lesson.target or (@latest_hit is some(number) and number >= attempt.number)
  }
  claim if @latest_hit is some(number) {
    1 <= number <= @tries
      and (number <= @tries - @page.size
        or @page[number - (@tries - @page.size) - 1].text == @lesson.target)
  }

pub spec fn is_marked_right(attempt: Attempt, target: Str) -> Bool {
  slips = fewest_slips(attempt.text, target)
  match attempt.slips {
    some(marked) => marked == slips and slips <= slips_allowed(target)
    none => slips > slips_allowed(target)
  }
}

pub fn Manuscript.new(lesson: Lesson) -> Manuscript {
  claim result.lesson == lesson and result.tries == 0

  Manuscript { lesson }
}

pub fn Manuscript.page_number(self) -> Int { max(1, @tries.ceil_div(tries_per_page)) }

pub fn Manuscript.is_page_full(self) -> Bool { @page.size == tries_per_page }

// Types this many tries, but stops at the end of a page that has a hit, so that it can be seen.
pub fn Manuscript.type_tries(edit self, count: Int, edit rng: Rng) {
  require not @lesson.words.is_empty()

  // Each try is by the habits that the odds come from, and has as many words as the target.
  claim before Monkey.type_words(typist, length, _) {
    typist.can_start()
      and typist.habits.practiced == pairs_in(old @lesson.words)
      and length == words_of(old @lesson.target).size
  }

  claim @lesson == old @lesson
  claim @tries == old @tries + max(count, 0)
    or (old @tries < @tries < old @tries + count
      and @page.size == tries_per_page
      and @page_has_hit())

  // Every try that's typed is counted, and goes on the page just as it was typed.
  claim before Manuscript.record(_, text) { last Monkey.type_words returned text }
  claim @tries == old @tries + Monkey.type_words.calls.size

  // The monkey never types a target that the page calls impossible.
  claim @hits == old @hits or @lesson.teaches_target()

  monkey = Monkey(@lesson.habits())
  word_count = words_of(@lesson.target).size
  for _ in 0..count {
    @record(monkey.type_words(word_count, edit rng))
    if @is_page_full() and @page_has_hit() { return }
  }
}

pub fn Manuscript.page_has_hit(self) -> Bool {
  claim result == any attempt in @page { attempt.text == @lesson.target }

  @latest_hit is some(number) and number > @tries - @page.size
}

fn Manuscript.record(edit self, take text: Text) {
  spec slips_made = fewest_slips(old text, old @lesson.target)
  claim @lesson == old @lesson and @tries == old @tries + 1
  claim @page.last()?.text == old text
  claim @page[..@page.size - 1] == if (old @page).size == tries_per_page { [] } else { old @page }
  claim @hits == old @hits + (if old text == @lesson.target { 1 } else { 0 })
  claim @near_misses
    == old @near_misses + (if 0 < slips_made <= slips_allowed(@lesson.target) { 1 } else { 0 })

  if @is_page_full() { @page.clear() }
  @tries += 1
  slips = count_slips(text, @lesson.target, slips_allowed(@lesson.target))
  attempt = Attempt { number: @tries, text, slips }
  match slips {
    some(0) => (@hits, @latest_hit) = (@hits + 1, some(@tries))
    some(_) => {
      @near_misses += 1
      keep_if_close(edit @closest, attempt)
    }
    none => {}
  }

  @page.push(attempt)
}

fn keep_if_close(edit closest: List<Attempt>, attempt: Attempt) {
  claim every kept in closest { kept == attempt or (old closest).has(kept) }

  if closest.any(kept => kept.text == attempt.text) { return }
  closest.push(attempt)
  closest.sort_by(kept => kept.slips else panic("a near miss has a count of slips"))
  closest.truncate(closest_kept)
}
