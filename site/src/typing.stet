// Runs the monkey's typing.
import random
import ./game
import ./manuscript { Manuscript, tries_per_page }
import ./waiting { tries_per_second }

pub type Goal = one_page | a_hit

const tick = 50ms

// On the way to a hit the monkey starts slowly enough to watch, and speeds up to this.
const most_tries_per_tick = F64(tries_per_second * tick.ms() / 1000)
const speed_up = 1.06

pub var manuscript = Manuscript(game.lesson)

// What was typed under another lesson says nothing about these odds.
tested claim @manuscript.lesson == game.lesson

// This alone keeps that true, since a file's tasks run before the page is drawn or hears its next
// event. The old pages are gone for good, even if the change is undone.
task start_over {
  restart on game.lesson

  type_until.stop()
  @manuscript = Manuscript(game.lesson)
}

pub action type_until(goal: Goal) {
  restart if running

  if game.lesson.words.is_empty() { return }

  var rng = random.new(Random.bytes(8).load_le64(0))
  var pace = 2.0
  loop {
    @manuscript.type_tries(batch_size(pace, @manuscript.tries), edit rng)
    if @manuscript.is_page_full() and (goal == :one_page or @manuscript.page_has_hit()) { return }
    if goal == :a_hit { pace = min(pace * speed_up, most_tries_per_tick) }
    await sleep(tick)
  }
}

// A small batch never runs over the end of a page, and a large one always ends with a full page.
fn batch_size(pace: F64, tries_so_far: Int) -> Int {
  require tries_so_far >= 0
  claim result > 0
  claim (tries_so_far + result) % tries_per_page == 0
    or tries_so_far % tries_per_page + result < tries_per_page

  wanted = pace.to_int_clamped(1, Int.max_value())
  rest_of_page = tries_per_page - tries_so_far % tries_per_page
  min(wanted, rest_of_page) + wanted / tries_per_page * tries_per_page
}
