// Runs the monkey's typing.
import random
import ./game
import ./manuscript { Manuscript, tries_per_page }
import ./waiting { tries_per_second }

pub type Goal = one_page | a_hit

const tick = 50ms

// On the way to a hit the monkey starts slowly enough to watch, and speeds up to this.
const most_tries_per_tick = F64(tries_per_second * tick.ms() / 1000)
const speed_up = 1.06

var latest = Manuscript(game.lesson)

// What was typed under another lesson says nothing about these odds, so it isn't shown.
pub live manuscript = if @latest.lesson == game.lesson { @latest } else { Manuscript(game.lesson) }

// The old pages are thrown away too, or undoing the change would bring them back.
task start_over {
  restart on game.lesson

  if @latest.lesson != game.lesson {
    type_until.stop()
    @latest = Manuscript(game.lesson)
  }
}

pub action type_until(goal: Goal) {
  restart if running

  if game.lesson.words.is_empty() { return }
  if @latest.lesson != game.lesson { @latest = Manuscript(game.lesson) }

  var rng = random.new(Random.bytes(8).load_le64(0))
  var pace = 2.0
  while @latest.lesson == game.lesson {
    @latest.type_tries(batch_size(pace, @latest.tries), edit rng)
    if @latest.is_page_full() and (goal == :one_page or @latest.page_has_hit()) { return }
    if goal == :a_hit { pace = min(pace * speed_up, most_tries_per_tick) }
    await sleep(tick)
  }
}

// A small batch never runs over the end of a page, and a large one always ends with a full page.
fn batch_size(pace: F64, tries_so_far: Int) -> Int {
  require tries_so_far >= 0
  claim result > 0
  claim (tries_so_far + result) % tries_per_page == 0
    or tries_so_far % tries_per_page + result < tries_per_page

  wanted = pace.to_int_clamped(1, Int.max_value())
  rest_of_page = tries_per_page - tries_so_far % tries_per_page
  min(wanted, rest_of_page) + wanted / tries_per_page * tries_per_page
}
