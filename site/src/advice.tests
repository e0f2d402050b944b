import ./helpers { float_odds }
import ./puzzle { built_in }
import ./word_list { all_words }

test "eight hints at most lead from any lesson to one as good as the coach's" (
  picks: List<u16>,
  which: u8,
) {
  puzzles = built_in()
  coach = puzzles[Int(which) % puzzles.size].coach
  var lesson = Lesson(coach.target, picks.map(pick => all_words[Int(pick) % all_words.size]))
  for _ in 0..8 {
    if advise(lesson, coach) is some(advice) { lesson = advice.outcome }
  }

  expect lesson.is_full() and float_odds(lesson) >= float_odds(coach)
  expect advise(lesson, coach) is none
}
