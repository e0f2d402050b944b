// The old coach's hints. Each brings in one of the coach's own words and never drops another, so
// eight at most lead from any lesson to one that's as good.
import ./lesson { Lesson }
import ./ranking { beats, place_of_best }

pub data Advice { drop: Text?, add: Text, outcome: Lesson }

// The hint that leads to the best odds, or none once the lesson is as good as the coach's.
pub fn advise(lesson: Lesson, coach: Lesson) -> Advice? {
  claim if result is some(advice) { is_sound(advice, lesson, coach) }

  if not beats(coach, lesson) { return none }

  var options = List<Advice>()
  for add in coach.words.filter(word => not lesson.words.has(word)) {
    invariant every option in options { is_sound(option, lesson, coach) }

    for drop in droppable(lesson, coach) {
      changed = if drop is some(word) { lesson.swapped(word, add) } else { lesson.toggled(add) }
      if changed is some(outcome) { options.push(Advice { drop, add, outcome }) }
    }
  }

  options[try place_of_best(options.map(option => option.outcome.odds()))]
}

// Taking the advice does just what it says, and brings the lesson one word nearer to the coach's.
pub spec fn is_sound(advice: Advice, lesson: Lesson, coach: Lesson) -> Bool {
  coach.words.has(advice.add)
    and not lesson.words.has(advice.add)
    and advice.outcome.target == lesson.target
    and match advice.drop {
      some(drop) => lesson.words.has(drop)
        and not coach.words.has(drop)
        and advice.outcome.is_swap_of(lesson, drop, advice.add)
      none => advice.outcome.words == lesson.words + [advice.add]
    }
}

// Nothing has to go while there's room.
fn droppable(lesson: Lesson, coach: Lesson) -> List<Text?> {
  if not lesson.is_full() { return [none] }
  lesson.words.filter(word => not coach.words.has(word)).map(word => some(word))
}
