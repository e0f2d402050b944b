// The page in the typewriter, with its near misses highlighted.
import ./lesson { words_of }
import ./manuscript { Attempt, Manuscript }
import ./masking { shown_marks, shown_words }

pub view Paper(manuscript: Manuscript) {
  <div class="paper" class.stacked={manuscript.page_number() > 1}>
    <p class="page-number">"Page {manuscript.page_number().with_commas()}"</p>
    if manuscript.page.is_empty() {
      <p class="blank">"Nothing is typed yet. Each change to the lesson starts a fresh page."</p>
    }
    <p class="typed">
      for i, attempt in manuscript.page key i {
        <Typed attempt={attempt} target={manuscript.lesson.target}/>
        ". "
      }
    </p>
  </div>
}

pub view Typed(attempt: Attempt, target: Str) {
  match attempt.slips {
    some(0) => <mark class="attempt hit">{attempt.text}</mark>
    some(_) => <mark class="attempt near-miss"><Slips typed={attempt.text} target={target}/></mark>
    none => <span class="attempt"><RightWords typed={attempt.text} target={target}/></span>
  }
}

view Slips(typed: Str, target: Str) {
  for i, mark in shown_marks(typed, target) key i {
    match mark {
      :right(pressed) => "{Char(pressed)}"
      :wrong(pressed) => <span class="slip">"{Char(pressed)}"</span>
      :left_out => <span class="left-out"></span>
    }
  }
}

// Even in a hopeless try, a word that's right and in its place stands out.
view RightWords(typed: Str, target: Str) {
  live wanted = words_of(target)

  for i, word in shown_words(typed, target) key i {
    if i > 0 { " " }
    if @wanted.get(i) == word { <b>{word}</b> } else { {word} }
  }
}
