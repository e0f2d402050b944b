import widgets/toasts
import ./game
import ./tray { Tray }
import ./word_bank { WordBank }

view Page() {
  <header class="masthead"><h1>"Coaching the Typing Monkey"</h1></header>
  <main>
    <div class="desk">
      <section class="panel target-panel"><h2>{game.target}</h2></section>
      <section class="panel words-panel">
        <Tray/>
        <WordBank key={game.target}/>
      </section>
    </div>
  </main>
  <toasts.ToastList/>
}
