import widgets/toasts
import widgets/tooltips
import ./game
import ./scoreboard { Scoreboard }
import ./target_keys { TargetKeys }
import ./tray { Tray }
import ./typing_room { TypingRoom }
import ./web { Web }
import ./word_bank { WordBank }

view Page() {
  <header class="masthead"><h1>"Coaching the Typing Monkey"</h1></header>
  <main>
    <div class="desk">
      <section class="panel target-panel">
        <h2>"The target " <small>"Click an arrow to find the words that teach it."</small></h2>
        <TargetKeys/>
      </section>
      <section class="panel words-panel">
        <Tray/>
        <WordBank key={game.target}/>
      </section>
      <section class="panel web-panel"><Web key={game.target}/></section>
      <section class="panel odds-panel"><Scoreboard/></section>
    </div>
    <TypingRoom/>
  </main>
  <toasts.ToastList/>
  <tooltips.Tooltips/>
}
