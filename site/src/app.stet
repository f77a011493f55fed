// Only as High as Bamboo: a tower game in which the rooms are free and the scaffolding isn't.
import widgets/tooltips
import ./advice
import ./keys
import ./panels { Controls, Goals }
import ./play
import ./stage { Stage }
import ./toolbar { Toolbar }

view Page() {
  <main class="light" on.keydown={keys.press(event)}>
    <Stage/>
    <Goals/>
    <Controls/>
    <footer>
      <p class="advice" role="status">{advice.advise(play.game)}</p>
      <Toolbar/>
    </footer>
    <tooltips.Tooltips/>
  </main>
}
