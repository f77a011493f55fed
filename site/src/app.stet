// Only as High as Bamboo: a tower game in which the rooms are free and the scaffolding isn't.
import widgets/tooltips
import ./keys
import ./stage { Stage }
import ./toolbar { Toolbar }

view Page() {
  <main on.keydown={keys.press(event)}>
    <Stage/>
    <footer><Toolbar/></footer>
    <tooltips.Tooltips/>
  </main>
}
