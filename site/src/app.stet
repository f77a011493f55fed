// Only as High as Bamboo: a tower game in which the rooms are free and the scaffolding isn't.
import widgets/dialog
import widgets/tooltips
import ./footer { Footer }
import ./keys
import ./panels { Controls, Goals }
import ./screens
import ./stage { Stage }
import ./title { Title }

view Page() {
  <main class="light" on.keydown={keys.press(event)}>
    <Stage/>
    if screens.screen == :title {
      <Title/>
    } else {
      <Goals/>
      if screens.screen == :playing { <Controls/> }
      <Footer/>
    }
    <dialog.ConfirmDialog/>
    <tooltips.Tooltips/>
  </main>
}
