// The dialog that explains the game.
import widgets/dialog
import ./keys { KeySheet }
import ./screens

pub view Help(on.close) {
  <dialog.Dialog class="help" aria-label="How to play" on.close={on.close()}>
    // The browser scrolls to wherever the focus starts.
    <h2 tabindex="-1" autofocus on.keydown.enter.prevent={on.close()}>"How to play"</h2>
    <dl class="lessons">
      <Lesson title="Lash">
        "A bay takes 4 poles, and stands on the ground, a ledge or another bay. With 6 poles, it can hang from a wall."
      </Lesson>
      <Lesson title="Build">
        "Builders reach the eight cells round a bay, on its own floor, if they can climb to it. A room sits on ground or walls, or juts from a room that does."
      </Lesson>
      <Lesson title="Leapfrog">
        "Leave a ledge near the top, untie your bays, and stand them on it. Builders get to a ledge by the stairs inside."
      </Lesson>
      <Lesson title="Move in">
        "A bedroom stays empty while a bay is outside a window. It houses one, plus one for a garden beside it, and one for a bell within two cells."
      </Lesson>
      <Lesson title="Mind the crew">
        "A bay can't come down if another stands on it, or if it's a builder's only way home. Call the crew down, or untie the far bay first."
      </Lesson>
      <Lesson title="Untie all">
        "This button, or the key U, brings every bay down at once, and counts as one move for each. Builders on a bay go to the yard. If it would strand one of the others, call the crew down first."
      </Lesson>
      <Lesson title="Take down">
        "Builders can remove a room or a ledge within reach of a bay, for no poles. It stays if it's lived in, holds anything up, or is a builder's only way home. To empty a bedroom, lash a bay outside a window."
      </Lesson>
      <Lesson title="Wind and lanterns">
        "No ledge can be built on a floor with a red number. To catch a stray lantern, put a room or a ledge in the cell where it hangs."
      </Lesson>
    </dl>
    <p>
      "Drag sideways to turn the tower, and up or down to climb. Pinch, or scroll with Ctrl held, to zoom. A right click unties a bay."
    </p>
    <details class="wide-only"><summary>"Keyboard"</summary><KeySheet/></details>
    <div class="row">
      <button
        on.click={
          screens.watch_master()
          on.close()
        }
      >
        "Watch the master build this site"
      </button>
      <button class="primary end" on.click={on.close()}>"Got it"</button>
    </div>
  </dialog.Dialog>
}

view Lesson(title: Str, children: view()) {
  <div><dt>{title}</dt><dd>children()</dd></div>
}
