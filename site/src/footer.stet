// What's along the bottom of the window: the tools, the closing card, or the master's caption.
import ./advice/choice
import ./advice/wording
import ./aim
import ./closing { ClosingCard }
import ./play
import ./screens
import ./toolbar { PoleRack, Toolbar }

pub view Footer() {
  // Choosing this tries moves, so it's done here, and not again as the tower turns.
  live for_game = choice.for_game(play.game)
  live advice = choice.for_view(@for_game, aim.are_targets_hidden)

  <footer>
    if screens.screen == :watching {
      <Caption/>
    } else if closing.is_up {
      <ClosingCard/>
    } else {
      <p class="advice" role="status">{wording.line(@advice, aim.tool)}</p>
      <Toolbar/>
    }
  </footer>
}

view Caption() {
  <div class="caption panel">
    <PoleRack/>
    <p>
      if play.is_finished {
        "The master builder has finished."
      } else {
        "The master builder is at work."
      }
    </p>
    <button class="primary" autofocus on.click={screens.start(play.game.site)}>
      "Back to my tower"
    </button>
  </div>
}
