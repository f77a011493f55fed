// What's along the bottom of the window: the tools, the closing card, or the master's caption.
import ./advice/choice
import ./advice/wording
import ./aim
import ./play
import ./saves
import ./screens
import ./toolbar { PoleRack, Toolbar }

pub view Footer() {
  // Choosing this tries moves, so it's done here, and not again as the tower turns.
  live for_game = choice.for_game(play.game)
  live advice = choice.for_view(@for_game, aim.are_targets_hidden)

  <footer>
    if screens.screen == :watching {
      <Caption/>
    } else if play.is_celebrating {
      <ClosingCard/>
    } else {
      <p class="advice" role="status">{wording.line(@advice, aim.tool)}</p>
      <Toolbar/>
    }
  </footer>
}

view Caption() {
  <div class="caption panel">
    <PoleRack/>
    <p>
      if play.is_finished {
        "The master builder has finished."
      } else {
        "The master builder is at work."
      }
    </p>
    <button class="primary" autofocus on.click={screens.start(play.game.site)}>
      "Back to my tower"
    </button>
  </div>
}

view ClosingCard() {
  live game = play.game
  live bays = @game.moves.count(move => move is :lash(_))

  <section class="closing panel" role="status">
    <h2>"A bell rings in the clouds"</h2>
    <p>
      "You finished in {@game.move_count} moves, and lashed {@bays} bays from the same {@game.site.poles} poles."
      if saves.best_at(@game.site) is some(best) and best < @game.move_count {
        " Your best is {best}."
      }
    </p>
    <div class="row">
      <button on.click={play.keep_building()}>"Keep building"</button>
      if @game.site.next() is some(next) {
        <button class="primary" on.click={screens.start(next)}>"On to {next.title}"</button>
      } else {
        <button class="primary" on.click={screens.show_title()}>"Choose a site"</button>
      }
    </div>
  </section>
}
