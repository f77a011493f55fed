// The celebration when a move finishes a site, and its card.
import ./aim
import ./lens
import ./play
import ./saves
import ./screens
import ./sound

// The card is up, in place of the tools, until the player chooses to go on.
pub var is_up = false

pub fn celebrate() {
  sound.play_peal()
  @is_up = true
  aim.stop_pointing()
  lens.show_whole_tower(play.game.top_floor())
}

pub fn dismiss() { @is_up = false }

pub view ClosingCard() {
  live game = play.game
  live bays = @game.moves.count(move => move is :lash(_))

  <section class="closing panel" role="status">
    <h2>"A bell rings in the clouds"</h2>
    <p>
      "You finished in {@game.move_count} moves, and lashed {@bays} bays from the same {@game.site.poles} poles."
      if saves.best_at(@game.site) is some(best) and best < @game.move_count {
        " Your best is {best}."
      }
    </p>
    <div class="row">
      <button on.click={dismiss()}>"Keep building"</button>
      if @game.site.next() is some(next) {
        <button class="primary" on.click={screens.start(next)}>"On to {next.title}"</button>
      } else {
        <button class="primary" on.click={screens.show_title()}>"Choose a site"</button>
      }
    </div>
  </section>
}
