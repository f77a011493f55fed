// The game in progress: its moves, their history, and the builders who act them out.
import extra/undo { History }
import ./aim
import ./closing
import ./lens
import ./rules/game { Game }
import ./rules/residents { population }
import ./rules/sites { Site }
import ./rules/tower { Move, Refusal }
import ./saves
import ./scene/bustle { Bustle, parasol_drift }
import ./screens
import ./sound

pub var game = Game(:meadow)
pub var bustle = Bustle()
pub var now = 0.0
var history = History<Game>.new()

pub live is_finished = @game.is_finished()

pub live can_undo = @history.can_undo()
pub live can_redo = @history.can_redo()

pub fn whistle() { make_move(:whistle) }

// Returns false if the move was refused.
pub fn make_move(move: Move) -> ignorable Bool {
  before = copy @game
  delay = perform(move) catch _ {
    sound.play_refusal()
    return false
  }

  sound.play_move(move, delay)
  if population(@game.tower.layout) > population(before.tower.layout) {
    sound.play_welcome(delay + parasol_drift)
  }

  if @is_finished and not before.is_finished() { closing.celebrate() }
  @history.record(before)
  saves.save(@game)
  true
}

// Makes a move and has the builders act it out, whether it's the player's or the master's. Returns
// how many seconds they'll take.
pub fn perform(move: Move) -> ignorable F64 fails Refusal {
  before = copy @game.tower
  @game.play(move)
  @bustle.note(before, move, @game.tower, @now) - @now
}

pub fn undo() {
  if @history.undo(edit @game) { jump() }
}

pub fn redo() {
  if @history.redo(edit @game) { jump() }
}

pub fn start_over() {
  @history.change(edit @game, it => it = Game(it.site))
  aim.choose(:lash)
  lens.start_over()
  jump()
}

// The game has changed without any builder's help, so there's nothing to animate.
fn jump() {
  @bustle = Bustle()
  closing.dismiss()
  saves.save(@game)
}

pub fn load(site: Site) { put_on_show(site, saves.moves_at(site)) }

// Plays these moves from the start, as far as they're allowed, so that they can all be undone.
pub fn put_on_show(site: Site, moves: [Move]) {
  @game = Game(site)
  @history.clear()
  @bustle = Bustle()
  aim.choose(:lash)
  aim.stop_pointing()
  closing.dismiss()
  for move in moves {
    @history.change(edit @game, it => it.play(move)) catch _ { break }
  }
}

pub fn follow_other_tab() {
  if screens.screen == :playing and saves.moves_at(@game.site) != @game.moves { load(@game.site) }
}

pub fn advance(seconds: F64) { @now += seconds }
