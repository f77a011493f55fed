// The game in progress: its moves, their history, and the builders who act them out.
import extra/undo { History }
import ./aim
import ./closing
import ./lens
import ./rules/game { Game }
import ./rules/residents { population }
import ./rules/sites { Site }
import ./rules/tower { Move, Refusal }
import ./saves
import ./scene/bustle { Bustle, parasol_drift }
import ./screens
import ./sound

pub var game = Game(:meadow)
pub var bustle = Bustle()
pub var now = 0.0
var history = History<Game>.new()

pub live is_finished = @game.is_finished()
pub live can_undo = @history.can_undo()
pub live can_redo = @history.can_redo()

// Makes one of the player's moves. Returns false if it was refused.
pub fn make_move(move: Move) -> ignorable Bool {
  before = copy @game
  delay = perform(move) catch _ {
    sound.play_refusal()
    return false
  }

  sound.play_move(move, delay)
  if population(@game.tower.layout) > population(before.tower.layout) {
    sound.play_welcome(delay + parasol_drift)
  }

  if @is_finished and not before.is_finished() { closing.celebrate() }
  @history.record(before)
  saves.save(@game)
  true
}

pub fn whistle() { make_move(:whistle) }

// Makes a move and has the builders act it out, whether it's the player's or the master's. Returns
// how many seconds they'll take.
pub fn perform(move: Move) -> ignorable F64 fails Refusal {
  before = copy @game.tower
  @game.play(move)
  @bustle.note(before, move, @game.tower, @now) - @now
}

// Undo and Redo leave the tool, its aim and the view alone, so that the player can try again there.
pub fn undo() {
  if @history.undo(edit @game) { cut_and_save() }
}

pub fn redo() {
  if @history.redo(edit @game) { cut_and_save() }
}

// This is a step to undo, as a move is. A bare site needs Lash bay, and a view of the ground.
pub fn start_over() {
  @history.change(edit @game, it => it = Game(it.site))
  aim.choose(:lash)
  lens.cut_to_ground()
  cut_and_save()
}

// Brings up another game, so the last one's history, tool and aim all go. Its moves are played as
// far as they're allowed, and can all be undone. Nothing is saved, since they're either the save's
// own or the master's, and the view is left to the caller.
pub fn replay(site: Site, moves: [Move]) {
  @game = Game(site)
  @history.clear()
  for move in moves {
    @history.change(edit @game, it => it.play(move)) catch _ { break }
  }

  aim.choose(:lash)
  aim.stop_pointing()
  cut()
}

// The game has changed without any builder's help, so there's nothing to animate or to celebrate.
fn cut() {
  @bustle = Bustle()
  closing.dismiss()
}

fn cut_and_save() {
  cut()
  saves.save(@game)
}

pub fn load(site: Site) { replay(site, saves.moves_at(site)) }

pub fn follow_other_tab() {
  if screens.screen == :playing and saves.moves_at(@game.site) != @game.moves { load(@game.site) }
}

pub fn advance(seconds: F64) { @now += seconds }
