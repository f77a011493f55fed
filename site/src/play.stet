// The game in progress, the tool that's in hand, and where it's pointed.
import extra/undo { History }
import ./lens
import ./rules/cell { Cell }
import ./rules/game { Game }
import ./rules/residents { population }
import ./rules/sites { Site }
import ./rules/tools { Tool }
import ./rules/tower { Move, Refusal }
import ./saves
import ./scene/bustle { Bustle, parasol_drift }
import ./scene/camera { Pixel }
import ./scene/picking
import ./screens
import ./sound

// A mouse stays over a pixel while the tower changes under it. Keys and fingers choose a cell.
type Pointing = nowhere | at_pixel(Pixel) | at_cell(Cell)

pub var game = Game(:meadow)
pub var tool = Tool.lash
pub var bustle = Bustle()
pub var now = 0.0
var pointing = Pointing.nowhere
var history = History<Game>.new()

pub live is_finished = @game.is_finished()

// The closing card is up until the player chooses to go on.
pub var is_celebrating = false

pub live can_undo = @history.can_undo()
pub live can_redo = @history.can_redo()

pub live targets = tools.targets(@game.tower, @tool)
pub live markers = picking.visible(lens.camera, @game.tower.layout, @tool, @targets)
pub live are_targets_hidden = @markers.is_empty() and not @targets.is_empty()

pub live cursor: Cell? = match @pointing {
  :nowhere => none
  :at_pixel(pixel) => cell_at(pixel)
  :at_cell(cell) => cell
}

pub live refusal: Refusal? = if @cursor is some(cell) {
  tools.refusal(@game.tower, @tool.move_at(cell))
} else {
  none
}

pub live untie_all_refusal = tools.refusal(@game.tower, :untie_all)
pub live is_explaining_untie_all = explain_untie_all.running

fn cell_at(pixel: Pixel) -> Cell? {
  picking.pick(lens.camera, @game.tower.layout, @tool, @targets, pixel)
}

pub fn choose(chosen: Tool) {
  @tool = chosen
  if @pointing is :at_cell(_) { @pointing = :nowhere }
}

pub fn hover(pixel: Pixel) { @pointing = :at_pixel(pixel) }

pub fn stop_pointing() { @pointing = :nowhere }

pub fn click(pixel: Pixel) {
  hover(pixel)
  if @cursor is some(cell) { use_tool(cell) }
}

// The right button unties, whatever tool is in hand. Only Untie marks the bays, so with another
// tool it means the nearest. If that's refused, the tool changes, so that the label says why.
pub fn right_click(pixel: Pixel) {
  marked = if @tool == :untie { @targets } else { [] }
  cell = picking.pick(lens.camera, @game.tower.layout, :untie, marked, pixel) else return
  if not make_move(:untie(cell)) {
    @tool = :untie
    @pointing = :at_cell(cell)
  }
}

// A finger can't hover, so a tap that's refused leaves the cursor there to say why.
pub fn tap(pixel: Pixel) {
  @pointing = :nowhere
  cell = cell_at(pixel) else return
  if not use_tool(cell) { @pointing = :at_cell(cell) }
}

// The first press of an arrow key starts at the highest target.
pub fn step(arrow: Pixel) {
  next = if @cursor is some(from) {
    picking.step(lens.camera, @targets, from, arrow)
  } else {
    highest_target()
  }

  if next is some(cell) { point_at(cell) }
}

pub fn use_at_cursor() {
  cell = @cursor else return
  if use_tool(cell) and @pointing is :at_cell(_) {
    if highest_target() is some(next) { point_at(next) } else { @pointing = :nowhere }
  }
}

fn highest_target() -> Cell? {
  @targets.max_by(cell => (cell.z, -cell.x.abs() - cell.y.abs()))
}

fn point_at(cell: Cell) {
  @pointing = :at_cell(cell)
  lens.bring_into_view(cell.z)
}

fn use_tool(cell: Cell) -> ignorable Bool {
  if not make_move(@tool.move_at(cell)) { return false }
  if not @is_celebrating { lens.bring_into_view(cell.z) }
  true
}

pub fn whistle() { make_move(:whistle) }

pub fn untie_all() {
  top_bay = @game.tower.layout.top_bay()
  if not make_move(:untie_all) { return explain_untie_all() }

  explain_untie_all.stop()
  if top_bay is some(bay) and not @is_celebrating { lens.bring_into_view(bay.z) }

  // An aim that needed the bays would now be refused, and that would look like this move's failure.
  if @pointing is :at_cell(_) and @refusal is not none { @pointing = :nowhere }
}

// Untie all has no cursor to say why it was refused, so the reason is shown while this runs.
action explain_untie_all() {
  restart if running

  await sleep(5s)
}

// Returns false if the move was refused.
fn make_move(move: Move) -> ignorable Bool {
  before = copy @game
  delay = perform(move) catch _ {
    sound.play_refusal()
    return false
  }

  sound.play_move(move, delay)
  if population(@game.tower.layout) > population(before.tower.layout) {
    sound.play_welcome(delay + parasol_drift)
  }

  if @is_finished and not before.is_finished() { celebrate() }
  @history.record(before)
  saves.save(@game)
  true
}

// Makes a move and has the builders act it out, whether it's the player's or the master's. Returns
// how many seconds they'll take.
pub fn perform(move: Move) -> ignorable F64 fails Refusal {
  before = copy @game.tower
  @game.play(move)
  @bustle.note(before, move, @game.tower, @now) - @now
}

fn celebrate() {
  sound.play_peal()
  @is_celebrating = true
  @pointing = :nowhere
  lens.show_whole_tower(@game.top_floor())
}

pub fn keep_building() { @is_celebrating = false }

pub fn undo() {
  if @history.undo(edit @game) { jump() }
}

pub fn redo() {
  if @history.redo(edit @game) { jump() }
}

pub fn start_over() {
  @history.change(edit @game, it => it = Game(it.site))
  choose(:lash)
  lens.start_over()
  jump()
}

// The game has changed without any builder's help, so there's nothing to animate.
fn jump() {
  @bustle = Bustle()
  @is_celebrating = false
  saves.save(@game)
}

pub fn load(site: Site) { put_on_show(site, saves.moves_at(site)) }

// Plays these moves from the start, as far as they're allowed, so that they can all be undone.
pub fn put_on_show(site: Site, moves: [Move]) {
  @game = Game(site)
  @history.clear()
  @bustle = Bustle()
  @tool = :lash
  @pointing = :nowhere
  @is_celebrating = false
  for move in moves {
    @history.change(edit @game, it => it.play(move)) catch _ { break }
  }
}

pub fn follow_other_tab() {
  if screens.screen == :playing and saves.moves_at(@game.site) != @game.moves { load(@game.site) }
}

pub fn advance(seconds: F64) { @now += seconds }
