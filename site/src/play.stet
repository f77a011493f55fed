// The game in progress, the tool that's in hand, and where it's pointed.
import extra/undo { History }
import ./lens
import ./rules/cell { Cell }
import ./rules/game { Game }
import ./rules/sites { Site }
import ./rules/tools { Tool }
import ./rules/tower { Move, Refusal }
import ./saves
import ./scene/bustle { Bustle }
import ./scene/camera { Pixel }
import ./scene/picking

// A mouse stays over a pixel while the tower changes under it. Keys and fingers choose a cell.
type Pointing = nowhere | at_pixel(Pixel) | at_cell(Cell)

pub var game = Game(:meadow)
pub var tool = Tool.lash
pub var bustle = Bustle()
pub var now = 0.0
var pointing = Pointing.nowhere
var history = History<Game>.new()

pub live is_finished = @game.is_finished()
pub live can_undo = @history.can_undo()
pub live can_redo = @history.can_redo()

pub live targets = tools.targets(@game.tower, @tool)
pub live markers = picking.visible(lens.camera, @game.tower.layout, @tool, @targets)

pub live cursor: Cell? = match @pointing {
  :nowhere => none
  :at_pixel(pixel) => cell_at(pixel, @tool)
  :at_cell(cell) => cell
}

pub live refusal: Refusal? = if @cursor is some(cell) {
  tools.refusal(@game.tower, @tool.move_at(cell))
} else {
  none
}

fn cell_at(pixel: Pixel, chosen: Tool) -> Cell? {
  marked = if chosen == @tool { @targets } else { [] }
  picking.pick(lens.camera, @game.tower.layout, chosen, marked, pixel)
}

pub fn choose(chosen: Tool) {
  @tool = chosen
  if @pointing is :at_cell(_) { @pointing = :nowhere }
}

pub fn hover(pixel: Pixel) { @pointing = :at_pixel(pixel) }

pub fn stop_pointing() { @pointing = :nowhere }

pub fn click(pixel: Pixel) {
  hover(pixel)
  if @cursor is some(cell) { use_tool(cell) }
}

// A finger can't hover, so a tap that's refused leaves the cursor there to say why.
pub fn tap(pixel: Pixel) {
  @pointing = :nowhere
  cell = cell_at(pixel, @tool) else return
  if not use_tool(cell) { @pointing = :at_cell(cell) }
}

// The first press of an arrow key starts at the highest target.
pub fn step(arrow: Pixel) {
  next = if @cursor is some(from) {
    picking.step(lens.camera, @tool, @targets, from, arrow)
  } else {
    highest_target()
  }

  if next is some(cell) { point_at(cell) }
}

pub fn press_enter() {
  cell = @cursor else return
  if use_tool(cell) and @pointing is :at_cell(_) {
    if highest_target() is some(next) { point_at(next) } else { @pointing = :nowhere }
  }
}

fn highest_target() -> Cell? {
  @targets.max_by(cell => (cell.z, -cell.x.abs() - cell.y.abs()))
}

fn point_at(cell: Cell) {
  @pointing = :at_cell(cell)
  lens.bring_into_view(cell.z)
}

fn use_tool(cell: Cell) -> ignorable Bool {
  if not make_move(@tool.move_at(cell)) { return false }
  if @tool != :untie { lens.bring_into_view(cell.z) }
  true
}

pub fn whistle() { make_move(:whistle) }

// Returns false if the move was refused.
fn make_move(move: Move) -> ignorable Bool {
  before = copy @game
  @game.play(move) catch _ { return false }
  _ = @bustle.note(before.tower, move, @game.tower, @now)
  @history.record(before)
  saves.save(@game)
  true
}

pub fn undo() {
  if @history.undo(edit @game) { jump() }
}

pub fn redo() {
  if @history.redo(edit @game) { jump() }
}

// The game has changed without any builder's help, so there's nothing to animate.
fn jump() {
  @bustle = Bustle()
  saves.save(@game)
}

// Plays a site's saved moves through again, as far as they're allowed, so they can all be undone.
pub fn load(site: Site) {
  @game = Game(site)
  @history.clear()
  @bustle = Bustle()
  @pointing = :nowhere
  for move in saves.moves_at(site) {
    @history.change(edit @game, it => it.play(move)) catch _ { break }
  }
}

pub fn follow_other_tab() {
  if saves.moves_at(@game.site) != @game.moves { load(@game.site) }
}

task open_latest { load(saves.latest_site) }

pub fn advance(seconds: F64) { @now += seconds }
