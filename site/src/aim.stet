// The tool that's in hand, where it's pointed, and using it there by mouse, finger or keys.
import ./closing
import ./lens
import ./play
import ./rules/cell { Cell }
import ./rules/tools { Tool }
import ./rules/tower { Refusal }
import ./scene/camera { Pixel }
import ./scene/picking

// A mouse stays over a pixel while the tower changes under it. Keys and fingers choose a cell.
type Pointing = nowhere | at_pixel(Pixel) | at_cell(Cell)

pub var tool = Tool.lash
var pointing = Pointing.nowhere

pub live targets = tools.targets(play.game.tower, @tool)
pub live markers = picking.visible(lens.camera, play.game.tower.layout, @tool, @targets)
pub live are_targets_hidden = @markers.is_empty() and not @targets.is_empty()

pub live cursor: Cell? = match @pointing {
  :nowhere => none
  :at_pixel(pixel) => cell_at(pixel)
  :at_cell(cell) => cell
}

pub live refusal: Refusal? = if @cursor is some(cell) {
  tools.refusal(play.game.tower, @tool.move_at(cell))
} else {
  none
}

fn cell_at(pixel: Pixel) -> Cell? {
  picking.pick(lens.camera, play.game.tower.layout, @tool, @targets, pixel)
}

// A cell that the keys or a finger chose was for the last tool, so it's dropped. A mouse stays put.
pub fn choose(chosen: Tool) {
  @tool = chosen
  if @pointing is :at_cell(_) { @pointing = :nowhere }
}

pub fn hover(pixel: Pixel) { @pointing = :at_pixel(pixel) }

pub fn stop_pointing() { @pointing = :nowhere }

// Drops a cell that the keys or a finger chose, unless the tool can still be used there.
pub fn drop_if_refused() {
  if @pointing is :at_cell(_) and @refusal is not none { @pointing = :nowhere }
}

pub fn click(pixel: Pixel) {
  hover(pixel)
  if @cursor is some(cell) { use_tool(cell) }
}

// The right button unties, whatever tool is in hand. Only Untie marks the bays, so with another
// tool it means the nearest. If that's refused, the tool changes, so that the label says why.
pub fn right_click(pixel: Pixel) {
  marked = if @tool == :untie { @targets } else { [] }
  cell = picking.pick(lens.camera, play.game.tower.layout, :untie, marked, pixel) else return
  if not play.make_move(:untie(cell)) {
    @tool = :untie
    @pointing = :at_cell(cell)
  }
}

// A finger can't hover, so a tap that's refused leaves the cursor there to say why.
pub fn tap(pixel: Pixel) {
  @pointing = :nowhere
  cell = cell_at(pixel) else return
  if not use_tool(cell) { @pointing = :at_cell(cell) }
}

// The first press of an arrow key starts at the highest target.
pub fn step(arrow: Pixel) {
  next = if @cursor is some(from) {
    picking.step(lens.camera, @targets, from, arrow)
  } else {
    highest_target()
  }

  if next is some(cell) { point_at(cell) }
}

pub fn use_at_cursor() {
  cell = @cursor else return
  if use_tool(cell) and @pointing is :at_cell(_) {
    if highest_target() is some(next) { point_at(next) } else { @pointing = :nowhere }
  }
}

fn highest_target() -> Cell? {
  @targets.max_by(cell => (cell.z, -cell.x.abs() - cell.y.abs()))
}

fn point_at(cell: Cell) {
  @pointing = :at_cell(cell)
  lens.bring_into_view(cell.z)
}

fn use_tool(cell: Cell) -> ignorable Bool {
  if not play.make_move(@tool.move_at(cell)) { return false }
  if not closing.is_up { lens.bring_into_view(cell.z) }
  true
}
