// Puts the whole picture together, from back to front.
import browser
import ../rules/cell { Cell }
import ../rules/game { Game }
import ../rules/layout { Bay, Land, Layout, Piece }
import ../rules/tools { Tool }
import ./air
import ./bamboo { Half }
import ./brush { Brush }
import ./bustle { Bustle, Stride, Wreck }
import ./camera { Camera, Point }
import ./effects
import ./guides { Guides }
import ./land
import ./people
import ./rooms
import ./ruler
import ./sky

// One moment of a game. `layout` is as much of the tower as the builders have finished.
data Scene { game: read Game, bustle: read Bustle, layout: Layout, now: F64, is_finished: Bool }

type Figure =
  | land(Cell, Land)
  | piece(Cell, Piece)
  | wreck(Wreck)
  | bay(Cell, Bay, Half)
  | yard
  | builder(Int, Stride)
  | lantern(Cell)
  | cloud(Int, Point)
  | preview(Cell, Tool)

// Nothing reaches far out of its own column of cells. So it's enough to draw the columns from far
// to near, and each one from the bottom up. Within a cell, `layer` decides.
data Sprite { nearness: F64, level: F64, figure: Figure }

table layer(figure: Figure) -> F64 {
  :bay(_, _, :far) or :yard           => 0.1
  :builder(_, _) or :lantern(_)       => 0.2
  :bay(_, _, :near) or :preview(_, _) => 0.3
  else                                => 0.0
}

// There are no guides while the player is only watching.
pub fn draw(brush: Brush, game: Game, bustle: Bustle, now: F64, is_finished: Bool, aids: Guides?) {
  scene = Scene { game, bustle, layout: bustle.shown(game.tower.layout, now), now, is_finished }
  brush.pen.line_cap = :round
  brush.pen.line_join = :round
  sky.draw(brush)
  for floor in game.tower.gale_floors { air.draw_gale(brush, floor) }

  var all = still_sprites(brush.camera, scene) + moving_sprites(brush, scene)
  if aids is some(Guides { tool, cursor: some(cell), refusal: none, .. }) {
    all.push(in_cell(brush.camera, cell, :preview(cell, tool)))
  }

  all.retain(sprite => is_in_view(brush.camera, sprite))
  all.sort_by(sprite => (sprite.nearness, sprite.level))
  for sprite in all { draw_figure(brush, scene, sprite.figure) }
  draw_effects(brush, scene)
  if aids is some(shown) {
    guides.draw(brush, game.tower, shown)
    ruler.draw(brush, game, shown.cursor?.floor())
  }
}

// Only the tower can be far taller than the window, so nothing else is worth leaving out.
fn is_in_view(camera: Camera, sprite: Sprite) -> Bool {
  :piece(cell, _) = sprite.figure else return true
  margin = 3.0 * camera.scale
  y = camera.project(Point.of(cell)).y
  y > -margin and y < camera.height + margin
}

fn still_sprites(camera: Camera, scene: Scene) -> List<Sprite> {
  var all = scene.layout.land.map((cell, part) => in_cell(camera, cell, :land(cell, part)))
  for cell, piece in scene.layout.pieces { all.push(in_cell(camera, cell, :piece(cell, piece))) }
  for cell, bay in scene.layout.bays {
    for half in Half.all { all.push(in_cell(camera, cell, :bay(cell, bay, half))) }
  }

  for cell in scene.game.site.lanterns() { all.push(in_cell(camera, cell, :lantern(cell))) }
  all.push(in_cell(camera, scene.game.tower.yard, :yard))
  all
}

fn moving_sprites(brush: Brush, scene: Scene) -> List<Sprite> {
  (camera, tower) = (brush.camera, scene.game.tower)
  var all = List<Sprite>()
  for builder in 0..tower.crew.size {
    // Between two cells, a builder is drawn with the nearer one. Indoors, they can't be seen.
    stride = scene.bustle.stride_of(tower, builder, scene.now)
    outdoors = [stride.from, stride.to].filter(cell => not scene.layout.has_walls(cell))
    sprites = outdoors.map(cell => in_cell(camera, cell, :builder(builder, stride)))
    if sprites.max_by(sprite => (sprite.nearness, sprite.level)) is some(sprite) {
      all.push(sprite)
    }
  }

  for wreck in scene.bustle.wrecks(scene.now) {
    all.push(in_cell(camera, wreck.cell, :wreck(wreck)))
  }

  for cloud in 0..air.cloud_count {
    point = air.cloud_position(cloud, scene.game.site.cloud_floor, brush.time)
    all.push(at_point(camera, point, :cloud(cloud, point)))
  }

  all
}

fn in_cell(camera: Camera, cell: Cell, figure: Figure) -> Sprite {
  at_point(camera, Point.of(cell), figure)
}

fn at_point(camera: Camera, point: Point, figure: Figure) -> Sprite {
  Sprite { nearness: camera.nearness(point.x, point.y), level: point.z + layer(figure), figure }
}

fn draw_figure(brush: Brush, scene: Scene, figure: Figure) {
  (tower, layout) = (scene.game.tower, scene.layout)
  match figure {
    :land(cell, part) => land.draw(brush, layout, cell, part)
    :piece(cell, piece) => draw_piece(brush, scene, cell, piece)
    :wreck(wreck) => effects.draw_wreck(brush, layout, wreck)
    :bay(cell, bay, half) => draw_bay(brush, scene, cell, bay, half)
    :yard => bamboo.draw_yard(brush, tower.yard, scene.bustle.pile(tower, scene.now))
    :builder(builder, stride) => people.draw_builder(brush, builder, stride)
    :lantern(cell) if layout.pieces.has(cell) => air.draw_caught_lantern(brush, cell)
    :lantern(cell) => air.draw_stray_lantern(brush, cell)
    :cloud(cloud, point) => air.draw_cloud(brush, cloud, point)
    :preview(cell, tool) =>
      brush.with_opacity(0.65, () => draw_preview(brush, tower.layout, cell, tool))
  }
}

// A new piece lands with a bounce, and a new bell swings for a while.
fn draw_piece(brush: Brush, scene: Scene, cell: Cell, piece: Piece) {
  age = scene.bustle.age_of(cell, scene.now)
  ringing = if scene.is_finished {
    0.3 * (brush.time * 4.0).sin()
  } else {
    0.5 * (-age * 1.3).exp() * (age * 8.0).sin()
  }

  life = rooms.Life {
    residents: scene.bustle.at_home(scene.layout, cell, scene.now),
    swing: ringing,
  }

  brush.stretched(Point.of(cell), 1.0 - 0.6 * (-age * 8.0).exp() * (age * 16.0).cos(), () => {
    rooms.draw(brush, scene.layout, cell, piece, life)
  })
}

fn draw_bay(brush: Brush, scene: Scene, cell: Cell, bay: Bay, half: Half) {
  tower = scene.game.tower
  is_cut_off = tower.layout.bays.has(cell) and not tower.can_reach(cell)
  cane = if is_cut_off { bamboo.cut_off_cane } else { bamboo.fresh_cane }
  bamboo.draw_bay(brush, scene.layout, cell, bay, half, cane)
}

fn draw_preview(brush: Brush, layout: Layout, cell: Cell, tool: Tool) {
  if tool.piece is some(piece) { rooms.draw(brush, layout, cell, piece, rooms.Life {}) }
  if tool == :lash and layout.bay_for(cell) is some(bay) {
    for half in Half.all {
      bamboo.draw_bay(brush, layout, cell, bay, half, bamboo.fresh_cane)
    }
  }
}

fn draw_effects(brush: Brush, scene: Scene) {
  (bustle, now) = (scene.bustle, scene.now)
  for job in bustle.jobs { effects.draw_job(brush, job, now) }
  for flight in bustle.flights(now) { effects.draw_flight(brush, scene.game.tower.yard, flight) }
  for arrival in bustle.arrivals { effects.draw_arrival(brush, arrival, now) }
  if scene.is_finished { effects.draw_celebration(brush, scene.game.top_floor()) }
}
