// Puts the whole picture together, from back to front.
import browser
import ../rules/cell { Cell }
import ../rules/game { Game }
import ../rules/layout { Bay, Land, Layout, Piece }
import ../rules/residents
import ../rules/tools { Tool }
import ./air
import ./bamboo { Half }
import ./brush { Brush }
import ./camera { Camera, Point }
import ./guides { Guides }
import ./land
import ./people
import ./rooms
import ./ruler
import ./sky

type Figure =
  | land(Cell, Land)
  | piece(Cell, Piece)
  | bay(Cell, Bay, Half)
  | yard
  | builder(Int, Point)
  | lantern(Cell)
  | cloud(Int, Point)
  | preview(Cell, Tool)

// Nothing reaches far out of its own column of cells. So it's enough to draw the columns from far
// to near, and each one from the bottom up. Within a cell, `layer` decides.
data Sprite { nearness: F64, level: F64, figure: Figure }

table layer(figure: Figure) -> F64 {
  :bay(_, _, :far) or :yard     => 0.1
  :builder(_, _) or :lantern(_) => 0.2
  :bay(_, _, :near)             => 0.3
  else                          => 0.0
}

pub fn draw(brush: Brush, game: Game, aids: Guides) {
  brush.pen.line_cap = :round
  brush.pen.line_join = :round
  sky.draw(brush)
  for floor in game.tower.gale_floors { air.draw_gale(brush, floor) }

  var all = sprites(brush, game)
  if aids.cursor is some(cell) and aids.refusal is none {
    all.push(in_cell(brush.camera, cell, :preview(cell, aids.tool)))
  }

  all.sort_by(sprite => (sprite.nearness, sprite.level))
  for sprite in all { draw_figure(brush, game, sprite.figure) }
  guides.draw(brush, game.tower, aids)
  ruler.draw(brush, game.site, game.top_floor(), aids.cursor?.floor())
}

fn sprites(brush: Brush, game: Game) -> List<Sprite> {
  (camera, layout) = (brush.camera, game.tower.layout)
  var all = layout.land.map((cell, part) => in_cell(camera, cell, :land(cell, part)))
  for cell, piece in layout.pieces { all.push(in_cell(camera, cell, :piece(cell, piece))) }
  for cell, bay in layout.bays {
    for half in Half.all { all.push(in_cell(camera, cell, :bay(cell, bay, half))) }
  }

  all.push(in_cell(camera, game.tower.yard, :yard))
  for builder, cell in game.tower.crew {
    all.push(in_cell(camera, cell, :builder(builder, Point.of(cell))))
  }

  for cell in game.loose_lanterns() { all.push(in_cell(camera, cell, :lantern(cell))) }
  for cloud in 0..air.cloud_count {
    point = air.cloud_position(cloud, game.site.cloud_floor, brush.time)
    all.push(at_point(camera, point, :cloud(cloud, point)))
  }

  all
}

fn in_cell(camera: Camera, cell: Cell, figure: Figure) -> Sprite {
  at_point(camera, Point.of(cell), figure)
}

fn at_point(camera: Camera, point: Point, figure: Figure) -> Sprite {
  Sprite { nearness: camera.nearness(point.x, point.y), level: point.z + layer(figure), figure }
}

fn draw_figure(brush: Brush, game: Game, figure: Figure) {
  (tower, layout) = (game.tower, game.tower.layout)
  match figure {
    :land(cell, part) => land.draw(brush, layout, cell, part)
    :piece(cell, piece) => rooms.draw(brush, layout, cell, piece, rooms.Life {
      residents: residents.household(layout, cell),
    })
    :bay(cell, bay, half) => bamboo.draw_bay(
      brush,
      layout,
      cell,
      bay,
      half,
      if tower.can_reach(cell) { bamboo.fresh_cane } else { bamboo.cut_off_cane },
    )
    :yard => bamboo.draw_yard(brush, tower.yard, tower.spare_poles)
    :builder(builder, feet) => people.draw_builder(brush, builder, feet, 0.0)
    :lantern(cell) => air.draw_stray_lantern(brush, cell)
    :cloud(cloud, point) => air.draw_cloud(brush, cloud, point)
    :preview(cell, tool) => brush.with_opacity(0.65, () => draw_preview(brush, layout, cell, tool))
  }
}

fn draw_preview(brush: Brush, layout: Layout, cell: Cell, tool: Tool) {
  if tool.piece is some(piece) { rooms.draw(brush, layout, cell, piece, rooms.Life {}) }
  if tool == :lash and layout.bay_for(cell) is some(bay) {
    for half in Half.all {
      bamboo.draw_bay(brush, layout, cell, bay, half, bamboo.fresh_cane)
    }
  }
}
