// Puts the whole picture together, from back to front.
import browser
import ../rules/cell { Cell }
import ../rules/game { Game }
import ../rules/layout { Land }
import ./brush { Brush }
import ./camera { Camera, Point }
import ./land
import ./sky

type Figure = land(Cell, Land)

// Nothing reaches far out of its own column of cells. So it's enough to draw the columns from far
// to near, and each one from the bottom up.
data Sprite { nearness: F64, level: F64, figure: Figure }

pub fn draw(brush: Brush, game: Game) {
  brush.pen.line_cap = :round
  brush.pen.line_join = :round
  sky.draw(brush)
  for sprite in sprites(brush.camera, game).sorted_by(sprite => (sprite.nearness, sprite.level)) {
    draw_figure(brush, game, sprite.figure)
  }
}

fn sprites(camera: Camera, game: Game) -> List<Sprite> {
  game.tower.layout.land.map((cell, part) => sprite_at(camera, Point.of(cell), :land(cell, part)))
}

fn sprite_at(camera: Camera, point: Point, figure: Figure) -> Sprite {
  Sprite { nearness: camera.nearness(point.x, point.y), level: point.z, figure }
}

fn draw_figure(brush: Brush, game: Game, figure: Figure) {
  layout = game.tower.layout
  match figure {
    :land(cell, part) => land.draw(brush, layout, cell, part)
  }
}
