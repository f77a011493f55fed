// Floor numbers. Height and distance look alike in this projection, so there's a column of them at
// the side, and one on each thing that floats.
import browser
import ../rules/cell { Cell }
import ../rules/game { Game }
import ./brush { Brush }
import ./camera { Pixel, Point }
import ./color { Color, rgb, white }
import ./picking

const slate = rgb(0x24404a)
const gale = rgb(0xb93f28)
const tag_height = 22.0

// `chosen` is the floor that the cursor is on.
pub fn draw(brush: Brush, game: Game, chosen: Int?) {
  brush.pen.font = "600 12px system-ui, sans-serif"
  brush.pen.text_baseline = :middle
  brush.pen.text_align = :center
  for floor in 1..=game.top_floor() { draw_floor(brush, game, floor, floor == chosen) }
  for cell in picking.visible(brush.camera, game.tower.layout, :bedroom, floating_places(game)) {
    below = brush.camera.project(Point.of(cell))
    draw_tag(
      brush,
      Pixel { ..below, y: below.y + brush.camera.scale * 0.45 },
      "floor {cell.floor()}",
      slate.faded(0.6),
      white,
    )
  }
}

// The stray lanterns, and the tops of the floating rocks that are still bare.
fn floating_places(game: Game) -> List<Cell> {
  layout = game.tower.layout
  rocks = game.site.floating_rocks().map(rock => rock.above())
  game.loose_lanterns() + rocks.filter(cell => layout.is_open(cell) and not layout.bays.has(cell))
}

fn draw_floor(brush: Brush, game: Game, floor: Int, is_chosen: Bool) {
  camera = brush.camera
  at = Pixel {
    x: min(camera.origin.x + camera.scale * 5.0, camera.width - 16.0),
    y: camera.project(Point(0.0, 0.0, F64(floor) - 0.5)).y,
  }

  (is_gale, is_clouds) = (game.tower.gale_floors.has(floor), floor == game.site.cloud_floor)
  has_room = at.x < camera.width - 50.0
  note = if has_room and is_clouds {
    " · clouds"
  } else if has_room and is_gale {
    " · gale"
  } else {
    ""
  }

  ink = if is_gale { gale } else { slate }
  if is_chosen or is_clouds {
    draw_tag(brush, at, "{floor}{note}", white, ink)
  } else {
    draw_tag(brush, at, "{floor}{note}", ink.faded(if is_gale { 0.8 } else { 0.45 }), white)
  }
}

fn draw_tag(brush: Brush, middle: Pixel, text: Str, paper: Color, ink: Color) {
  pen = brush.pen
  width = if text.size <= 2 { tag_height } else { pen.measure_text(text).width + 14.0 }
  pen.begin_path()
  pen.round_rect(middle.x - width / 2.0, middle.y - tag_height / 2.0, width, tag_height, [
    tag_height / 2.0,
  ])
  pen.fill_style = paper.css()
  pen.fill()
  pen.fill_style = ink.css()
  pen.fill_text(text, middle.x, middle.y + 0.5)
}
