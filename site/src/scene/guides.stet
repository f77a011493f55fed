// What's drawn over the picture to help the player aim.
import browser
import ../rules/cell { Cell }
import ../rules/tools { Tool }
import ../rules/tower { Refusal, Tower }
import ./brush { Brush, Square }
import ./camera { Point, Side }
import ./color { Color, rgb, white }
import ./picking

const warning = rgb(0xe8341c)
const marker_edge = rgb(0x24524c)

pub data Guides {
  tool: Tool,
  markers: List<Cell> = [],
  cursor: Cell? = none,
  refusal: Refusal? = none,
}

pub fn draw(lit: Brush, tower: Tower, guides: Guides) {
  // Guides are as bright by night as by day.
  brush = Brush { ..lit, weather: color.Weather { ..lit.weather, light: white } }
  for cell in guides.markers {
    if cell != guides.cursor {
      draw_marker(brush, picking.marker(tower.layout, guides.tool, cell))
    }
  }

  cursor = guides.cursor else return
  draw_cell(brush, cursor, if guides.refusal is none { white } else { warning })
  match guides.refusal {
    some(:strands(builder)) => draw_alarm(brush, tower.crew[builder])
    some(:carries_bay) => draw_alarm(brush, cursor.above())
    some(:holds_piece(cell)) | some(:holds_bay(cell)) => draw_alarm(brush, cell)
    else => {}
  }
}

fn draw_marker(brush: Brush, point: Point) {
  brush.square(Square(point, 0.11 + 0.012 * (brush.time * 3.0).sin()), white)
  brush.stroke(marker_edge, 1.5)
}

fn draw_cell(brush: Brush, cell: Cell, ink: Color) {
  (floor, ceiling) = (Square(Point.of(cell), 0.5), Square(Point.of(cell).up(1.0), 0.5))
  brush.square(floor, ink.faded(0.3))
  brush.stroke(ink, 2.0)
  brush.trace_square(ceiling)
  brush.stroke(ink.faded(0.6), 1.2)
  for side in Side.all {
    brush.line(floor.corner(side, 1.0), ceiling.corner(side, 1.0), ink.faded(0.6), 0.018)
  }
}

// An exclamation mark over whoever or whatever a move would endanger.
fn draw_alarm(brush: Brush, cell: Cell) {
  brush.upright(Point.of(cell).up(0.85 + 0.04 * (brush.time * 6.0).sin()), 1.0, () => {
    brush.disc(0.0, 0.0, 0.19, warning)
    brush.stroke(white, 0.03)
    brush.rectangle(-0.025, -0.02, 0.05, 0.14, white)
    brush.disc(0.0, -0.085, 0.03, white)
  })
}
