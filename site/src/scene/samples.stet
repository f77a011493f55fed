// The small pictures on the tools' buttons, which are drawn as the real things are.
import browser
import ../rules/cell { Cell }
import ../rules/layout { Layout }
import ../rules/tools { Tool }
import ./bamboo { Half }
import ./brush { Brush }
import ./camera { Camera, Pixel, Point }
import ./color { rgb }
import ./roofs { timber }
import ./rooms

const place = Cell(0, 0, 0)

table height_of(tool: Tool) -> F64 {
  :bedroom   => 1.15
  :bell_loft => 1.8
  :ledge     => -0.2
  :garden    => 0.7
  else       => 1.0
}

pub fn draw(canvas: HTMLCanvasElement, tool: Tool) {
  pen = canvas.get_context("2d") else return
  pen.line_cap = :round
  pen.line_join = :round
  (size, height) = (F64(canvas.width), height_of(tool))
  middle = Pixel { x: size / 2.0, y: size / 2.0 }
  camera = Camera(size, size, middle, size / max(height + 0.8, 1.7), height / 2.0, 0.0)
  brush = Brush { pen, camera, weather: color.weather_at(:meadow), time: 0.0 }

  var layout = Layout { land: Map() }
  if tool == :ledge { layout.pieces[Cell(0, -1, 0)] = :bedroom }
  if tool.piece is some(piece) {
    rooms.draw(brush, layout, place, piece, rooms.Life { residents: 1 })
  } else if tool == :lash {
    for half in Half.all {
      bamboo.draw_bay(brush, layout, place, :standing, half, bamboo.fresh_cane)
    }
  } else if tool == :untie {
    draw_loose_poles(brush)
  } else {
    draw_mallet(brush)
  }
}

// A mallet over the blocks that it has knocked loose.
fn draw_mallet(brush: Brush) {
  for (x, y, half) in [(-0.45, 0.1, 0.17), (0.35, -0.05, 0.12), (0.1, 0.4, 0.15)] {
    brush.block(Point(x, y, -0.05), half, half * 1.5, rgb(0xe3dccd))
  }

  brush.upright(Point(0.0, 0.0, 0.8), 1.0, () => {
    brush.pen.rotate(0.9)
    brush.rectangle(-0.05, -0.8, 0.1, 1.15, rgb(0xdcb877))
    brush.rectangle(-0.36, -0.07, 0.72, 0.36, timber)
    for x in [-0.28, 0.22] { brush.rectangle(x, -0.07, 0.06, 0.36, bamboo.twine) }
  })
}

fn draw_loose_poles(brush: Brush) {
  for lean in [-0.4, -0.15, 0.15, 0.4] {
    bamboo.draw_pole(
      brush,
      Point(-lean * 0.5, lean * 0.5, -0.2),
      Point(lean, -lean, 1.2),
      bamboo.fresh_cane,
    )
  }

  brush.upright(Point(0.0, 0.0, 0.27), 1.0, () => {
    brush.outline([(-0.1, 0.0), (0.1, 0.0), (0.3, 0.12), (0.45, -0.02), (0.55, -0.25)])
    brush.stroke(bamboo.twine, 0.07)
  })
}
