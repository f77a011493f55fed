// The floor numbers at the side of the picture, which also mark the clouds and the gale.
import browser
import ../rules/sites { Site }
import ./brush { Brush }
import ./camera { Point, floor_height }
import ./color { rgb, white }

const plain = rgb(0x24404a)
const gale = rgb(0xb93f28)

// `chosen` is the floor that the cursor is on.
pub fn draw(brush: Brush, site: Site, top_floor: Int, chosen: Int?) {
  (pen, camera) = (brush.pen, brush.camera)
  x = min(camera.origin.x + camera.scale * 5.2, camera.width - 16.0)
  has_room = x < camera.width - 90.0
  pen.font = "600 12px system-ui, sans-serif"
  pen.text_baseline = :middle
  for floor in 1..=top_floor {
    y = camera.project(Point(0.0, 0.0, F64(floor) - 0.5)).y
    is_gale = site.gale_floors().has(floor)
    is_lit = floor == chosen or floor == site.cloud_floor
    note = if floor == site.cloud_floor { "clouds" } else if is_gale { "gale" } else { "" }
    width = if has_room and not note.is_empty() {
      30.0 + pen.measure_text(note).width
    } else {
      22.0
    }

    pen.begin_path()
    pen.round_rect(x - 11.0, y - 11.0, width, 22.0, [11.0])
    pen.fill_style =
      (if is_lit { white } else if is_gale { gale.faded(0.8) } else { plain.faded(0.45) }).css()
    pen.fill()
    pen.fill_style = (if not is_lit { white } else if is_gale { gale } else { plain }).css()
    pen.text_align = :center
    pen.fill_text("{floor}", x, y + 0.5)
    pen.text_align = :left
    if has_room { pen.fill_text(note, x + 11.0, y + 0.5) }
  }
}
