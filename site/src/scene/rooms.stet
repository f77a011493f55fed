// Bedrooms, gardens, bell lofts and ledges.
import browser
import math { pi }
import ../rules/cell { Cell }
import ../rules/layout { Layout, Piece }
import ../rules/routes
import ./brush { Brush, Square }
import ./camera { Point, Side }
import ./color { Color, rgb, white }
import ./noise { noise_at, one_of }
import ./people
import ./roofs { gold_tiles, jade_tiles, timber }

const plasters = [rgb(0xfff3dc), rgb(0xfff3dc), rgb(0xffd9c4), rgb(0xffe9ae), rgb(0xe6efd6)]
const blossoms = [rgb(0xf6a9c0), rgb(0xf6a9c0), rgb(0xe8764a), rgb(0x6db36b), rgb(0xf3c84f)]
const vermilion = rgb(0xd1472f)
const masonry = rgb(0xe3dccd)
const leaves = rgb(0x5c9e5a)
const bronze = rgb(0xd9a441)
const lamplight = rgb(0xffd477)

// What's going on in a room just now.
pub data Life { residents: Int = 0, swing: F64 = 0.0 }

pub fn draw(brush: Brush, layout: Layout, cell: Cell, piece: Piece, life: Life) {
  if not layout.is_seated(cell) and wall_side(layout, cell) is some(wall) {
    roofs.draw_brackets(
      brush,
      Point.of(cell),
      wall,
      if piece.has_walls { timber.shaded(1.2) } else { masonry },
    )
  }

  match piece {
    :bedroom => draw_bedroom(brush, layout, cell, life.residents)
    :garden => draw_garden(brush, cell)
    :bell_loft => draw_bell_loft(brush, cell, life.swing)
    :ledge => draw_ledge(brush, cell)
  }

  if piece.has_walls { draw_top(brush, layout, cell, piece) }
}

// The side on which a piece or a bay hangs, which is toward a seated room if there is one.
pub fn wall_side(layout: Layout, cell: Cell) -> Side? {
  walls = Side.all.filter(side => layout.has_walls(side.of(cell)))
  walls.max_by(side => layout.is_seated(side.of(cell)))
}

fn outer_sides(brush: Brush, layout: Layout, cell: Cell) -> List<Side> {
  Side.all.filter(side => brush.camera.faces(side) and layout.pieces.get(side.of(cell)) != :bedroom)
}

fn draw_top(brush: Brush, layout: Layout, cell: Cell, piece: Piece) {
  top = Point.of(cell).up(1.0)
  if layout.pieces.has(cell.above()) or layout.land.has(cell.above()) {
    for side in outer_sides(brush, layout, cell) { roofs.draw_awning(brush, Point.of(cell), side) }
  } else if piece == :bedroom or layout.bays.has(cell.above()) {
    roofs.draw_roof(brush, Square(top.up(-0.08), 0.61), Square(top.up(0.4), 0.09), jade_tiles)
  } else {
    roofs.draw_roof(brush, Square(top.up(-0.08), 0.66), Square(top.up(0.25), 0.24), gold_tiles)
    brush.block(top.up(0.25), 0.22, 0.2, vermilion)
    roofs.draw_roof(brush, Square(top.up(0.42), 0.4), Square(top.up(0.85), 0.02), gold_tiles)
    brush.line(top.up(0.85), top.up(1.15), bronze, 0.03)
    brush.upright(top.up(0.97), 1.0, () => brush.disc(0.0, 0.0, 0.05, bronze))
  }
}

fn draw_bedroom(brush: Brush, layout: Layout, cell: Cell, residents: Int) {
  brush.block(Point.of(cell), 0.5, 1.0, one_of(plasters, cell, 0))
  for side in outer_sides(brush, layout, cell) {
    frame = timber.shaded(brush.light_on(side) + 0.1)
    brush.on_wall(Point.of(cell), side, () => {
      brush.rectangle(-0.5, 0.0, 1.0, 0.07, frame)
      brush.rectangle(-0.5, 0.0, 0.05, 1.0, frame)
      brush.rectangle(0.45, 0.0, 0.05, 1.0, frame)
      brush.rectangle(-0.5, 0.76, 1.0, 0.24, timber.faded(0.16))
      is_door = routes.is_doorstep(layout, side.of(cell))
      draw_opening(brush, cell, is_door, residents, frame)
    })
  }
}

// A door or a window. It's shuttered until somebody moves in.
fn draw_opening(brush: Brush, cell: Cell, is_door: Bool, residents: Int, frame: Color) {
  if residents > 0 { brush.glow(0.0, 0.44, 0.5, lamplight.faded(0.55)) }
  trace_opening(brush, cell, is_door)
  brush.pen.fill_style = (if residents > 0 { lamplight } else { rgb(0x55586e) }).css()
  brush.pen.fill()
  if residents > 0 {
    people.draw_at_window(brush, cell, residents, if is_door { 0.14 } else { 0.24 })
  } else {
    for bar in [-0.1, 0.0, 0.1] { brush.rectangle(bar - 0.012, 0.25, 0.024, 0.38, frame) }
    brush.rectangle(-0.2, 0.43, 0.4, 0.024, frame)
  }

  trace_opening(brush, cell, is_door)
  brush.stroke(if is_door { vermilion } else { frame }, 0.05)
  if residents > 0 and not is_door { draw_window_box(brush, cell, frame) }
}

fn trace_opening(brush: Brush, cell: Cell, is_door: Bool) {
  pen = brush.pen
  pen.begin_path()
  if is_door {
    pen.move_to(0.23, 0.08)
    pen.arc(0.0, 0.47, 0.23, 0, pi)
    pen.line_to(-0.23, 0.08)
  } else if noise_at(cell, 1) < 0.5 {
    pen.ellipse(0.0, 0.44, 0.28, 0.24, 0, 0, 2.0 * pi)
  } else {
    pen.rect(-0.28, 0.24, 0.56, 0.4)
  }

  pen.close_path()
}

fn draw_window_box(brush: Brush, cell: Cell, frame: Color) {
  for bloom in 0..5 {
    color = if bloom % 2 == 0 { leaves } else { one_of(blossoms, cell, 2) }
    brush.disc(F64(bloom) * 0.11 - 0.22, 0.23, 0.05, color)
  }

  brush.rectangle(-0.29, 0.14, 0.58, 0.08, frame)
}

fn draw_garden(brush: Brush, cell: Cell) {
  foot = Point.of(cell)
  brush.block(foot, 0.5, 0.2, masonry)
  brush.square(Square(foot.up(0.2), 0.43), rgb(0x8cc069))
  for side in Side.all {
    if brush.camera.faces(side) {
      brush.on_wall(foot, side, () => draw_vines(brush, cell, side))
    }
  }

  crown = one_of(blossoms, cell, 0)
  sway = 0.015 * (brush.time * 1.3 + 6.0 * noise_at(cell, 1)).sin()
  brush.upright(foot.up(0.2), 1.0, () => {
    brush.oval(0.03, 0.0, 0.28, 0.13, leaves.faded(0.5))
    brush.outline([(0.0, 0.0), (0.04, 0.2), (-0.12, 0.4), (0.04, 0.2), (0.14, 0.42)])
    brush.stroke(rgb(0x6e4b38), 0.06)
    for (x, y, size) in [(-0.21, 0.44, 0.17), (0.21, 0.46, 0.18), (0.0, 0.58, 0.22)] {
      brush.disc(x + sway, y, size, crown.shaded(0.9))
      brush.disc(x + sway - 0.03, y + 0.04, size * 0.75, crown.mixed(white, 0.2))
    }

    brush.disc(-0.36, 0.05, 0.09, leaves)
    brush.disc(0.3, -0.02, 0.07, leaves.shaded(1.15))
    brush.disc(-0.1, -0.15, 0.03, white)
    brush.disc(0.1, -0.13, 0.03, crown)
  })
}

fn draw_vines(brush: Brush, cell: Cell, side: Side) {
  longest = if cell.z == 0 { 0.1 } else { 0.6 }
  for vine in 0..4 {
    x = F64(vine) * 0.23 - 0.35
    end = 0.14 - longest * noise_at(cell, vine + 4 * Int(side))
    brush.outline([(x, 0.18), (x + 0.012 * (brush.time + x * 9.0).sin(), end)])
    brush.stroke(leaves.shaded(0.9 + 0.2 * F64(vine % 2)), 0.075)
  }
}

fn draw_bell_loft(brush: Brush, cell: Cell, swing: F64) {
  foot = Point.of(cell)
  brush.block(foot, 0.5, 0.16, masonry)
  posts = Side.all.map(side => Square(foot.up(0.16), 0.44).corner(side, 1.0))
  far_to_near = posts.sorted_by(post => brush.camera.nearness(post.x, post.y))
  for i, post in far_to_near {
    // The nearest post is slimmer, so that it hides less of the bell.
    brush.block(post, if i == 3 { 0.035 } else { 0.055 }, 0.7, vermilion)
    if i == 2 { draw_bell(brush, foot.up(0.62), swing) }
  }

  brush.block(foot.up(0.86), 0.5, 0.14, vermilion)
}

fn draw_bell(brush: Brush, pivot: Point, swing: F64) {
  brush.upright(pivot, 1.0, () => {
    brush.pen.rotate(swing)
    brush.oval(0.0, -0.48, 0.25, 0.08, bronze.shaded(0.75))
    brush.pen.begin_path()
    brush.pen.move_to(-0.25, -0.46)
    brush.pen.bezier_curve_to(-0.14, -0.36, -0.26, 0.0, 0.0, 0.0)
    brush.pen.bezier_curve_to(0.26, 0.0, 0.14, -0.36, 0.25, -0.46)
    brush.pen.quadratic_curve_to(0.0, -0.57, -0.25, -0.46)
    brush.fill(bronze)
    brush.oval(-0.11, -0.3, 0.03, 0.12, white.faded(0.5))
  })
}

fn draw_ledge(brush: Brush, cell: Cell) {
  foot = Point.of(cell)
  brush.block(foot.up(-0.1), 0.5, 0.1, masonry)
  brush.trace_square(Square(foot, 0.38))
  brush.stroke(masonry.shaded(0.85), 0.025 * brush.camera.scale)
}
