import ../rules/game { Game }

fn turned(turns: F64) -> Camera {
  Camera(800.0, 600.0, Pixel { x: 400.0, y: 300.0 }, 70.0, 1.0, turns)
}

// Two bedrooms at the origin, two bays to their east, and a ledge to the south of the upper one.
fn sample() -> Layout {
  var layout = Game(:meadow).tower.layout
  for z in 0..2 {
    layout.pieces[Cell(0, 0, z)] = :bedroom
    layout.bays[Cell(1, 0, z)] = :standing
  }

  layout.pieces[Cell(0, 1, 1)] = :ledge
  layout
}

fn pointing_at(point: Point, tool: Tool, turns: F64 = 0.0) -> Cell? {
  camera = turned(turns)
  pick(camera, sample(), tool, [], camera.project(point))
}

test "the ground, a roof and a ledge each mean the cell on top of them" {
  expect pointing_at(Point(2.3, 0.8, 0.0), :lash) == Cell(2, 1, 0)
  expect pointing_at(Point(0.0, 0.0, 2.0), :bedroom) == Cell(0, 0, 2)
  expect pointing_at(Point(0.0, 1.2, 1.0), :lash) == Cell(0, 1, 1)
  expect pointing_at(Point(0.0, 0.0, 9.0), :lash) is none
}

test "a wall means the cell outside it, from any side" {
  expect pointing_at(Point(0.0, 0.5, 1.7), :garden) == Cell(0, 1, 1)
  expect pointing_at(Point(-0.5, 0.0, 1.5), :garden, turns: 2.0) == Cell(-1, 0, 1)
  expect pointing_at(Point(0.0, -0.5, 0.5), :garden, turns: 2.0) == Cell(0, -1, 0)
}

test "a bay means itself to untie, and the top of its stack to lash" {
  expect pointing_at(Point(1.0, 0.0, 0.5), :untie) == Cell(1, 0, 0)
  expect pointing_at(Point(1.0, 0.0, 0.5), :lash) == Cell(1, 0, 2)
  expect pointing_at(Point(1.0, 0.0, 0.5), :untie, turns: 2.0) == Cell(1, 0, 0)
}

test "a marker in the open is picked, and one behind the tower isn't" {
  (camera, open, hidden) = (turned(0.0), Cell(-1, 1, 4), Cell(-1, -1, 0))
  expect visible(camera, sample(), :garden, [open, hidden]) == [open]
  expect pick(camera, sample(), :garden, [open, hidden], camera.project(Point.of(open))) == open
  expect pick(camera, sample(), :garden, [open, hidden], camera.project(Point.of(hidden))) != hidden
  expect visible(turned(2.0), sample(), :garden, [hidden]) == [hidden]
}

test "to Take down, any part of a piece means that piece, through bays, and the land means nothing" {
  expect pointing_at(Point(0.5, 0.0, 0.5), :take_down) == Cell(0, 0, 0)
  expect pointing_at(Point(0.0, 0.5, 1.7), :take_down) == Cell(0, 0, 1)
  expect pointing_at(Point(0.0, 0.0, 2.3), :take_down) == Cell(0, 0, 1)
  expect pointing_at(Point(0.0, 1.2, 1.0), :take_down) == Cell(0, 1, 1)
  expect pointing_at(Point(0.0, 0.9, 0.5), :take_down) == Cell(0, 1, 1)
  expect pointing_at(Point(2.3, 0.8, 0.0), :take_down) is none
}

test "a garden's tree and a bell loft's spire are theirs, and not the wall's behind them" {
  (camera, front) = (turned(0.0), Cell(1, 1, 0))
  (piece, height) = each((Piece.garden, 0.9), (Piece.bell_loft, 1.7))
  var layout = sample()
  layout.pieces[front] = piece
  expect pick(camera, layout, :take_down, [], camera.project(Point.of(front).up(height))) == front
}

test "a piece that's hidden isn't marked, or taken for the one in front of it" {
  (camera, hidden) = (turned(0.0), Cell(-1, -1, 0))
  var layout = sample()
  layout.pieces[hidden] = each(Piece.bedroom, Piece.garden)
  expect visible(camera, layout, :take_down, [hidden]) == []
  expect pick(
    camera,
    layout,
    :take_down,
    [hidden],
    camera.project(marker(layout, :take_down, hidden)),
  ) == Cell(0, 0, 1)
  expect visible(turned(2.0), layout, :take_down, [hidden]) == [hidden]
}

test "a room in a row is marked from every side" {
  var layout = Game(:meadow).tower.layout
  for x in -1..=1 { layout.pieces[Cell(x, 0, 0)] = :bedroom }
  row = layout.pieces.keys()
  expect visible(turned(each(0.0, 1.0, 2.0, 3.0)), layout, :take_down, row) == row
}

test "an arrow leads to the nearest target that way, if there is one" {
  targets = [Cell(0, 0, 0), Cell(0, 0, 3), Cell(0, 0, 1), Cell(1, -1, 0)]
  expect step(turned(0.0), targets, Cell(0, 0, 0), Pixel { x: 0.0, y: -1.0 }) == Cell(0, 0, 1)
  expect step(turned(0.0), targets, Cell(0, 0, 0), Pixel { x: 1.0, y: 0.0 }) == Cell(1, -1, 0)
  expect step(turned(0.0), targets, Cell(0, 0, 0), Pixel { x: -1.0, y: 0.0 }) is none
}
