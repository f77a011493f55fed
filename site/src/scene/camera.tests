fn turned(turns: F64) -> Camera {
  Camera(800.0, 600.0, Pixel { x: 400.0, y: 300.0 }, 100.0, 2.0, turns)
}

fn is_at(pixel: Pixel, x: F64, y: F64) -> Bool { pixel.distance_to(Pixel { x, y }) < 0.1 }

test "east is drawn down to the right, south down to the left, and a floor straight up" {
  camera = turned(0.0)
  expect is_at(camera.project(Point(0.0, 0.0, 2.0)), 400.0, 300.0)
  expect is_at(camera.project(Point(1.0, 0.0, 2.0)), 470.7, 335.4)
  expect is_at(camera.project(Point(0.0, 1.0, 2.0)), 329.3, 335.4)
  expect is_at(camera.project(Point(0.0, 0.0, 3.0)), 400.0, 205.0)
}

test "each quarter turn shows another pair of sides" {
  expect Side.all.filter(side => turned(0.0).faces(side)) == [Side.east, Side.south]
  expect Side.all.filter(side => turned(1.0).faces(side)) == [Side.east, Side.north]
  expect Side.all.filter(side => turned(-2.0).faces(side)) == [Side.west, Side.north]
}

test "unproject undoes project" (x: u8, y: u8, tenths: u8, nearness: i8) {
  camera = turned(F64(tenths) / 10.0)
  point = camera.unproject(Pixel { x: F64(x), y: F64(y) }, F64(nearness))
  expect is_at(camera.project(point), F64(x), F64(y))
  expect (camera.nearness(point.x, point.y) - F64(nearness)).abs() < 0.001
}

expect Side.all.map(side => side.of(Cell(1, 2, 3))) == Cell(1, 2, 3).sides()
