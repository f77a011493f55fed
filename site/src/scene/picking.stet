// Works out which cell the player means by pointing at a pixel.
import ../rules/cell { Cell }
import ../rules/layout { Layout, Piece }
import ../rules/tools { Tool }
import ./camera { Camera, Pixel, Point, Side }

// Something that a line of sight can hit. Its heights are from its cell's floor, and it's `half`
// from its middle to each side. Pointing at its top means the cell `on_top`, and pointing at a side
// means the next cell, if it has walls.
data Solid {
  cell: Cell,
  bottom: F64 = 0.0,
  top: F64 = 1.0,
  half: F64 = 0.5,
  on_top: Cell,
  has_sides: Bool = true,
}

data Hit { nearness: F64, meant: Cell }

// A line of sight, and how far it moves for each unit that it comes nearer.
data Ray { start: Point, step: Point }

// A target's marker wins if the pointer is on it. Otherwise it's whatever surface is there.
pub fn pick(camera: Camera, layout: Layout, tool: Tool, targets: [Cell], pixel: Pixel) -> Cell? {
  surface = first_hit(ray_through(camera, pixel), solids(layout, tool))
  snap = camera.scale * if surface is none { 0.6 } else { 0.28 }
  distance_to = Map.of(
    visible(camera, layout, tool, targets),
    cell => (cell, camera.project(marker(layout, tool, cell)).distance_to(pixel)),
  )
  nearest = distance_to.keys().min_by(cell => distance_to[cell])
  if nearest is some(cell) and distance_to[cell] <= snap { return cell }
  meant = (try surface).meant
  if tool == :take_down and not layout.pieces.has(meant) { none } else { meant }
}

// Where a target's marker is drawn.
pub fn marker(layout: Layout, tool: Tool, cell: Cell) -> Point {
  Point.of(cell).up(marker_height(tool, layout.pieces.get(cell)))
}

table marker_height(tool: Tool, piece: Piece?) -> F64 {
  :untie     | _                                  => 0.5
  :take_down | some(:bedroom) or some(:bell_loft) => 0.5
  :take_down | some(:garden)                      => 0.2
  _          | _                                  => 0.0
}

// The targets whose markers have nothing in front of them. Bays can be untied through anything.
pub fn visible(camera: Camera, layout: Layout, tool: Tool, targets: [Cell]) -> List<Cell> {
  if tool == :untie { return targets }
  in_the_way = solids(layout, tool).filter(solid => solid.cell.z >= 0)

  // A piece's marker is inside it, and is hidden only by what's nearer than its own front corner.
  slack = if tool == :take_down { 0.75 } else { 0.05 }
  targets.filter(cell => {
    point = marker(layout, tool, cell)
    hit = first_hit(ray_through(camera, camera.project(point)), in_the_way) else return true
    hit.nearness < camera.nearness(point.x, point.y) + slack
  })
}

// The target that an arrow key leads to. Those that are straight ahead count as nearer.
pub fn step(camera: Camera, targets: [Cell], from: Cell, arrow: Pixel) -> Cell? {
  start = camera.project(Point.of(from))
  costs = targets.filter_map(cell => {
    end = camera.project(Point.of(cell))
    (dx, dy) = (end.x - start.x, end.y - start.y)
    (ahead, aside) = (dx * arrow.x + dy * arrow.y, (dx * arrow.y - dy * arrow.x).abs())
    if ahead > 1.0 { some((cell, ahead + 2.0 * aside)) } else { none }
  })

  (try costs.min_by(((_, cost)) => cost)).0
}

// Bays are see-through to the tools that install a piece or take one down.
fn solids(layout: Layout, tool: Tool) -> List<Solid> {
  if tool == :untie {
    return layout.bays.map((cell, _) => Solid { cell, on_top: cell, has_sides: false })
  }

  var all = List<Solid>()
  for cell, land in layout.land {
    if land != :pine { all.push(Solid { cell, on_top: cell.above() }) }
  }

  for cell, piece in layout.pieces {
    all.push(match piece {
      :ledge => Solid { cell, bottom: -0.15, top: 0.0, on_top: cell, has_sides: false }
      :garden => Solid { cell, top: 0.2, on_top: cell, has_sides: false }
      :bedroom | :bell_loft => Solid { cell, on_top: cell.above() }
    })
  }

  if tool == :lash {
    for cell, _ in layout.bays {
      all.push(Solid { cell, on_top: over_stack(layout, cell), has_sides: false })
    }
  }

  if tool == :take_down {
    for cell, piece in layout.pieces { all.extend(trimmings(layout, cell, piece)) }
    return all.map(solid => Solid { ..solid, on_top: solid.cell, has_sides: false })
  }

  all
}

// Roughly what else is drawn of a piece: its brackets, a garden's tree and a bell loft's spire.
fn trimmings(layout: Layout, cell: Cell, piece: Piece) -> List<Solid> {
  part = Solid { cell, half: 0.25, on_top: cell }
  var parts = List<Solid>()
  if not layout.is_seated(cell) { parts.push(Solid { ..part, bottom: -0.45, top: 0.0 }) }
  if piece == :garden { parts.push(Solid { ..part, top: 0.85 }) }

  above = cell.above()
  is_topmost = not (layout.pieces.has(above) or layout.land.has(above) or layout.bays.has(above))
  if piece == :bell_loft and is_topmost { parts.push(Solid { ..part, top: 1.7 }) }
  parts
}

fn over_stack(layout: Layout, bay: Cell) -> Cell {
  var cell = copy bay
  while layout.bays.has(cell) { cell = cell.above() }
  cell
}

fn ray_through(camera: Camera, pixel: Pixel) -> Ray {
  (start, nearer) = (camera.unproject(pixel, 0.0), camera.unproject(pixel, 1.0))
  Ray { start, step: nearer.moved(-start.x, -start.y, -start.z) }
}

fn first_hit(ray: Ray, all: [Solid]) -> Hit? {
  all.filter_map(solid => hit_on(ray, solid)).max_by(hit => hit.nearness)
}

fn hit_on(ray: Ray, solid: Solid) -> Hit? {
  foot = Point.of(solid.cell)
  (far_x, near_x) = span(ray.start.x, ray.step.x, foot.x - solid.half, foot.x + solid.half)
  (far_y, near_y) = span(ray.start.y, ray.step.y, foot.y - solid.half, foot.y + solid.half)
  (far_z, near_z) = span(ray.start.z, ray.step.z, foot.z + solid.bottom, foot.z + solid.top)
  nearness = min(min(near_x, near_y), near_z)
  if not (max(max(far_x, far_y), far_z) <= nearness) { return none }
  if nearness == near_z or not solid.has_sides { return Hit { nearness, meant: solid.on_top } }

  side: Side = if nearness == near_x {
    if ray.step.x > 0.0 { :east } else { :west }
  } else {
    if ray.step.y > 0.0 { :south } else { :north }
  }

  Hit { nearness, meant: side.of(solid.cell) }
}

// How near a ray is when it crosses two parallel planes, with the farther crossing first.
fn span(start: F64, rate: F64, low: F64, high: F64) -> (F64, F64) {
  (a, b) = ((low - start) / rate, (high - start) / rate)
  (min(a, b), max(a, b))
}
