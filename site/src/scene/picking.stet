// Works out which cell the player means by pointing at a pixel.
import ../rules/cell { Cell }
import ../rules/layout { Layout }
import ../rules/tools { Tool }
import ./camera { Camera, Pixel, Point, Side }

// Something that a line of sight can hit. Its heights are from its cell's floor. Pointing at its
// top means the cell `on_top`, and pointing at a side means the next cell, if it has walls.
data Solid { cell: Cell, bottom: F64 = 0.0, top: F64 = 1.0, on_top: Cell, has_sides: Bool = true }

data Hit { nearness: F64, meant: Cell }

// A line of sight, and how far it moves for each unit that it comes nearer.
data Ray { start: Point, step: Point }

// A target's marker wins if the pointer is on it. Otherwise it's whatever surface is there.
pub fn pick(camera: Camera, layout: Layout, tool: Tool, targets: [Cell], pixel: Pixel) -> Cell? {
  surface = first_hit(ray_through(camera, pixel), solids(layout, tool))
  snap = camera.scale * if surface is none { 0.6 } else { 0.28 }
  distance_to = Map.of(
    visible(camera, layout, tool, targets),
    cell => (cell, camera.project(marker(tool, cell)).distance_to(pixel)),
  )
  nearest = distance_to.keys().min_by(cell => distance_to[cell])
  if nearest is some(cell) and distance_to[cell] <= snap { cell } else { surface?.meant }
}

// Where a target's marker is drawn.
pub fn marker(tool: Tool, cell: Cell) -> Point {
  Point.of(cell).up(if tool == :untie { 0.5 } else { 0.0 })
}

// The targets whose markers have nothing in front of them. Bays can be untied through anything.
pub fn visible(camera: Camera, layout: Layout, tool: Tool, targets: [Cell]) -> List<Cell> {
  if tool == :untie { return targets }
  in_the_way = solids(layout, tool).filter(solid => solid.cell.z >= 0)
  targets.filter(cell => {
    point = marker(tool, cell)
    hit = first_hit(ray_through(camera, camera.project(point)), in_the_way) else return true
    hit.nearness < camera.nearness(point.x, point.y) + 0.05
  })
}

// The target that an arrow key leads to. Those that are straight ahead count as nearer.
pub fn step(camera: Camera, tool: Tool, targets: [Cell], from: Cell, arrow: Pixel) -> Cell? {
  start = camera.project(marker(tool, from))
  costs = targets.filter_map(cell => {
    end = camera.project(marker(tool, cell))
    (dx, dy) = (end.x - start.x, end.y - start.y)
    (ahead, aside) = (dx * arrow.x + dy * arrow.y, (dx * arrow.y - dy * arrow.x).abs())
    if ahead > 1.0 { some((cell, ahead + 2.0 * aside)) } else { none }
  })

  (try costs.min_by(((_, cost)) => cost)).0
}

// Bays are see-through to the tools that install something.
fn solids(layout: Layout, tool: Tool) -> List<Solid> {
  if tool == :untie {
    return layout.bays.map((cell, _) => Solid { cell, on_top: cell, has_sides: false })
  }

  var all = List<Solid>()
  for cell, land in layout.land {
    if land != :pine { all.push(Solid { cell, on_top: cell.above() }) }
  }

  for cell, piece in layout.pieces {
    all.push(match piece {
      :ledge => Solid { cell, bottom: -0.15, top: 0.0, on_top: cell, has_sides: false }
      :garden => Solid { cell, top: 0.2, on_top: cell, has_sides: false }
      :bedroom | :bell_loft => Solid { cell, on_top: cell.above() }
    })
  }

  if tool == :lash {
    for cell, _ in layout.bays {
      all.push(Solid { cell, on_top: over_stack(layout, cell), has_sides: false })
    }
  }

  all
}

fn over_stack(layout: Layout, bay: Cell) -> Cell {
  var cell = copy bay
  while layout.bays.has(cell) { cell = cell.above() }
  cell
}

fn ray_through(camera: Camera, pixel: Pixel) -> Ray {
  (start, nearer) = (camera.unproject(pixel, 0.0), camera.unproject(pixel, 1.0))
  Ray { start, step: nearer.moved(-start.x, -start.y, -start.z) }
}

fn first_hit(ray: Ray, all: [Solid]) -> Hit? {
  all.filter_map(solid => hit_on(ray, solid)).max_by(hit => hit.nearness)
}

fn hit_on(ray: Ray, solid: Solid) -> Hit? {
  foot = Point.of(solid.cell)
  (far_x, near_x) = span(ray.start.x, ray.step.x, foot.x - 0.5, foot.x + 0.5)
  (far_y, near_y) = span(ray.start.y, ray.step.y, foot.y - 0.5, foot.y + 0.5)
  (far_z, near_z) = span(ray.start.z, ray.step.z, foot.z + solid.bottom, foot.z + solid.top)
  nearness = min(min(near_x, near_y), near_z)
  if not (max(max(far_x, far_y), far_z) <= nearness) { return none }
  if nearness == near_z or not solid.has_sides { return Hit { nearness, meant: solid.on_top } }

  side: Side = if nearness == near_x {
    if ray.step.x > 0.0 { :east } else { :west }
  } else {
    if ray.step.y > 0.0 { :south } else { :north }
  }

  Hit { nearness, meant: side.of(solid.cell) }
}

// How near a ray is when it crosses two parallel planes, with the farther crossing first.
fn span(start: F64, rate: F64, low: F64, high: F64) -> (F64, F64) {
  (a, b) = ((low - start) / rate, (high - start) / rate)
  (min(a, b), max(a, b))
}
