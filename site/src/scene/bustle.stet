// A move takes effect at once, and the picture then catches up: a builder walks over, poles fly to
// or from the yard, and residents drift in. This keeps the timetable for all that, in seconds.
import ../rules/cell { Cell }
import ../rules/layout { Bay, Layout, Piece }
import ../rules/residents
import ../rules/routes
import ../rules/tower { Move, Tower }

const seconds_a_step = 0.11
const shortest_job = 0.35
const longest_job = 0.9
const flight_home = 0.6
const falling_apart = 0.8
pub const parasol_drift = 1.5

// After this long, nothing about a job is still moving.
const settling_time = 4.0

pub type Work = raise(Bay) | strike(Bay) | fit(Piece) | dismantle(Piece)

pub data Job { work: Work, cell: Cell, start: F64, done: F64 }

// Some residents are on their way to a bedroom that had this many before.
pub data Arrival { home: Cell, before: Int, after: Int, start: F64 }

data Walk { way: List<Cell>, start: F64, end: F64 }

pub type Bustle {
  pub readonly jobs: List<Job>,
  pub readonly arrivals: List<Arrival>,
  walks: Map<Int, Walk>,
}

pub fn Bustle.new() -> Bustle { Bustle { jobs: [], arrivals: [], walks: Map() } }

// Schedules what a move sets going, and returns when its work will be done.
pub fn Bustle.note(edit self, before: Tower, move: Move, after: Tower, now: F64) -> F64 {
  @jobs.retain(job => now < job.done + settling_time)
  @arrivals.retain(arrival => arrival.progress(now) < 1.0)
  start = @earliest_start(move, now)
  layout = if move is :lash(_) { after.layout } else { before.layout }
  var walked = @send_crew(before, after, layout, start)
  works = work_of(move, before.layout, after.layout)
  if works.is_empty() { return start }

  // Someone may still be climbing down from an earlier move, and needs the bays until then.
  if move == :untie_all {
    for _, walk in @walks { walked = max(walked, walk.end) }
  }

  // Jobs finish in the order that they were asked for, so nothing appears before its support.
  done = max(max(walked, start + shortest_job), @jobs.last()?.done else now)
  for (cell, work) in works { @jobs.push(Job { work, cell, start, done }) }
  for home, _ in after.layout.pieces {
    (had, has) = (residents.household(before.layout, home), residents.household(after.layout, home))
    if has > had {
      @arrivals.push(Arrival { home, before: had, after: has, start: done })
    }
  }

  done
}

// Jobs start in order too, and a new bay waits for any poles that are still on their way home.
fn Bustle.earliest_start(self, move: Move, now: F64) -> F64 {
  in_turn = max(now, @jobs.last()?.start else now)
  if move is not :lash(_) { return in_turn }
  untying = @jobs.last_where(job => job.work is :strike(_)) else return in_turn
  max(in_turn, untying.done + flight_home)
}

fn work_of(move: Move, before: Layout, after: Layout) -> List<(Cell, Work)> {
  match move {
    :lash(cell) => [(cell, :raise(after.bays[cell]))]
    :untie(cell) => [(cell, :strike(before.bays[cell]))]
    :install(piece, cell) => [(cell, :fit(piece))]
    :take_down(cell) => [(cell, :dismantle(before.pieces[cell]))]
    :whistle => []
    :untie_all => before.bays.map((cell, bay) => (cell, Work.strike(bay)))
  }
}

// Returns when the last builder gets there.
fn Bustle.send_crew(edit self, before: Tower, after: Tower, layout: Layout, start: F64) -> F64 {
  var last = start
  for builder, from in before.crew {
    if from == after.crew[builder] { continue }
    way = routes.way_between(layout, from, after.crew[builder])
      else panic("a builder has no way to the job")
    end = start + min(F64(way.size) * seconds_a_step, longest_job)
    @walks[builder] = Walk { way, start, end }
    last = max(last, end)
  }

  last
}

// The layout without the jobs that aren't done yet.
pub fn Bustle.shown(self, layout: Layout, now: F64) -> Layout {
  var shown = copy layout
  for job in reverse @jobs {
    if job.done <= now { break }
    match job.work {
      :raise(_) => shown.bays.swap_remove(job.cell)
      :strike(bay) => shown.bays[job.cell] = bay
      :fit(_) => shown.pieces.swap_remove(job.cell)
      :dismantle(piece) => shown.pieces[job.cell] = piece
    }
  }

  shown
}

// A builder is `share` of the way from one cell to the next.
pub data Stride { from: Cell, to: Cell, share: F64 }

pub fn Bustle.stride_of(self, tower: Tower, builder: Int, now: F64) -> Stride {
  if @walks.get(builder) is some(walk) and now < walk.end {
    steps = F64(walk.way.size - 1) * max(now - walk.start, 0.0) / (walk.end - walk.start)
    at = steps.floor().to_int_clamped(0, max(walk.way.size - 2, 0))
    return Stride { from: walk.way[at], to: walk.way[at + 1], share: steps - F64(at) }
  }

  Stride { from: tower.crew[builder], to: tower.crew[builder], share: 0.0 }
}

// Poles that are in the air, `share` of the way from the yard to a cell.
pub data Flight { poles: Int, cell: Cell, share: F64 }

pub fn Bustle.flights(self, now: F64) -> List<Flight> {
  @jobs.filter_map(job => match job.work {
    :raise(bay) if job.start <= now < job.done => some(Flight {
      poles: bay.poles,
      cell: job.cell,
      share: (now - job.start) / (job.done - job.start),
    })
    :strike(bay) if job.done <= now < job.done + flight_home =>
      some(Flight { poles: bay.poles, cell: job.cell, share: 1.0 - (now - job.done) / flight_home })
    else => none
  })
}

// A piece that's been taken down, `share` of the way to being gone.
pub data Wreck { piece: Piece, cell: Cell, share: F64 }

pub fn Bustle.wrecks(self, now: F64) -> List<Wreck> {
  @jobs.filter_map(job => match job.work {
    :dismantle(piece) if job.done <= now < job.done + falling_apart =>
      some(Wreck { piece, cell: job.cell, share: (now - job.done) / falling_apart })
    else => none
  })
}

// The poles to draw in the yard. It's short of the tower's count while some are on their way back.
pub fn Bustle.pile(self, tower: Tower, now: F64) -> Int {
  standing = @shown(tower.layout, now).bays.values().sum(bay => bay.poles)
  tower.total_poles - standing - @flights(now).sum(flight => flight.poles)
}

// This is below 0 until they set out, and 1 when they land.
pub fn Arrival.progress(self, now: F64) -> F64 { (now - @start) / parasol_drift }

// How many people to draw at a bedroom's window.
pub fn Bustle.at_home(self, shown: Layout, home: Cell, now: F64) -> Int {
  household = residents.household(shown, home)
  awaited = @arrivals.first_where(arrival => arrival.home == home and arrival.progress(now) < 1.0)
  min(household, awaited?.before else household)
}

// How long ago the latest job in this cell was done, or a long time if there's been none lately.
pub fn Bustle.age_of(self, cell: Cell, now: F64) -> F64 {
  job = @jobs.last_where(job => job.cell == cell and job.done <= now) else return settling_time
  min(now - job.done, settling_time)
}
