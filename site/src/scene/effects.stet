// Things that come and go: poles in flight, sawdust, wrecks, new residents and the closing
// celebration.
import browser
import math { pi, tau }
import ../rules/cell { Cell }
import ../rules/layout { Layout }
import ./air
import ./bamboo
import ./brush { Brush, Square }
import ./bustle { Arrival, Flight, Job, Wreck }
import ./camera { Point }
import ./color { white }
import ./noise { noise, noise_at }
import ./people
import ./rooms

const dust_time = 0.6
const shard_count = 7

// The poles tumble along an arc, one a little behind another.
pub fn draw_flight(brush: Brush, yard: Cell, flight: Flight) {
  for pole in 0..flight.poles {
    share = (flight.share * 1.3 - 0.06 * F64(pole)).clamp(0.0, 1.0)
    middle =
      Point.of(yard).toward(Point.of(flight.cell).up(0.5), share).up(1.2 * (share * pi).sin())
    angle = share * pi * 1.5 + (share * pi).sin() * F64(pole) * 0.3
    (reach, rise) = (0.5 * angle.cos(), 0.5 * angle.sin())
    bamboo.draw_pole(
      brush,
      middle.moved(-reach, 0.0, -rise),
      middle.moved(reach, 0.0, rise),
      bamboo.fresh_cane,
    )
  }
}

// A job's cell is chalked out until the builder gets there, and then there's a puff of dust.
pub fn draw_job(brush: Brush, job: Job, now: F64) {
  share = (now - job.done) / dust_time
  if share < 0.0 {
    return brush.square(Square(Point.of(job.cell), 0.45), white.faded(0.45))
  }

  if share >= 1.0 { return }
  for puff in 0..9 {
    (angle, radius) = (F64(puff) * tau / 9.0, 0.55 + 0.45 * share.sqrt())
    point = Point.of(job.cell)
      .moved(radius * angle.cos(), radius * angle.sin(), 0.1 + 0.25 * share * noise(puff))
    brush.upright(point, 1.0, () => brush.disc(0.0, 0.0, 0.13 * (1.0 - share), white.faded(0.85)))
  }
}

// The piece's picture is cut into shards round its middle, and they spring apart, fall and fade.
pub fn draw_wreck(brush: Brush, layout: Layout, wreck: Wreck) {
  (pen, scale, share) = (brush.pen, brush.camera.scale, wreck.share)
  middle =
    brush.camera.project(Point.of(wreck.cell).up(if wreck.piece.has_walls { 0.5 } else { 0.0 }))
  slice = tau / F64(shard_count)
  for shard in 0..shard_count {
    angle = (F64(shard) + 0.3) * slice
    (out, fall) = (0.6 * share.sqrt() * scale, 0.9 * share * share * scale)
    brush.with_opacity(2.0 * (1.0 - share), () => {
      pen.translate(middle.x + out * angle.cos(), middle.y + out * angle.sin() + fall)
      pen.rotate((noise_at(wreck.cell, shard) - 0.5) * 1.6 * share)
      pen.begin_path()
      pen.move_to(0.0, 0.0)
      pen.arc(0.0, 0.0, 2.5 * scale, angle - slice / 2.0, angle + slice / 2.0)
      pen.clip()
      pen.translate(-middle.x, -middle.y)
      rooms.draw(brush, layout, wreck.cell, wreck.piece, rooms.Life {})
    })
  }
}

// New residents drift down to their window under parasols.
pub fn draw_arrival(brush: Brush, arrival: Arrival, now: F64) {
  progress = arrival.progress(now)
  if not 0.0 <= progress < 1.0 { return }
  left = (1.0 - progress).pow(1.5)
  for person in arrival.before..arrival.after {
    drift =
      (noise_at(arrival.home, person) - 0.5) * 5.0 * left + 0.2 * left * (progress * 8.0).sin()
    brush.with_opacity(min(progress, 1.0 - progress) * 7.0, () => {
      brush.upright(Point.of(arrival.home).up(0.1 + 2.6 * left), 1.0, () => {
        brush.pen.translate(drift, 0.0)
        brush.pen.rotate(0.25 * (progress * 8.0).cos())
        people.draw_with_parasol(brush, arrival.home, person)
      })
    })
  }
}

// When a tower is finished, its residents send up lanterns.
pub fn draw_celebration(brush: Brush, top_floor: Int) {
  for lantern in 0..26 {
    share = (brush.time * (0.035 + 0.03 * noise(lantern)) + noise(lantern + 30)).floor_mod(1.0)
    (angle, radius) = (F64(lantern) * 2.4 + share, 2.8 + 3.5 * share * noise(lantern + 60))
    point = Point(radius * angle.cos(), radius * angle.sin(), share * F64(top_floor + 4))
    clear_of_tower = brush.camera.across(point.x, point.y).abs() - 1.2
    brush.with_opacity(
      min(min(share, 1.0 - share) * 8.0, clear_of_tower),
      () => air.draw_lantern(brush, point, 0.55),
    )
  }
}
