// The canvas: its frames, its pointer, and the label that follows the cursor.
import browser
import extra/gestures
import ./aim
import ./double_clicks
import ./lens
import ./play
import ./rules/cell { Cell }
import ./rules/residents
import ./scene/brush { Brush }
import ./scene/camera { Pixel, Point }
import ./scene/color
import ./scene/guides { Guides }
import ./scene/picture
import ./screens
import ./words

var pointers = gestures.Pointers.new()

live description = describe(play.game.tower.layout.pieces.size, play.game.tower.layout.bays.size)

fn describe(pieces: Int, bays: Int) -> Text {
  people = residents.population(play.game.tower.layout)
  "A tower of {pieces.with_noun("piece", "pieces")}, with {bays.with_noun("bay", "bays")} and {people.with_noun("resident", "residents")}"
}

fn animate(canvas: HTMLCanvasElement) {
  pen = canvas.get_context("2d") else return
  var last_frame = await Window.next_frame()
  loop {
    fit(canvas, pen)
    paint(pen)

    // A hidden tab gets no frames, so a long gap counts as a short one.
    now = await Window.next_frame()
    seconds = min(now - last_frame, 250.0) / 1000.0
    last_frame = now
    play.advance(seconds)
    lens.advance(seconds)
  }
}

fn paint(pen: CanvasRenderingContext2D) {
  // The scenery holds still for anyone who has asked for less motion.
  time = if Window.matches_media("(prefers-reduced-motion: reduce)") { 0.0 } else { play.now }
  brush = Brush { pen, camera: lens.camera, weather: color.weather_at(play.game.site), time }
  aids = Guides { tool: aim.tool, markers: aim.markers, cursor: aim.cursor, refusal: aim.refusal }

  picture.draw(
    brush,
    play.game,
    play.bustle,
    play.now,
    play.is_finished,
    if screens.has_tools { aids } else { none },
  )
}

// Gives the canvas a pixel for each of the screen's, up to two across, and has the pen count in
// CSS pixels.
fn fit(canvas: HTMLCanvasElement, pen: CanvasRenderingContext2D) {
  (width, height) = (F64(canvas.client_width), F64(canvas.client_height))
  density = min(window.device_pixel_ratio, 2.0)
  (across, down) =
    ((width * density).round().to_int_clamped(), (height * density).round().to_int_clamped())
  if canvas.width != across or canvas.height != down {
    canvas.width = across
    canvas.height = down
  }

  pen.set_transform(density, 0, 0, density, 0, 0)
  lens.resize(width, height)
}

fn press_pointer(event: PointerEvent) {
  if double_clicks.is_second_half(event) { return }
  if event.button == 0 { @pointers.press(event) }
  if event.button == 2 and screens.has_tools { aim.right_click(Pixel { x: event.x, y: event.y }) }
}

fn move_pointer(event: PointerEvent) {
  if @pointers.move(event) is some(motion) {
    aim.stop_pointing()
    lens.follow(motion, play.game.top_floor())
  } else if screens.has_tools and not event.touch {
    aim.hover(Pixel { x: event.x, y: event.y })
  }
}

fn lift_pointer(event: PointerEvent) {
  pixel = Pixel { x: event.x, y: event.y }
  if not @pointers.lift(event) { return lens.let_go() }
  if not screens.has_tools { return }
  if event.touch { aim.tap(pixel) } else { aim.click(pixel) }
}

pub view Stage() {
  <canvas
    role="img"
    aria-label={@description}
    on.mount={
      double_clicks.listen()
      await animate(element)
    }
    on.pointerdown={press_pointer(event)}
    on.contextmenu={event.prevent_default()}
    on.pointermove={move_pointer(event)}
    on.pointerup={lift_pointer(event)}
    on.pointercancel={
      @pointers.cancel(event)
      lens.let_go()
    }
    on.pointerleave={if not event.touch { aim.stop_pointing() }}
    on.wheel={
      event.prevent_default()
      lens.follow(gestures.wheel(event), play.game.top_floor())
    }
  ></canvas>
  <div role="status">
    if aim.cursor is some(cell) { <CursorLabel cell={cell}/> }
  </div>
}

const narrowest_label = 160.0

// This only says where the cell is, and which side of it is the better one. The last part of
// style.css places the label.
view CursorLabel(cell: Cell) {
  live at = lens.camera.project(Point.of(cell).up(0.5))
  live reach = lens.camera.scale * 0.95

  // This counts the residents, so it isn't worked out again as the camera moves.
  live text = words.label(play.game.tower, aim.tool, cell)

  <p
    class="cursor-label on-{label_side(@at.x, @reach, lens.camera.width).name}"
    class.refused={aim.refusal is not none}
    style.--x="{@at.x}px"
    style.--y="{@at.y}px"
    style.--reach="{@reach}px"
  >
    {@text}
  </p>
}

type Side = left | right

// The side that's away from the tower, unless that has too little room for a label.
fn label_side(x: F64, reach: F64, window_width: F64) -> Side {
  if x < window_width / 2.0 - 1.0 {
    if x - reach >= narrowest_label { :left } else { :right }
  } else {
    if window_width - x - reach >= narrowest_label { :right } else { :left }
  }
}
