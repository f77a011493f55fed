// Only as High as Bamboo: a tower game in which the rooms are free and the scaffolding isn't.
import browser
import ./rules/game { Game }
import ./rules/master
import ./scene/brush { Brush }
import ./scene/camera { Camera, Pixel }
import ./scene/color
import ./scene/picture

var game = nearly_finished()

fn nearly_finished() -> Game {
  var sample = Game(:pond)
  moves = master.moves_for(:pond)
  for move in moves[..moves.size - 5] {
    sample.play(move) catch _ { break }
  }

  sample
}

fn paint(canvas: HTMLCanvasElement) {
  pen = canvas.get_context("2d") else return
  camera = Camera(1280.0, 800.0, Pixel { x: 640.0, y: 400.0 }, 60.0, 3.5, 0.0)
  picture.draw(Brush { pen, camera, weather: color.weather_at(@game.site), time: 0.0 }, @game)
}

view Page() {
  <main>
    <canvas
      width="1280"
      height="800"
      role="img"
      aria-label="The building site"
      on.mount={paint(element)}
    ></canvas>
  </main>
}
