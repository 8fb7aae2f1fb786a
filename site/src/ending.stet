// The picture at the end of a round, and what can be done next.
import browser
import icons { Icon }
import ./draw/brush { Brush }
import ./draw/photograph { paint_photograph }
import ./game
import ./stage

const pixels_a_meter = 70.0

fn develop(canvas: HTMLCanvasElement) {
  canvas.width = stage.camera.size().x * pixels_a_meter
  canvas.height = stage.camera.size().y * pixels_a_meter
  pen = canvas.get_context("2d") else return
  paint_photograph(Brush(pen, stage.camera), game.exposure, game.round.street.walkers)
}

action save_picture() {
  skip if running

  name = "walk-slowly-evening-{game.round.evening}.png"
  canvas = document.element("canvas#photograph")
  picture = await canvas.blob("image/png") else return
  Files.download(File([picture], name))
}

pub view Photograph() {
  <canvas
    id="photograph"
    key={stage.camera.name}
    role="img"
    aria-label="A long exposure of the traffic parting around {game.exposure.crossings.size.with_noun("crossing", "crossings")}"
    on.mount={develop(element)}
  ></canvas>
}

pub view Farewell() {
  <p role="status" class="caption">
    <b>"Evening no. {game.round.evening}."</b>
    " {game.exposure.honks.size.with_noun("honk", "honks")}. Your best score is {game.best_score}."
  </p>
  <button on.click={save_picture()}><Icon name={icons.download}/>"Save"</button>
  <button on.click={game.retry()}>"Retry"</button>
  <button class="primary" autofocus on.click={game.start_evening(game.any_evening())}>
    "Another evening"
  </button>
}
