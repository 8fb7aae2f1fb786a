// The picture at the end of a round, and what can be done next.
import browser
import icons { Icon }
import ./cards { Star }
import ./draw/brush { Brush }
import ./draw/photograph { paint_photograph }
import ./game
import ./stage
import ./stars { Goal, Outcome, outcome_of }

const pixels_a_meter = 70.0

fn develop(canvas: HTMLCanvasElement) {
  canvas.width = stage.camera.size().x * pixels_a_meter
  canvas.height = stage.camera.size().y * pixels_a_meter
  pen = canvas.get_context("2d") else return
  paint_photograph(Brush(pen, stage.camera), game.exposure, game.round.street.walkers)
}

action save_picture() {
  skip if running

  subject: Text = if game.round.day is some(day) {
    day.name
  } else {
    "evening-{game.round.evening}"
  }

  canvas = document.element("canvas#photograph")
  picture = await canvas.blob("image/png") else return
  Files.download(File([picture], "walk-slowly-{subject}.png"))
}

pub view Photograph() {
  <canvas
    id="photograph"
    key={stage.camera.name}
    role="img"
    aria-label="A long exposure of the traffic parting around {game.exposure.crossings.size.with_noun("crossing", "crossings")}"
    on.mount={develop(element)}
  ></canvas>
}

live honks = game.exposure.honks.size.with_noun("honk", "honks")

pub view Farewell() {
  if outcome_of(game.round) is some(outcome) {
    <Report outcome={outcome}/>
  } else {
    <p role="status" class="caption">
      <b>"Evening no. {game.round.evening}."</b>
      " {@honks}. Your best score is {game.best_score}."
    </p>
  }
  <div class="choices">
    <button on.click={save_picture()}><Icon name={icons.download}/>"Save"</button>
    <button on.click={game.show_week()}>"The week"</button>
    if game.round.day is none {
      <button on.click={game.retry()}>"Retry"</button>
      <button class="primary" autofocus on.click={game.start_evening(game.any_evening())}>
        "Another evening"
      </button>
    } else if game.round.day?.after() is some(day) and game.stars.is_open(day) {
      <button on.click={game.retry()}>"Retry"</button>
      <button class="primary" autofocus on.click={game.start_day(day)}>"Next day"</button>
    } else {
      <button class="primary" autofocus on.click={game.retry()}>"Retry"</button>
    }
  </div>
}

// A star may be from an earlier round, so it can be lit beside a goal that this one missed.
view Report(outcome: Outcome) {
  <p role="status" class="caption">
    <b>"{outcome.day.label}."</b>
    " {@honks}. {game.round.street.walkers.count(walker => walker.has_given_up)} gave up."
    if outcome.day == :friday and game.stars.has_finished_the_week() {
      " " <strong>"You've finished the week!"</strong>
    }
  </p>
  <ul class="goals">
    for goal in Goal.all {
      <li class.met={outcome.meets(goal)}>
        <Star is_earned={game.stars.has(outcome.day, goal)}/>
        " {goal.label} "
        <span class="verdict">
          if outcome.meets(goal) { "met" } else { "missed" }
          if game.new_stars.has(goal) { ", " <strong>"new star"</strong> }
        </span>
      </li>
    }
  </ul>
}
