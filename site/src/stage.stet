// The canvas, the loop that keeps it moving, and the pointer that's on it.
import browser
import ./camera { Camera }
import ./draw/brush { Brush }
import ./draw/scene { paint_scene }
import ./game
import ./vector { Vector }

// After a longer gap than this between frames, the street slows down and doesn't jump.
const longest_frame_ms = 250.0

var window_size = Window.size()

pub live camera = if @window_size.1 > @window_size.0 { Camera.tall } else { Camera.wide }

task follow_window {
  loop {
    await Window.wait_for(["resize"])
    @window_size = Window.size()
  }
}

fn animate(canvas: HTMLCanvasElement) {
  pen = canvas.get_context("2d") else return
  var last_frame = await Window.next_frame()
  loop {
    fit(canvas)
    paint_scene(Brush(pen, @camera), game.round, game.held, game.chosen, game.lag)
    now = await Window.next_frame()
    game.pass_time(min(now - last_frame, longest_frame_ms) / 1000.0)
    last_frame = now
  }
}

// Gives the canvas a pixel for each of the screen's, within reason.
fn fit(canvas: HTMLCanvasElement) {
  width = (F64(canvas.client_width) * window.device_pixel_ratio).to_int_clamped(low: 90, high: 2560)
  height = (F64(width) * @camera.size().y / @camera.size().x).round().to_int_clamped()
  if canvas.width != width or canvas.height != height {
    canvas.width = width
    canvas.height = height
  }
}

fn point_of(event: PointerEvent) -> Vector {
  @camera.street_point(event.x / event.width, event.y / event.height)
}

pub view Stage() {
  // A drag belongs to the finger that began it, so a second one can't bend or end it.
  var finger = 0

  fn press(event: PointerEvent) {
    if event.button != 0 or (game.held is not none and event.id != @finger) { return }
    @finger = event.id
    game.grab(point_of(event))
  }

  <canvas
    id="street"
    role="img"
    aria-label="A wide street full of scooters, with people waiting at both curbs"
    class.holding={game.held is not none}
    on.mount={await animate(element)}
    on.pointerdown={press(event)}
    on.pointermove={if event.id == @finger { game.drag_to(point_of(event)) }}
    on.pointerup={if event.id == @finger { game.release() }}
    on.pointercancel={if event.id == @finger { game.call_off() }}
  ></canvas>
}
