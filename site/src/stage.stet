// The canvas, and the loop that keeps it moving.
import browser
import ./camera { Camera }
import ./draw/brush { Brush }
import ./draw/scene { paint_scene }
import ./game

// After a longer gap than this between frames, the street slows down and doesn't jump.
const longest_frame_ms = 250.0

var window_size = Window.size()

pub live camera = if @window_size.1 > @window_size.0 { Camera.tall } else { Camera.wide }

task follow_window {
  loop {
    await Window.wait_for(["resize"])
    @window_size = Window.size()
  }
}

fn animate(canvas: HTMLCanvasElement) {
  pen = canvas.get_context("2d") else return
  var last_frame = await Window.next_frame()
  loop {
    fit(canvas)
    paint_scene(Brush(pen, @camera), game.round, game.lag)
    now = await Window.next_frame()
    game.pass_time(min(now - last_frame, longest_frame_ms) / 1000.0)
    last_frame = now
  }
}

// Gives the canvas a pixel for each of the screen's, within reason.
fn fit(canvas: HTMLCanvasElement) {
  width = (F64(canvas.client_width) * window.device_pixel_ratio).to_int_clamped(low: 90, high: 2560)
  height = (F64(width) * @camera.size().y / @camera.size().x).round().to_int_clamped()
  if canvas.width != width or canvas.height != height {
    canvas.width = width
    canvas.height = height
  }
}

pub view Stage() {
  <canvas
    id="street"
    role="img"
    aria-label="A wide street full of scooters, with people waiting at both curbs"
    on.mount={await animate(element)}
  ></canvas>
}
