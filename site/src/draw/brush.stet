// The few shapes that everything is painted with. They're all measured in the street's meters.
import browser
import math { pi, tau }
import ../camera { Camera }
import ../road { street_width }
import ../vector { Vector }

pub data Brush { pen: CanvasRenderingContext2D, camera: Camera }

pub fn Brush.new(pen: CanvasRenderingContext2D, camera: Camera) -> Brush {
  scale = F64(pen.canvas.width) / camera.size().x
  match camera {
    :wide => pen.set_transform(scale, 0, 0, scale, 0, 0)
    :tall => pen.set_transform(0, scale, -scale, 0, street_width * scale, 0)
  }

  pen.line_cap = :round
  pen.line_join = :round
  Brush { pen, camera }
}

// Paints something that's described as if it were at the origin and faced east.
pub fn Brush.placed(self, at: Vector, angle: F64, paint: fn()) {
  @pen.save()
  @pen.translate(at.x, at.y)
  @pen.rotate(angle)
  paint()
  @pen.restore()
}

// Paints something that has to be read, so it's the right way up on any screen.
pub fn Brush.upright(self, at: Vector, paint: fn()) {
  @placed(at, if @camera == :tall { -pi / 2.0 } else { 0.0 }, paint)
}

pub fn Brush.faded(self, opacity: F64, paint: fn()) {
  @pen.global_alpha = opacity.clamp(0.0, 1.0)
  paint()
  @pen.global_alpha = 1
}

// Paints with light, which brightens whatever is under it.
pub fn Brush.shining(self, paint: fn()) {
  @pen.global_composite_operation = :lighter
  paint()
  @pen.global_composite_operation = :source_over
}

pub fn Brush.rectangle(self, left: F64, top: F64, width: F64, height: F64, color: Str) {
  @pen.fill_style = color
  @pen.fill_rect(left, top, width, height)
}

// A rounded rectangle, given by its middle.
pub fn Brush.slab(self, x: F64, y: F64, width: F64, height: F64, radius: F64, color: Str) {
  @pen.fill_style = color
  @pen.begin_path()
  @pen.round_rect(x - width / 2.0, y - height / 2.0, width, height, radius)
  @pen.fill()
}

pub fn Brush.oval(self, x: F64, y: F64, radius_x: F64, radius_y: F64, color: Str) {
  @pen.fill_style = color
  @pen.begin_path()
  @pen.ellipse(x, y, radius_x, radius_y, 0, 0, tau)
  @pen.fill()
}

pub fn Brush.disc(self, x: F64, y: F64, radius: F64, color: Str) {
  @oval(x, y, radius, radius, color)
}

pub fn Brush.ring(self, at: Vector, radius: F64, width: F64, color: Str) {
  @pen.begin_path()
  @pen.arc(at.x, at.y, radius, 0, tau)
  @stroke(width, color)
}

// This share of a ring, with its middle at `angle`.
pub fn Brush.arc(self, at: Vector, radius: F64, angle: F64, share: F64, width: F64, color: Str) {
  @pen.begin_path()
  @pen.arc(at.x, at.y, radius, angle - share * pi, angle + share * pi)
  @stroke(width, color)
}

pub fn Brush.line(self, points: [Vector], width: F64, color: Str) {
  @pen.begin_path()
  for point in points { @pen.line_to(point.x, point.y) }
  @stroke(width, color)
}

pub fn Brush.dotted_line(self, points: [Vector], width: F64, color: Str) {
  @pen.save()
  @pen.set_line_dash([0.01, 0.4])
  @line(points, width, color)
  @pen.restore()
}

fn Brush.stroke(self, width: F64, color: Str) {
  @pen.line_width = width
  @pen.stroke_style = color
  @pen.stroke()
}

// A pool of light. `rgb` is its three numbers, as in "255 200 120".
pub fn Brush.glow(self, at: Vector, radius: F64, rgb: Str, strength: F64) {
  light = @pen.create_radial_gradient(at.x, at.y, 0, at.x, at.y, radius)
  light.add_color_stop(0, "rgb({rgb} / {strength.to_fixed(3)})")
  light.add_color_stop(0.4, "rgb({rgb} / {(strength * 0.35).to_fixed(3)})")
  light.add_color_stop(1, "rgb({rgb} / 0)")
  @pen.fill_style = light
  @pen.fill_rect(at.x - radius, at.y - radius, radius * 2.0, radius * 2.0)
}

// Browsers round very small fonts, so this scales down a large one.
pub fn Brush.write(self, text: Str, at: Vector, size: F64, color: Str) {
  @upright(at, () => {
    @pen.scale(size / 20.0, size / 20.0)
    @pen.font = "bold 20px system-ui, sans-serif"
    @pen.text_align = :center
    @pen.text_baseline = :middle
    @pen.fill_style = color
    @pen.fill_text(text, 0, 1)
  })
}

// A few words on a colored pill.
pub fn Brush.tag(self, text: Str, at: Vector, color: Str) {
  width = 0.5 + 0.29 * F64(text.char_count())
  @upright(at, () => @slab(0.0, 0.0, width, 0.78, 0.39, color))
  @write(text, at, 0.48, "#1b1626")
}
