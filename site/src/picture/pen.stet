// The few shapes that the whole picture is made of.
import browser
import math { tau }
import ../camera { Camera }
import ../vector { Vector }

pub type Pen = CanvasRenderingContext2D

// Clears a canvas, and returns a pen that draws on it in the canyon's own units.
pub fn start(canvas: HTMLCanvasElement, camera: Camera) -> Pen? {
  ratio = min(window.device_pixel_ratio, 2.0)
  width = (camera.size.x * ratio).round().to_int_clamped(1, 8192)
  height = (camera.size.y * ratio).round().to_int_clamped(1, 8192)
  if canvas.width != width { canvas.width = width }
  if canvas.height != height { canvas.height = height }

  pen = try canvas.get_context("2d")
  pen.reset_transform()
  pen.clear_rect(0, 0, width, height)
  pen.scale(F64(width) / camera.size.x, F64(height) / camera.size.y)
  pen.translate(camera.origin.x, camera.origin.y)
  pen.scale(camera.scale, camera.scale)
  pen.line_cap = :round
  pen.line_join = :round
  pen
}

pub fn trace_path(pen: Pen, points: [Vector]) {
  pen.begin_path()
  for point in points { pen.line_to(point.x, point.y) }
}

pub fn polygon(pen: Pen, points: [Vector], color: Str) {
  trace_path(pen, points)
  pen.fill_style = color
  pen.fill()
}

pub fn line(pen: Pen, points: [Vector], width: F64, color: Str) {
  trace_path(pen, points)
  pen.line_width = width
  pen.stroke_style = color
  pen.stroke()
}

pub fn disc(pen: Pen, center: Vector, radius: F64, color: Str) {
  pen.begin_path()
  pen.arc(center.x, center.y, radius, 0, tau)
  pen.fill_style = color
  pen.fill()
}

// Fills the whole width of the view, fading through the colors from `top` down to `bottom`.
// With `runs_on`, the last color goes on from there to the foot of the view.
pub fn wash(pen: Pen, camera: Camera, top: F64, bottom: F64, colors: [Str], runs_on: Bool = false) {
  fade = pen.create_linear_gradient(0, top, 0, bottom)
  for index, color in colors {
    fade.add_color_stop(F64(index) / F64(colors.size - 1), color)
  }

  foot = if runs_on { max(bottom, camera.bottom_right().y) } else { bottom }
  pen.fill_style = fade
  pen.fill_rect(camera.top_left().x, top, camera.size.x / camera.scale, foot - top)
}
