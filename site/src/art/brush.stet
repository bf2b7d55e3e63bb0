// The few strokes that every picture is made of. Outlines are written as SVG path data.
import browser
import math { tau }

pub data Brush { pen: CanvasRenderingContext2D }

pub fn Brush.shape(self, outline: Str, color: Str) {
  @pen.fill_style = color
  @pen.fill(Path2D(outline), :nonzero)
}

pub fn Brush.line(self, path: Str, color: Str, width: F64) {
  @set_stroke(color, width)
  @pen.stroke(Path2D(path))
}

pub fn Brush.box(self, x: F64, y: F64, width: F64, height: F64, color: Str) {
  @pen.fill_style = color
  @pen.fill_rect(x, y, width, height)
}

pub fn Brush.oval(self, x: F64, y: F64, radius_x: F64, radius_y: F64, color: Str) {
  @pen.fill_style = color
  @pen.begin_path()
  @pen.ellipse(x, y, radius_x, radius_y, 0, 0, tau)
  @pen.fill()
}

pub fn Brush.disc(self, x: F64, y: F64, radius: F64, color: Str) {
  @oval(x, y, radius, radius, color)
}

pub fn Brush.ring(self, x: F64, y: F64, radius: F64, color: Str, width: F64) {
  @set_stroke(color, width)
  @pen.begin_path()
  @pen.arc(x, y, radius, 0, tau)
  @pen.stroke()
}

// A slice of a disc that's centered on the origin.
pub fn Brush.pie(self, radius: F64, start: F64, sweep: F64, color: Str) {
  @pen.fill_style = color
  @pen.begin_path()
  @pen.move_to(0, 0)
  @pen.arc(0, 0, radius, start, start + sweep)
  @pen.fill()
}

// A soft light. The color has to be six hex digits, since an opacity is added to it.
pub fn Brush.glow(self, x: F64, y: F64, radius: F64, color: Str) {
  light = @pen.create_radial_gradient(x, y, 0, x, y, radius)
  light.add_color_stop(0, "{color}c0")
  light.add_color_stop(0.4, "{color}48")
  light.add_color_stop(1, "{color}00")
  @pen.fill_style = light
  @pen.fill_rect(x - radius, y - radius, radius * 2.0, radius * 2.0)
}

// Fills a band from `top` to `bottom`, fading from one color to the other.
pub fn Brush.wash(self, width: F64, top: F64, bottom: F64, upper: Str, lower: Str) {
  fade = @pen.create_linear_gradient(0, top, 0, bottom)
  fade.add_color_stop(0, upper)
  fade.add_color_stop(1, lower)
  @pen.fill_style = fade
  @pen.fill_rect(0, top, width, bottom - top)
}

pub fn Brush.label(self, text: Str, x: F64, y: F64, color: Str, size: Int = 19) {
  @set_font(size)
  @pen.text_align = :center
  @pen.text_baseline = :middle
  @pen.fill_style = color
  @pen.fill_text(text, x, y)
}

// The smallest size of label that's this many CSS pixels on the screen.
pub fn Brush.size_for(self, pixels: F64) -> Int {
  size = pixels * window.device_pixel_ratio / @pen.get_transform().a
  size.ceil().to_int() else panic("the brush has no scale")
}

// Writes along a circle around the origin, and keeps the letters upright on its lower half.
pub fn Brush.curved_label(self, text: Str, radius: F64, angle: F64, color: Str, size: Int = 22) {
  @set_font(size)
  direction = if angle.sin() > 0.0 { -1.0 } else { 1.0 }
  var along = @pen.measure_text(text).width / -2.0
  for letter in text.chars {
    width = @pen.measure_text("{letter}").width
    turn = angle + direction * ((along + width / 2.0) / radius + tau / 4.0)
    @at(0.0, 0.0, () => @label("{letter}", 0.0, -direction * radius, color, size: size), turn: turn)
    along += width
  }
}

// Draws with the origin moved to x and y.
pub fn Brush.at(self, x: F64, y: F64, draw: fn(), scale: F64 = 1.0, turn: F64 = 0.0) {
  @pen.save()
  @pen.translate(x, y)
  @pen.rotate(turn)
  @pen.scale(scale, scale)
  draw()
  @pen.restore()
}

pub fn Brush.faded(self, opacity: F64, draw: fn()) {
  if opacity < 0.004 { return }
  @pen.save()
  @pen.global_alpha = @pen.global_alpha * min(opacity, 1.0)
  draw()
  @pen.restore()
}

pub fn Brush.inside(self, outline: Str, draw: fn()) {
  @pen.save()
  @pen.clip(Path2D(outline), :nonzero)
  draw()
  @pen.restore()
}

fn Brush.set_font(self, size: Int) {
  @pen.font = "italic {size}px 'Iowan Old Style', Palatino, Georgia, 'Liberation Serif', serif"
}

fn Brush.set_stroke(self, color: Str, width: F64) {
  @pen.stroke_style = color
  @pen.line_width = width
  @pen.line_cap = :round
  @pen.line_join = :round
}

// A number from 0 to 1 that looks random, but is the same in every frame.
pub fn scatter(index: Int, seed: Int) -> F64 {
  ((F64(index) * 12.9898 + F64(seed) * 78.233).sin() * 43758.5453).floor_mod(1.0)
}
