// The few shapes that the pictures are made of.
import browser
import math { tau }

import ./geometry { Point }

// Sizes are in CSS pixels, whatever the screen's own are.
pub data Pen { context: CanvasRenderingContext2D, width: F64, height: F64 }

// Paints a canvas afresh in every frame, for as long as it's on the page.
pub fn animate(canvas: HTMLCanvasElement, paint: fn(Pen)) {
  loop {
    if fresh(canvas) is some(pen) { paint(pen) }
    _ = await Window.next_frame()
  }
}

// Wipes a canvas, and gives it as many pixels as the screen has there.
fn fresh(canvas: HTMLCanvasElement) -> Pen? {
  context = try canvas.get_context("2d")
  (width, height) = (F64(canvas.client_width), F64(canvas.client_height))
  if width == 0.0 or height == 0.0 { return none }

  ratio = window.device_pixel_ratio
  (columns, rows) =
    ((width * ratio).round().to_int_clamped(), (height * ratio).round().to_int_clamped())
  if canvas.width != columns { canvas.width = columns }
  if canvas.height != rows { canvas.height = rows }
  context.reset_transform()
  context.scale(ratio, ratio)
  context.clear_rect(0, 0, width, height)
  context.line_cap = :round
  context.line_join = :round
  context.text_baseline = :middle
  Pen { context, width, height }
}

// Whatever `draw` does to the transform, the clip or the opacity is undone afterward.
pub fn Pen.layer(self, draw: fn()) {
  @context.save()
  draw()
  @context.restore()
}

pub fn Pen.clipped(self, corner: Point, width: F64, height: F64, draw: fn()) {
  @layer(() => {
    @context.begin_path()
    @context.rect(corner.x, corner.y, width, height)
    @context.clip()
    draw()
  })
}

pub fn Pen.box(self, corner: Point, width: F64, height: F64, color: Str) {
  @context.fill_style = color
  @context.fill_rect(corner.x, corner.y, width, height)
}

pub fn Pen.oval(self, center: Point, across: F64, down: F64, color: Str) {
  @context.begin_path()
  @context.ellipse(center.x, center.y, across, down, 0, 0, tau)
  @fill(color)
}

pub fn Pen.disc(self, center: Point, radius: F64, color: Str) {
  @oval(center, radius, radius, color)
}

pub fn Pen.ring(self, center: Point, radius: F64, width: F64, color: Str) {
  @context.begin_path()
  @context.arc(center.x, center.y, radius, 0, tau)
  @outline(width, color)
}

pub fn Pen.line(self, points: [Point], width: F64, color: Str) {
  @path(points)
  @outline(width, color)
}

pub fn Pen.polygon(self, points: [Point], color: Str) {
  @path(points)
  @fill(color)
}

// The arrow curves toward `bend`.
pub fn Pen.arrow(self, from: Point, bend: Point, to: Point, width: F64, color: Str) {
  head = 4.0 * width
  neck = to.toward(bend, head / max(to.distance_to(bend), head))
  @context.begin_path()
  @context.move_to(from.x, from.y)
  @context.quadratic_curve_to(bend.x, bend.y, neck.x, neck.y)
  @outline(width, color)

  (across, down) = ((to.y - neck.y) / 2.0, (neck.x - to.x) / 2.0)
  @polygon([to, neck.moved(across, down), neck.moved(-across, -down)], color)
}

pub fn Pen.label(
  self,
  text: Str,
  at: Point,
  color: Str,
  size: F64 = 12.0,
  align: CanvasTextAlign = :center,
  widest: F64? = none,
) {
  @context.font = "600 {size}px system-ui, sans-serif"
  @context.text_align = align
  @context.fill_style = color
  @context.fill_text(text, at.x, at.y, widest else @width)
}

fn Pen.path(self, points: [Point]) {
  @context.begin_path()
  for corner in points { @context.line_to(corner.x, corner.y) }
}

fn Pen.fill(self, color: Str) {
  @context.fill_style = color
  @context.fill()
}

fn Pen.outline(self, width: F64, color: Str) {
  @context.line_width = width
  @context.stroke_style = color
  @context.stroke()
}
