// The tower as it was all along, cut open like a doll's house.
import browser
import math { pi }
import ../rules/leak { Leak }
import ../rules/steps { Step, px, tower_width }
import ../rules/tower { Tower }
import ./brush { Pen, add_line, fade, fill_oval, glow, noise, red, stroke_with }
import ./camera { Bounds, pixels }

pub const wall_width = 52.0
const course = 30.0
const brick = 80.0

const lit_stone = "#fbe7c6"
const stone = "#dcb593"
const shaded_stone = "#a47f7e"

pub fn paint_tower(pen: Pen, view: Bounds, tower: Tower, seconds: F64) {
  height = pixels(tower.height())
  paint_back_wall(pen, view, height)
  floors = tower.steps.filter(step => step.is_floor())
  for index in 1..floors.size {
    paint_windows(pen, pixels(floors[index - 1].top + floors[index].top) / 2.0)
  }

  for leak in tower.leaks {
    if has_spout(tower, leak) { paint_spout(pen, leak) }
  }

  paint_battlements(pen, height, seconds)
  for step in tower.steps { paint_step(pen, step) }
  paint_side_wall(pen, -wall_width, height, lit_stone, stone)
  paint_side_wall(pen, pixels(tower_width), height, stone, shaded_stone)
}

fn paint_back_wall(pen: Pen, view: Bounds, height: F64) {
  width = pixels(tower_width)
  pen.fill_style = fade(pen, 0.0, "#1b2c48", height, "#33295a")
  pen.fill_rect(0, 0, width, height)
  pen.begin_path()
  for row in 0..(height / course).to_int_clamped() {
    y = F64(row) * course
    if not view.shows(y) { continue }
    for column in 0..10 {
      if noise(row * 11 + column) < 0.62 { continue }
      pen.rect((F64(column) + 0.25 + 0.5 * F64(row % 2)) * brick, y, brick - 4.0, course - 4.0)
    }
  }

  pen.fill_style = "rgb(190 200 255 / 0.055)"
  pen.fill()
}

// The windows are kept dim, so that they aren't mistaken for something to stand on.
fn paint_windows(pen: Pen, y: F64) {
  for x in [170.0, 440.0, 710.0] {
    glow(pen, x, y, 150.0, "255 170 140", 0.13)
    pen.begin_path()
    pen.move_to(x + 28.0, y - 60.0)
    pen.arc(x, y + 36.0, 28, 0, pi)
    pen.line_to(x - 28.0, y - 60.0)
    pen.fill_style = fade(pen, y - 60.0, "#9a6a7c", y + 64.0, "#4d4f88")
    pen.fill()
    pen.begin_path()
    add_line(pen, x, y - 60.0, x, y + 64.0)
    add_line(pen, x - 28.0, y + 14.0, x + 28.0, y + 14.0)
    stroke_with(pen, "#272a50", 4.0)
  }
}

// A leak that's just under a step seeps through the stone.
fn has_spout(tower: Tower, leak: Leak) -> Bool {
  not leak.is_rain()
    and not tower.steps.any(step => step.spans(leak.x) and 0 < step.top - leak.y < 30 * px)
}

fn paint_spout(pen: Pen, leak: Leak) {
  (x, y) = (pixels(leak.x), pixels(leak.y))
  fill_oval(pen, x, y + 9.0, 11.0, 11.0, "#4f9a92")
  fill_oval(pen, x, y + 8.0, 7.0, 7.0, "#12263a")
}

// The top edge of the stone is exactly the line that she and the water stood on.
fn paint_step(pen: Pen, step: Step) {
  (left, right, top) = (pixels(step.left), pixels(step.right), pixels(step.top))
  if not step.is_floor() {
    middle = (left + right) / 2.0
    pen.begin_path()
    pen.move_to(left + 6.0, top - 14.0)
    pen.quadratic_curve_to(middle - 8.0, top - 16.0, middle - 7.0, top - 42.0)
    pen.line_to(middle + 7.0, top - 42.0)
    pen.quadratic_curve_to(middle + 8.0, top - 16.0, right - 6.0, top - 14.0)
    pen.fill_style = shaded_stone
    pen.fill()
  }

  pen.fill_style = if step.is_floor() { shaded_stone } else { stone }
  pen.fill_rect(left, top - 15.0, right - left, 15)
  pen.fill_style = if step.is_floor() { stone } else { lit_stone }
  pen.fill_rect(left, top - 6.0, right - left, 6)
}

fn paint_side_wall(pen: Pen, left: F64, height: F64, light: Str, dark: Str) {
  pen.fill_style = fade(pen, 0.0, dark, height, light)
  pen.fill_rect(left, -24, wall_width, height + 104.0)
  pen.fill_rect(left - 10.0, height + 58.0, wall_width + 20.0, 24)
  pen.fill_rect(left - 16.0, -24, wall_width + 32.0, 70)
  pen.begin_path()
  for row in 2..(height / (1.5 * course)).to_int_clamped() + 2 {
    y = F64(row) * 1.5 * course
    joint = left + wall_width * (if row % 2 == 0 { 0.35 } else { 0.65 })
    add_line(pen, left + 1.0, y, left + wall_width - 1.0, y)
    add_line(pen, joint, y, joint, y - 1.5 * course)
  }

  stroke_with(pen, "rgb(90 55 80 / 0.25)", 2.0)
}

fn paint_battlements(pen: Pen, height: F64, seconds: F64) {
  width = pixels(tower_width)
  pen.fill_style = "#54497d"
  pen.fill_rect(0, height, width, 26)
  for merlon in 0..9 {
    pen.fill_rect(24.0 + F64(merlon) * 97.0, height + 25.0, 56, 28)
  }

  pole = width + wall_width / 2.0
  flap = (seconds * 3.0).sin_full_range() * 12.0
  pen.begin_path()
  add_line(pen, pole, height + 80.0, pole, height + 210.0)
  stroke_with(pen, lit_stone, 5.0)
  pen.begin_path()
  pen.move_to(pole, height + 208.0)
  pen.quadratic_curve_to(pole + 60.0, height + 200.0 + flap, pole + 130.0, height + 178.0 - flap)
  pen.quadratic_curve_to(pole + 60.0, height + 160.0 + flap, pole, height + 154.0)
  pen.fill_style = red
  pen.fill()
}
