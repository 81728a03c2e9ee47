// The dark, the mist that hangs in it, and the pool at the bottom.
import browser
import ./brush { Pen, add_dot, add_line, fade, noise, stroke_with }
import ./camera { Bounds }

const mote_count = 70

// The dark turns from sea green to violet as she climbs.
pub fn paint_dark(pen: Pen, view: Bounds) {
  pen.fill_style = fade(pen, view.bottom, shade(view.bottom, 12), view.top, shade(view.top, 5))
  pen.fill_rect(view.left, view.bottom, view.right - view.left, view.top - view.bottom)
}

fn shade(height: F64, lightness: Int) -> Text {
  hue = 200.0 + 62.0 * (height / 2400.0).clamp(0.0, 1.0)
  "hsl({hue.to_fixed(1)} 58% {lightness}%)"
}

// Specks of mist slide by more slowly than the tower, which shows that she's moving when there's
// nothing else to see.
pub fn paint_mist(pen: Pen, view: Bounds, seconds: F64) {
  (width, height) = (view.right - view.left, view.top - view.bottom)
  pen.begin_path()
  for mote in 0..mote_count {
    nearness = 0.3 + 0.5 * noise(mote)
    across = noise(mote + 100) + (seconds * 5.0 - view.left) * nearness / 1000.0
    up = noise(mote + 200) + (seconds * 3.0 - view.bottom) * nearness / 600.0
    x = view.left + across.floor_mod(1.0) * width
    add_dot(pen, x, view.bottom + up.floor_mod(1.0) * height, 1.6 * nearness)
  }

  pen.fill_style = "rgb(150 200 255 / 0.13)"
  pen.fill()
}

pub fn paint_pool(pen: Pen, view: Bounds, seconds: F64) {
  if view.bottom > 0.0 { return }
  width = view.right - view.left
  pen.fill_style = fade(pen, 0.0, "rgb(30 105 145 / 0.62)", -130.0, "rgb(4 20 36 / 0.96)")
  pen.fill_rect(view.left, view.bottom, width, -view.bottom)

  pen.begin_path()
  for ripple in 0..46 {
    depth = noise(ripple + 300).powi(2)
    sway = (seconds * 0.7 + F64(ripple)).sin_full_range() * 14.0
    x = view.left + noise(ripple + 400) * width + sway
    y = -5.0 - depth * 95.0
    add_line(pen, x, y, x + 16.0 + 50.0 * depth, y)
  }

  stroke_with(pen, "rgb(140 215 255 / 0.13)", 1.2)
}
