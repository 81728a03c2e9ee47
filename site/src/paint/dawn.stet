// The morning outside the tower, which comes when she reaches the roof.
import browser
import math { pi }
import ./brush { Pen, add_dot, fade, fill_oval, glow, noise, stroke_with }
import ./camera { Bounds }

const sky_colors = ["#ffd9a0", "#f7a98c", "#b886ad", "#6470ad", "#34488a"]

const rainbow_colors = [
  "255 110 110", "255 180 100", "255 240 140", "130 230 160", "110 180 255", "170 130 255",
]

// `light` goes from 0 to 1 as the day comes.
pub fn paint_dawn(pen: Pen, view: Bounds, height: F64, light: F64, seconds: F64) {
  pen.save()
  pen.global_alpha = light
  sky = pen.create_linear_gradient(0, 0, 0, height * 1.15)
  for index, color in sky_colors {
    sky.add_color_stop(F64(index) / F64(sky_colors.size - 1), color)
  }

  pen.fill_style = sky
  pen.fill_rect(view.left, view.bottom, view.right - view.left, view.top - view.bottom)

  glow(pen, -520.0, 380.0, 1100.0, "255 240 200", 0.75)
  fill_oval(pen, -520.0, 380.0, 125.0, 125.0, "#fff6dc")
  paint_rainbow(pen, height)
  for cloud in 0..12 { paint_cloud(pen, cloud, height, seconds) }
  paint_hills(pen, view, 290.0, "#b4839f")
  paint_hills(pen, view, 150.0, "#76608f")
  pen.fill_style = fade(pen, 0.0, "#ffc9a8", -260.0, "#5c6fae")
  pen.fill_rect(view.left, view.bottom, view.right - view.left, -view.bottom)
  pen.restore()
}

fn paint_rainbow(pen: Pen, height: F64) {
  for band, color in rainbow_colors {
    pen.begin_path()
    pen.arc(1000, 0, height * 0.88 - 26.0 * F64(band), 0, pi)
    stroke_with(pen, "rgb({color} / 0.2)", 26.0)
  }
}

// A cloud is a row of puffs with its underside cut flat.
fn paint_cloud(pen: Pen, cloud: Int, height: F64, seconds: F64) {
  size = 45.0 + 55.0 * noise(cloud + 20)
  x = (F64(cloud) * 2300.0 + seconds * size * 0.12).floor_mod(5600.0) - 2400.0
  y = height * (0.3 + 0.065 * F64(cloud))
  pen.save()
  pen.begin_path()
  pen.rect(x - 4.0 * size, y, 8.0 * size, 2.0 * size)
  pen.clip()
  pen.begin_path()
  for puff in -2..=2 {
    radius = size * (1.15 - 0.3 * F64(puff.abs()) + 0.25 * noise(cloud * 5 + puff))
    add_dot(pen, x + F64(puff) * size, y, radius)
  }

  pen.fill_style = "rgb(255 226 220 / 0.33)"
  pen.fill()
  pen.restore()
}

fn paint_hills(pen: Pen, view: Bounds, height: F64, color: Str) {
  pen.begin_path()
  pen.move_to(view.left, 0)
  for point in 0..=80 {
    x = view.left + (view.right - view.left) * F64(point) / 80.0
    swell =
      (x / 430.0 + height).sin_full_range() * 0.3 + (x / 170.0 - height).sin_full_range() * 0.12
    pen.line_to(x, height * (0.8 + swell))
  }

  pen.line_to(view.right, 0)
  pen.fill_style = color
  pen.fill()
}
