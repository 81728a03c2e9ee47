// How the drops that she has caught leave the umbrella: in the fan of a spin, or in a spill.
import ./body { Body }
import ./climber { Climber }
import ./drop { Drop, scatter }
import ./steps { px }
import ./umbrella { bowl_depth, rim_height, rim_radius }

// A spin throws a row of drops each way, this many pixels apart, which is less than the narrowest
// step. They leave in an order that spreads out even a few of them.
const throw_spacing = 33
const throw_order = [3, 6, 2, 5, 1, 8, 4, 7, 0]
const throw_ticks = 29

// At this speed upward a drop doesn't rise higher than she can jump, or a step overhead could take
// water that was meant for the gap. One that goes further is thrown flatter, and loses 1 of that
// speed for each `flattening_range` pixels.
const steepest_throw_speed = 580
const flattening_range = 5

// Each drop of a spill falls this much faster than the last, which draws them out into a stream.
const spill_speed_step = 20

// `place` counts the drops of the spin. The first goes the way that she's facing.
pub fn thrown_drop(climber: Climber, place: Int) -> Drop {
  rank = throw_order[place / 2]
  range = rank * throw_spacing + throw_spacing / 2
  side = if place % 2 == 0 { climber.facing } else { -climber.facing }
  dx = side * range * px / throw_ticks
  dy = steepest_throw_speed - range / flattening_range
  body = Body(climber.body.x, climber.body.y + rim_height, dx, dy)

  // Neighbors run opposite ways, so that between them they find both ends of a step.
  Drop { body, goes_right: rank % 2 == 0, is_flung: true, is_hers: true }
}

// `place` counts the drops of the spill. Each falls straight down from the bottom of the bowl.
pub fn spilled_drop(holder: Body, place: Int) -> Drop {
  x = holder.x - rim_radius + scatter(place + 50) % (2 * rim_radius)
  body = Body(x, holder.y + rim_height - bowl_depth, dy: -spill_speed_step * place)
  Drop { body, goes_right: place % 2 == 0, is_hers: true }
}
