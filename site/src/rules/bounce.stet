// What becomes of a drop that hits the umbrella and isn't caught.
import ./body { Body }
import ./drop { Drop, scatter }
import ./steps { px }

// A wall or a step may send a drop back to the umbrella every time that it bounces. After this many
// bounces it slips past, or the water would pile up for as long as she stood there.
const most_bounces = 3

// Each bounce could send a drop through an updraught again. So one that has been lifted slips past
// after this long in the air, which leaves it time to land within 5 seconds.
const last_bounce_ticks = 90

// A drop bounces away from the umbrella's middle. Within this much of it, each goes its own way.
const middle_radius = 8 * px

// Its speeds as it leaves. The one across varies, so that a drip doesn't all land on one spot.
const speed_up = 340
const least_speed_across = 150
const speed_spread = 50

pub fn can_bounce(drop: Drop) -> Bool {
  drop.bounces < most_bounces and not (drop.was_lifted and drop.air_ticks > last_bounce_ticks)
}

pub fn bounced_drop(drop: Drop, holder: Body, now: Int) -> Drop {
  offset = drop.body.x - holder.x
  goes_right = if offset.abs() < middle_radius { drop.goes_right } else { offset > 0 }
  speed = least_speed_across + scatter(now) % speed_spread
  body = Body(drop.body.x, drop.body.y, dx: if goes_right { speed } else { -speed }, dy: speed_up)
  Drop { ..drop, body, goes_right, bounces: drop.bounces + 1 }
}
