// The trail that water leaves, which is all that the player ever sees of a step.
import ./body { Body, is_supported }
import ./steps { Step, px, tile }

pub const drying_ticks = 14 * 60

// Water counts as being at her feet if it's within this many tiles of them.
const tiles_in_a_stride = 2

// The top of one tile of a step, which reaches from `left` to `left + tile`.
pub data Spot { left: Int, top: Int }

// For each spot that water has touched, this has the tick when it last did.
pub type Wetness { pub readonly marks: Map<Spot, Int> }
  claim every spot, _ in @marks { spot.left % tile == 0 }

pub fn Wetness.new() -> Wetness { Wetness { marks: Map() } }

pub spec fn is_on_a_step(steps: [Step], spot: Spot) -> Bool {
  any step in steps {
    step.top == spot.top and step.left <= spot.left and spot.left + tile <= step.right
  }
}

// Wet marks never lie. She could stand anywhere on any of them.
pub spec fn Wetness.is_truthful(self, steps: [Step]) -> Bool {
  every spot, _ in @marks { is_on_a_step(steps, spot) }
}

pub spec fn rests_on(body: Body, spot: Spot) -> Bool {
  body.ground is not none
    and body.y == spot.top
    and spot.left % tile == 0
    and spot.left <= body.x < spot.left + tile
}

// Wets the spot that a drop is resting on, if it's resting on one.
pub fn Wetness.soak(edit self, steps: [Step], drop: Body, now: Int) {
  proved require is_supported(steps, drop) and @is_truthful(steps)
  claim @is_truthful(steps)
  claim every spot: Spot {
    @marks.get(spot) == if rests_on(drop, spot) { some(now) } else { (old @marks).get(spot) }
  }

  if drop.ground is none { return }
  @marks[spot_under(drop)] = now
}

fn spot_under(body: Body) -> Spot { Spot { left: body.x - body.x % tile, top: body.y } }

pub fn is_still_wet(wetted_at: Int, now: Int) -> Bool { now - wetted_at < drying_ticks }

// The spots of a step that show water.
pub fn Wetness.showing_on(self, step: Step, now: Int) -> List<Spot> {
  claim every spot: Spot {
    result.has(spot)
      == (spot.top == step.top
        and step.spans(spot.left)
        and @marks.get(spot) is some(wetted_at)
        and is_still_wet(wetted_at, now))
  }

  var spots = List<Spot>()
  for spot, wetted_at in @marks {
    if spot.top == step.top and step.spans(spot.left) and is_still_wet(wetted_at, now) {
      spots.push(spot)
    }
  }

  spots
}

// Some spot that's level with her feet, and within 16 pixels of them, was wetted after the tick
// `since`. The number is the README's, so that a slip in the constant above is caught.
pub spec fn Wetness.has_mark_near(self, feet: Body, since: Int) -> Bool {
  any spot, wetted_at in @marks {
    spot.top == feet.y
      and spot.left - 16 * px <= feet.x < spot.left + tile + 16 * px
      and wetted_at > since
  }
}

// Whether any water shows on the step, within a stride of where this body rests.
pub fn Wetness.shows_near(self, body: Body, now: Int) -> Bool {
  claim result == @has_mark_near(body, now - 14 * 60)

  @was_wetted_near(body, now - drying_ticks)
}

// Whether water has touched the step after the tick `since`, within a stride of this body.
pub fn Wetness.was_wetted_near(self, body: Body, since: Int) -> Bool {
  claim result == @has_mark_near(body, since)

  under = spot_under(body)
  for offset in -tiles_in_a_stride..=tiles_in_a_stride {
    wetted_at = @marks.get(Spot { ..under, left: under.left + offset * tile }) else continue
    if wetted_at > since { return true }
  }

  false
}
