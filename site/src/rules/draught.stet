// Hidden patches of moving air. The climber and the drops both learn of them from `wind_at`, which
// isn't told whose body it has, so the two can't come to disagree about where the air moves.
import ./body { Body }
import ./climber { Climber, Stride }
import ./drop { Drop }
import ./steps { Step, px, tower_width }

// An updraught adds `lift` to a speed in each tick, up to `rise_speed`. What's already rising
// faster still gets `least_lift`.
const lift = 90
const least_lift = 20
const rise_speed = 400

// The top of an updraught spills sideways, or a drop would bob there for ever.
pub const crown_height = 12 * px

pub type Kind = up | side

// To the left or to the right.
pub type Way = Int where it == -1 or it == 1

// It's there for the jump from the step `from` to the next, which goes the same `way` as it blows.
pub data Draught { kind: Kind, way: Way, left: Int, right: Int, bottom: Int, top: Int, from: Int }

pub type Across = Int where -1 <= it <= 1

// How the air moves at one place.
pub data Wind { across: Across = 0, lifts: Bool = false }

pub const still = Wind {}

pub fn Draught.holds(self, x: Int, y: Int) -> Bool { @left <= x < @right and @bottom <= y < @top }

// What rests on a step is out of the wind.
spec fn is_in_a_draught(draughts: [Draught], body: Body) -> Bool {
  body.ground is none and any draught in draughts {
    draught.left <= body.x < draught.right and draught.bottom <= body.y < draught.top
  }
}

pub fn wind_at(draughts: [Draught], body: Body) -> Wind {
  claim (result != still) == is_in_a_draught(draughts, body)

  // An updraught always lifts, and only blows sideways in its top 12 pixels. A side draught never
  // lifts.
  claim result == still or any draught in draughts {
    draught.holds(body.x, body.y)
      and result.lifts == (draught.kind == :up)
      and result.across
        == if draught.kind == :up and draught.top - body.y > 12 * px { 0 } else { draught.way }
  }

  if body.ground is not none { return still }
  for draught in draughts {
    if not draught.holds(body.x, body.y) { continue }
    blows_across = draught.kind == :side or body.y >= draught.top - crown_height
    return Wind { across: if blows_across { draught.way } else { 0 }, lifts: draught.kind == :up }
  }

  still
}

// `dy` is the speed upward that something would have had in still air.
pub fn Wind.lifted(self, dy: Int) -> Int {
  claim result == if not @lifts { dy } else if dy <= 310 { dy + 90 } else { max(400, dy + 20) }

  if @lifts { max(min(dy + lift, rise_speed), dy + least_lift) } else { dy }
}

// Whether `blown` is off from where it would be in still air, just the way that the wind blows. At
// a wall, only its height counts.
spec fn is_carried_by(wind: Wind, blown: Body, unblown: Body) -> Bool {
  is_at_wall = unblown.x == 0 or unblown.x == tower_width - 1
  (is_at_wall or (blown.x - unblown.x).clamp(-1, 1) == wind.across)
    and (blown.y - unblown.y).clamp(-1, 1) == if wind.lifts { 1 } else { 0 }
}

// Put a drop where she's floating, and the air carries both the same way, or neither. That's so
// whatever their speeds, and however she steers, unless a wall or a step stops one of them.
pub proof fn carries_both_alike(draughts: [Draught], drop: Drop, climber: Climber, stride: Stride) {
  require drop.body.is_at(climber.body) and drop.body.ground is none and stride.floats

  spec wind = wind_at(draughts, drop.body)
  claim every blown: Body {
    every unblown: Body {
      if drop.may_move_to([], draughts, blown) and drop.may_move_to([], [], unblown) {
        is_carried_by(wind, blown, unblown)
      }
    }
  }

  claim if in_open_air(climber, draughts, stride) is some(blown)
      and in_open_air(climber, [], stride) is some(unblown) {
    is_carried_by(wind, blown, unblown)
  }
}

// Where she is a tick later, with no step in her way. It's never none, but the prover only follows
// a call that might panic if the claim tests for its result.
fn in_open_air(climber: Climber, draughts: [Draught], stride: Stride) -> Body? {
  var later = copy climber
  later.advance([], draughts, stride)
  later.body
}

// Anywhere else, or once she lets go of jump, they move just as they would in a tower with none.
pub proof fn leaves_the_rest_alone(
  steps: [Step],
  draughts: [Draught],
  drop: Drop,
  climber: Climber,
  stride: Stride,
) {
  claim if not is_in_a_draught(draughts, drop.body) {
    every to: Body {
      drop.may_move_to(steps, draughts, to) == drop.may_move_to(steps, [], to)
    }
  }

  claim if not (stride.floats and is_in_a_draught(draughts, climber.body)) {
    climber.after(steps, draughts, stride) == climber.after(steps, [], stride)
  }
}
