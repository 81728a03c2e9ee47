// Hidden patches of moving air. The climber and the drops both learn of them from `wind_at`, which
// isn't told whose body it has, so the two can't come to disagree about where the air moves.
import ./body { Body }
import ./steps { px }

// An updraught adds `lift` to a speed in each tick, up to `rise_speed`. What's already rising
// faster still gets `least_lift`.
const lift = 90
const least_lift = 20
const rise_speed = 400

// The top of an updraught spills sideways, or a drop would bob there for ever.
pub const crown_height = 12 * px

pub type Kind = up | side

// To the left or to the right.
pub type Way = Int where it == -1 or it == 1

// It's there for the jump from the step `from` to the next, which goes the same `way` as it blows.
pub data Draught { kind: Kind, way: Way, left: Int, right: Int, bottom: Int, top: Int, from: Int }

pub type Across = Int where -1 <= it <= 1

// How the air moves at one place.
pub data Wind { across: Across = 0, lifts: Bool = false }

pub const still = Wind {}

pub fn Draught.holds(self, x: Int, y: Int) -> Bool { @left <= x < @right and @bottom <= y < @top }

// What rests on a step is out of the wind.
pub fn wind_at(draughts: [Draught], body: Body) -> Wind {
  if body.ground is not none { return still }
  for draught in draughts {
    if not draught.holds(body.x, body.y) { continue }
    blows_across = draught.kind == :side or body.y >= draught.top - crown_height
    return Wind { across: if blows_across { draught.way } else { 0 }, lifts: draught.kind == :up }
  }

  still
}

// `dy` is the speed upward that something would have had in still air.
pub fn Wind.lifted(self, dy: Int) -> Int {
  if @lifts { max(min(dy + lift, rise_speed), dy + least_lift) } else { dy }
}
