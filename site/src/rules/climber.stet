// How the climber runs, jumps and floats. A tick is a sixtieth of a second.
import ./body { Body, gravity, is_solid_move }
import ./draught { Draught, Wind, still, wind_at }
import ./steps { Step, tower_width }

pub const run_speed = 320
pub const run_grip = 40
pub const float_speed = 100
pub const jump_speed = 860
const fastest_fall = 1100

// A side draught adds `wind_speed` to the speed that she steers for, and `wind_push` to her speed
// in each tick. Together they're less than she runs, so she can still make headway against it.
const wind_speed = 280
const wind_push = 20

// She can't see the edges, so a jump still counts if it's pressed a little late or early.
const grace_ticks = 7

pub type Heading = Int where -1 <= it <= 1

// What the player asks of her in one tick. `jumps` is only true in the tick of the press.
pub data Stride { heading: Heading = 0, jumps: Bool = false, floats: Bool = false }

pub data Climber {
  body: Body,
  facing: Heading = 1,
  is_floating: Bool = false,
  // The wind that carried her in this tick.
  wind: Wind = still,
  // How many more ticks she may jump for, and how many more a press will wait for a foothold.
  foothold_ticks: Int = 0,
  wish_ticks: Int = 0,
}

pub fn Climber.is_standing(self) -> Bool { @body.ground is not none }

// Her speed across after a tick, in the README's numbers, so that a slip in a constant is caught.
spec fn steered(dx: Int, heading: Heading, wind: Wind) -> Int {
  dx + (heading * 320 + wind.across * 280 - dx).clamp(-40, 40) + wind.across * 20
}

pub fn Climber.advance(edit self, steps: [Step], draughts: [Draught], stride: Stride) {
  claim is_solid_move(steps, old @body, @body)

  // The wind only has her while she holds jump.
  claim @wind == if stride.floats { wind_at(draughts, old @body) } else { still }

  // Nothing but a step or an updraught holds her up, and nothing but a wall stops her running.
  claim if @body.ground is none {
    @body.y == old @body.y + @body.dy
      and (@body.dy < old @body.dy
        or @body.dy <= -float_speed
        or @body.dy == @wind.lifted(jump_speed)
        or (@wind.lifts and @body.dy <= 400))
  }

  claim @body.x == 0
    or @body.x == tower_width - 1
    or (@body.x == old @body.x + @body.dx
      and (@body.dx - old @body.dx - 20 * @wind.across).abs() <= run_grip)

  claim @body.x
    == (old @body.x + steered(old @body.dx, stride.heading, @wind)).clamp(0, tower_width - 1)

  // She can't climb the air, except that an updraught lifts her at up to 4 pixels a tick. A jump
  // takes a step, or the 7 ticks after one, and uses those up.
  claim if @body.dy > (if @wind.lifts { 400 } else { 0 }) and @body.dy >= old @body.dy {
    (old @is_standing() or old @foothold_ticks > 0) and @foothold_ticks == 0
  }

  claim @foothold_ticks <= if old @is_standing() { 7 } else { max(old @foothold_ticks - 1, 0) }

  @foothold_ticks = if @is_standing() { grace_ticks } else { max(@foothold_ticks - 1, 0) }
  @wish_ticks = if stride.jumps { grace_ticks } else { max(@wish_ticks - 1, 0) }
  @is_floating = stride.floats and @body.dy < 0
  @wind = if stride.floats { wind_at(draughts, @body) } else { still }
  if stride.heading != 0 { @facing = stride.heading }

  var dy = next_fall(@body.dy, @is_floating)
  if @foothold_ticks > 0 and @wish_ticks > 0 {
    dy = jump_speed
    @foothold_ticks = 0
    @wish_ticks = 0
  }

  wanted = stride.heading * run_speed + @wind.across * wind_speed
  dx = @body.dx + (wanted - @body.dx).clamp(-run_grip, run_grip) + @wind.across * wind_push
  @body = @body.moved(steps, dx, @wind.lifted(dy))
}

// The climber a tick later, which lets a claim speak of her real moves.
pub spec fn Climber.after(self, steps: [Step], draughts: [Draught], stride: Stride) -> Climber {
  var later = self
  later.advance(steps, draughts, stride)
  later
}

// An open umbrella slows a fast fall over a few ticks, and doesn't stop it dead.
fn next_fall(dy: Int, is_floating: Bool) -> Int {
  if not is_floating { return max(dy - gravity, -fastest_fall) }
  if dy < -float_speed {
    min(dy + 3 * gravity, -float_speed)
  } else {
    max(dy - gravity, -float_speed)
  }
}
