// The one way that anything moves through the tower. The climber has a Body and so does each drop.
// Other files can't write its fields, and `moved` isn't told whose it is, so the two can't come to
// disagree about where the steps are.
import ./steps { Step, tower_width }

pub const gravity = 40

// `dx` and `dy` are the speed in a tick, and `ground` is the index of the step that it rests on.
pub type Body {
  pub readonly x: Int,
  pub readonly y: Int,
  pub readonly dx: Int,
  pub readonly dy: Int,
  pub readonly ground: Int?,
}
  claim 0 <= @x < tower_width
  claim @ground is none or @dy == 0

// A body in the air.
pub fn Body.new(x: Int, y: Int, dx: Int = 0, dy: Int = 0) -> Body {
  Body { x: within_walls(x), y, dx, dy, ground: none }
}

// A body at rest on a step, as near to `x` as the step goes.
pub fn resting(steps: [Step], index: Int, x: Int) -> Body {
  claim result.ground == index and is_supported(steps, result)

  step = steps[index]
  Body { x: x.clamp(step.left, step.right - 1), y: step.top, dx: 0, dy: 0, ground: index }
}

fn within_walls(x: Int) -> Int { x.clamp(0, tower_width - 1) }

pub spec fn Body.is_at(self, other: Body) -> Bool {
  @x == other.x and @y == other.y and @ground == other.ground
}

// If the body rests on anything, that's a real step which is right under it.
pub spec fn is_supported(steps: [Step], body: Body) -> Bool {
  index = body.ground else return true
  0 <= index < steps.size
    and steps[index].top == body.y
    and steps[index].left <= body.x < steps[index].right
}

// A move is solid if it didn't go down through a step, and didn't end resting on thin air.
pub spec fn is_solid_move(steps: [Step], from: Body, to: Body) -> Bool {
  is_supported(steps, to) and every step in steps {
    not (step.left <= to.x < step.right and to.y < step.top <= from.y)
  }
}

// Where the body is after a tick at this speed. It moves across first, and then up or down.
pub fn Body.moved(self, steps: [Step], dx: Int, dy: Int) -> Body {
  claim is_solid_move(steps, self, result)

  // Only a wall or a step that's in the way cuts a move short.
  claim result.x == (@x + dx).clamp(0, tower_width - 1)
  claim if result.ground is none { result.y == @y + dy } else { @y + dy <= result.y <= @y }

  x = within_walls(@x + dx)
  dx_left = if x == @x + dx { dx } else { 0 }
  var y = @y + dy
  var ground: Int? = none
  for index, step in steps {
    if y <= step.top <= @y and step.spans(x) {
      y = step.top
      ground = index
    }
  }

  Body { x, y, dx: dx_left, dy: if ground is none { dy } else { 0 }, ground }
}
