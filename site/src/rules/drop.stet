// One drop of water, which falls, runs along what it lands on, and drips off the end.
import ./body { Body, gravity, is_solid_move }
import ./draught { Draught, wind_at }
import ./steps { Step, tower_width }

const fastest_fall = 1100
const trickle_speed = 150

// A drop clings to the end of a step, so it leaves more slowly than it ran.
const drip_speed = 30

// A side draught adds this to its speed in each tick.
const wind_push = 60

// `goes_right` is the way that it takes along a level step. It `is_flung` from a spin until it
// lands. One that she flung or spilled `is_hers` until it drains or is caught again. `bounces`
// counts the times that the umbrella has shed it. `air_ticks` and `was_lifted` are about its flight
// since it last ran on a step.
pub data Drop {
  body: Body,
  goes_right: Bool,
  is_flung: Bool = false,
  is_hers: Bool = false,
  bounces: Int = 0,
  air_ticks: Int = 0,
  was_lifted: Bool = false,
}

// A number that looks random and is the same in every climb, to keep drops from going all alike.
pub fn scatter(count: Int) -> Int { (count % 4093) * (count % 4093) * 7919 % 1_000_003 }

pub fn Drop.is_running(self) -> Bool { @body.ground is not none }

pub fn Drop.is_falling(self) -> Bool { @body.dy < 0 }

// There's a drain wherever a floor meets a wall.
pub fn Drop.is_at_drain(self) -> Bool {
  @is_running() and (@body.x == 0 or @body.x == tower_width - 1)
}

// Whether one tick could take this drop to `to`. The move is solid, and nothing but a step or an
// updraught holds it up. On a step it runs, and in the air it flies on as the wind there blows it.
pub spec fn Drop.may_move_to(self, steps: [Step], draughts: [Draught], to: Body) -> Bool {
  (from, is_running) = (@body, @body.ground is not none)
  wind = wind_at(draughts, from)
  dy = if is_running { -gravity } else { wind.lifted(max(from.dy - gravity, -fastest_fall)) }
  is_solid_move(steps, from, to)
    and (if to.ground is none { to.y == from.y + dy } else { from.y + dy <= to.y <= from.y })
    and if is_running {
      to.x == max(from.x - trickle_speed, 0) or to.x == min(from.x + trickle_speed, tower_width - 1)
    } else {
      to.x == (from.x + from.dx + 60 * wind.across).clamp(0, tower_width - 1)
    }
}

// It has made such a move, and is hers just if it was before.
pub spec fn Drop.may_become(self, steps: [Step], draughts: [Draught], later: Drop) -> Bool {
  @may_move_to(steps, draughts, later.body) and later.is_hers == @is_hers
}

pub fn Drop.advance(edit self, steps: [Step], draughts: [Draught]) {
  claim (old self).may_become(steps, draughts, self)
  claim @air_ticks == if old @is_running() { 0 } else { old @air_ticks + 1 }

  if @body.ground is some(index) {
    @is_flung = false
    @air_ticks = 0
    @was_lifted = false
    way = @way_along(steps[index])
    ran = @body.moved(steps, way * trickle_speed, -gravity)
    @body = if ran.ground is none {
      Body(ran.x, ran.y, dx: way * drip_speed, dy: ran.dy)
    } else {
      ran
    }
  } else {
    wind = wind_at(draughts, @body)
    @air_ticks += 1
    if wind.lifts { @was_lifted = true }
    dy = wind.lifted(max(@body.dy - gravity, -fastest_fall))
    @body = @body.moved(steps, @body.dx + wind.across * wind_push, dy)
  }
}

fn Drop.way_along(self, step: Step) -> Int {
  match step.lean {
    :left => -1
    :right => 1
    :level => if @goes_right { 1 } else { -1 }
  }
}
