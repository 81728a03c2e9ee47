// Builds a tower from its number. It drafts each storey at random until the pilot can climb one,
// and then has the whole tower checked.
import random { Rng }
import ./draught { Draught }
import ./draught_placing { draughts_for, has_room, leak_place, moves_with_rides, plan_rides }
import ./leak { Leak }
import ./reach { can_hop, can_reach_next }
import ./steps { Lean, Step, floor_at, px, tile, tower_width }
import ./storeys { Leap, Move, Storey }
import ./tower { Tower }
import ./watering { is_watered, spins_show_the_way }

pub const tower_count = 999
pub type TowerNumber = Int where 1 <= it <= tower_count

const most_drafts = 2000
const tries_for_a_step = 30
const wall_margin = 32 * px

// This is a little more than she can jump, so a step that's this far overhead never catches her.
const headroom = 100 * px

// A storey's first step is this far over its floor, and its last is this far under the next floor.
const first_rise = 48 * px
const last_rise = 72 * px

const leak_height = 220 * px
const leak_period = 8
const rain_height = 900 * px

// A storey's floor, its steps and the floor above, with what blows and drips between them.
data Flight { steps: List<Step>, draughts: List<Draught>, leaks: List<Leak> }

pub fn build(number: TowerNumber) -> Tower {
  var rng = random.new(number)
  var steps: List<Step> = [floor_at(0)]
  var draughts = List<Draught>()
  var leaks = List<Leak>()
  for storey in Storey.all {
    floor = steps.size - 1
    flight = climbable_flight(edit rng, number, storey, steps[floor])
    steps.extend(flight.steps[1..])
    draughts.append(flight.draughts.map(draught => Draught {
      ..draught,
      from: floor + draught.from,
    }))

    leaks.extend(flight.leaks)
  }

  roof = steps[steps.size - 1]
  leaks.push(Leak { x: 0, y: roof.top + rain_height, period: 2, spread: tower_width })
  tower.checked(steps, draughts, leaks) else panic("one storey is in the way of another")
}

fn climbable_flight(edit rng: Rng, number: TowerNumber, storey: Storey, floor: Step) -> Flight {
  rides = plan_rides(number)
  for _ in 0..most_drafts {
    moves = moves_with_rides(edit rng, storey, rides, number)
    steps = draft_flight(edit rng, storey, moves, floor) else continue
    draughts = draughts_for(moves, steps)
    if not draughts.all(draught => has_room(draught, steps, draughts)) { continue }
    if not is_fair(moves, steps, draughts) or not spins_show_the_way(steps, draughts) { continue }
    leaks = leaks_over(edit rng, moves, steps, draughts)
    if is_watered(moves, steps, draughts, leaks) { return Flight { steps, draughts, leaks } }
  }

  panic("no draft of the storey could be climbed")
}

// Every jump is in reach, and only a glide or a ride makes her give up her water to float.
fn is_fair(moves: [Move], flight: [Step], draughts: [Draught]) -> Bool {
  for from, move in moves {
    fits = if move.leap().needs_float() {
      can_reach_next(flight, draughts, from)
    } else {
      can_hop(flight, draughts, from)
    }

    if not fits { return false }
  }

  can_hop(flight, draughts, flight.size - 2)
}

fn draft_flight(edit rng: Rng, storey: Storey, moves: [Move], floor: Step) -> List<Step>? {
  var flight: List<Step> = [floor]
  for move in moves {
    step = try next_step(edit rng, storey, move.leap(), flight)
    flight.push(step)
  }

  flight.push(floor_at(flight[flight.size - 1].top + last_rise))
  flight
}

// The way up mostly carries on in the same direction, and only turns back at a gap.
fn next_step(edit rng: Rng, storey: Storey, leap: Leap, flight: [Step]) -> Step? {
  last = flight[flight.size - 1]
  is_starting = flight.size < 3
  went_right = if is_starting {
    last.middle() < tower_width / 2
  } else {
    last.left > flight[flight.size - 2].left
  }

  for _ in 0..tries_for_a_step {
    turns = leap != :stair and rng.chance(0.25)
    step = draft_step(edit rng, storey, leap, last, went_right != turns) else continue
    if not is_in_the_way(step, flight[1..]) { return step }
  }

  none
}

// This is none if the step would be in a wall.
fn draft_step(edit rng: Rng, storey: Storey, leap: Leap, last: Step, goes_right: Bool) -> Step? {
  width = whole_tiles(edit rng, storey.narrowest, storey.widest)
  gap = whole_tiles(edit rng, leap.least_gap, leap.most_gap)
  var left = if goes_right { last.right + gap } else { last.left - gap - width }
  var top = last.top + rng.between(leap.least_rise, leap.most_rise) * px
  if last.is_floor() {
    left = whole_tiles(edit rng, 0, tower_width / px)
    top = last.top + first_rise
  }

  if left < wall_margin or left + width > tower_width - wall_margin { return none }

  // Stairs lean downhill, so that one leak pours down the whole run of them. The step after a
  // draught leans away from it, or a drop could be blown up and run back in for ever.
  climbs_right = if last.is_floor() { left + width / 2 < tower_width / 2 } else { goes_right }
  downhill: Lean = if climbs_right { :left } else { :right }
  onward: Lean = if climbs_right { :right } else { :left }
  lean = if leap == :stair { downhill } else if leap.is_ride() { onward } else { :level }
  Step { left, right: left + width, top, lean }
}

// A length from `least` to `most` pixels.
fn whole_tiles(edit rng: Rng, least: Int, most: Int) -> Int {
  rng.between(least * px / tile, most * px / tile) * tile
}

// Whether a new step would hang low over any of the jumps between the earlier ones.
fn is_in_the_way(step: Step, earlier: [Step]) -> Bool {
  for index in 1..earlier.size {
    (from, to) = (earlier[index - 1], earlier[index])
    is_over = min(from.left, to.left) < step.right and step.left < max(from.right, to.right)
    if is_over and step.top - from.top < headroom { return true }
  }

  false
}

fn leaks_over(edit rng: Rng, moves: [Move], flight: [Step], draughts: [Draught]) -> List<Leak> {
  var leaks = List<Leak>()
  for from, move in moves {
    if move is not :wet(_) { continue }
    (x, y) = match draughts.first_where(draught => draught.from == from) {
      some(draught) => leak_place(draught, flight)
      none => place_over(edit rng, flight[from + 1], flight)
    }

    // Drops cross a side draught so quickly that it takes twice as many to show it.
    period = leak_period + rng.below(3)
    leaks.push(Leak { x, y, period: if move.leap() == :ride_across { period / 2 } else { period } })
  }

  leaks
}

fn place_over(edit rng: Rng, step: Step, flight: [Step]) -> (Int, Int) {
  x = match step.lean {
    :left => step.right - 20 * px
    :right => step.left + 20 * px
    :level => step.middle() + rng.between(-12, 12) * px
  }

  // A leak hangs below whatever is overhead, or that would take its water.
  overhead = flight.filter(other => other.top > step.top and other.spans(x)).map(other => other.top)
  (x, min(step.top + leak_height, (overhead.min() else panic("there's a floor above")) - 12 * px))
}
