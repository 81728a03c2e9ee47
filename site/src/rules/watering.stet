// Whether a storey's water goes where it's meant to. As with her reach, there's no formula that
// could drift from the game: the game's own drops are let go, and followed.
import ./body { Body, resting }
import ./climber { Climber }
import ./draught { Draught }
import ./drop { Drop }
import ./leak { Leak }
import ./reach { nearest_footing }
import ./steps { Step, px }
import ./storeys { Move }
import ./throws { thrown_drop }
import ./umbrella { drops_in_a_spin, rim_height }

// A drop that hasn't reached the storey's floor by now is taken to be going round in circles.
const longest_course_ticks = 20 * 60

// She would have given up on a flung drop that took longer than this to land.
const longest_throw_ticks = 70

// A leak's water stays this far from a dry draught. Any closer, and her umbrella could shed some
// into it as she stood at the take-off.
const dry_margin = 44 * px

// A draught may blow a leak's water anywhere, but it has to drain, and some has to land on the
// storey's first wet step, and on the step after each wet draught. None may come near a dry one.
pub fn is_watered(moves: [Move], flight: [Step], draughts: [Draught], leaks: [Leak]) -> Bool {
  var courses = List<Course>()
  for leak in leaks {
    for goes_right in [false, true] {
      drop = Drop { body: Body(leak.x, leak.y), goes_right }
      courses.push(course_of(drop, flight, draughts) else return false)
    }
  }

  first_wet = moves.find_where(move => move is :wet(_)) else panic("every storey has a leak")
  courses.any(course => course.lands_on(first_wet + 1)) and draughts.all(draught => {
    if moves[draught.from] is :wet(_) {
      return courses.any(course => course.lands_on(draught.from + 1) and course.enters(draught))
    }

    not courses.any(course => course.enters(with_margin(draught)))
      and can_bring_water(moves, flight, courses, draught.from)
  })
}

fn with_margin(draught: Draught) -> Draught {
  (left, right) = (draught.left - dry_margin, draught.right + dry_margin)
  Draught { ..draught, left, right, top: draught.top + dry_margin }
}

// Whether she can stand under a leak on some step, and get from there to `take_off` by hops alone.
fn can_bring_water(moves: [Move], flight: [Step], courses: [Course], take_off: Int) -> Bool {
  for step in reverse 1..=take_off {
    if courses.any(course => course.fills_a_bowl_on(flight, step)) { return true }
    if moves[step - 1].leap().needs_float() { break }
  }

  false
}

// Where a drop is in each tick, from its leak to the storey's floor.
data Course { places: List<Body> }

fn Course.lands_on(self, step: Int) -> Bool {
  @places.first_where(body => body.ground is not none)?.ground == step
}

// It falls straight onto the step, from over her head.
fn Course.fills_a_bowl_on(self, flight: [Step], step: Int) -> Bool {
  fall = @places[..@places.find_where(body => body.ground is not none) else panic("it lands")]
  @lands_on(step) and fall[0].y > flight[step].top + rim_height and fall.all(body => body.dx == 0)
}

fn Course.enters(self, draught: Draught) -> Bool {
  @places.any(body => draught.holds(body.x, body.y))
}

fn course_of(start: Drop, flight: [Step], draughts: [Draught]) -> Course? {
  var drop = start
  var places: List<Body> = [drop.body]
  for _ in 0..longest_course_ticks {
    drop.advance(flight, draughts)
    places.push(drop.body)
    if drop.body.ground == 0 { return Course { places } }
  }

  none
}

// A draught mustn't blow a spin away from the step that it's meant to show. This follows each drop
// of one from every take-off, as far as its first landing.
pub fn spins_show_the_way(flight: [Step], draughts: [Draught]) -> Bool {
  if draughts.is_empty() { return true }
  for from in 0..flight.size - 1 {
    climber = Climber {
      body: resting(flight, from, nearest_footing(flight[from], flight[from + 1])),
    }

    fan = List.filled_by(drops_in_a_spin, place => thrown_drop(climber, place))
    if not fan.any(drop => first_landing(drop, flight, draughts) == from + 1) { return false }
  }

  true
}

fn first_landing(start: Drop, flight: [Step], draughts: [Draught]) -> Int? {
  var drop = start
  for _ in 0..longest_throw_ticks {
    drop.advance(flight, draughts)
    if drop.is_running() { break }
  }

  drop.body.ground
}
