// One climb of one tower, a tick at a time.
import ./body { Body, is_solid_move, is_supported, resting }
import ./builder { TowerNumber }
import ./climber { Climber, Stride }
import ./drop { Drop }
import ./leak { is_leaving_a_leak }
import ./steps { px, tower_width }
import ./storeys { Storey }
import ./tower { Tower }
import ./umbrella { is_at_umbrella, is_leaving_umbrella }
import ./water { Water, is_in_drain }
import ./wetness { Wetness }

pub const ticks_in_a_second = 60

// `turns` and `spins` are only true in the tick of the press.
pub data Controls { stride: Stride = Stride {}, turns: Bool = false, spins: Bool = false }

pub data Point { x: Int, y: Int }

// A first landing on a step, at a place that she hadn't seen. `path` is the jump that led there.
pub data Landing { step: Int, place: Point, tick: Int, path: List<Point> }

// The wet marks as they were in the last tick before she jumped or walked off a step.
data TakeOff { wetness: Wetness, tick: Int }

pub type Game {
  // Only the rules can read the steps. Anything else has to go by a Sight, which hides them.
  internal readonly tower: Tower,
  pub readonly climber: Climber,
  pub readonly water: Water,
  // The water runs before the climb and after it, so it has a clock of its own.
  pub readonly now: Int = 0,
  pub readonly climb_ticks: Int = 0,
  pub readonly visited: Set<Int>,
  pub readonly landings_on_faith: List<Landing> = [],
  pub readonly last_step: Int = 0,
  pub readonly empty_spin_at: Int? = none,
  path: List<Point> = [],
  take_off: TakeOff = TakeOff { wetness: Wetness(), tick: 0 },
}
  // She and the water rest on the same steps, so it never marks a place where she couldn't stand.
  claim is_supported(@tower.steps, @climber.body)
  claim @water.is_truthful(@tower.steps)
  // She's never under a floor that she has stood on, so a fall costs one storey at most.
  claim @visited.has(0) and @visited.has(@last_step)
  claim every index in @visited {
    @tower.steps.get(index) is some(step) and (not step.is_floor() or @climber.body.y >= step.top)
  }
  claim @visited.has(@tower.steps.size - 1) == (@last_step == @tower.steps.size - 1)

pub fn Game.new(take tower: Tower) -> Game {
  claim result.climber.body.ground == 0 and not result.is_won()
  claim every step: Int { result.visited.has(step) == (step == 0) }
  claim result.landings_on_faith.is_empty() and result.water.wetness.marks.is_empty()
  claim result.water.her_wetness.marks.is_empty()
  claim result.water.drops.is_empty() and result.water.umbrella.caught == 0

  // She starts on the ground, a little way short of the first step.
  first = tower.steps[1]
  x = if first.middle() < tower_width / 2 { first.left - 60 * px } else { first.right + 60 * px }
  facing = if x < first.middle() { 1 } else { -1 }
  climber = Climber {
    body: resting(tower.steps, 0, x.clamp(24 * px, tower_width - 24 * px)),
    facing,
  }

  Game { tower, climber, water: Water(), visited: Set.of([0]) }
}

pub fn Game.in_tower(number: TowerNumber) -> Game { Game(builder.build(number)) }

pub fn Game.is_won(self) -> Bool {
  claim result == @visited.has(@tower.steps.size - 1)

  @last_step == @tower.roof_index()
}

// The storey of the step that she last stood on.
pub fn Game.storey(self) -> Storey { @storey_at(@tower.steps[@last_step].top) }

// A floor belongs to the storey over it, and the roof to the one under it.
fn Game.storey_at(self, y: Int) -> Storey {
  Storey.all[min(@tower.floors_below(y), Storey.all.size - 1)]
}

// The indexes of the landings on faith that were made in a storey.
pub fn Game.landings_in(self, storey: Storey) -> List<Int> {
  // A landing has just one storey, so the five lists have each one once.
  claim result == range_list(0, @landings_on_faith.size)
    .filter(index => @storey_at(@landings_on_faith[index].place.y) == storey)

  var indexes = List<Int>()
  for index, landing in @landings_on_faith {
    if @storey_at(landing.place.y) == storey { indexes.push(index) }
  }

  indexes
}

// A drop begins a tick where it was a tick ago, at a leak, or at her umbrella if that has lost any
// water. One from the umbrella is hers, and one from a leak isn't.
spec fn Game.is_fair_start(self, before: Water, drop: Drop) -> Bool {
  has_let_go = @water.umbrella.thrown + @water.umbrella.spilled
    > before.umbrella.thrown + before.umbrella.spilled
  before.drops.has(drop)
    or (is_leaving_a_leak(@tower.leaks, drop.body) and not drop.is_hers)
    or (has_let_go and is_leaving_umbrella(@climber.body, drop.body) and drop.is_hers)
}

// Each drop has made one solid move from such a start.
spec fn Game.has_no_stray_drop(self, before: Water) -> Bool {
  every drop in @water.drops {
    any was: Drop {
      was.may_become(@tower.steps, @tower.draughts, drop) and @is_fair_start(before, was)
    }
  }
}

// Only such drops have wetted anything.
spec fn Game.has_no_stray_mark(self, before: Water) -> Bool {
  any moving: List<Drop> { @is_wetted_by(moving, before) }
}

spec fn Game.is_wetted_by(self, moving: [Drop], before: Water) -> Bool {
  @water.has_wetted(before, :anyone, @tower.steps, @tower.draughts, moving, @now)
    and @water.has_wetted(before, :her, @tower.steps, @tower.draughts, moving, @now)
    and every drop in moving { @is_fair_start(before, drop) }
}

// Each drop of a tick ago has made one solid move, and is still there unless that took it to a
// drain or to her umbrella.
spec fn Game.has_lost_no_drop(self, before: Water) -> Bool {
  every was in before.drops {
    any drop: Drop {
      was.may_become(@tower.steps, @tower.draughts, drop)
        and (@water.drops.has(drop)
          or is_in_drain(drop.body)
          or is_at_umbrella(@climber.body, drop.body))
    }
  }
}

// A tick in which the water runs, but the climb's clock doesn't.
pub fn Game.idle(edit self) {
  claim identical(self, Game { ..old self, water: @water, now: old @now + 1 })
  claim @water.umbrella.thrown == old @water.umbrella.thrown
  claim @water.umbrella.spilled == old @water.umbrella.spilled
  claim @has_no_stray_drop(old @water)
  claim @has_lost_no_drop(old @water)
  claim @water.has_missed_no_drop(@climber.body)
  claim @has_no_stray_mark(old @water)

  @now += 1
  @water.drip(@tower.leaks, @now)
  spec moving = @water.drops
  @water.flow(@tower.steps, @tower.draughts, @now)
  @water.meet_umbrella(@climber.body, @now)
  prove @is_wetted_by(moving, old @water)
}

pub fn Game.advance(edit self, controls: Controls) {
  claim identical(@tower, old @tower) and @now == old @now + 1
  claim is_solid_move(@tower.steps, old @climber.body, @climber.body)

  // She has the moves that the tower was checked with, except that a bowl doesn't float.
  claim @climber == (old @climber).after(@tower.steps, @tower.draughts, Stride {
    ..controls.stride,
    floats: controls.stride.floats and not old @water.umbrella.is_upturned,
  })

  claim @has_no_stray_drop(old @water)
  claim @has_lost_no_drop(old @water)
  claim @water.has_missed_no_drop(@climber.body)
  claim @has_no_stray_mark(old @water)

  // A spin throws a drop in each tick, wherever she is, and only she starts one or spills any.
  spec starts_spin = controls.spins and not controls.turns and old @water.umbrella.held > 0
  spec throws = starts_spin or old @water.umbrella.left_in_spin > 0
  claim if throws { @water.umbrella.thrown == old @water.umbrella.thrown + 1 }
  claim if not throws { @water.umbrella.thrown == old @water.umbrella.thrown }
  claim controls.turns or @water.umbrella.spilled == old @water.umbrella.spilled

  claim every step: Int {
    @visited.has(step) == ((old @visited).has(step) or @climber.body.ground == step)
  }

  // The climb is won just when she lands on the roof, and it stays won. That stops the clock.
  claim @is_won() == (old @is_won() or @climber.body.ground == @tower.steps.size - 1)
  claim @climb_ticks == old @climb_ticks + (if old @is_won() { 0 } else { 1 })

  // Whenever she leaves a step, by a jump or not, the marks that she could see are kept.
  claim if old @climber.is_standing() and @climber.body.ground != old @climber.body.ground {
    identical(@take_off.wetness, old @water.wetness) and @take_off.tick == old @now
  } else {
    identical(@take_off, old @take_off)
  }

  // A landing is listed if it was on faith, and otherwise the list is left as it was.
  claim if @climber.body.ground is some(step)
      and not (old @visited).has(step)
      and not @take_off.wetness.has_mark_near(@climber.body, @take_off.tick - 14 * 60)
      and not (old @water.her_wetness).has_mark_near(@climber.body, @take_off.tick) {
    @landings_on_faith.size == old @landings_on_faith.size + 1
      and @landings_on_faith[..@landings_on_faith.size - 1] == old @landings_on_faith
      and @landings_on_faith.last()?.step == step
      and @landings_on_faith.last()?.place == Point { x: @climber.body.x, y: @climber.body.y }
  } else {
    @landings_on_faith == old @landings_on_faith
  }

  if not @is_won() { @climb_ticks += 1 }
  floats = controls.stride.floats and not @water.umbrella.is_upturned
  stood_on = @climber.body.ground
  @climber.advance(@tower.steps, @tower.draughts, Stride { ..controls.stride, floats })
  if stood_on is not none and @climber.body.ground != stood_on {
    @take_off = TakeOff { wetness: @water.wetness, tick: @now }
  }

  @follow_her()

  if controls.turns { @water.turn_umbrella(@climber.body) }
  if controls.spins and @water.umbrella.held == 0 { @empty_spin_at = @now }
  if controls.spins { @water.start_spin() }
  @water.spin(@climber)
  @idle()
}

// Keeps the path of the jump that she's in, and notes where she lands.
fn Game.follow_her(edit self) {
  place = Point { x: @climber.body.x, y: @climber.body.y }
  @path.push(place)
  step = @climber.body.ground else return
  if not @visited.has(step) and not @has_seen(@climber.body) {
    @landings_on_faith.push(Landing { step, place, tick: @now, path: @path })
  }

  @visited.add(step)
  @last_step = step
  @path = [place]
}

// Whether water showed this place as she took off, or her own drops have shown it since. Any other
// water that came while she was in the air doesn't count against her.
fn Game.has_seen(self, feet: Body) -> Bool {
  @take_off.wetness.shows_near(feet, @take_off.tick)
    or @water.her_wetness.was_wetted_near(feet, @take_off.tick)
}
