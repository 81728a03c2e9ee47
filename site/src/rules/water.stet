// All the water in the tower: in the air, on the steps and in the umbrella. This keeps account of
// every drop, and leaves it to other files to say how each one starts and moves.
import ./body { Body, is_supported }
import ./bounce { bounced_drop, can_bounce }
import ./climber { Climber }
import ./draught { Draught }
import ./drop { Drop }
import ./leak { Leak, is_leaving_a_leak }
import ./steps { Step, tower_width }
import ./throws { spilled_drop, thrown_drop }
import ./umbrella {
  Umbrella, falls_into_umbrella, is_hitting_umbrella, is_leaving_umbrella, rim_height, rim_radius,
}
import ./wetness { Spot, Wetness, rests_on }

// `step` is none for a drop that hit the umbrella.
pub data Splash { x: Int, y: Int, tick: Int, step: Int?, is_flung: Bool = false }

spec fn Splash.is_under(self, drop: Body) -> Bool {
  drop.ground is not none and drop.x == @x and drop.y == @y
}

pub const splash_ticks = 26

pub type Water {
  pub readonly drops: List<Drop>,
  pub readonly umbrella: Umbrella,
  pub readonly wetness: Wetness,
  // The marks that there would be if only her own drops made any. These aren't drawn.
  pub readonly her_wetness: Wetness,
  pub readonly splashes: List<Splash>,
  pub readonly leaked: Int,
  pub readonly drained: Int,
}
  // Only a leak makes a drop, and only a drain takes one away.
  claim @leaked == @drops.size + @umbrella.held + @drained

pub fn Water.new() -> Water {
  Water {
    drops: [],
    umbrella: Umbrella(),
    wetness: Wetness(),
    her_wetness: Wetness(),
    splashes: [],
    leaked: 0,
    drained: 0,
  }
}

// No drop rests on thin air, and no wet mark is anywhere but on a step.
pub spec fn Water.is_truthful(self, steps: [Step]) -> Bool {
  @wetness.is_truthful(steps)
    and @her_wetness.is_truthful(steps)
    and every drop in @drops { is_supported(steps, drop.body) }
}

pub fn Water.drip(edit self, leaks: [Leak], now: Int) {
  claim (old @drops).is_prefix_of(@drops)
  claim every drop in @drops[old @drops.size..] {
    is_leaving_a_leak(leaks, drop.body) and not drop.is_hers
  }

  for index, leak in leaks {
    drop = leak.drop_at(index, now) else continue
    @drops.push(drop)
    @leaked += 1
  }
}

pub spec fn is_in_drain(drop: Body) -> Bool {
  drop.ground is not none and (drop.x == 0 or drop.x == tower_width - 1)
}

// The drops that a set of marks is kept for.
pub type Whose = anyone | her

spec fn Whose.includes(self, drop: Drop) -> Bool { self == :anyone or drop.is_hers }

spec fn Water.mark_at(self, spot: Spot, whose: Whose) -> Int? {
  if whose == :her { @her_wetness.marks.get(spot) } else { @wetness.marks.get(spot) }
}

// The spot under each of those drops that rests on a step is freshly wet. No other mark has been
// made, renewed or wiped, unless one of them has drained there as it moved.
pub spec fn Water.has_wetted(
  self,
  before: Water,
  whose: Whose,
  steps: [Step],
  draughts: [Draught],
  moving: [Drop],
  now: Int,
) -> Bool {
  every spot: Spot {
    mark = @mark_at(spot, whose)
    if @drops.any(drop => whose.includes(drop) and rests_on(drop.body, spot)) {
      mark == now
    } else {
      mark == before.mark_at(spot, whose)
        or (mark == now and any drop: Drop {
          whose.includes(drop)
            and has_drained(steps, draughts, moving, drop)
            and rests_on(drop.body, spot)
        })
    }
  }
}

// One of these drops has made a solid move to a drain, and become this one.
spec fn has_drained(steps: [Step], draughts: [Draught], moving: [Drop], drained: Drop) -> Bool {
  is_in_drain(drained.body) and any was in moving { was.may_become(steps, draughts, drained) }
}

spec fn Water.has_flowed(
  self,
  before: [Drop],
  steps: [Step],
  draughts: [Draught],
  moved: [Drop],
) -> Bool {
  moved.size == before.size
    and @drops == moved.filter(drop => not is_in_drain(drop.body))
    and every index, was in before { was.may_become(steps, draughts, moved[index]) }
}

// Moves every drop on by a tick.
pub fn Water.flow(edit self, steps: [Step], draughts: [Draught], now: Int) {
  proved require @wetness.is_truthful(steps) and @her_wetness.is_truthful(steps)
  claim @is_truthful(steps)
  claim identical(@umbrella, old @umbrella)
  claim @has_wetted(old self, :anyone, steps, draughts, old @drops, now)
  claim @has_wetted(old self, :her, steps, draughts, old @drops, now)

  // A splash gives a step away too, so a new one is only where a drop has landed.
  claim every splash in @splashes {
    (old @splashes).has(splash) or any drop: Drop {
      (@drops.has(drop) or has_drained(steps, draughts, old @drops, drop))
        and splash.is_under(drop.body)
    }
  }

  // Each drop makes one solid move, so none is doubled, and just those that reach a drain are gone.
  claim any moved: List<Drop> { @has_flowed(old @drops, steps, draughts, moved) }

  @splashes.retain(splash => now - splash.tick < splash_ticks)
  for edit drop in @drops {
    was_running = drop.is_running()
    drop.advance(steps, draughts)
    @wetness.soak(steps, drop.body, now)
    if drop.is_hers { @her_wetness.soak(steps, drop.body, now) }
    if drop.is_running() and not was_running {
      at = drop.body
      @splashes.push(Splash {
        x: at.x,
        y: at.y,
        tick: now,
        step: at.ground,
        is_flung: drop.is_flung,
      })
    }
  }

  // The proof keeps the drops that are about to drain, since they have wetted and splashed too.
  spec moved = @drops
  prove every drop in moved {
    any was in old @drops { was.may_become(steps, draughts, drop) }
  }

  prove every whose: Whose {
    every spot: Spot {
      @mark_at(spot, whose)
        == if moved.any(drop => whose.includes(drop) and rests_on(drop.body, spot)) {
          some(now)
        } else {
          (old self).mark_at(spot, whose)
        }
    }
  }

  prove every splash in @splashes {
    (old @splashes).has(splash) or any drop in moved { splash.is_under(drop.body) }
  }

  before = @drops.size
  @drops.retain(drop => not drop.is_at_drain())
  @drained += before - @drops.size
  prove every drop in moved {
    @drops.has(drop) or has_drained(steps, draughts, old @drops, drop)
  }

  prove @has_flowed(old @drops, steps, draughts, moved)
}

// A drop only gets past a bowl that has no room for it.
pub spec fn Water.has_missed_no_drop(self, holder: Body) -> Bool {
  @umbrella.room() == 0 or every drop in @drops { not falls_into_umbrella(drop, holder) }
}

// The umbrella catches what falls into it, if it can, and sheds the rest.
pub fn Water.meet_umbrella(edit self, holder: Body, now: Int) {
  claim identical(@wetness, old @wetness) and identical(@her_wetness, old @her_wetness)
  claim @umbrella.thrown == old @umbrella.thrown and @umbrella.spilled == old @umbrella.spilled
  claim every splash in @splashes {
    (old @splashes).has(splash)
      or ((splash.x - holder.x).abs() <= rim_radius and splash.y == holder.y + rim_height)
  }

  // Each drop that counts as caught has been taken out of the air.
  claim @umbrella.caught - old @umbrella.caught == old @drops.size - @drops.size

  // It takes as many of those that hit it as it has room for, and never one from anywhere else.
  claim @umbrella.caught - old @umbrella.caught == catchable(old @drops, old @umbrella, holder)

  claim @has_missed_no_drop(holder)
  claim every drop in old @drops { @drops.has(drop) or falls_into_umbrella(drop, holder) }

  // One that's shed bounces from the very place where it hit, and is hers just if it was before.
  claim every drop in @drops {
    any was in old @drops {
      drop == was
        or (falls_into_umbrella(was, holder)
          and drop.body.is_at(was.body)
          and drop.is_hers == was.is_hers)
    }
  }

  var index = 0
  while index < @drops.size {
    invariant @umbrella.caught + catchable(@drops[index..], @umbrella, holder)
      == old @umbrella.caught + catchable(old @drops, old @umbrella, holder)

    drop = @drops[index]
    if not is_hitting_umbrella(drop, holder) {
      index += 1
      continue
    }

    splash = Splash { x: drop.body.x, y: holder.y + rim_height, tick: now, step: none }
    if @umbrella.catch_drop() {
      @splashes.push(splash)
      _ = @drops.swap_remove(index)
      continue
    }

    if can_bounce(drop) {
      @splashes.push(splash)
      @drops[index] = bounced_drop(drop, holder, now)
    }

    index += 1
  }
}

spec fn catchable(drops: [Drop], umbrella: Umbrella, holder: Body) -> Int {
  min(drops.count(drop => falls_into_umbrella(drop, holder)), umbrella.room())
}

// Whatever the umbrella held falls straight down past her.
pub fn Water.turn_umbrella(edit self, holder: Body) {
  claim if old @umbrella.is_spinning() {
    identical(@umbrella, old @umbrella)
  } else {
    @umbrella.is_upturned != old @umbrella.is_upturned and @umbrella.held == 0
  }

  claim @umbrella.thrown == old @umbrella.thrown and @umbrella.caught == old @umbrella.caught
  claim @drops.size - old @drops.size == old @umbrella.held - @umbrella.held
  claim (old @drops).is_prefix_of(@drops)
  claim every drop in @drops[old @drops.size..] {
    is_leaving_umbrella(holder, drop.body) and drop.is_hers
  }

  spill = @umbrella.turn_over()
  for place in 0..spill { @drops.push(spilled_drop(holder, place)) }
}

pub fn Water.start_spin(edit self) { @umbrella.start_spin() }

// A spin throws one drop in each tick.
pub fn Water.spin(edit self, climber: Climber) {
  claim @drops.size - old @drops.size == old @umbrella.held - @umbrella.held
  claim @drops.size == old @drops.size + (if old @umbrella.is_spinning() { 1 } else { 0 })

  // It starts at the middle of the umbrella, whether she's standing or in the air.
  claim (old @drops).is_prefix_of(@drops)
  claim every drop in @drops[old @drops.size..] {
    is_leaving_umbrella(climber.body, drop.body)
      and drop.is_hers
      and drop.body.x == climber.body.x
      and drop.body.y == climber.body.y + rim_height
  }

  place = @umbrella.throw_drop() else return
  @drops.push(thrown_drop(climber, place))
}
