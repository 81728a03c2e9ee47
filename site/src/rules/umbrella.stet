// The umbrella: its shape, and the count of the water that has been through it.
import ./body { Body }
import ./drop { Drop }
import ./steps { px }

// The rim's height is measured from her feet, and the bowl hangs below it.
pub const rim_height = 54 * px
pub const rim_radius = 26 * px
pub const bowl_depth = 21 * px

// A drop hits the umbrella in its mouth, which is a band about the rim. The band is deeper than a
// drop and she can pass each other in one tick, so none slips through.
const mouth_under_rim = 7 * px
const mouth_over_rim = 14 * px

pub const drops_in_a_spin = 18
pub const capacity = 2 * drops_in_a_spin

// Within the umbrella's width, and from the bottom of its bowl to the top of its mouth. The numbers
// are written out, so that a slip in the constants above is caught.
pub spec fn is_at_umbrella(holder: Body, drop: Body) -> Bool {
  (drop.x - holder.x).abs() <= 26 * px and 33 * px <= drop.y - holder.y <= 68 * px
}

// The limit on its speed keeps a drop from starting there and being anywhere a tick later.
pub spec fn is_leaving_umbrella(holder: Body, drop: Body) -> Bool {
  is_at_umbrella(holder, drop)
    and drop.ground is none
    and drop.dx.abs() <= 10 * px
    and drop.dy.abs() <= 10 * px
}

pub spec fn falls_into_umbrella(drop: Drop, holder: Body) -> Bool {
  is_at_umbrella(holder, drop.body)
    and drop.body.y - holder.y >= 47 * px
    and drop.body.dy < 0
    and not drop.is_flung
}

// A spin's own drops go past, or the nearest would come straight back in and show her nothing.
pub fn is_hitting_umbrella(drop: Drop, holder: Body) -> Bool {
  claim result == falls_into_umbrella(drop, holder)

  above_rim = drop.body.y - holder.y - rim_height
  drop.is_falling()
    and not drop.is_flung
    and (drop.body.x - holder.x).abs() <= rim_radius
    and -mouth_under_rim <= above_rim <= mouth_over_rim
}

pub type Umbrella {
  pub readonly is_upturned: Bool = false,
  pub readonly held: Int = 0,
  // The drops that this spin has yet to throw, and those that it has thrown.
  pub readonly left_in_spin: Int = 0,
  pub readonly thrown_in_spin: Int = 0,
  pub readonly caught: Int = 0,
  pub readonly thrown: Int = 0,
  pub readonly spilled: Int = 0,
}
  // Every drop that was caught is still held, or was thrown once, or was spilled once.
  claim @caught == @held + @thrown + @spilled and @thrown >= 0 and @spilled >= 0
  claim 0 <= @left_in_spin <= @held <= capacity
  claim 0 <= @thrown_in_spin and @thrown_in_spin + @left_in_spin <= drops_in_a_spin
  claim @is_upturned or @held == 0

pub fn Umbrella.new() -> Umbrella { Umbrella {} }

pub fn Umbrella.is_spinning(self) -> Bool { @left_in_spin > 0 }

// How many more drops it would take just now.
pub spec fn Umbrella.room(self) -> Int {
  if @is_upturned and @left_in_spin == 0 { capacity - @held } else { 0 }
}

// Returns false if the drop stays outside.
pub fn Umbrella.catch_drop(edit self) -> Bool {
  claim result == old (@is_upturned and @held < capacity and not @is_spinning())
  claim @held == old @held + (if result { 1 } else { 0 })

  if not @is_upturned or @held == capacity or @is_spinning() { return false }
  @held += 1
  @caught += 1
  true
}

// Turns it the other way up, unless it's spinning, and returns how many drops that spills.
pub fn Umbrella.turn_over(edit self) -> Int {
  claim result == old @held - @held and result >= 0
  claim if old @is_spinning() {
    identical(self, old self)
  } else {
    @is_upturned != old @is_upturned and @held == 0 and @spilled == old @spilled + result
  }

  if @is_spinning() { return 0 }
  spill = @held
  @is_upturned = not @is_upturned
  @held = 0
  @spilled += spill
  spill
}

pub fn Umbrella.start_spin(edit self) {
  claim @held == old @held
  claim if not old @is_spinning() { @left_in_spin == min(@held, drops_in_a_spin) }

  if @is_spinning() { return }
  @left_in_spin = min(@held, drops_in_a_spin)
  @thrown_in_spin = 0
}

// Lets go of the spin's next drop, if it has one, and returns that drop's place in the spin.
pub fn Umbrella.throw_drop(edit self) -> Int? {
  claim (result is not none) == old @is_spinning()
  claim if result is some(place) {
    @held == old @held - 1 and @thrown == old @thrown + 1 and 0 <= place < drops_in_a_spin
  } else {
    identical(self, old self)
  }

  claim if result is not none { @is_upturned == (@held > 0) }
  claim if result is not none { @left_in_spin == old @left_in_spin - 1 }

  if not @is_spinning() { return none }
  @held -= 1
  @thrown += 1
  @left_in_spin -= 1
  @thrown_in_spin += 1

  // Once it's empty it rights itself, so that she's ready to float.
  @is_upturned = @held > 0
  @thrown_in_spin - 1
}
