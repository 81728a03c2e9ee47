// The umbrella, and the count of the water that has been through it.

pub const drops_in_a_spin = 18
pub const capacity = 2 * drops_in_a_spin

pub type Umbrella {
  pub readonly is_upturned: Bool = false,
  pub readonly held: Int = 0,
  // The drops that this spin has yet to throw, and those that it has thrown.
  pub readonly left_in_spin: Int = 0,
  pub readonly thrown_in_spin: Int = 0,
  pub readonly caught: Int = 0,
  pub readonly thrown: Int = 0,
  pub readonly spilled: Int = 0,
}
  // Every drop that was caught is still held, or was thrown once, or was spilled once.
  claim @caught == @held + @thrown + @spilled and @thrown >= 0 and @spilled >= 0
  claim 0 <= @left_in_spin <= @held <= capacity
  claim 0 <= @thrown_in_spin and @thrown_in_spin + @left_in_spin <= drops_in_a_spin
  claim @is_upturned or @held == 0

pub fn Umbrella.new() -> Umbrella { Umbrella {} }

pub fn Umbrella.is_spinning(self) -> Bool { @left_in_spin > 0 }

// How many more drops it would take just now.
pub spec fn Umbrella.room(self) -> Int {
  if @is_upturned and @left_in_spin == 0 { capacity - @held } else { 0 }
}

// Returns false if the drop stays outside.
pub fn Umbrella.catch_drop(edit self) -> Bool {
  claim result == old (@is_upturned and @held < capacity and not @is_spinning())
  claim @held == old @held + (if result { 1 } else { 0 })

  if not @is_upturned or @held == capacity or @is_spinning() { return false }
  @held += 1
  @caught += 1
  true
}

// Turns it the other way up, unless it's spinning, and returns how many drops that spills.
pub fn Umbrella.turn_over(edit self) -> Int {
  claim result == old @held - @held and result >= 0
  claim if old @is_spinning() {
    identical(self, old self)
  } else {
    @is_upturned != old @is_upturned and @held == 0 and @spilled == old @spilled + result
  }

  if @is_spinning() { return 0 }
  spill = @held
  @is_upturned = not @is_upturned
  @held = 0
  @spilled += spill
  spill
}

pub fn Umbrella.start_spin(edit self) {
  claim @held == old @held
  claim if not old @is_spinning() { @left_in_spin == min(@held, drops_in_a_spin) }

  if @is_spinning() { return }
  @left_in_spin = min(@held, drops_in_a_spin)
  @thrown_in_spin = 0
}

// Lets go of the spin's next drop, if it has one, and returns that drop's place in the spin.
pub fn Umbrella.throw_drop(edit self) -> Int? {
  claim (result is not none) == old @is_spinning()
  claim if result is some(place) {
    @held == old @held - 1 and @thrown == old @thrown + 1 and 0 <= place < drops_in_a_spin
  } else {
    identical(self, old self)
  }

  claim if result is not none { @is_upturned == (@held > 0) }
  claim if result is not none { @left_in_spin == old @left_in_spin - 1 }

  if not @is_spinning() { return none }
  @held -= 1
  @thrown += 1
  @left_in_spin -= 1
  @thrown_in_spin += 1

  // Once it's empty it rights itself, so that she's ready to float.
  @is_upturned = @held > 0
  @thrown_in_spin - 1
}
