// The tower's hidden shapes. Lengths are whole numbers, with y pointing up, so a climb plays out
// the same way in every browser and the prover can follow it.

// Lengths are kept in hundredths of a pixel.
pub const px = 100

pub const tower_width = 880 * px

// Steps are cut from whole tiles, and water wets a tile at a time.
pub const tile = 8 * px

// Which way water runs along a step. On a level one it goes both ways.
pub type Lean = left | right | level

// A step stops whatever comes down on it, and lets things pass from below.
pub data Step { left: Int, right: Int, top: Int, lean: Lean = :level }
  where 0 <= left < right <= tower_width and left % tile == 0 and right % tile == 0

// A floor is a step that reaches from wall to wall, so a fall never goes past it.
pub fn floor_at(top: Int) -> Step { Step { left: 0, right: tower_width, top } }

pub fn Step.is_floor(self) -> Bool { @left == 0 and @right == tower_width }

pub fn Step.middle(self) -> Int { (@left + @right) / 2 }

pub fn Step.spans(self, x: Int) -> Bool { @left <= x < @right }
