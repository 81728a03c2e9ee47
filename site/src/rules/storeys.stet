// What each storey asks of the player. The builder chooses the exact places.

// The ways from one step to the next. The gaps and rises are in pixels.
pub table Leap | least_gap: Int | most_gap: Int | least_rise: Int | most_rise: Int {
  stair        | 0              | 0             | 32              | 40
  hop          | 32             | 72            | 40              | 68
  glide        | 152            | 192           | 12              | 36
  ride_up      | 72             | 80            | 120             | 136
  ride_across  | 192            | 192           | 66              | 70
}

// A ride is out of her reach without its draught. None is wider than a phone shows from its
// take-off, even while she faces away.
pub fn Leap.is_ride(self) -> Bool { self is :ride_up | :ride_across }

pub fn Leap.needs_float(self) -> Bool { self == :glide or @is_ride() }

// Each storey has narrower steps than the last, in pixels, and fewer leaks for its size. Its first
// `fixed_moves` are never made into rides, since they lead to its first wet step or the first
// glide.
pub table Storey | title: Str         | narrowest: Int | widest: Int | fixed_moves: Int {
  cistern        | "The Cistern"      | 88             | 112         | 7
  gutters        | "The Gutters"      | 80             | 104         | 1
  gallery        | "The Long Gallery" | 80             | 104         | 3
  loft           | "The Drying Loft"  | 64             | 88          | 1
  belfry         | "The Belfry"       | 56             | 72          | 1
}

// How a step is reached, and whether a leak hangs over it, or over the draught that leads to it.
pub type Move = wet(Leap) | dry(Leap)

pub fn Move.leap(self) -> Leap {
  match self {
    :wet(leap) | :dry(leap) => leap
  }
}

// Water reaches the first step of every storey, so there's always somewhere to begin again. A
// stair with no leak is still wetted by one further up its flight.
pub fn Storey.moves(self) -> List<Move> {
  match self {
    :cistern => [
      :dry(:stair), :dry(:stair), :wet(:stair), :wet(:hop), :wet(:hop), :dry(:stair), :wet(:stair),
    ]
    :gutters => [
      :wet(:hop), :dry(:hop), :wet(:hop), :dry(:hop), :dry(:stair), :wet(:hop), :dry(:hop),
    ]
    :gallery => [
      :dry(:stair), :wet(:stair), :wet(:glide), :dry(:hop), :wet(:hop), :dry(:glide), :wet(:hop),
      :dry(:glide),
    ]
    :loft => [
      :wet(:hop), :dry(:hop), :dry(:stair), :dry(:stair), :dry(:hop), :wet(:hop), :dry(:glide),
      :dry(:hop), :dry(:stair),
    ]
    :belfry => [
      :wet(:hop), :dry(:hop), :dry(:hop), :dry(:glide), :wet(:hop), :dry(:hop), :dry(:hop),
      :dry(:stair), :dry(:hop),
    ]
  }
}
