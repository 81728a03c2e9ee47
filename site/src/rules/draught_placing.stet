// Which of a tower's jumps are rides on a draught, and how each draught is laid over its gap.
import random { Rng }
import ./draught { Draught, Kind }
import ./steps { Step, px }
import ./storeys { Leap, Move, Storey }

const most_draughts = 6
const first_dry_tower = 6

// A draught begins this far over its take-off, so what drips off that step stays out of it.
const clearance_below = 8 * px

// An updraught throws things 18 pixels over its top, and they mustn't find another step there.
const clearance = 24 * px

// How far a draught reaches over the step that it leads to, if the floor above leaves it room.
table height_over_landing(kind: Kind) -> Int {
  :up   => 24 * px
  :side => 96 * px
}

table leap_for(kind: Kind) -> Leap {
  :up   => :ride_up
  :side => :ride_across
}

pub data Ride { storey: Storey, kind: Kind, is_dry: Bool = false }

// A storey gets one of each kind at most, so no drop is passed from one updraught to another.
pub fn plan_rides(number: Int) -> List<Ride> {
  // This has a generator of its own, so that the draughts don't change how the Cistern is drafted.
  var rng = random.stream(number, 1)
  count = min(number / 2, most_draughts)
  updraughts = match number {
    2 => 1
    3 => 0
    else => (count + rng.below(2)) / 2
  }

  var rides = List<Ride>()
  for (kind, how_many) in [(Kind.up, updraughts), (Kind.side, count - updraughts)] {
    for storey in rng.sample(Storey.all[1..], how_many) { rides.push(Ride { storey, kind }) }
  }

  if number < first_dry_tower { return rides }

  // Up to half are dry. Two of those seldom fit in one storey, and the Gallery's glides would cut
  // her off from its leaks.
  rng.shuffle(edit rides)
  var dry_storeys = Set<Storey>()
  for edit ride in rides {
    if ride.storey == :gallery or dry_storeys.has(ride.storey) { continue }
    ride.is_dry = true
    dry_storeys.add(ride.storey)
    if dry_storeys.size == count / 2 { break }
  }

  rides
}

// The storey's moves, with some of them made into its rides. Odd towers use the odd moves and even
// towers the even ones, so that two towers in a row never have a draught at the same jump.
pub fn moves_with_rides(edit rng: Rng, storey: Storey, rides: [Ride], number: Int) -> List<Move> {
  var moves = storey.moves()
  var free = List
    .filled_by(moves.size, index => index)
    .filter(index => index >= storey.fixed_moves and index % 2 == number % 2)
  for ride in rides {
    if ride.storey != storey { continue }
    leap = leap_for(ride.kind)
    moves[free.remove(rng.below(free.size))] = if ride.is_dry { :dry(leap) } else { :wet(leap) }
  }

  moves
}

// Each draught fills the gap of its jump.
pub fn draughts_for(moves: [Move], flight: [Step]) -> List<Draught> {
  var draughts = List<Draught>()
  for from, move in moves {
    kind = Kind.all.first_where(kind => leap_for(kind) == move.leap()) else continue
    (here, next) = (flight[from], flight[from + 1])
    draughts.push(Draught {
      kind,
      way: if next.left > here.left { 1 } else { -1 },
      left: min(here.right, next.right),
      right: max(here.left, next.left),
      bottom: here.top + clearance_below,
      top: min(next.top + height_over_landing(kind), flight[flight.size - 1].top - clearance),
      from,
    })
  }

  draughts
}

// No other step or draught is in it or close to it.
pub fn has_room(draught: Draught, flight: [Step], draughts: [Draught]) -> Bool {
  for index, step in flight {
    is_its_own = index == draught.from or index == draught.from + 1
    if not is_its_own and is_close(draught, step.left, step.right, step.top, step.top) {
      return false
    }
  }

  draughts.all(other => {
    other == draught or not is_close(draught, other.left, other.right, other.bottom, other.top)
  })
}

fn is_close(draught: Draught, left: Int, right: Int, bottom: Int, top: Int) -> Bool {
  draught.left - clearance < right
    and left < draught.right + clearance
    and draught.bottom <= top
    and bottom < draught.top + clearance
}

// Where a leak hangs so that its drops show the draught, and are blown onto the next step.
pub fn leak_place(draught: Draught, flight: [Step]) -> (Int, Int) {
  (next, floor_above) = (flight[draught.from + 1], flight[flight.size - 1])
  (upwind, downwind) = if draught.way > 0 {
    (draught.left, draught.right)
  } else {
    (draught.right, draught.left)
  }

  // A side draught takes a drop 3 across for each 2 down.
  if draught.kind == :side {
    return (downwind + draught.way * (16 * px - (draught.top - next.top) * 3 / 2), draught.top)
  }

  // Drops fall deep into an updraught before they turn. Under a low floor, they start in it.
  over = draught.top + 96 * px
  if over + clearance < floor_above.top { return (upwind + draught.way * 12 * px, over) }
  ((upwind + downwind) / 2, draught.bottom + 24 * px)
}
