// Chooses what to tell the player, so that each move is taught where it's first needed.
import ./draught { Kind }
import ./game { Game, ticks_in_a_second }
import ./storeys { Storey }
import ./umbrella { drops_in_a_spin }

const empty_spin_ticks = 2 * ticks_in_a_second

pub table Hint     | text: Str {
  jump             | "Wherever water runs, there's a step. Jump up."
  turn_over        | "Dry steps can't be seen. Turn the umbrella over under a drip."
  fill             | "Stand under a drip to fill the umbrella."
  spin             | "Spin at the edge, and watch where the water lands."
  nothing_to_throw | "There's nothing to throw. Turn the umbrella over, and catch some drips."
  turn_back        | "A wide gap. Turn the umbrella back first, or it won't float."
  float            | "A wide gap. Jump, and keep holding to float across."
  open_up          | "A draught. Turn the umbrella back first, or it won't carry you."
  ride_up          | "Drops rise in an updraught. Jump in, keep holding, and steer."
  ride_across      | "Drops slant in a side draught. Jump in, keep holding, and steer."
}

pub fn hint_for(game: Game) -> Hint? {
  umbrella = game.water.umbrella
  is_learning_to_spin = umbrella.thrown == 0
  if game.is_won() { return none }
  if is_before_first_glide(game) {
    return if umbrella.is_upturned { :turn_back } else { :float }
  }

  if draught_to_teach(game) is some(kind) {
    if umbrella.is_upturned { return :open_up }
    return if kind == :up { :ride_up } else { :ride_across }
  }

  if umbrella.is_upturned {
    if umbrella.held == 0 { return :fill }
    if not is_learning_to_spin { return none }
    return if umbrella.held < drops_in_a_spin { :fill } else { :spin }
  }

  if game.empty_spin_at is some(tick) and game.now - tick < empty_spin_ticks {
    return :nothing_to_throw
  }

  if game.last_step == 0 { return :jump }
  if game.storey() == :gutters and is_learning_to_spin { return :turn_over }
  none
}

// Towers 2 and 3 have just one draught each, and teach it at its take-off. No other is spoken of.
fn draught_to_teach(game: Game) -> Kind? {
  [draught] = game.tower.draughts else return none
  if game.last_step == draught.from { draught.kind } else { none }
}

fn is_before_first_glide(game: Game) -> Bool {
  var floor = 0
  for storey in Storey.all {
    moves = storey.moves()
    if moves.find_where(move => move.leap() == :glide) is some(from) {
      return game.last_step == floor + from
    }

    floor += moves.size + 1
  }

  false
}
