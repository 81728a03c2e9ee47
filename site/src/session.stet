// The climb that's on the screen.
import ./input
import ./rules/builder { TowerNumber }
import ./rules/game { Game, ticks_in_a_second }

// The leaks get a head start, so that there's something to see in the first frame.
const head_start_ticks = 4 * ticks_in_a_second

pub var game = new_game(1)

// The part of a tick that has passed, but hasn't been played yet.
var ticks_owed = 0.0

fn new_game(number: TowerNumber) -> Game {
  var fresh = Game(builder.build(number))
  for _ in 0..head_start_ticks { fresh.idle() }
  fresh
}

// How far behind the rules to draw, in ticks.
pub fn lag() -> F64 { 1.0 - @ticks_owed }

// The rules run at a fixed rate, so her reach is the same on every screen.
pub fn pass_time(seconds: F64) {
  @ticks_owed += seconds * F64(ticks_in_a_second)
  while @ticks_owed >= 1.0 {
    @ticks_owed -= 1.0
    @game.advance(input.take_controls())
  }
}
