// All that the painters are told of a game. Until the climb is won, it doesn't have the steps.
import ./climber { Climber }
import ./game { Game, Landing }
import ./leak { Leak }
import ./tower { Tower }
import ./water { Water }

pub type Sight {
  pub readonly now: Int,
  pub readonly climber: read Climber,
  pub readonly water: read Water,
  pub readonly leaks: [Leak],
  pub readonly landings_on_faith: [Landing],
  pub readonly tower: read Tower?,
}

pub fn Sight.of(game: Game) -> Sight {
  claim (result.tower is not none) == game.is_won()
  claim if result.tower is some(tower) { identical(tower, game.tower) }

  // The rest is passed on as it is, so what's drawn is what the rules have.
  claim result.now == game.now and result.climber == game.climber
  claim identical(result.water, game.water) and result.leaks == game.tower.leaks
  claim result.landings_on_faith == game.landings_on_faith

  Sight {
    now: game.now,
    climber: game.climber,
    water: game.water,
    leaks: game.tower.leaks,
    landings_on_faith: game.landings_on_faith,
    tower: if game.is_won() { game.tower } else { none },
  }
}
