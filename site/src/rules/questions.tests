// Helpers that ask about a game or a tower. Their numbers are written out, and not taken from the
// code that's being tested.
import ./body { Body }
import ./draught { Draught }
import ./drop { Drop }
import ./game { Game }
import ./leak { Leak }
import ./steps { px }
import ./tower { Tower }

// The page can't read this, but its tests need to.
pub fn tower_of(game: Game) -> read Tower { game.tower }

// The steps that she has landed on by faith, in order.
pub fn stars(game: Game) -> List<Int> { game.landings_on_faith.map(landing => landing.step) }

// Whether any water shows at that step's height.
pub fn is_wet(game: Game, step: Int) -> Bool {
  game.water.wetness.marks.any((spot, wetted_at) => {
    spot.top == game.tower.steps[step].top and game.now - wetted_at < 14 * 60
  })
}

// A step's own leak hangs no more than 220 pixels over it.
pub fn leaks_above(tower: Tower, index: Int) -> List<Leak> {
  step = tower.steps[index]
  tower.leaks.filter(leak => step.spans(leak.x) and 0 < leak.y - step.top <= 220 * px)
}

// Whether water from the leaks goes through each draught, with no umbrella in its way. Each leak
// lets go of a drop each way, and all of them have to drain.
fn wet_draughts(tower: Tower) -> List<Bool> {
  var is_wet = List.filled(tower.draughts.size, false)
  for leak in tower.leaks {
    for goes_right in [false, true] {
      var drop = Drop { body: Body(leak.x, leak.y), goes_right }
      for _ in 0..30 * 60 {
        drop.advance(tower.steps, tower.draughts)
        for index, draught in tower.draughts {
          if draught.holds(drop.body.x, drop.body.y) { is_wet[index] = true }
        }

        if drop.is_at_drain() { break }
      }

      expect drop.is_at_drain()
    }
  }

  is_wet
}

pub fn dry_draughts(tower: Tower) -> List<Draught> {
  is_wet = wet_draughts(tower)
  List
    .filled_by(is_wet.size, index => index)
    .filter(index => not is_wet[index])
    .map(index => tower.draughts[index])
}
