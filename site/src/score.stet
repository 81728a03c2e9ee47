// Turns what happens into notes. Each step has a pitch, so the drips play the staircase.
import ./paint/brush { noise }
import ./paint/camera { pixels }
import ./rules/climber { jump_speed }
import ./rules/game { Game }
import ./rules/water { Splash }

const earshot = 380.0
const lowest_hertz = 261.63
const pentatonic = [0, 2, 4, 7, 9]

// `bend` is how many times higher it ends than it starts, and `pan` goes from -1 at the left to 1.
pub data Note {
  hertz: F64,
  volume: F64,
  seconds: F64,
  bend: F64 = 1.0,
  pan: F64 = 0.0,
  delay: F64 = 0.0,
}

// What's kept from before a tick, to tell what happened in it.
pub data Before { held: Int, is_upturned: Bool, dy: Int, on_faith: Int, is_won: Bool }

pub fn Before.of(game: Game) -> Before {
  Before {
    held: game.water.umbrella.held,
    is_upturned: game.water.umbrella.is_upturned,
    dy: game.climber.body.dy,
    on_faith: game.landings_on_faith.size,
    is_won: game.is_won(),
  }
}

fn pitch(degree: Int) -> F64 {
  semitones = degree / pentatonic.size * 12 + pentatonic[degree % pentatonic.size]
  lowest_hertz * (F64(semitones) / 12.0).exp2()
}

pub fn notes_for_tick(before: Before, game: Game) -> List<Note> {
  var notes = game.water.splashes.filter_map(splash => plink(splash, game))
  (umbrella, dy) = (game.water.umbrella, game.climber.body.dy)
  if umbrella.held != before.held {
    notes.push(Note {
      hertz: 300.0 + 14.0 * F64(umbrella.held),
      volume: 0.06,
      seconds: 0.09,
      bend: 1.6,
    })
  }

  if umbrella.is_upturned != before.is_upturned {
    notes.push(Note { hertz: 240.0, volume: 0.12, seconds: 0.12, bend: 0.5 })
  }

  // An updraught turns her round in the air too, which is neither a jump nor a landing.
  if dy >= jump_speed and before.dy <= 0 {
    notes.push(Note { hertz: 220.0, volume: 0.08, seconds: 0.14, bend: 1.8 })
  }

  if game.climber.is_standing() and before.dy < 0 {
    notes.push(Note { hertz: 150.0, volume: 0.14, seconds: 0.09, bend: 0.6 })
  }

  if game.landings_on_faith.size > before.on_faith { notes.append(chime([8, 10, 12], 0.07)) }
  if game.is_won() and not before.is_won {
    notes.append(chime([0, 3, 5, 7, 8, 10, 12, 13, 15], 0.3))
  }

  notes
}

// Every flung drop is heard, since she's listening for it, but only a few of the rest.
fn plink(splash: Splash, game: Game) -> Note? {
  if splash.tick != game.now { return none }
  step = try splash.step
  if not splash.is_flung and noise(splash.tick + splash.x) > 0.13 { return none }

  across = pixels(splash.x - game.climber.body.x)
  nearness = 1.0 - across.hypot(pixels(splash.y - game.climber.body.y)) / earshot
  if nearness <= 0.0 { return none }
  volume = (if splash.is_flung { 0.09 } else { 0.05 }) * nearness
  Note { hertz: pitch(5 + step % 9), volume, seconds: 0.28, bend: 1.03, pan: across / earshot }
}

fn chime(degrees: [Int], gap: F64) -> List<Note> {
  List.filled_by(degrees.size, index => {
    Note {
      hertz: pitch(degrees[index]),
      volume: 0.1,
      seconds: 0.9 + 4.0 * gap,
      delay: gap * F64(index),
    }
  })
}
