import ./rules/autopilot { next_stride }
import ./rules/climber { Stride }
import ./rules/game { Controls }
import ./rules/reach { steer }
import ./rules/situations { at_first_draught }

expect pitch(5).is_near(523.25, 0.1) and pitch(4).is_near(440.0, 0.1)

test "a climb has one chime for each landing on faith, one fanfare, and no note that's too loud" {
  var game = Game.in_tower(1)
  var notes = List<Note>()
  while game.now < 6000 {
    before = Before.of(game)
    game.advance(if game.is_won() { Controls {} } else { Controls { stride: next_stride(game) } })
    notes.append(notes_for_tick(before, game))
  }

  expect game.is_won() and game.landings_on_faith.size > 10
  expect notes.count(note => note.delay == 0.07) == game.landings_on_faith.size
  expect notes.count(note => note.delay == 0.3) == 1
  expect notes.all(note => 0.0 < note.volume < 0.2 and note.pan.abs() <= 1.0)
}

test "hovering in an updraught sounds like one jump, and no landing" {
  var (game, draught) = at_first_draught(2)
  var notes = List<Note>(), turns = 0
  for tick in 0..600 {
    before = Before.of(game)
    heading = steer(game.climber, (draught.left + draught.right) / 2)
    game.advance(Controls { stride: Stride { heading, jumps: tick == 0, floats: true } })
    notes.append(notes_for_tick(before, game))
    if before.dy <= 0 and game.climber.body.dy > 0 { turns += 1 }
  }

  expect turns > 10 and not game.climber.is_standing()
  expect (notes.count(note => note.hertz == 220.0), notes.count(note => note.hertz == 150.0))
    == (1, 0)
}
