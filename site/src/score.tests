import ./rules/autopilot { next_stride }
import ./rules/builder
import ./rules/game { Controls }

expect pitch(5).is_near(523.25, 0.1) and pitch(4).is_near(440.0, 0.1)

test "a climb has one chime for each landing on faith, one fanfare, and no note that's too loud" {
  var game = Game(builder.build(1))
  var notes = List<Note>()
  while game.now < 6000 {
    before = Before.of(game)
    game.advance(if game.is_won() { Controls {} } else { Controls { stride: next_stride(game) } })
    notes.append(notes_for_tick(before, game))
  }

  expect game.is_won() and game.landings_on_faith.size > 10
  expect notes.count(note => note.delay == 0.07) == game.landings_on_faith.size
  expect notes.count(note => note.delay == 0.3) == 1
  expect notes.all(note => 0.0 < note.volume < 0.2 and note.pan.abs() <= 1.0)
}
