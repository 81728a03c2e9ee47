// The climb that's on the screen, and how far along it is.
import router
import ./input
import ./paint/framing { Focus }
import ./rules/builder { TowerNumber, tower_count }
import ./rules/game { Game, ticks_in_a_second }
import ./score { Before, notes_for_tick }
import ./sound

// The leaks get a head start, so that there's something to see in the first frame.
const head_start_ticks = 4 * ticks_in_a_second

pub type Phase = title | climbing | paused | summit

pub var phase = Phase.title
pub var number = number_in_address()
pub var game = new_game(number_in_address())
pub var focus = Focus.tower

// This counts the games, so that whatever belongs to one can start over with the next.
pub var round = 0

// The part of a tick that has passed, but hasn't been played yet.
var ticks_owed = 0.0

fn number_in_address() -> TowerNumber {
  asked = (router.query("tower") else "").to_int() else return 1
  TowerNumber.of(asked) else 1
}

fn new_game(tower_number: TowerNumber) -> Game {
  var fresh = Game(builder.build(tower_number))
  for _ in 0..head_start_ticks { fresh.idle() }
  fresh
}

// Starts at the foot of a tower. Its number goes in the address, for a reload or a friend.
pub fn start(tower_number: TowerNumber) {
  @number = tower_number
  @game = new_game(tower_number)
  @focus = :tower
  @round += 1
  router.replace("?tower={tower_number}")
  climb()
}

pub fn next_number() -> TowerNumber { @number % tower_count + 1 }

pub fn climb() {
  sound.wake()
  input.release_all()
  @phase = :climbing
}

pub fn pause() {
  input.release_all()
  if @phase == :climbing { @phase = :paused }
}

pub fn look_at(subject: Focus) { @focus = subject }

// How far behind the rules to draw, in ticks.
pub fn lag() -> F64 { 1.0 - @ticks_owed }

// The rules run at a fixed rate, so her reach is the same on every screen.
pub fn pass_time(seconds: F64) {
  if @phase == :paused { return }
  @ticks_owed += seconds * F64(ticks_in_a_second)
  while @ticks_owed >= 1.0 {
    @ticks_owed -= 1.0
    tick()
  }
}

fn tick() {
  if @phase == :title {
    @game.idle()
    return
  }

  before = Before.of(@game)
  @game.advance(input.take_controls())
  for note in notes_for_tick(before, @game) { sound.play(note) }
  if @phase == :climbing and @game.is_won() {
    input.release_all()
    @phase = :summit
  }
}
