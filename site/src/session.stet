// The climb that's on the screen, and how far along it is. The game has the hidden steps, so it's
// private, and the views and the painters only get what may be shown.
import router
import ./framing { Focus }
import ./input
import ./paint/camera { Bounds, Camera, Screen }
import ./rules/arrow { Arrow, arrow_for }
import ./rules/builder { TowerNumber, tower_count }
import ./rules/game { Game, ticks_in_a_second }
import ./rules/hints { hint_for }
import ./rules/sight { Sight }
import ./rules/storeys { Storey }
import ./score { Before, notes_for_tick }
import ./sound

// The leaks get a head start, so that there's something to see in the first frame.
const head_start_ticks = 4 * ticks_in_a_second

pub type Phase = title | climbing | paused | summit

pub var phase = Phase.title
pub var number = number_in_address()
var game = new_game(number_in_address())
pub var focus = Focus.tower

// This counts the games, so that whatever belongs to one can start over with the next.
pub var round = 0

// The part of a tick that has passed, but hasn't been played yet.
var ticks_owed = 0.0

pub live storey = @game.storey()
pub live umbrella = @game.water.umbrella
pub live on_faith = @game.landings_on_faith.size
pub live climb_ticks = @game.climb_ticks
pub live hint = hint_for(@game)

pub fn landings_in(place: Storey) -> List<Int> { @game.landings_in(place) }

pub fn arrow_in(view: Bounds) -> Arrow? {
  (left, right) = view.sides()
  arrow_for(@game, left, right)
}

// A Sight borrows from the game, so it can only be lent.
pub fn with_sight(look: fn(Sight)) { look(Sight.of(@game)) }

pub fn camera_target(screen: Screen) -> Camera {
  match @phase {
    :title => framing.beside_title(@game, screen)
    :climbing | :paused => framing.on_her(@game, lag(), screen)
    :summit => framing.beside_results(@game, @focus, screen)
  }
}

fn number_in_address() -> TowerNumber {
  asked = (router.query("tower") else "").to_int() else return 1
  TowerNumber.of(asked) else 1
}

fn new_game(tower_number: TowerNumber) -> Game {
  var fresh = Game.in_tower(tower_number)
  for _ in 0..head_start_ticks { fresh.idle() }
  fresh
}

// Starts at the foot of a tower. Its number goes in the address, for a reload or a friend.
pub fn start(tower_number: TowerNumber) {
  @number = tower_number
  @game = new_game(tower_number)
  @focus = :tower
  @round += 1
  router.replace("?tower={tower_number}")
  climb()
}

pub fn next_number() -> TowerNumber { @number % tower_count + 1 }

pub fn climb() {
  sound.wake()
  input.release_all()
  @phase = :climbing
}

pub fn pause() {
  input.release_all()
  if @phase == :climbing { @phase = :paused }
}

pub fn look_at(subject: Focus) { @focus = subject }

// How far behind the rules to draw, in ticks.
pub fn lag() -> F64 { 1.0 - @ticks_owed }

// The rules run at a fixed rate, so her reach is the same on every screen.
pub fn pass_time(seconds: F64) {
  if @phase == :paused { return }
  @ticks_owed += seconds * F64(ticks_in_a_second)
  while @ticks_owed >= 1.0 {
    @ticks_owed -= 1.0
    tick()
  }
}

fn tick() {
  if @phase == :title {
    @game.idle()
    return
  }

  before = Before.of(@game)
  @game.advance(input.take_controls())
  for note in notes_for_tick(before, @game) { sound.play(note) }
  if @phase == :climbing and @game.is_won() {
    input.release_all()
    @phase = :summit
  }
}
