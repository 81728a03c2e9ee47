// Reads the canvas all the way up a tower, and compares it with where the rules have the water.
import test_tabs { BrowserTab, TestColor, css, role }
import ./canvas { brightness, is_coat }
import ./player { Player }
import ./rules/draught { Draught, still }
import ./rules/game { Game, Point }
import ./rules/questions { dry_draughts, tower_of }
import ./rules/steps { Step, px, tile }
import ./rules/wetness { Spot }
import ./tabs { begin, life_size, resize, thumbnail }

with test_tabs

// One frame of the canvas, and the game that it should show. `top` is the height of its top edge.
type Picture { tab: BrowserTab, game: read Game, top: Int }

fn Picture.of(player: Player) -> Picture {
  top = (player.eye_level + 280.0) * F64(px)
  Picture {
    tab: player.tab,
    game: player.game,
    top: top.round().to_int() else panic("it's finite"),
  }
}

// She's drawn a tick behind the rules.
fn Picture.feet(self) -> Point {
  body = @game.climber.body
  Point { x: body.x - body.dx, y: body.y - body.dy }
}

// This leaves out the pool, which is water.
fn Picture.has_height(self, y: Int) -> Bool { max(@top - 540 * px, 0) < y < @top - 10 * px }

fn Picture.color_at(self, x: Int, y: Int) -> TestColor {
  @tab.color_at(role(:img), 60.0 + F64(x) / 100.0, F64(@top - y) / 100.0)
}

// How much her glow brightens the dark here. Allowing for it lets a test look right under her feet.
fn Picture.glow_at(self, x: Int, y: Int, dark: Int) -> F64 {
  out = F64(x - @feet().x).hypot(F64(y - @feet().y - 26 * px)) / F64(78 * px)
  share = if out < 0.4 { 1.0 - 0.65 * out / 0.4 } else { max(0.35 * (1.0 - out) / 0.6, 0.0) }
  0.13 * share * F64(255 + 190 + 90 - dark)
}

// How much brighter a place is than the dark at that height, far outside the wall. A speck of mist
// is under 3 pixels wide, so it can't be on both of two pixels that are 4 apart.
fn Picture.light_at(self, place: Point) -> F64 {
  dark = min(brightness(@color_at(-59 * px, place.y)), brightness(@color_at(-55 * px, place.y)))
  min(@light_over(dark, place.x - 2 * px, place.y), @light_over(dark, place.x + 2 * px, place.y))
}

fn Picture.light_over(self, dark: Int, x: Int, y: Int) -> F64 {
  F64(brightness(@color_at(x, y)) - dark) - @glow_at(x, y, dark)
}

// The canvas dithers and rounds the glow, which can put each color out by two more shades.
fn Picture.is_dark_at(self, place: Point) -> Bool {
  is_in_glow = is_near(place, @feet().x, @feet().y + 26 * px, 82)
  @light_at(place).abs() <= (if is_in_glow { 9.0 } else { 3.0 })
}

fn is_near(place: Point, x: Int, y: Int, pixels: Int) -> Bool {
  (place.x - x).abs() < pixels * px and (place.y - y).abs() < pixels * px
}

// Her boots, the rest of her with the umbrella and its water, or the sparks of a landing on faith.
fn Picture.is_near_her(self, place: Point) -> Bool {
  is_near(place, @feet().x, @feet().y + 14 * px, 16)
    or is_near(place, @feet().x, @feet().y + 52 * px, 48)
    or @game.landings_on_faith.any(landing => {
      @game.now - landing.tick <= 61
        and is_near(place, landing.place.x, landing.place.y + 20 * px, 122)
    })
}

// Each distance is as far as that thing is drawn, with its glow, its tail or its spray.
fn is_near_water(game: Game, place: Point) -> Bool {
  water = game.water
  tower_of(game).leaks.any(leak => is_near(place, leak.x, leak.y, 34))
    or water.drops.any(drop => is_near(place, drop.body.x, drop.body.y, 38))
    or water.splashes.any(splash => is_near(place, splash.x, splash.y, 28))
    or water.wetness.marks.any((spot, wetted_at) => {
      game.now - wetted_at <= 14 * 60
        and spot.left - 3 * px < place.x < spot.left + tile + 3 * px
        and spot.top - 24 * px < place.y <= spot.top
    })
}

// Returns how many of the places had nothing near them, and so had to be dark.
fn Picture.expect_dark(self, places: [Point]) -> Int {
  empty = places.filter(place => {
    @has_height(place.y) and not @is_near_her(place) and not is_near_water(@game, place)
  })

  expect empty.filter(place => not @is_dark_at(place)) == []
  empty.size
}

// Returns how many wet spots there were to look at.
fn Picture.expect_wet_spots_to_shine(self, step: Step) -> Int {
  wet = along_top(step).filter(place => {
    wetted_at = @game.water.wetness.marks.get(Spot { left: place.x - tile / 2, top: step.top })
    @has_height(place.y)
      and not @is_near_her(place)
      and wetted_at is some(tick)
      and 0 < @game.now - tick < 14 * 60
  })

  expect wet.filter(place => @light_at(place) < 100.0) == []
  wet.size
}

// The middle of each tile's top row of pixels, or of every eighth tile of a floor.
fn along_top(step: Step) -> List<Point> {
  spacing = if step.is_floor() { 8 * tile } else { tile }
  List.filled_by((step.right - step.left) / spacing, index => {
    Point { x: step.left + index * spacing + tile / 2, y: step.top - px / 2 }
  })
}

// Places all over the screen, from inside one wall to inside the other.
fn Picture.grid(self) -> List<Point> {
  List.filled_by(10 * 6, index => {
    Point { x: (index % 10 * 104 - 28) * px, y: @top - (index / 10 * 90 + 40) * px }
  })
}

// Plays a frame, and expects all that's dry to be dark in it. Returns the steps that it looked at.
fn watch_frame(edit player: Player, keys: [Text]) -> Set<Int> {
  player.show_frame(keys)
  picture = Picture.of(player)

  // Her coat shows that the test has the camera where the page does.
  expect is_coat(picture.color_at(picture.feet().x, picture.feet().y + 13 * px))
  var seen = Set<Int>()
  for index, step in tower_of(player.game).steps {
    stone = Point { x: step.middle(), y: step.top - 8 * px }
    under_her = Point { x: picture.feet().x, y: step.top - 2 * px }
    if picture.expect_dark(along_top(step) + [stone, under_her]) > 2 { seen.add(index) }
  }

  seen
}

// Watches her jump to the next step. Returns the steps that were looked at all the way over.
fn watch_leap(edit player: Player) -> Set<Int> {
  from = player.game.last_step
  while player.game.climber.is_standing() { player.show_frame(player.keys_for_next_step()) }
  var seen = watch_frame(edit player, player.keys_for_next_step())
  loop {
    in_frame = watch_frame(edit player, player.keys_for_next_step())
    if player.game.climber.is_standing() { break }
    seen.retain_all(in_frame)
  }

  expect player.game.last_step == from + 1
  seen
}

test "in every storey the wet spots shine, and the dry steps and the air are the same dark" {
  set_time_limit(10m)
  tab = begin(size: thumbnail)
  var player = Player.in_tower(tab, 1)
  player.fill_spin_and_spill()
  var seen_dry = Set<Int>(), seen_wet = Set<Int>()
  for stop in [0, 7, 13, 20, 28, 34, 40, 44] {
    resize(tab, thumbnail)
    player.climb_to(stop)
    player.settle_in(life_size)
    picture = Picture.of(player)
    expect picture.expect_dark(picture.grid()) >= 20
    for index, step in tower_of(player.game).steps {
      edge = along_top(step)
      stone = Point { x: step.middle(), y: step.top - 8 * px }
      if picture.expect_dark(edge + [stone]) > 0 { seen_dry.add(index) }
      if picture.expect_wet_spots_to_shine(step) > 0 { seen_wet.add(index) }
    }

    if stop < 44 { _ = watch_leap(edit player) }
  }

  // No step was passed over, but for the ground, which is under the pool.
  missed = List
    .filled_by(46, index => index)
    .filter(index => not seen_dry.has(index) and not seen_wet.has(index))
  expect missed == [0]
  expect seen_dry.size >= 20 and seen_wet.size >= 20

  // One step under the roof, the climb isn't over, even after the wait for the daybreak.
  player.stand(40)
  expect tab.texts(css(".storey h1")) == ["The Belfry"] and tab.count(css(".results")) == 0
}

// Holds each set of keys for its number of frames. Step 12 has to be dry enough to look at in all.
fn watch_over_step_12(edit player: Player, moves: [(List<Text>, Int)]) {
  for (keys, frames) in moves {
    for _ in 0..frames {
      expect watch_frame(edit player, keys).has(12)
      expect Picture.of(player).expect_wet_spots_to_shine(tower_of(player.game).steps[11]) > 0
    }
  }
}

// The wait is quicker in a small window, and the camera then has to zoom in again.
fn let_steps_dry(edit player: Player) {
  resize(player.tab, thumbnail)
  player.stand(16 * 20)
  player.settle_in(life_size)
}

test "a dry step stays dark in every frame as she jumps, falls, floats and spins" {
  set_time_limit(10m)
  var player = Player.in_tower(begin(size: thumbnail), 1)
  player.fill_spin_and_spill()

  // She fills the umbrella under the leak of step 11.
  player.climb_to(11)
  for _ in 0..4 { player.show_frame(["right"]) }
  while player.game.water.umbrella.held < 36 { player.show_frame(["down"]) }
  player.climb_to(12)
  for _ in 0..4 { player.show_frame(["left"]) }
  let_steps_dry(edit player)

  // She jumps with a full bowl, and then spins on the step.
  watch_over_step_12(edit player, [(["space"], 1), ([], 15), (["x"], 8)])
  let_steps_dry(edit player)

  // She spins in mid-air, which empties the bowl and lets her float.
  watch_over_step_12(edit player, [(["space"], 3), (["space", "x"], 10)])
  expect player.game.climber.is_floating and player.game.water.umbrella.thrown == 18 + 36
  let_steps_dry(edit player)

  // With an empty umbrella she jumps straight up, floats all the way down, and leaps for step 13.
  watch_over_step_12(edit player, [(["space"], 1), ([], 15), (["space"], 40), ([], 1)])
  seen = watch_leap(edit player)
  expect seen.has(12) and seen.has(13)

  // She runs back off that step without a jump, and then leaps round the end of 12 and down to 10.
  player.stand(20)
  while player.game.climber.body.x < 555 * px { watch_over_step_12(edit player, [(["right"], 1)]) }
  watch_over_step_12(edit player, [(["right", "space"], 1), (["right"], 6), (["left"], 10)])
  expect player.game.climber.body.dy == -1100
  while not player.game.climber.is_standing() { expect watch_frame(edit player, ["left"]).has(12) }
  expect player.game.last_step == 10
}

// Places all over a draught, along its edges and just outside them.
fn across_draught(draught: Draught) -> List<Point> {
  xs = [draught.left - 6 * px, draught.left, (draught.left + draught.right) / 2, draught.right]
  ys = [draught.bottom, (draught.bottom + draught.top) / 2, draught.top, draught.top + 6 * px]
  xs.flat_map(x => ys.map(y => Point { x, y }))
}

// Whether her scarf shows downwind of her, or up behind her head, where it never hangs by itself.
fn Picture.is_scarf_streaming(self, draught: Draught) -> Bool {
  (across, up) = match draught.kind {
    :up => (-draught.way * 13, 42)
    :side => (draught.way * 26, 21)
  }

  for x in -6..=6 by 2 {
    for y in -4..=4 by 2 {
      color = @color_at(@feet().x + (across + x) * px, @feet().y + (up + y) * px)
      if color.r > 180 and color.g < 110 { return true }
    }
  }

  false
}

// She walks to the take-off, and waits there for the camera and for any sparks to settle.
fn stand_at_take_off(edit player: Player, draught: Draught) {
  player.climb_to(draught.from)
  while not player.keys_for_next_step().has("space") {
    player.show_frame(player.keys_for_next_step())
  }

  player.settle_in(life_size)
}

// The draught's air has to stay dark all through the ride, and her scarf has to show the wind.
fn watch_ride(edit player: Player, draught: Draught) {
  expect not Picture.of(player).is_scarf_streaming(draught)
  var frames_carried = 0, frames_streaming = 0
  while player.game.last_step == draught.from {
    player.show_frame(player.keys_for_next_step())
    picture = Picture.of(player)
    _ = picture.expect_dark(across_draught(draught))
    if player.game.climber.wind == still { continue }
    frames_carried += 1
    if picture.is_scarf_streaming(draught) { frames_streaming += 1 }
  }

  // It takes a few frames to swing round.
  expect player.game.last_step == draught.from + 1
  expect frames_streaming >= max(frames_carried - 3, 3)
}

test "in tower 2 a hint says how to ride, and only the drops and her scarf show the updraught" {
  set_time_limit(10m)
  tab = begin("/?tower=2", thumbnail)
  var player = Player.in_tower(tab, 2)
  draught = tower_of(player.game).draughts[0]
  stand_at_take_off(edit player, draught)
  expect tab.is_visible("Drops rise in an updraught. Jump in, keep holding, and steer.")
  picture = Picture.of(player)
  expect picture.expect_dark(across_draught(draught)) >= 3
  rising = player.game.water.drops.map(drop => drop.body).filter(at => at.dy == 400)
  expect rising.any(at => draught.holds(at.x, at.y))
  for at in rising {
    expect brightness(picture.color_at(at.x - at.dx, at.y - at.dy)) > 300
  }

  watch_ride(edit player, draught)
}

test "tower 6's dry draught is the same dark as the air around it, and no hint speaks of it" {
  set_time_limit(10m)
  tab = begin("/?tower=6", thumbnail)
  var player = Player.in_tower(tab, 6)
  draught = dry_draughts(tower_of(player.game))[0]
  stand_at_take_off(edit player, draught)
  expect tab.count(css(".hint")) == 0
  expect Picture.of(player).expect_dark(across_draught(draught)) >= 14
  watch_ride(edit player, draught)
}
