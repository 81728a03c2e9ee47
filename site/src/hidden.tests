// Reads the canvas all the way up a tower, and compares it with where the rules have the water.
import test_tabs { BrowserTab, css, role }
import ./playing { Player, begin, brightness }
import ./rules/game { Game, Point }
import ./rules/steps { Step, px, tile }
import ./rules/wetness { Spot }

with test_tabs

// The canvas while she stands still, and the game that it should show.
type Picture { tab: BrowserTab, game: read Game }

// The camera has come to rest 70 pixels over her feet, and shows 280 each way.
fn Picture.top(self) -> Int { max(@game.climber.body.y + 70 * px, 170 * px) + 280 * px }

// This leaves out the pool, which is water.
fn Picture.has_height(self, y: Int) -> Bool { max(@top() - 540 * px, 0) < y < @top() - 10 * px }

fn Picture.brightness_at(self, x: Int, y: Int) -> Int {
  brightness(@tab.color_at(role(:img), 60.0 + F64(x) / 100.0, F64(@top() - y) / 100.0))
}

// How much brighter a place is than the dark at that height, far outside the wall. A speck of mist
// is under 3 pixels wide, so it can't be on both of two pixels that are 4 apart.
fn Picture.light_at(self, place: Point) -> Int {
  here = min(@brightness_at(place.x - 2 * px, place.y), @brightness_at(place.x + 2 * px, place.y))
  here - min(@brightness_at(-59 * px, place.y), @brightness_at(-55 * px, place.y))
}

fn is_near(place: Point, x: Int, y: Int, pixels: Int) -> Bool {
  (place.x - x).abs() < pixels * px and (place.y - y).abs() < pixels * px
}

fn is_near_her(game: Game, place: Point) -> Bool {
  is_near(place, game.climber.body.x, game.climber.body.y + 26 * px, 82)
}

// Each distance is as far as that thing is drawn, with its glow, its tail or its spray.
fn is_near_water(game: Game, place: Point) -> Bool {
  water = game.water
  game.tower.leaks.any(leak => is_near(place, leak.x, leak.y, 34))
    or water.drops.any(drop => is_near(place, drop.body.x, drop.body.y, 38))
    or water.splashes.any(splash => is_near(place, splash.x, splash.y, 28))
    or water.wetness.marks.any((spot, wetted_at) => {
      game.now - wetted_at <= 14 * 60
        and spot.left - 3 * px < place.x < spot.left + tile + 3 * px
        and spot.top - 24 * px < place.y <= spot.top
    })
}

// Returns how many of the places had nothing near them, and so had to be dark.
fn Picture.expect_dark(self, places: [Point]) -> Int {
  empty = places.filter(place => {
    @has_height(place.y) and not is_near_her(@game, place) and not is_near_water(@game, place)
  })

  expect empty.filter(place => @light_at(place).abs() > 3) == []
  empty.size
}

// Returns how many wet spots there were to look at.
fn Picture.expect_wet_spots_to_shine(self, step: Step) -> Int {
  wet = along_top(step).filter(place => {
    wetted_at = @game.water.wetness.marks.get(Spot { left: place.x - tile / 2, top: step.top })
    @has_height(place.y)
      and not is_near_her(@game, place)
      and wetted_at is some(tick)
      and 0 < @game.now - tick < 14 * 60
  })

  expect wet.filter(place => @light_at(place) < 100) == []
  wet.size
}

// The middle of each tile's top row of pixels, or of every eighth tile of a floor.
fn along_top(step: Step) -> List<Point> {
  spacing = if step.is_floor() { 8 * tile } else { tile }
  List.filled_by((step.right - step.left) / spacing, index => {
    Point { x: step.left + index * spacing + tile / 2, y: step.top - px / 2 }
  })
}

// Places all over the screen, from inside one wall to inside the other.
fn Picture.grid(self) -> List<Point> {
  List.filled_by(10 * 6, index => {
    Point { x: (index % 10 * 104 - 28) * px, y: @top() - (index / 10 * 90 + 40) * px }
  })
}

test "in every storey the wet spots shine, and the dry steps and the air are the same dark" {
  set_time_limit(10m)
  tab = begin()
  var player = Player(tab)
  var seen_dry = Set<Int>(), seen_wet = Set<Int>()
  for stop in [0, 7, 13, 20, 28, 34, 40, 44] {
    player.climb_to(stop)
    tab.resize(1000, 560)
    player.stand(50)
    picture = Picture { tab, game: player.game }
    expect picture.expect_dark(picture.grid()) >= 20
    for index, step in player.game.tower.steps {
      edge = along_top(step)
      stone = Point { x: step.middle(), y: step.top - 8 * px }
      if picture.expect_dark(edge + [stone]) > 0 { seen_dry.add(index) }
      if picture.expect_wet_spots_to_shine(step) > 0 { seen_wet.add(index) }
    }
  }

  // No step was passed over, but for the ground, which is under the pool.
  missed = List
    .filled_by(46, index => index)
    .filter(index => not seen_dry.has(index) and not seen_wet.has(index))
  expect missed == [0]
  expect seen_dry.size >= 20 and seen_wet.size >= 20

  // One step under the roof, the climb isn't over, even after the wait for the daybreak.
  player.stand(40)
  expect tab.texts(css(".storey h1")) == ["The Belfry"] and tab.count(css(".results")) == 0
}
