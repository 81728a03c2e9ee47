import test_tabs { BrowserTab, TestColor, css, role, wait }
import ./canvas { brightness }
import ./framing { beside_results }
import ./paint/camera { Screen, pixels }
import ./player { Player }
import ./rules/draught { Draught }
import ./rules/game { Game, Point }
import ./rules/questions { stars, tower_of }
import ./rules/steps { px }
import ./tabs { begin, life_size, resize, thumbnail }

with test_tabs

// The color at a place in the whole tower, or `lift` of the screen's pixels over it. The 2,509
// pixels from the lake to the flag fill the window's 560, in the 600 that the results leave free.
fn color_by_day(tab: BrowserTab, place: Point, lift: F64 = 0.0) -> TestColor {
  zoom = 560.0 / 2509.0
  x = 300.0 + (F64(place.x / px) - 440.0) * zoom
  tab.color_at(role(:img), x, 280.0 - (F64(place.y / px) - 1144.5) * zoom - lift)
}

fn is_gold(color: TestColor) -> Bool { color.r > 230 and 170 < color.g < 225 and color.b < 110 }

fn expect_whole_staircase(tab: BrowserTab, game: Game) {
  for step in tower_of(game).steps {
    stone = color_by_day(tab, Point { x: step.middle(), y: step.top - 7 * px })
    expect stone.r > 150
  }

  expect color_by_day(tab, Point { x: 60 * px, y: 200 * px }).r < 60
}

fn expect_a_star_for_each_landing(tab: BrowserTab, game: Game) {
  // She leaps for these in the dark. Her umbrella sheds a drop on 20 and 37 before she gets there.
  dry_steps = [10, 12, 13, 15, 20, 24, 27, 28, 29, 30, 32, 33, 34, 37, 38, 39, 41, 42, 43, 44]
  expect stars(game) == dry_steps
  for landing in game.landings_on_faith {
    // The last one sits 5 pixels lower, to stay under the roof.
    expect is_gold(
      color_by_day(tab, landing.place, lift: if landing.step == 44 { 10.0 } else { 15.0 })
    )
  }

  expect not is_gold(color_by_day(tab, Point { x: 356 * px, y: 48 * px }, lift: 15.0))
}

// A draught's box is green, even in the glow of a star. Nothing else is, but the small spouts.
fn is_green(color: TestColor) -> Bool { color.g > color.r + 15 and color.g > color.b - 20 }

fn is_arrow(color: TestColor) -> Bool { is_green(color) and color.g > 190 }

// Every draught is over 70 pixels wide and 100 high, so two of these places would be in it.
fn expect_no_draught(tab: BrowserTab) {
  for x in 35..880 by 70 {
    var was_green = false
    for y in 400..2149 by 50 {
      is_green_here = is_green(color_by_day(tab, Point { x: x * px, y: y * px }))
      expect not (was_green and is_green_here)
      was_green = is_green_here
    }
  }
}

fn expect_results(tab: BrowserTab, game: Game) {
  expect game.climb_ticks / 60 == 64
  expect tab.texts(css(".results dt")) == ["On faith", "Time", "Caught", "Flung"]
  expect tab.texts(css(".results dd")) == ["20", "1:04", "36", "18"]
  expect tab.has_text(css(".verdict"), "What nerve! Each star is a landing where no water showed")
  expect tab.has_text(css(".verdict"), "a landing where no water showed as you took off.")
  expect tab.texts(css(".name"))[0] == "The Belfry"
  rows = [1, 2, 3, 4, 5].map(row => tab.texts(css("li:nth-child({row}) .star")).join(" "))
  expect rows == ["14 15 16 17 18 19 20", "7 8 9 10 11 12 13", "5 6", "1 2 3 4", ""]
}

// A closer look puts the landing in the middle of the free space, with its star just over it.
fn expect_closer_look(tab: BrowserTab, game: Game) {
  expect not tab.is_visible("Whole tower")
  tab.click("Landing 5")
  wait(2500ms)
  expect is_gold(tab.color_at(role(:img), 300.0, 280.0 - 22.0))
  expect tab.color_at(role(:img), 305.0, 290.0).r > 150

  tab.click("Whole tower")
  wait(2500ms)
  expect_whole_staircase(tab, game)
}

// A second choice takes the place of the first, and choosing it again goes back to the whole tower.
fn expect_one_choice_at_a_time(tab: BrowserTab) {
  pressed = css("[aria-pressed=true]")
  tab.click("Landing 5")
  expect tab.texts(pressed) == ["5"]
  tab.click("The Gutters")
  expect tab.texts(pressed) == ["The Gutters"] and tab.is_visible("Whole tower")
  tab.click("The Gutters")
  expect tab.count(pressed) == 0 and not tab.is_visible("Whole tower")
}

// On a phone, a closer look leaves much of the tower off the sides of the screen.
fn expect_no_arrow_on_a_phone(tab: BrowserTab) {
  tab.resize(390, 800)
  for look in ["Landing 20", "Whole tower"] {
    tab.click(look)
    wait(1s)
    expect tab.count(css(".arrow")) == 0
  }

  resize(tab, life_size)
}

fn expect_fresh_start(tab: BrowserTab) {
  tab.click("Landing 20")
  tab.click("Next tower")
  wait(200ms)
  expect tab.address() == "/?tower=2" and not tab.is_visible("Next tower")
  expect tab.texts(css(".figures p")) == ["0 drops", "0 on faith", "0:00"]
  expect brightness(tab.color_at(role(:img), 20.0, 200.0)) < 120
}

// The climb is slow to play, so this one test looks at everything that comes after it.
test "at the top the whole staircase appears, with every landing made on faith" {
  set_time_limit(10m)
  tab = begin(size: thumbnail)
  expect tab.name_of(role(:img)) == "The tower, where only water and the climber can be seen"
  var player = Player.in_tower(tab, 1)
  player.fill_spin_and_spill()
  player.climb_to(45)
  game = player.game
  wait(7s)
  resize(tab, life_size)
  wait(2500ms)
  expect tab.name_of(role(:img)) == "The whole staircase, with a star for each landing on faith"
  expect_whole_staircase(tab, game)
  expect_a_star_for_each_landing(tab, game)
  expect_no_draught(tab)
  expect_results(tab, game)
  expect_closer_look(tab, game)
  expect_one_choice_at_a_time(tab)
  expect_no_arrow_on_a_phone(tab)
  expect_fresh_start(tab)
}

// The view of the whole tower, in a window of any size.
type Overview { tab: BrowserTab, game: read Game, screen: Screen }

fn Overview.color_at(self, x: F64, y: F64) -> TestColor {
  camera = beside_results(@game, :tower, @screen)
  view = camera.bounds(@screen)
  @tab.color_at(role(:img), (x - view.left) * camera.zoom, (view.top - y) * camera.zoom)
}

// A star, a path or a drop may be over some of the box, but not over most of it.
fn Overview.expect_draught(self, draught: Draught) {
  (left, right) = (pixels(draught.left), pixels(draught.right))
  (bottom, top) = (pixels(draught.bottom), pixels(draught.top))
  for (inset, is_inside) in [(10.0, true), (-14.0, false)] {
    corners = [left + inset, right - inset].flat_map(x => {
      [bottom + inset, top - inset].map(y => @color_at(x, y))
    })

    greens = corners.count(is_green)
    expect if is_inside { greens >= 2 } else { greens == 0 }
  }

  // The arrow's head spreads to both sides at its downwind end, and there's none at its tail.
  (x, y) = ((left + right) / 2.0, (bottom + top) / 2.0)
  for end in [1.0, -1.0] {
    barbs = [-1.0, 1.0].map(side => match draught.kind {
      :up => @color_at(x + side * 19.0, y + end * (0.33 * (top - bottom) - 23.0))
      :side => @color_at(x + end * F64(draught.way) * 28.0, y + side * 26.0)
    })

    expect barbs.any(is_arrow) == (end > 0.0)
  }
}

// The last star is on the step under her. None of it, not even its glow, may be on the parapet that
// she stands in front of. A raindrop could be on some of these places, but not on all.
fn Overview.expect_her_to_be_clear(self) {
  (star, roof) = (@game.landings_on_faith.last() else panic("she took some"), @game.climber.body.y)
  expect star.step == 44 and (star.place.x - @game.climber.body.x).abs() < 40 * px
  parapet = [-28.0, -20.0, 20.0, 28.0].map(across => {
    @color_at(pixels(star.place.x) + across, pixels(roof) + 16.0).r
  })

  // The parapet's own red is 84, and her glow adds up to 14.
  expect parapet.any(red => red <= 100)
}

test "at the top of tower 12 all six draughts show which way they blow, and no star covers her" {
  set_time_limit(10m)
  tab = begin("/?tower=12", thumbnail)
  var player = Player.in_tower(tab, 12)
  player.climb_to(45)
  wait(7s)
  expect tower_of(player.game).draughts.size == 6
  for (width, height) in [(1280, 720), (390, 800)] {
    tab.resize(width, height)
    wait(2500ms)
    screen = Screen { width: F64(width), height: F64(height) }
    overview = Overview { tab, game: player.game, screen }
    for draught in tower_of(player.game).draughts { overview.expect_draught(draught) }
    overview.expect_her_to_be_clear()
  }
}
