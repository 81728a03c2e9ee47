// Reads back the arrow that points to the next step's water. An upright phone of 390 by 800 shows
// 500 of the tower's pixels across, at 0.78 of their size.
import test_tabs { BrowserTab, css, role, wait }
import ./boxes { overlays }
import ./paint/camera { Screen, drawn_at, following, pixels }
import ./player { Player }
import ./rules/arrow { Side }
import ./rules/questions { tower_of }
import ./rules/steps { Step, px, tile }
import ./tabs { begin, open_title, resize, steering, thumbnail }
import ./windows { in_each, upright_devices }

with test_tabs

// On any floor but the ground, the middle of the screen is 70 over her, and 22 over the next step.
const first_step_down = 400.0 + 22.0 * 0.78

fn has_arrow(tab: BrowserTab) -> Bool { tab.count(css(".arrow")) > 0 }

// There's just one, at that side of a window that's `width` across, with its tip `down` the window.
fn expect_arrow(tab: BrowserTab, side: Side, down: F64, width: F64 = 390.0) {
  (frame, shape) = (tab.bounding_box(css(".arrow")), tab.bounding_box(css(".arrow path")))
  expect 16.0 <= shape.width <= frame.width <= 28.0 and 16.0 <= shape.height <= frame.height <= 28.0
  expect (shape.y + shape.height / 2.0 - down).abs() < 0.5
  expect frame.x == if side == :left { 0.0 } else { width - frame.width }

  // The icon's tip is nearer to the edge of its frame than its tail is.
  (left_room, right_room) = (shape.x - frame.x, frame.x + frame.width - shape.x - shape.width)
  expect if side == :left { left_room < right_room } else { right_room < left_room }
}

// Step 26 is wet from 152 to 224.
fn expect_left_arrow_in_the_loft(edit player: Player) {
  player.climb_to(25)
  player.settle_in((390, 800))
  for x in [560, 700, 560] {
    player.walk_to(x)
    expect_arrow(player.tab, :left, first_step_down)
  }

  player.walk_to(450)
  expect not has_arrow(player.tab)

  // She turns, and the screen's left edge slides from 160 to 240. The arrow waits for it to pass
  // the end of the water.
  var edge = F64(player.game.climber.body.x / px) - 290.0
  for frame in 0..30 {
    player.show_frame(if frame == 0 { ["right"] } else { [] })
    (x, _) = drawn_at(player.game.climber.body, 1.0)
    edge += (x - 210.0 - edge) * (1.0 - (-3.5 * 0.05).exp())
    expect has_arrow(player.tab) == (edge >= 224.0)
  }

  expect_arrow(player.tab, :left, first_step_down)
}

// Step 36 is from 584 to 640.
fn expect_right_arrow_in_the_belfry(edit player: Player) {
  resize(player.tab, thumbnail)
  player.climb_to(35)
  player.settle_in((390, 800))
  for x in [100, 280, 200] {
    player.walk_to(x)
    expect_arrow(player.tab, :right, first_step_down)
  }

  // It's gone all through a jump, and then keeps level while the camera comes back down.
  for frame in 0..30 {
    player.show_frame(if frame == 0 { ["space"] } else { [] })
    if player.game.climber.is_standing() {
      expect_arrow(player.tab, :right, 400.0 + (player.eye_level - 1667.0) * 0.78)
    } else {
      expect not has_arrow(player.tab)
    }
  }

  expect player.game.climber.body.ground == 35
}

// Step 39 is from 136 to 208, and 17 over step 38. She takes water to it from step 36's leak.
fn expect_arrow_only_while_a_spin_shows(edit player: Player) {
  resize(player.tab, thumbnail)
  player.climb_to(36)
  player.walk_to(616)
  while player.game.water.umbrella.held < 18 { player.show_frame(["down"]) }
  player.climb_to(38)
  player.walk_to(438)
  player.stand(20 * 20)
  player.settle_in((390, 800))
  expect player.game.climber.facing == 1 and not has_arrow(player.tab)

  player.tab.resize(125, 256)
  player.walk_to(396)
  player.show_frame(["x"])
  spun_at = player.game.now
  player.stand(20)
  player.walk_to(438)
  player.settle_in((390, 800))
  expect_arrow(player.tab, :left, 400.0 + (70.0 - 17.0) * 0.78)

  player.tab.resize(125, 256)
  player.stand((spun_at + 14 * 60 - player.game.now) / 3)
  expect has_arrow(player.tab)
  player.stand(2 * 20)
  expect not has_arrow(player.tab)
}

// The climb is slow to play, so this one test has all that's on the way up.
test "on a phone an arrow points to the water ahead, after a turn, a jump, a fall or a resize" {
  set_time_limit(10m)
  tab = begin(size: thumbnail)
  var player = Player.in_tower(tab, 1)
  player.fill_spin_and_spill()
  expect_left_arrow_in_the_loft(edit player)
  expect_right_arrow_in_the_belfry(edit player)

  resize(tab, thumbnail)
  player.climb_to(37)
  player.settle_in((390, 800))
  player.walk_to(200)
  expect player.game.climber.body.ground == 35
  expect_arrow(tab, :right, first_step_down)

  for size in [(1280, 720), (800, 360)] {
    player.settle_in(size)
    expect not has_arrow(tab)
  }

  player.settle_in((390, 800))
  expect_arrow(tab, :right, first_step_down)
  expect_arrow_only_while_a_spin_shows(edit player)
}

// The side of the screen that all of these stretches of the tower are beyond, if there's one.
fn side_beyond(player: Player, screen: Screen, stretches: [(Int, Int)]) -> Side? {
  her = player.game.climber
  view = following(pixels(her.body.x), pixels(her.body.y), her.facing, screen).bounds(screen)
  if stretches.is_empty() { return none }
  if stretches.all(((_, right)) => pixels(right) <= view.left) { return :left }
  if stretches.all(((left, _)) => pixels(left) >= view.right) { return :right }
  none
}

fn wet_stretches(player: Player, step: Step) -> List<(Int, Int)> {
  showing = player.game.water.wetness.marks.filter((spot, wetted_at) => {
    spot.top == step.top and step.spans(spot.left) and player.game.now - wetted_at < 14 * 60
  })

  showing.keys().map(spot => (spot.left, spot.left + tile))
}

// On each step she turns her back on the next, and walks to the far end, where least of it is in
// view. The window has a phone's shape, and is small so that it's quick to draw.
test "on every step of four storeys, the page's arrow tells of water and never of a dry place" {
  set_time_limit(10m)
  tab = begin(address: "/?tower=12")
  var player = Player.in_tower(tab, 12)
  var arrows = 0, kept_secret = 0
  screen = Screen { width: 125.0, height: 256.0 }
  steps = copy tower_of(player.game).steps
  for on in 0..35 {
    (here, next) = (steps[on], steps[on + 1])
    resize(tab, thumbnail)
    player.climb_to(on)
    tab.resize(125, 256)
    player.walk_to_end(here, if next.middle() < here.middle() { "right" } else { "left" })
    expect player.game.climber.body.ground == on

    water = side_beyond(player, screen, wet_stretches(player, next))
    for side in Side.all {
      expect tab.count(css(".arrow.to-{side.name}")) == if water == side { 1 } else { 0 }
    }

    is_out_of_view = side_beyond(player, screen, [(next.left, next.right)]) is not none
    if water is not none { arrows += 1 } else if is_out_of_view { kept_secret += 1 }

    // She turns toward step 28, which brings only its dry end into view.
    if on == 27 {
      player.show_frame(["right"])
      player.settle_in((390, 800))
      expect side_beyond(player, screen, [(next.left, next.right)]) is none
      expect_arrow(tab, :right, 400.0 + (70.0 - 67.0) * 0.78)
    }
  }

  expect arrows > 0 and kept_secret > 0
}

// In tower 2 she starts at 844, and step 1 is from 688 to 784. This walks her to 100.
fn walk_away_by_touch() -> BrowserTab {
  tab = open_title("/?tower=2", (390, 800), is_touch: true)
  expect not has_arrow(tab)
  tab.tap("Begin the climb")
  wait(1s)
  expect not has_arrow(tab)
  tab.finger_down(role(:group, steering), 30.0, 36.0)
  wait(3900ms)
  tab.finger_up()
  wait(2s)
  tab
}

test "on an upright touch screen the arrow is clear of every button and word" {
  set_time_limit(5m)
  tab = walk_away_by_touch()
  in_each(tab, upright_devices, true, screen => {
    wait(2s)

    // From the ground, the middle of the screen is 170 up.
    down = screen.height / 2.0 + (170.0 - 48.0) * screen.width / 500.0
    expect_arrow(tab, :right, down, width: screen.width)
    others = overlays(tab) + [tab.bounding_box(css(".hint"))]
    arrow = tab.bounding_box(css(".arrow"))
    expect others.filter(box => box.overlaps(arrow)) == []
  })
}

// That's only until the camera has settled.
test "where a resize puts the arrow on a button, a finger still gets the button" {
  set_time_limit(3m)
  tab = walk_away_by_touch()
  tab.resize(330, 280)
  wait(50ms)
  jump = "Jump, and hold to float"
  (button, arrow) = (tab.bounding_box(jump), tab.bounding_box(css(".arrow")))
  expect arrow.overlaps(button)
  tab.finger_down(jump, arrow.x + 2.0 - button.x, arrow.y + arrow.height - 2.0 - button.y)
  tab.finger_up()

  // There's no arrow while she's in the air.
  wait(200ms)
  expect not has_arrow(tab)
  wait(1s)
  expect has_arrow(tab)
}

test "the arrow stays through a pause, and doesn't outlast the climb for even a frame" {
  set_time_limit(3m)
  tab = walk_away_by_touch()
  tab.tap("Pause")
  wait(200ms)
  expect has_arrow(tab)
  tab.tap("Start again")
  for _ in 0..3 {
    expect not has_arrow(tab)
    wait(50ms)
  }
}
