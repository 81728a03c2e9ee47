import test_tabs { BrowserTab, css, wait }
import ./boxes { is_inside }
import ./player { Player }
import ./tabs { begin, thumbnail }
import ./windows { devices_either_way_up, in_each }

with test_tabs

const more = "More storeys"

test verdict {
  0 => "The water went ahead of you to every step. Choose a storey for a closer look."
  1 => "Each star is a landing where no water showed as you took off. Choose one to look closer."
  8 => "Each star is a landing where no water showed as you took off. Choose one to look closer."
  9 => "What nerve! Each star is a landing where no water showed as you took off. Choose one to look closer."
}

test "the results of tower 999 wait for the daybreak, and lead to tower 1 or back to its foot" {
  set_time_limit(10m)
  (button, next) = each(("Next tower", 1), ("Climb it again", 999))
  tab = begin("/?tower=999", thumbnail)
  var player = Player.in_tower(tab, 999)
  player.climb_to(45)
  wait(3s)
  expect tab.count(css(".results")) == 0
  wait(1s)
  expect tab.is_visible("The top of tower 999")

  tab.click(button)
  wait(200ms)
  expect tab.address() == "/?tower={next}"
  expect tab.texts(css(".figures p")) == ["0 drops", "0 on faith", "0:00"]
  tab.press("escape")
  expect tab.is_visible("Paused in tower {next}")
}

fn is_in_view(tab: BrowserTab, button: Str) -> Bool {
  tab.is_visible(button) and is_inside(tab.bounding_box(button), tab.bounding_box(css(".results")))
}

// The footer stays at the bottom of the panel, and the list goes under it.
fn is_end_of_list_in_view(tab: BrowserTab) -> Bool {
  (last, footer) = (tab.bounding_box(css("li:last-child")), tab.bounding_box(css("footer")))
  is_inside(last, tab.bounding_box(css(".results"))) and last.y + last.height <= footer.y
}

// However far it's scrolled, either the list's end is in view or a sign says that it goes on.
fn expect_no_storey_to_go_unnoticed(tab: BrowserTab) {
  tab.scroll_by(css(".results"), 0.0, -2000.0)
  for _ in 0..8 {
    wait(100ms)
    expect is_end_of_list_in_view(tab) or is_in_view(tab, more)
    expect is_in_view(tab, "Next tower")
    tab.scroll_by(css(".results"), 0.0, 70.0)
  }

  expect is_end_of_list_in_view(tab) and not tab.is_visible(more)
}

// The climb is slow to play, so this one test tries every size.
test "on any screen the results show that there are more storeys, and lead to the last" {
  set_time_limit(10m)
  tab = begin(size: thumbnail, is_touch: true)
  var player = Player.in_tower(tab, 1)
  player.fill_spin_and_spill()
  player.climb_to(45)
  wait(7s)
  in_each(tab, devices_either_way_up(), true, _ => expect_no_storey_to_go_unnoticed(tab))

  tab.resize(390, 800)
  tab.scroll_by(css(".results"), 0.0, -2000.0)
  wait(100ms)
  tab.tap(more)
  wait(100ms)
  expect is_end_of_list_in_view(tab) and is_in_view(tab, "The Belfry")
  tab.tap("The Cistern")
  expect tab.attribute("The Cistern", "aria-pressed") == "true" and tab.is_visible("Whole tower")

  // The sound button keeps its corner here, and a tap on it counts once.
  tab.scroll_by(css(".results"), 0.0, -2000.0)
  wait(100ms)
  expect tab.bounding_box("Turn sound off").x > 320.0
  tab.tap("Turn sound off")
  expect tab.is_visible("Turn sound on")
}
