// How the time of a climb is written.
import ./rules/game { ticks_in_a_second }

pub fn clock_text(ticks: Int) -> Text {
  seconds = ticks / ticks_in_a_second
  "{seconds / 60}:{(seconds % 60).zero_pad(2)}"
}

expect [0, 59, 60, 3599, 3600, 216_000].map(clock_text)
  == ["0:00", "0:00", "0:01", "0:59", "1:00", "60:00"]
