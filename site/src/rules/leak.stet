// Where water comes into the tower, and when.
import ./body { Body }
import ./drop { Drop, scatter }
import ./steps { tower_width }

// A leak drips once in `period` ticks, somewhere within `spread` to the right of `x`.
pub data Leak { x: Int, y: Int, period: Int, spread: Int = 1 } where period > 0 and spread > 0

pub fn Leak.is_rain(self) -> Bool { @spread > 1 }

// `index` is its place among the tower's leaks, which keeps them from all dripping at once.
pub fn Leak.ticks_since_drip(self, index: Int, now: Int) -> Int { (now + index) % @period }

// The drop that it lets go of in this tick, if there's one.
pub fn Leak.drop_at(self, index: Int, now: Int) -> Drop? {
  if @ticks_since_drip(index, now) != 0 { return none }
  count = (now + index) / @period
  Drop { body: Body(@x + scatter(count) % @spread, @y), goes_right: count % 2 == 0 }
}

// At rest in the air at a leak, or at the wall if the leak is beyond it.
pub spec fn is_leaving_a_leak(leaks: [Leak], drop: Body) -> Bool {
  drop.ground is none and drop.dx == 0 and drop.dy == 0 and any leak in leaks {
    drop.y == leak.y and min(leak.x, tower_width - 1) <= drop.x < max(leak.x + leak.spread, 1)
  }
}
