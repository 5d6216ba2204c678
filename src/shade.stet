// Estimates how dark a time will print, from the test strip.
import ./strip { Strip }

pub const black = 1000

// The darkest patch stops short of black, so that a longer bite still shows.
const darkest_patch = 850

// Returns 0 for bare paper, up to `black`. The patches are evenly spaced in darkness, and a time
// between two of them is shaded in proportion. Black takes twice as long as the darkest patch.
pub fn darkness(strip: Strip, time: Int) -> Int {
  require time >= 0 and not strip.patches.is_empty()

  var before = Point { time: 0, darkness: 0 }
  for tone, patch in strip.patches {
    next = Point { time: patch, darkness: darkest_patch * (tone + 1) / strip.patches.size }
    if time <= next.time { return between(before, next, time) }
    before = next
  }

  end = Point { time: 2 * before.time, darkness: black }
  if time < end.time { between(before, end, time) } else { black }
}

type Point { time: Int, darkness: Int }

fn between(from: Point, to: Point, time: Int) -> Int {
  from.darkness + (to.darkness - from.darkness) * (time - from.time) / (to.time - from.time)
}
