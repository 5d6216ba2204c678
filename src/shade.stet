// Estimates how dark a time will print, from the test strip.
import ./strip { Strip }

pub const black = 1000

// The darkest patch stops short of black, so that a longer bite still shows.
const darkest_patch = 850

// Returns 0 for bare paper, up to `black`. The patches are evenly spaced in darkness, and a time
// between two of them is shaded in proportion. Black takes twice as long as the darkest patch.
pub fn darkness(strip: Strip, time: Int) -> Int {
  require time >= 0 and not strip.patches.is_empty()
  claim 0 <= result <= black
  claim result == shade_from(strip, 0, time)

  var before = Point { time: 0, darkness: 0 }
  for tone, patch in strip.patches {
    invariant before.time == patch_time(strip, tone)
      and before.darkness == patch_darkness(strip, tone)
    invariant before.time <= time and shade_from(strip, tone, time) == shade_from(strip, 0, time)

    next = Point { time: patch, darkness: darkest_patch * (tone + 1) / strip.patches.size }
    if time <= next.time { return between(before, next, time) }
    before = next
  }

  end = Point { time: 2 * before.time, darkness: black }
  if time < end.time { between(before, end, time) } else { black }
}

type Point { time: Int, darkness: Int }

fn between(from: Point, to: Point, time: Int) -> Int {
  from.darkness + (to.darkness - from.darkness) * (time - from.time) / (to.time - from.time)
}

pub proof fn longer_is_never_lighter(strip: Strip, shorter: Int, longer: Int) {
  require 0 <= shorter <= longer and not strip.patches.is_empty()

  claim darkness(strip, shorter) <= darkness(strip, longer)

  rises_from(strip, 0, shorter, longer)
}

// Here patches count from 1, and patch 0 is the bare paper.
spec fn patch_time(strip: Strip, patch: Int) -> Int { strip.patches.get(patch - 1) else 0 }

spec fn patch_darkness(strip: Strip, patch: Int) -> Int {
  darkest_patch * patch / max(strip.patches.size, 1)
}

spec fn share(amount: Int, part: Int, whole: Int) -> Int { amount * part / max(whole, 1) }

// The darkness of a time that's at least this patch's.
spec fn shade_from(strip: Strip, patch: Int, time: Int) -> Int {
  decreases strip.patches.size - patch

  (start, low) = (patch_time(strip, patch), patch_darkness(strip, patch))
  if patch >= strip.patches.size {
    return if time < 2 * start { low + share(black - low, time - start, start) } else { black }
  }

  end = patch_time(strip, patch + 1)
  if time > end { return shade_from(strip, patch + 1, time) }
  low + share(patch_darkness(strip, patch + 1) - low, time - start, end - start)
}

proof fn rises_from(strip: Strip, patch: Int, shorter: Int, longer: Int) {
  require 0 <= patch <= strip.patches.size and not strip.patches.is_empty()
  require patch_time(strip, patch) <= shorter <= longer
  decreases strip.patches.size - patch

  claim patch_darkness(strip, patch)
    <= shade_from(strip, patch, shorter)
    <= shade_from(strip, patch, longer)

  end = patch_time(strip, patch + 1)
  if patch < strip.patches.size and longer > end {
    rises_from(strip, patch + 1, max(shorter, end), longer)
  }
}
