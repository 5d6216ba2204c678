// Her test strip: a row of patches, each bitten for longer than the one before.
import ./times { Seconds }

pub type PatchTime = Seconds where it >= 1

// A tone is a position in `patches`, so tone 0 is the lightest. The screen counts from 1.
pub data Strip { patches: List<PatchTime> = [] } where is_rising(patches), "has to rise in time"

fn is_rising(patches: [PatchTime]) -> Bool {
  every i in 1..patches.size { patches[i - 1] < patches[i] }
}

pub table BadStrip | message: Str {
  empty            | "Give the time of at least one patch."
  unbitten         | "A patch needs some time in the bath. An area that stays white is never drawn."
  not_rising       | "Give each patch's total time, from the shortest to the longest."
}

// Reads times that are separated by spaces or commas. Times that don't rise aren't sorted, since
// they may be the dips that made the strip and not its totals.
pub fn Strip.parse(typed: Str) -> Strip {
  var patches = List<PatchTime>()
  for word in typed.replace(",", " ").words() {
    patches.push(PatchTime.of(times.parse(word)) else fail BadStrip.unbitten)
  }

  if patches.is_empty() { fail BadStrip.empty }
  if not is_rising(patches) { fail BadStrip.not_rising }
  Strip { patches }
}

pub fn Strip.as_typed(self) -> Text { @patches.map(time => times.clock(time)).join(" ") }
