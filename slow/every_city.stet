// Builds the first million cities, which include all that "Another city" can draw. A City's claims
// only hold once it's built, so this shows that building one neither panics nor goes on for ever.
import parallel
import random
import /site/src/city { City }
import /site/src/architecture { Plan }

const batch_size = 50_000

fn is_redrawn(seed: u32) -> Bool {
  var rng = random.new(seed)
  City(seed).plan != Plan(edit rng)
}

fn main() {
  for first in 0..1_000_000 by batch_size {
    seeds = List.filled_by(batch_size, k => u32(first + k))
    redrawn = parallel.filter(seeds, seed => is_redrawn(seed))
    Log.line("Built {first + batch_size}. Drawn again: {redrawn.map(seed => "{seed}").join(" ")}")
  }
}
