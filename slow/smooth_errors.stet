// Draws smooth errors, and checks that none makes a lake or a winding river slow to balance. That
// takes a few minutes, so run it by hand: `stet build slow/smooth_errors.stet`, and then
// tmp/smooth_errors.

import math { tau }
import random
import riverflow { Tolerance }
import ../support/meander { Meander, large_river }
import ../support/rivers { lake }
import ../support/smooth_error { Error }
import ../support/timing { Trial }

fn main() {
  try_errors(Trial.new("a winding river", large_river.model()), seed: 1)
  creek = Meander { width: 100_000, height: 100, breadth: 40, discharge: 400_021 }
  try_errors(Trial.new("a creek", creek.model()), seed: 2, is_narrow: true)
  try_errors(Trial.new("a lake", lake(8000, 2000)), seed: 3)
}

// Most of these errors cross the rim, so they can't be balanced without a change there.
fn try_errors(trial: Trial, seed: u64, is_narrow: Bool = false) {
  var rng = random.new(seed)
  for most in [3, 10, 30, 100, 1000, 1_000_000] {
    error = Error {
      size: 1 + rng.below(most),
      repeats: 0.25 * F64(2).pow(6.0 * rng.float()),
      shift: tau * rng.float(),
    }

    // README.md names this as slow still, unless the tolerance is a tenth more.
    spare = if is_narrow and error.size > 100 { error.size / 10 } else { 0 }
    _ = trial.run(error, Tolerance(error.size + 1 + spare))
  }
}
