// Balances a large lake that has a smooth error, and prints how long each takes. To see the times,
// run `stet build test/smooth.stet`, and then tmp/smooth.

import riverflow { Tolerance }
import ../support/rivers { lake }
import ../support/smooth_error { Error }
import ../support/timing { Trial }

fn main() {
  trial = Trial.new("a lake", lake(8000, 2000))
  for (size, tolerance) in [(2, 3), (10, 11), (100, 101), (100, 10_000)] {
    report = trial.run(Error { size }, Tolerance(tolerance))
    if report.rim_change != 0 or report.largest_change >= 2000 { panic("the report is {report}") }
  }
}
