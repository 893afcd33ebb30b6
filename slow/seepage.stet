// Times the rivers that are hardest to balance. That takes most of a minute, so run it by hand:
// `stet build slow/seepage.stet`, and then tmp/seepage.

import random
import riverflow { Cell, Model }
import ../support/rivers { add_pump, ripple, rounded_from_levels, rounded_river }
import ../support/timing { timed }

fn main() {
  check_seepage()
  check_long_ditch()
  lake = rounded_from_levels(8000, 2000, _ => :water, (x, y) => ripple(x, y))
  _ = timed("a lake", lake, 1).balanced()
}

// No cell is far off here, so water has to be moved a long way, and the river is almost too narrow
// for it.
fn check_seepage() {
  var given = rounded_river()
  seep(edit given, 0, 8000, 1100)
  _ = timed("seepage", given, 1).leak()  // The rim has only 1000 wet edges.
  given = rounded_river()
  seep(edit given, 0, 3000, 900)
  seep(edit given, 5000, 8000, -900)
  report = timed("seepage that returns", given, 1).balanced().report

  // The river's 500 rows can carry 500 of it, which leaves 400 for each end, and the noise adds 2.
  if report.rim_change != 802 { panic("the report is {report}") }
}

// Each loss is made good from the far west, along a path that they all share.
fn check_long_ditch() {
  var given =
    rounded_from_levels(4_000_000, 3, y => if y == 1 { :water } else { :land }, (_, _) => 0)
  for x in 1..4_000_000 { given.eastward[1][x] = x / 2000 - 2000 }
  balanced = timed("a long ditch", given, 2000).balanced()
  if balanced.model.eastward[1].any(flow => flow != 0) { panic("the ditch isn't still") }
}

// Pumps out that much in all, a unit at a time, from cells between two columns.
fn seep(edit model: Model, west: Int, east: Int, total: Int) {
  var rng = random.new(u64(east))
  for _ in 0..total.abs() {
    add_pump(
      edit model,
      Cell { x: west + rng.below(east - west), y: 750 + rng.below(500) },
      total.sign(),
    )
  }
}
