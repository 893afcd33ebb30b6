// Balances large rivers whose flows were rounded, with and without a leak, and prints how long each
// takes. To see the times, run `stet build test/noisy.stet`, and then tmp/noisy.

import riverflow { Balanced, Cell, Corner, Packed, Steps }
import ../support/meander { large_river }
import ../support/rivers { add_pump, rounded_river, sevenths }
import ../support/timing { timed }

fn main() {
  check_noise()
  check_pump()
  check_meander()
}

fn check_noise() {
  given = rounded_river()
  var off = 0
  for y, row in given.eastward {
    for x in 0..8000 {
      off += Int(row[x] + given.northward[y][x] != row[x + 1] + given.northward[y + 1][x])
    }
  }

  if off != 980_694 { panic("{off} cells are off") }
  balanced = timed("noise", given, 1).balanced()
  Balanced { model, report } = balanced
  if report.largest_change != 1 or report.rim_change != 0 { panic("the report is {report}") }
  if riverflow.balance(given, 1) != balanced { panic("a second run gave another answer") }
  packed = Packed.open(riverflow.compress(model, Steps { water: 100, habitat: 10 }))
  carried = packed.discharge(Corner { x: 4000, y: 1250 }, Corner { x: 4000, y: 750 })
  if carried != 714_286 { panic("it carries {carried}") }
}

fn check_pump() {
  var given = rounded_river()
  pump = Cell { x: 4000, y: 1000 }
  add_pump(edit given, pump, 5000)
  leak = timed("a pump", given, 1).leak()
  if leak.worst_cell != pump { panic("{leak}") }
}

// Its noise has no pattern, so some of it is only canceled far away.
fn check_meander() {
  _ = timed("a winding river", sevenths(large_river.model()), 1).balanced()
}
