// Checks that a cell takes about as long to compress, however wide its grid is. It needs 2 GB and a
// quiet machine, so run it by hand: `stet build slow/wide.stet`, and then tmp/wide.

import riverflow { Model, Steps, Terrain }

fn main() {
  // The land and the water take turns, in stripes of this many cells.
  for stripe in [1 << 32, 4096, 32] {
    for first in [Terrain.water, :land] {
      narrow = nanos_per_cell(one_row(1_000_000, first, stripe))
      wide = nanos_per_cell(one_row(64_000_000, first, stripe))
      Console.print(
        "{first.name}, {stripe}: {narrow.to_fixed(1)} ns a cell, then {wide.to_fixed(1)}"
      )
      if wide > 4.0 * narrow { panic("a wide grid is slower for each cell") }
    }
  }
}

fn one_row(width: Size, first: Terrain, stripe: Size) -> Model {
  second: Terrain = if first is :land { :water } else { :land }
  Model {
    terrain: [List.filled_by(width, x => if x / stripe % 2 == 0 { first } else { second })],
    eastward: [List.filled(width + 1, 0)],
    northward: List.filled(2, List.filled(width, 0)),
  }
}

// Returns the best of three runs.
fn nanos_per_cell(model: Model) -> F64 {
  var best = 24h
  for _ in 0..3 {
    start = Clock.monotonic()
    bytes = riverflow.compress(model, Steps { water: 100, habitat: 10 })
    best = min(best, Clock.monotonic() - start)
    if bytes.is_empty() { panic("a file has a header") }  // Otherwise the call could be left out.
  }

  1000.0 * F64(best.micros()) / F64(model.width())
}
