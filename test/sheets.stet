// Decodes sheets of rivers that have 16 million cells. Unlike the other tests of sheets, this runs
// the vector code.

import riverflow { Cell, Model, OverLimit, Packed, Preference, Sheet, Steps, Terrain }
import ../support/meander { large_river }

const steps = Steps { water: 100, habitat: 10 }
const side = 200
const limit = 1_000_000

fn main() {
  for prefer in Preference.all {
    check_site(prefer)
    check_every_sheet(prefer)
  }
}

// A row is water if it has a flow.
fn straight_river(width: Size, height: Size, flow_in: fn(Int) -> Int) -> Model {
  Model {
    terrain: List.filled_by(height, y => {
      List.filled(width, if flow_in(y) == 0 { Terrain.land } else { :water })
    }),
    eastward: List.filled_by(height, y => List.filled(width + 1, flow_in(y))),
    northward: List.filled(height + 1, List.filled(width, 0)),
  }
}

fn check_site(prefer: Preference) {
  river = straight_river(8000, 2000, y => if 750 <= y < 1250 { 10_003 } else { 0 })
  packed = Packed.open(riverflow.compress(river, steps, prefer))
  if fits_whole(packed) { panic("the whole river fits the limit") }

  expected = straight_river(side, side, y => match y {
    0..=99 => 0
    116 | 149 | 183 => 10_100
    else => 10_000
  })

  site = Sheet { southwest: Cell { x: 4000, y: 650 }, width: side, height: side }
  if packed.decompress_sheet(site, limit) != expected { panic("the site is wrong") }
}

fn fits_whole(packed: Packed) -> Bool {
  _ = packed.decompress(limit) catch OverLimit(_) { return false }
  true
}

fn check_every_sheet(prefer: Preference) {
  (width, height) = (large_river.width, large_river.height)
  packed = Packed.open(riverflow.compress(large_river.model(), steps, prefer))
  whole = packed.decompress()
  if packed.decompress_sheet(Sheet { southwest: Cell { x: 0, y: 0 }, width, height }) != whole {
    panic("a sheet of the whole grid is wrong")
  }

  for y in 0..height by side {
    for x in 0..width by side {
      expected = Model {
        terrain: whole.terrain[y..y + side].map(row => copy row[x..x + side]),
        eastward: whole.eastward[y..y + side].map(row => copy row[x..x + side + 1]),
        northward: whole.northward[y..y + side + 1].map(row => copy row[x..x + side]),
      }

      sheet = Sheet { southwest: Cell { x, y }, width: side, height: side }
      if packed.decompress_sheet(sheet, limit) != expected { panic("{sheet} is wrong") }
    }
  }
}
