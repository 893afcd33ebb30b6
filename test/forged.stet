// Changes each bit of some files in turn, and mends the checksum. Whatever still opens has to be
// watertight, and to give the same answers to queries as to `decompress`.

import crc
import parallel
import riverflow { Cell, Corner, Current, Damaged, Model, Packed, Steps }
import ../examples/meander { Meander }

const version_2: [u8] = embed "../tests/version_2.rflo"

fn main() {
  small = Meander { width: 20, height: 18, breadth: 9, discharge: 90_007, roughness: 300 }
  forge_each_bit(riverflow.compress(small.model(), Steps { water: 100, habitat: 10 }))
  forge_each_bit(version_2)
}

fn forge_each_bit(honest: [u8]) {
  body = honest[..honest.size - 4]
  opened = parallel.filled_by(8 * body.size, bit => opens_with_bit_changed(body, bit))
  if not opened.has(true) { panic("no forged file opened") }
}

fn opens_with_bit_changed(body: [u8], bit: Size) -> Bool {
  var bytes = copy body
  bytes[bit / 8] ^= u8(1) << (bit % 8)
  bytes.put_le32(crc.crc32c(0, bytes))
  packed = Packed.open(bytes) catch _ { return false }
  if not is_harmless(packed) { panic("bit {bit} of a file of {bytes.size} bytes does harm") }
  true
}

// Once a file is open, the only thing that can be wrong with it is a corner that can't be read.
fn is_harmless(packed: Packed) -> Bool {
  decoded = packed.decompress() catch _ { return has_unreadable_corner(packed) }
  for y, row in decoded.terrain {
    for x, terrain in row {
      current = current_in(decoded, x, y)
      is_right = current.west + current.south == current.east + current.north
        and (terrain is not :land or current == Current { west: 0, east: 0, south: 0, north: 0 })
        and packed.current(Cell { x, y }) == current
        and packed.discharge(Corner { x, y: y + 1 }, Corner { x, y }) == current.west
        and packed.discharge(Corner { x, y }, Corner { x: x + 1, y }) == current.south
      if not is_right { return false }
    }
  }

  true
}

fn has_unreadable_corner(packed: Packed) -> Bool {
  for y in 0..=packed.height() {
    for x in 0..=packed.width() {
      _ = packed.discharge(Corner { x, y }, Corner { x, y }) catch Damaged(_) { return true }
    }
  }

  false
}

fn current_in(model: Model, x: Int, y: Int) -> Current {
  Current {
    west: model.eastward[y][x],
    east: model.eastward[y][x + 1],
    south: model.northward[y][x],
    north: model.northward[y + 1][x],
  }
}
