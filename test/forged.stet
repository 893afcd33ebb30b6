// Changes each bit of some files in turn, and mends the checksum. Whatever still opens has to be
// watertight, and to give the same answers to queries and on a sheet as to `decompress`.

import crc
import parallel
import riverflow { Cell, Corner, Current, Damaged, Model, Packed, Sheet, Steps }
import ../support/meander { Meander }

const version_1: [u8] = embed "../tests/version_1.rflo"
const version_2: [u8] = embed "../tests/version_2.rflo"

fn main() {
  small = Meander { width: 20, height: 18, breadth: 9, discharge: 90_007, roughness: 300 }
  forge_each_bit(riverflow.compress(small.model(), Steps { water: 100, habitat: 10 }))
  forge_each_bit(version_1, stride: 17)  // Its queries are slow.
  forge_each_bit(version_2)
}

// Every cell is checked for leaks, and one in every `stride` is queried.
fn forge_each_bit(honest: [u8], stride: Size = 1) {
  body = honest[..honest.size - 4]
  opened = parallel.filled_by(8 * body.size, bit => opens_with_bit_changed(body, bit, stride))
  if not opened.has(true) { panic("no forged file opened") }
}

fn opens_with_bit_changed(body: [u8], bit: Size, stride: Size) -> Bool {
  var bytes = copy body
  bytes[bit / 8] ^= u8(1) << (bit % 8)
  bytes.put_le32(crc.crc32c(0, bytes))
  packed = Packed.open(bytes) catch _ { return false }
  if not is_harmless(packed, (x, y) => (x + y + bit) % stride == 0) {
    panic("bit {bit} of a file of {bytes.size} bytes does harm")
  }

  true
}

// Once a file is open, the only thing that can be wrong with it is a corner that can't be read.
fn is_harmless(packed: Packed, is_queried: fn(Int, Int) -> Bool) -> Bool {
  decoded = packed.decompress() catch _ { return has_unreadable_corner(packed) }
  sheet = Sheet { southwest: Cell { x: 0, y: 0 }, width: packed.width(), height: packed.height() }
  if packed.decompress_sheet(sheet) != decoded { return false }
  for y, row in decoded.terrain {
    for x, terrain in row {
      current = current_in(decoded, x, y)
      if current.west + current.south != current.east + current.north { return false }
      if terrain is :land and not current.is_still() { return false }
      if is_queried(x, y) and not queries_give(packed, x, y, current) { return false }
    }
  }

  true
}

fn queries_give(packed: Packed, x: Int, y: Int, current: Current) -> Bool {
  packed.current(Cell { x, y }) == current
    and packed.discharge(Corner { x, y: y + 1 }, Corner { x, y }) == current.west
    and packed.discharge(Corner { x, y }, Corner { x: x + 1, y }) == current.south
}

fn has_unreadable_corner(packed: Packed) -> Bool {
  for y in 0..=packed.height() {
    for x in 0..=packed.width() {
      _ = packed.discharge(Corner { x, y }, Corner { x, y }) catch Damaged(_) { return true }
    }
  }

  false
}

fn current_in(model: Model, x: Int, y: Int) -> Current {
  Current {
    west: model.eastward[y][x],
    east: model.eastward[y][x + 1],
    south: model.northward[y][x],
    north: model.northward[y + 1][x],
  }
}
