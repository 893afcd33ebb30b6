// The terrain of a tile's own cells, each of which is northeast of one of its corners.
//
// A byte has the Layout of the land in its low half, and that of the habitat in its high half. A
// listed one goes on with 16 bits that mark the rows which differ from the row before, and then 16
// bits for each of those rows. Where a cell is marked as both, it's land.

part proofs/cover

import ../flow/grid { Marks, Offset, has_bit, tile_side, with_bit }
import ../flow/model { Terrain }
import ./codes { Damaged }

pub const whole_row: u16 = 0xffff

pub data Cover { land: Marks, habitat: Marks }

pub const all_land = Cover { land: [whole_row; tile_side], habitat: [0; tile_side] }

type Layout = nowhere | everywhere | listed

const max_list_size = 2 + 2 * tile_side
pub const max_cover_size = 1 + 2 * max_list_size

// Whether `bytes` are a cover that has this one's terrain, wherever they're put.
pub spec fn Cover.is_stored_in(self, bytes: [u8]) -> Bool {
  opaque

  every file: List<u8> {
    every start: Size {
      not appears_at(file, bytes, start)
        or (Cover.read(file, start) returns found and found.is_like(self))
    }
  }
}

pub spec fn Cover.is_like(self, other: Cover) -> Bool {
  every y in 0..tile_side {
    @land[y] == other.land[y] and @land[y] | @habitat[y] == other.land[y] | other.habitat[y]
  }
}

spec fn size_of(marks: Marks, layout: Layout) -> Int {
  if layout is :listed { 2 + 2 * changes_before(marks, tile_side) } else { 0 }
}

spec fn is_list(marks: Marks, bytes: [u8], at: Int) -> Bool {
  opaque

  0 <= at <= bytes.size - size_of(marks, :listed) and every y in 0..tile_side {
    has_bit(bytes.load_le16(at), y) == is_change(marks, y)
      and (not is_change(marks, y) or bytes.le16(at + 2 + 2 * changes_before(marks, y)) == marks[y])
  }
}

spec fn is_change(marks: Marks, y: Int) -> Bool {
  0 <= y < tile_side and marks[y] != if y == 0 { 0 } else { marks[y - 1] }
}

spec fn changes_before(marks: Marks, y: Int) -> Int {
  decreases y
  claim 0 <= result <= max(y, 0)

  if y <= 0 { 0 } else { changes_before(marks, y - 1) + Int(is_change(marks, y - 1)) }
}

pub inline fn Cover.write(self, edit out: List<u8>) {
  claim (old out).is_prefix_of(out) and out.size <= old out.size + max_cover_size
  claim @is_stored_in(out[old out.size..])

  (land, habitat) = @layouts()
  out.push(u8(Int(land) + 16 * Int(habitat)))
  if land is :listed { write_list(edit out, @land) }
  spec with_land = out
  if habitat is :listed { write_list(edit out, @habitat) }
  proof cover_is_stored(self, land, habitat, old out.size, with_land, out)
}

// Habitat is written as being everywhere if it's in every cell that isn't land.
spec fn Cover.suits(self, land: Layout, habitat: Layout) -> Bool {
  every y in 0..tile_side {
    (land is not :nowhere or @land[y] == 0)
      and (land is not :everywhere or @land[y] == whole_row)
      and (habitat is not :nowhere or @habitat[y] == 0)
      and (habitat is not :everywhere or @land[y] | @habitat[y] == whole_row)
  }
}

inline fn Cover.layouts(self) -> (Layout, Layout) {
  claim @suits(result.0, result.1)

  var any_land = u16(0), any_wet = u16(0), any_habitat = u16(0), any_water = u16(0)
  for y in 0..tile_side {
    invariant any_wet != 0 or every row in 0..y { @land[row] == whole_row }
    invariant any_water != 0 or every row in 0..y { @land[row] | @habitat[row] == whole_row }

    any_land |= @land[y]
    any_wet |= ~@land[y]
    any_habitat |= @habitat[y]
    any_water |= ~(@land[y] | @habitat[y])
  }

  (layout_of(any_land, any_wet), layout_of(any_habitat, any_water))
}

inline fn layout_of(marked: u16, unmarked: u16) -> Layout {
  if marked == 0 { :nowhere } else if unmarked == 0 { :everywhere } else { :listed }
}

inline fn write_list(edit out: List<u8>, marks: Marks) {
  claim (old out).is_prefix_of(out) and out.size == old out.size + size_of(marks, :listed)
  claim is_list(marks, out, old out.size)

  var list = [u8(0); max_list_size], size = 2, changed = u16(0), previous = u16(0)
  for y in 0..tile_side {
    invariant size == 2 + 2 * changes_before(marks, y)
      and previous == if y == 0 { 0 } else { marks[y - 1] }
    invariant every row in 0..tile_side {
      has_bit(changed, row) == (row < y and is_change(marks, row))
    }

    invariant every row in 0..y {
      not is_change(marks, row)
        or (changes_before(marks, row) < changes_before(marks, y)
          and list.le16(2 + 2 * changes_before(marks, row)) == marks[row])
    }

    list.store_le16(size, marks[y])
    size += 2 * Int(marks[y] != previous)
    changed = with_bit(changed, y, marks[y] != previous)
    previous = marks[y]
  }

  list.store_le16(0, changed)
  out.extend(list[..size])
}

pub inline fn Cover.read(bytes: [u8], start: Size) -> Cover fails Damaged {
  layouts = bytes.get(start) else fail :malformed
  var at = start + 1
  land = read_marks(bytes, edit at, layouts % 16)
  Cover { land, habitat: read_marks(bytes, edit at, layouts / 16) }
}

inline fn read_marks(bytes: [u8], edit at: Int, layout: u8) -> Marks fails Damaged {
  match Layout.all.get(layout) else fail :malformed {
    :nowhere => [0; tile_side]
    :everywhere => [whole_row; tile_side]
    :listed => read_list(bytes, edit at)
  }
}

inline fn read_list(bytes: [u8], edit at: Int) -> Marks fails Damaged {
  claim every listed: Marks {
    if is_list(listed, bytes, old at) {
      succeeds and result == listed and at == old at + size_of(listed, :listed)
    }
  }

  changed = bytes.le16(at) else fail :malformed
  var marks = [u16(0); tile_side], has_begun = false
  for y in 0..tile_side {
    invariant every listed: Marks {
      if is_list(listed, bytes, old at) {
        has_read(listed, bytes, old at, y, at, has_begun)
          and every row in 0..y { marks[row] == listed[row] }
      }
    }

    at += 2 * Int(has_bit(changed, y))
    has_begun |= has_bit(changed, y)
    row = bytes.le16(at) else fail :malformed
    marks[y] = if has_begun { row } else { 0 }
  }

  at += 2
  marks
}

// Whether a reader that has passed y rows of the list at `start` is at the last one that changed.
spec fn has_read(marks: Marks, bytes: [u8], start: Int, y: Int, at: Int, has_begun: Bool) -> Bool {
  at == start + 2 * changes_before(marks, y)
    and 0 <= at <= bytes.size - 2
    and (marks.get(y - 1) else 0) == if has_begun { bytes.load_le16(at) } else { 0 }
}

pub inline fn Cover.terrain(self, x: Offset, y: Offset) -> Terrain {
  terrain_at(@land[y], @habitat[y], x)
}

inline fn terrain_at(land: Int, habitat: Int, x: Offset) -> Terrain {
  if has_bit(land, x) { :land } else if has_bit(habitat, x) { :habitat } else { :water }
}

// Four cells' terrain, by their bits of land plus 16 times their bits of habitat.
const quarters = quarters_table()

fn quarters_table() -> [[Terrain; 4]; 256] {
  var found = [[Terrain.land; 4]; 256]
  for bits in 0..256 {
    for x in 0..4 { found[bits][x] = terrain_at(bits % 16, bits / 16, x) }
  }

  found
}

// Fills in row y's terrain at the start of `cells`, or as much of it as fits.
pub inline fn Cover.copy_row(self, y: Offset, edit cells: [Terrain]) {
  claim every x, cell in cells {
    cell == if x < tile_side { @terrain(x, y) } else { (old cells)[x] }
  }

  if cells.size < tile_side {
    for x in 0..cells.size { cells[x] = @terrain(x, y) }
    return
  }

  for quarter in 0..4 {
    cells.chunk(quarter, 4).copy_from(quarter_of(@land[y], @habitat[y], quarter))
  }
}

inline fn quarter_of(land: u16, habitat: u16, quarter: Size) -> [Terrain; 4] {
  require quarter < 4
  claim every x in 0..4 { result[x] == terrain_at(land, habitat, 4 * quarter + x) }

  (land_bits, habitat_bits) =
    ((Int(land) >> (4 * quarter)) & 15, (Int(habitat) >> (4 * quarter)) & 15)

  proof quarters_are_right(land_bits, habitat_bits)
  quarters[land_bits + 16 * habitat_bits]
}
