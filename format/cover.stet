// The terrain of a tile's own cells, each of which is northeast of one of its corners.
//
// A byte has the Layout of the land in its low half, and that of the habitat in its high half. A
// listed one goes on with 16 bits that mark the rows which differ from the row before, and then 16
// bits for each of those rows. Where a cell is marked as both, it's land.

part proofs/cover

import ../flow/grid { Marks, Offset, has_bit, tile_side }
import ../flow/model { Terrain }
import ./codes { Damaged }

pub const whole_row: u16 = 0xffff

pub data Cover { land: Marks, habitat: Marks }

pub const all_land = Cover { land: [whole_row; tile_side], habitat: [0; tile_side] }

type Layout = nowhere | everywhere | listed

pub inline fn Cover.write(self, edit out: List<u8>) {
  var any_land = u16(0), any_wet = u16(0), any_habitat = u16(0), any_water = u16(0)
  for y in 0..tile_side {
    any_land |= @land[y]
    any_wet |= ~@land[y]
    any_habitat |= @habitat[y]
    any_water |= ~(@land[y] | @habitat[y])
  }

  (land, habitat) = (layout_of(any_land, any_wet), layout_of(any_habitat, any_water))
  out.push(u8(Int(land) + 16 * Int(habitat)))
  if land is :listed { write_list(edit out, @land) }
  if habitat is :listed { write_list(edit out, @habitat) }
}

inline fn layout_of(marked: u16, unmarked: u16) -> Layout {
  if marked == 0 { :nowhere } else if unmarked == 0 { :everywhere } else { :listed }
}

inline fn write_list(edit out: List<u8>, marks: Marks) {
  var list = [u8(0); 2 + 2 * tile_side], size = 2, changed = u16(0), previous = u16(0)
  for y in 0..tile_side {
    list.store_le16(size, marks[y])
    size += 2 * Int(marks[y] != previous)
    changed |= u16(marks[y] != previous) << y
    previous = marks[y]
  }

  list.store_le16(0, changed)
  out.extend(list[..size])
}

pub inline fn Cover.read(bytes: [u8], start: Size) -> Cover fails Damaged {
  layouts = bytes.get(start) else fail :malformed
  var at = start + 1
  land = read_marks(bytes, edit at, layouts % 16)
  Cover { land, habitat: read_marks(bytes, edit at, layouts / 16) }
}

inline fn read_marks(bytes: [u8], edit at: Int, layout: u8) -> Marks fails Damaged {
  match Layout.all.get(layout) else fail :malformed {
    :nowhere => [0; tile_side]
    :everywhere => [whole_row; tile_side]
    :listed => read_list(bytes, edit at)
  }
}

inline fn read_list(bytes: [u8], edit at: Int) -> Marks fails Damaged {
  changed = bytes.le16(at) else fail :malformed
  var marks = [u16(0); tile_side], has_begun = false
  for y in 0..tile_side {
    at += 2 * Int(has_bit(changed, y))
    has_begun |= has_bit(changed, y)
    row = bytes.le16(at) else fail :malformed
    marks[y] = if has_begun { row } else { 0 }
  }

  at += 2
  marks
}

pub inline fn Cover.terrain(self, x: Offset, y: Offset) -> Terrain {
  terrain_at(@land[y], @habitat[y], x)
}

inline fn terrain_at(land: Int, habitat: Int, x: Offset) -> Terrain {
  if has_bit(land, x) { :land } else if has_bit(habitat, x) { :habitat } else { :water }
}

// Four cells' terrain, by their bits of land plus 16 times their bits of habitat.
const quarters = quarters_table()

fn quarters_table() -> [[Terrain; 4]; 256] {
  var found = [[Terrain.land; 4]; 256]
  for bits in 0..256 {
    for x in 0..4 { found[bits][x] = terrain_at(bits % 16, bits / 16, x) }
  }

  found
}

// Fills in row y's terrain at the start of `cells`, or as much of it as fits.
pub inline fn Cover.copy_row(self, y: Offset, edit cells: [Terrain]) {
  claim every x, cell in cells {
    cell == if x < tile_side { @terrain(x, y) } else { (old cells)[x] }
  }

  if cells.size < tile_side {
    for x in 0..cells.size { cells[x] = @terrain(x, y) }
    return
  }

  for quarter in 0..4 {
    invariant every x, cell in cells {
      cell == if x < 4 * quarter { @terrain(x, y) } else { (old cells)[x] }
    }

    cells.chunk(quarter, 4).copy_from(quarter_of(@land[y], @habitat[y], quarter))
  }
}

inline fn quarter_of(land: u16, habitat: u16, quarter: Size) -> [Terrain; 4] {
  require quarter < 4
  claim every x in 0..4 { result[x] == terrain_at(land, habitat, 4 * quarter + x) }

  (land_bits, habitat_bits) =
    ((Int(land) >> (4 * quarter)) & 15, (Int(habitat) >> (4 * quarter)) & 15)
  prove every x in 0..4 {
    terrain_at(land_bits, habitat_bits, x) == terrain_at(land, habitat, 4 * quarter + x)
  } by {
    quarter_has_bit(land, quarter, x)
    quarter_has_bit(habitat, quarter, x)
  }

  proof quarters_are_right(land_bits, habitat_bits)
  quarters[land_bits + 16 * habitat_bits]
}
