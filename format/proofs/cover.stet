// Lemmas about a cover's bits.

part of cover

proof fn quarter_has_bit(row: u16, quarter: Int, x: Int) {
  require 0 <= quarter < 4, 0 <= x < 4
  claim has_bit((Int(row) >> (4 * quarter)) & 15, x) == has_bit(row, 4 * quarter + x)
}

proof fn quarters_are_right(land: Offset, habitat: Offset) {
  claim every x in 0..4 {
    quarters[land + 16 * habitat][x] == terrain_at(land, habitat, x)
  } by {
    cases land, habitat
  }
}

proof fn changes_only_grow(marks: Marks, y: Int, end: Int) {
  require 0 <= y < end
  decreases end
  claim changes_before(marks, y) + Int(is_change(marks, y)) <= changes_before(marks, end)

  if y + 1 < end { changes_only_grow(marks, y, end - 1) }
}

proof fn list_moves(marks: Marks, source: [u8], from: Int, target: [u8], to: Int) {
  spec size = size_of(marks, :listed)

  require is_list(marks, source, from),
    0 <= from <= source.size - size,
    0 <= to <= target.size - size
  require source[from..from + size] == target[to..to + size]

  claim is_list(marks, target, to)

  unfold is_list(marks, source, from)
  prove every at in 0..size - 1 { source.load_le16(from + at) == target.load_le16(to + at) }
  prove every y in 0..tile_side {
    not is_change(marks, y) or target.le16(to + 2 + 2 * changes_before(marks, y)) == marks[y]
  } by {
    changes_only_grow(marks, y, tile_side)
  }

  prove source.load_le16(from) == target.load_le16(to)
  unfold is_list(marks, target, to)
}

proof fn cover_reads_back(cover: Cover, bytes: [u8], start: Size, land: Layout, habitat: Layout) {
  require cover.is_at(bytes, start, land, habitat)
  claim Cover.read(bytes, start) returns found and found == cover by { cases land, habitat }
}

proof fn cover_is_stored(
  cover: Cover,
  land: Layout,
  habitat: Layout,
  start: Int,
  with_land: [u8],
  out: [u8],
) {
  require cover.suits(land, habitat), with_land.is_prefix_of(out)
  require start >= 0, with_land.size == start + 1 + size_of(cover.land, land)
  require out.size == with_land.size + size_of(cover.habitat, habitat)
  require out[start] == Int(land) + 16 * Int(habitat)
  require land is not :listed or is_list(cover.land, with_land, start + 1)
  require habitat is not :listed or is_list(cover.habitat, out, with_land.size)
  claim cover.is_stored_in(out[start..])

  written = if habitat is :everywhere { Cover { ..cover, habitat: all_land.land } } else { cover }
  prove written.is_like(cover)
  prove every file: List<u8> {
    every at: Size {
      if appears_at(file, out[start..], at) {
        Cover.read(file, at) returns found and found.is_like(cover)
      }
    }
  } by {
    if land is :listed { list_moves(cover.land, with_land, start + 1, file, at + 1) }
    if habitat is :listed {
      list_moves(cover.habitat, out, with_land.size, file, at + with_land.size - start)
    }

    cover_reads_back(written, file, at, land, habitat)
  }
}

pub proof fn stored_cover_is_found(cover: Cover, bytes: [u8], file: List<u8>, start: Size) {
  require cover.is_stored_in(bytes), appears_at(file, bytes, start)
  claim Cover.read(file, start) returns found and found.is_like(cover)

  unfold cover.is_stored_in(bytes)
}

pub proof fn like_covers_agree(first: Cover, second: Cover, x: Offset, y: Offset) {
  require first.is_like(second)
  claim first.terrain(x, y) == second.terrain(x, y)

  habitat_under_land_is_ignored(first.land[y], first.habitat[y], second.habitat[y], x)
}

proof fn habitat_under_land_is_ignored(land: u16, first: u16, second: u16, x: Offset) {
  require land | first == land | second
  claim terrain_at(land, first, x) == terrain_at(land, second, x)
}
