// Lemmas about a cover's bits.

part of cover

proof fn quarters_are_right(land: Offset, habitat: Offset) {
  claim every x in 0..4 {
    quarters[land + 16 * habitat][x] == terrain_at(land, habitat, x)
  } by {
    cases land, habitat
  }
}

proof fn list_moves(marks: Marks, source: [u8], from: Int, target: [u8], to: Int) {
  spec size = size_of(marks, :listed)

  require is_list(marks, source, from),
    0 <= from <= source.size - size,
    0 <= to <= target.size - size
  require source[from..from + size] == target[to..to + size]

  claim is_list(marks, target, to)
}

proof fn cover_is_stored(
  cover: Cover,
  land: Layout,
  habitat: Layout,
  start: Int,
  with_land: [u8],
  out: [u8],
) {
  require cover.suits(land, habitat), with_land.is_prefix_of(out)
  require start >= 0, with_land.size == start + 1 + size_of(cover.land, land)
  require out.size == with_land.size + size_of(cover.habitat, habitat)
  require out[start] == Int(land) + 16 * Int(habitat)
  require land is not :listed or is_list(cover.land, with_land, start + 1)
  require habitat is not :listed or is_list(cover.habitat, out, with_land.size)
  claim cover.is_stored_in(out[start..])

  prove every file: List<u8> {
    every at: Size {
      if appears_at(file, out[start..], at) {
        Cover.read(file, at) returns found and found.is_like(cover)
      }
    }
  } by {
    if land is :listed { list_moves(cover.land, with_land, start + 1, file, at + 1) }
  }
}

pub proof fn stored_cover_is_found(cover: Cover, bytes: [u8], file: List<u8>, start: Size) {
  require cover.is_stored_in(bytes), appears_at(file, bytes, start)
  claim Cover.read(file, start) returns found and found.is_like(cover)
}

pub proof fn like_covers_agree(first: Cover, second: Cover, x: Offset, y: Offset) {
  require first.is_like(second)
  claim first.terrain(x, y) == second.terrain(x, y)
}
