// Why a packed tile has each corner's rounded level.

part of packing

proof fn bits_of_both(left: u16, right: u16) {
  claim every x in 0..tile_side {
    has_bit(left & right, x) == (has_bit(left, x) and has_bit(right, x))
      and has_bit(left & ~right, x) == (has_bit(left, x) and not has_bit(right, x))
  }
}

proof fn every_corner_is_encoded(
  draft: Draft,
  steps: Steps,
  water: Water,
  of_water: Misses,
  header: Header,
  exact: [Level],
  misses: Misses,
) {
  require water.gives(of_water, draft, steps)
  require lists_rows(exact.reversed(), water.least, draft, draft.rows, of_water, misses)
  require header.base == water.least - exact.size, water.most - header.base < 1 << header.width
  require header.unit == water.unit, header.surface == water.fitted, water.least <= water.most + 1
  claim encodes(header, exact, misses, draft, steps)

  prove every y in 0..draft.rows {
    every x in 0..tile_side {
      header.base <= misses[y][x] <= water.most
        and header.level(exact, misses[y][x] - header.base, x, y) == draft.rounded(steps, x, y)
    }
  }
}

// `header_bytes` and `with_codes` are what the tile was after its first two parts were written.
spec fn has_parts(
  draft: Draft,
  header: Header,
  exact: [Level],
  misses: Misses,
  header_bytes: [u8],
  with_codes: [u8],
  tile: [u8],
) -> Bool {
  header.is_stored_in(exact, header_bytes)
    and header_bytes.is_prefix_of(with_codes)
    and with_codes.size == header_bytes.size + 2 * header.width * draft.rows
    and has_codes(
      with_codes,
      header_bytes.size,
      misses,
      header.base,
      header.width,
      tile_side * draft.rows,
    )
    and with_codes.is_prefix_of(tile)
    and tile.size <= with_codes.size + max_cover_size
    and draft.cover.is_stored_in(tile[with_codes.size..])
}

proof fn tile_is_stored(
  draft: Draft,
  steps: Steps,
  header: Header,
  exact: [Level],
  misses: Misses,
  header_bytes: [u8],
  with_codes: [u8],
  tile: [u8],
) {
  require encodes(header, exact, misses, draft, steps)
  require has_parts(draft, header, exact, misses, header_bytes, with_codes, tile)
  claim 0 < tile.size <= window_size and stores(tile, draft, steps)

  prove every file: List<u8> {
    every head: Head {
      if head.is_in(file) and appears_at(file, tile, head.origin()) {
        reads_as(head, head.window_in(file), draft, steps)
      }
    }
  } by {
    tile_reads_back(file, head, draft, steps, header, exact, misses, header_bytes, with_codes, tile)
  }
}

proof fn tile_reads_back(
  file: [u8],
  head: Head,
  draft: Draft,
  steps: Steps,
  header: Header,
  exact: [Level],
  misses: Misses,
  header_bytes: [u8],
  with_codes: [u8],
  tile: [u8],
) {
  require encodes(header, exact, misses, draft, steps), tile.size <= window_size
  require has_parts(draft, header, exact, misses, header_bytes, with_codes, tile)
  require head.is_in(file), appears_at(file, tile, head.origin())
  claim reads_as(head, head.window_in(file), draft, steps)

  window = head.window_in(file)
  codes_start = head.origin() + header_bytes.size
  codes_move(
    with_codes,
    header_bytes.size,
    file,
    codes_start,
    misses,
    header.base,
    header.width,
    tile_side * draft.rows,
    with_codes.size - header_bytes.size,
  )
  prove every y in 0..draft.rows {
    every x in 0..tile_side { head.level_at(window, x, y) == draft.rounded(steps, x, y) }
  } by {
    tiles.header_reads_back(file, head, header, exact, header_bytes, draft.rows, x, y)
  }

  prove head.cover_in(window, draft.rows) is some(found) and found.is_like(draft.cover) by {
    cover_start = head.origin() + with_codes.size - head.start
    prove head.cover_start(window, draft.rows) is some(start) and start == cover_start by {
      tiles.header_reads_back(file, head, header, exact, header_bytes, draft.rows, 0, 0)
    }

    cover.stored_cover_is_found(draft.cover, tile[with_codes.size..], window, cover_start)
  }
}

proof fn dry_tile_is_stored(
  draft: Draft,
  steps: Steps,
  level: Raised,
  header_bytes: [u8],
  tile: [u8],
) {
  require draft.is_dry(level), dry_header.is_stored_in([level], header_bytes)
  require header_bytes.is_prefix_of(tile), tile.size <= header_bytes.size + max_cover_size
  require all_land.is_stored_in(tile[header_bytes.size..])
  claim stores(tile, draft, steps)

  tile_is_stored(draft, steps, dry_header, [level], no_misses, header_bytes, header_bytes, tile)
}

proof fn fewer_are_waiting(
  levels: [Raised; tile_side],
  held: u16,
  before: u16,
  after: u16,
  settled: Offset,
  end: Int,
) {
  require every x in 0..tile_side { has_bit(before, x) or not has_bit(after, x) }
  require has_bit(before, settled), not has_bit(after, settled), not is_spare(levels, held, settled)
  require 0 <= end <= tile_side
  decreases end
  claim needy_count(levels, held, after, end) + Int(settled < end)
    <= needy_count(levels, held, before, end)

  if end > 0 {
    fewer_are_waiting(levels, held, before, after, settled, end - 1)
  }
}
