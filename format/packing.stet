// Writes a tile of the second format, which tiles.stet describes.

part proofs/packing

import ../flow/grid { Marks, Offset, Span, first_bit, has_bit, tile_side, with_bit }
import ../flow/rounding { Roundings }
import ../flow/stream { Raised, Level, Levels, Step, Steps }
import ./cover { all_land, max_cover_size }
import ./header { Header }
import ./misses { Miss, Misses, Width, code_of, codes_fit, codes_move, has_codes, write_codes }
import ./draft { Draft, is_spare }
import ./surface { Surface, fit }
import ./tiles { Head, window_size }

const no_misses: Misses = [[0; tile_side]; tile_side]

// Holds the working space that one tile after another is packed in.
pub type Packer {
  pub readonly steps: Steps,
  roundings: Roundings,
  counts: Levels = [[0; tile_side]; tile_side],
  misses: Misses = no_misses,
  exact: List<Level> = [],
}
  claim @roundings.are_for(@steps)

pub fn Packer.new(steps: Steps) -> Packer {
  claim result.steps == steps

  Packer { steps, roundings: Roundings.of(steps) }
}

// Whether a reader finds a draft's terrain and its rounded levels in a tile, whatever file it's
// in.
pub spec fn stores(tile: [u8], draft: Draft, steps: Steps) -> Bool {
  opaque

  every file: List<u8> {
    every head: Head {
      not (head.is_in(file) and appears_at(file, tile, head.origin()))
        or reads_as(head, head.window_in(file), draft, steps)
    }
  }
}

pub spec fn reads_as(head: Head, window: [u8], draft: Draft, steps: Steps) -> Bool {
  opaque

  window.size == window_size
    and head.cover_in(window, draft.rows) is some(cover)
    and cover.is_like(draft.cover)
    and every y in 0..draft.rows {
      every x in 0..tile_side { head.level_at(window, x, y) == draft.rounded(steps, x, y) }
    }
}

// Replaces `out` with a tile that's all land.
pub fn write_dry(edit out: List<u8>, level: Raised) {
  claim 0 < out.size <= window_size
  claim every draft: Draft {
    every steps: Steps {
      if draft.is_dry(level) { stores(out, draft, steps) }
    }
  }

  dry_header.write([level], edit out)
  spec header_bytes = out
  all_land.write(edit out)
  prove every draft: Draft {
    every steps: Steps {
      if draft.is_dry(level) { stores(out, draft, steps) }
    }
  } by {
    dry_tile_is_stored(draft, steps, level, header_bytes, out)
  }
}

const dry_header = Header { width: 0, unit: 1, base: 0, surface: surface.flat }

// Replaces `out` with any other tile.
pub simd fn Packer.write(edit self, edit out: List<u8>, draft: Draft) {
  proved require draft.has_spare_corner()
  claim 0 < out.size <= window_size and stores(out, draft, @steps) and @steps == old @steps

  water = round_water(@roundings, proof_only(@steps), draft, edit @counts, edit @misses)
  spec of_water = @misses
  list_exact_levels(draft, water.least, edit @exact, edit @misses)
  base = water.least - @exact.size

  header = Header {
    width: width_for(water.most - base),
    unit: water.unit,
    base,
    surface: water.fitted,
  }

  proof every_corner_is_encoded(draft, @steps, water, of_water, header, @exact, @misses)

  header.write(@exact, edit out)
  spec header_bytes = out
  write_codes(edit out, @misses, draft.rows, base, header.width)
  spec with_codes = out
  draft.cover.write(edit out)
  proof tile_is_stored(draft, @steps, header, @exact, @misses, header_bytes, with_codes, out)
}

// Whether each corner's code fits, and stands for its rounded level.
spec fn encodes(
  header: Header,
  exact: [Level],
  misses: Misses,
  draft: Draft,
  steps: Steps,
) -> Bool {
  codes_fit(misses, draft.rows, header.base, header.width) and every y in 0..draft.rows {
    every x in 0..tile_side {
      header.level(exact, code_of(misses, header.base, tile_side * y + x), x, y)
        == draft.rounded(steps, x, y)
    }
  }
}

// How the free corners, which aren't held, are predicted, with their least and greatest miss.
data Water { unit: Step, fitted: Surface, least: Bound, most: Bound }

type Bound = Int where -(1 << 58) <= it <= 1 << 58

spec fn Water.gives(self, misses: Misses, draft: Draft, steps: Steps) -> Bool {
  opaque

  every y in 0..draft.rows {
    every x in 0..tile_side {
      has_bit(draft.held[y], x) or @gives_corner(misses[y][x], draft, steps, x, y)
    }
  }
}

spec fn Water.gives_corner(
  self,
  miss: Int,
  draft: Draft,
  steps: Steps,
  x: Offset,
  y: Offset,
) -> Bool {
  @least <= miss <= @most and (@fitted.at(x, y) + miss) * @unit == draft.rounded(steps, x, y)
}

inline fn round_water(
  roundings: Roundings,
  steps: ProofOnly<Steps>,
  draft: Draft,
  edit counts: Levels,
  edit misses: Misses,
) -> Water {
  proved require roundings.are_for(steps)
  claim result.gives(misses, draft, steps) and result.least <= result.most + 1

  free = Free.of(draft)
  first_y = free.corners.find_where(row => row != 0)
    else return Water { unit: 1, fitted: surface.flat, least: 0, most: -1 }

  rounding = roundings.choose(free.has_water, free.has_habitat)
  rounding.count_units(draft.levels, draft.rows, draft.on_habitat, edit counts)
  first_x = first_bit(free.corners[first_y])
  fitted = fit(counts, draft.rows, free.corners, counts[first_y][first_x])
  (least, most) = find_misses(counts, draft.rows, free.corners, fitted, edit misses)
  prove least <= misses[first_y][first_x] <= most
  water = Water { unit: rounding.unit, fitted, least, most }
  prove every y in 0..draft.rows {
    every x in 0..tile_side {
      has_bit(draft.held[y], x) or water.gives_corner(misses[y][x], draft, steps, x, y)
    }
  } by {
    prove has_bit(free.corners[y], x)
    prove fitted.at(x, y) + misses[y][x]
      == rounding.count_of(draft.levels[y][x], has_bit(draft.on_habitat[y], x))
  }

  water
}

// The corners that aren't held, and which steps they need.
data Free { corners: Marks, has_water: Bool, has_habitat: Bool }

inline fn Free.of(draft: Draft) -> Free {
  claim every y in draft.rows..tile_side { result.corners[y] == 0 }
  claim every y in 0..draft.rows {
    every x in 0..tile_side {
      has_bit(result.corners[y], x) != has_bit(draft.held[y], x)
        and (has_bit(draft.held[y], x)
          or if has_bit(draft.on_habitat[y], x) { result.has_habitat } else { result.has_water })
    }
  }

  var corners: Marks = [0; tile_side], any_water = u16(0), any_habitat = u16(0)
  for y in 0..tile_side {
    invariant any_water != 0 or every row in 0..y { corners[row] & ~draft.on_habitat[row] == 0 }
    invariant any_habitat != 0 or every row in 0..y { corners[row] & draft.on_habitat[row] == 0 }

    corners[y] = if y < draft.rows { ~draft.held[y] } else { 0 }
    any_water |= corners[y] & ~draft.on_habitat[y]
    any_habitat |= corners[y] & draft.on_habitat[y]
  }

  Free { corners, has_water: any_water != 0, has_habitat: any_habitat != 0 }
}

// Returns the least and the greatest miss among the free corners.
inline fn find_misses(
  counts: Levels,
  rows: Span,
  free: Marks,
  fitted: Surface,
  edit misses: Misses,
) -> (Bound, Bound) {
  claim every y in 0..rows {
    every x in 0..tile_side {
      misses[y][x] == counts[y][x] - fitted.at(x, y)
        and (not has_bit(free[y], x) or result.0 <= misses[y][x] <= result.1)
    }
  }

  var lows: [Bound; tile_side] = [1 << 58; tile_side]
  var highs: [Bound; tile_side] = [-(1 << 58); tile_side]
  for y in 0..rows {
    bits = free[y]
    for x in 0..tile_side {
      invariant every row in 0..y + 1 {
        every at in 0..(if row < y { tile_side } else { x }) {
          misses[row][at] == counts[row][at] - fitted.at(at, row)
            and (not has_bit(free[row], at) or lows[at] <= misses[row][at] <= highs[at])
        }
      }

      miss = counts[y][x] - fitted.at(x, y)
      misses[y][x] = miss
      lows[x] = if has_bit(bits, x) { min(lows[x], miss) } else { lows[x] }
      highs[x] = if has_bit(bits, x) { max(highs[x], miss) } else { highs[x] }
    }
  }

  var least: Bound = 1 << 58, most: Bound = -(1 << 58)
  for x in 0..tile_side { (least, most) = (min(least, lows[x]), max(most, highs[x])) }
  (least, most)
}

// Whether the held corners of a row have misses that count down from `least` through `exact`, and
// its other corners' misses are what they were.
spec fn lists_row(
  exact: [Level],
  least: Int,
  levels: [Raised; tile_side],
  held: u16,
  before: [Miss; tile_side],
  after: [Miss; tile_side],
) -> Bool {
  every x in 0..tile_side {
    if has_bit(held, x) {
      0 <= least - 1 - after[x] < exact.size and exact[least - 1 - after[x]] == levels[x]
    } else {
      after[x] == before[x]
    }
  }
}

spec fn lists_rows(
  exact: [Level],
  least: Int,
  draft: Draft,
  rows: Int,
  before: Misses,
  after: Misses,
) -> Bool {
  every y in 0..min(rows, tile_side) {
    lists_row(exact, least, draft.levels[y], draft.held[y], before[y], after[y])
  }
}

// Lists each level that a held corner has, and gives those corners the misses just under `least`.
inline fn list_exact_levels(
  draft: Draft,
  least: Bound,
  edit exact: List<Level>,
  edit misses: Misses,
) {
  proved require draft.has_spare_corner()
  claim exact.size <= 255
  claim lists_rows(exact.reversed(), least, draft, draft.rows, old misses, misses)

  exact.clear()
  for y in 0..draft.rows {
    invariant exact.size <= tile_side * y - Int(y > 1 and draft.rows == tile_side)

    list_row(draft.levels[y], draft.held[y], least, edit exact, edit misses[y])
  }

  exact.reverse()
}

// How many of the waiting corners before `end` may each need another exact level.
spec fn needy_count(levels: [Raised; tile_side], held: u16, waiting: u16, end: Int) -> Int {
  decreases end
  claim result >= 0

  if not (0 < end <= tile_side) { return 0 }
  needy_count(levels, held, waiting, end - 1)
    + Int(has_bit(waiting, end - 1) and not is_spare(levels, held, end - 1))
}

inline fn list_row(
  levels: [Raised; tile_side],
  held: u16,
  least: Bound,
  edit exact: List<Level>,
  edit misses: [Miss; tile_side],
) {
  claim (old exact).is_prefix_of(exact)
    and lists_row(exact, least, levels, held, old misses, misses)
  claim exact.size
    <= old exact.size + tile_side - Int(is_spare(levels, held, 1) or is_spare(levels, held, 2))

  var waiting = held
  while waiting != 0 {
    invariant exact.size + needy_count(levels, held, waiting, tile_side)
      <= old exact.size + needy_count(levels, held, held, tile_side)
    invariant every x in 1..tile_side {
      not (has_bit(waiting, x) and is_spare(levels, held, x)) or has_bit(waiting, x - 1)
    }

    invariant every x in 0..tile_side { has_bit(held, x) or not has_bit(waiting, x) }
    invariant every x in 0..tile_side {
      if has_bit(held, x) and not has_bit(waiting, x) {
        0 <= least - 1 - misses[x] < exact.size and exact[least - 1 - misses[x]] == levels[x]
      } else {
        misses[x] == (old misses)[x]
      }
    }

    level = levels[first_bit(waiting)]
    number = exact.find_last(level) else {
      exact.push(level)
      exact.size - 1
    }

    spec before = waiting
    waiting = settle(levels, waiting, level, least - 1 - number, edit misses)
    proof fewer_are_waiting(levels, held, before, waiting, first_bit(before), tile_side)
  }
}

// Gives a miss to the waiting corners that have a level, and returns those that are left.
inline fn settle(
  levels: [Raised; tile_side],
  waiting: u16,
  level: Raised,
  miss: Miss,
  edit misses: [Miss; tile_side],
) -> u16 {
  claim every x in 0..tile_side {
    has_bit(result, x) == (has_bit(waiting, x) and levels[x] != level)
      and misses[x]
        == if has_bit(waiting, x) and levels[x] == level { miss } else { (old misses)[x] }
  }

  var alike = u16(0)
  for x in 0..tile_side {
    invariant every at in 0..tile_side { has_bit(alike, at) == (at < x and levels[at] == level) }

    alike = with_bit(alike, x, levels[x] == level)
  }

  proof bits_of_both(waiting, alike)
  for x in 0..tile_side {
    misses[x] = if has_bit(waiting & alike, x) { miss } else { misses[x] }
  }

  waiting & ~alike
}

inline fn width_for(last_code: Int) -> Width {
  proved require last_code >= 0
  claim last_code < 1 << result

  width = u64(last_code).bit_width()
  if width > 56 { 64 } else { width }
}
