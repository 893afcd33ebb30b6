// What's proved about several calls together. Each law makes the calls that a user would.

part of riverflow

// A model is only refused for a leak if no balanced model is within the tolerance.
pub proof fn a_leak_is_real(river: Model, tolerance: Tolerance, other: Model) {
  claim if balance(river, tolerance) fails Leak(_) { not is_balancing(other, river, tolerance) }

  if balance(river, tolerance) fails Leak(found) and is_balancing(other, river, tolerance) {
    leak.is_covered(found, river, other, tolerance)
  }
}

// Whatever `compress` writes can be opened and decompressed, if there's room. The result has the
// same terrain and is watertight, and no flow is off by as much as its step.
pub proof fn a_model_reads_back(
  river: Model,
  steps: Steps,
  prefer: Preference,
  open_limit: Size,
  limit: Size,
) {
  claim if compress(river, steps, prefer) returns bytes
      and size_when_open(bytes, river) <= open_limit {
    Packed.open(bytes, open_limit) returns packed
      and (packed.width(), packed.height(), packed.steps())
        == (river.width(), river.height(), steps)
      and not (packed.decompress(limit) fails Damaged)
      and if packed.decompress(limit) returns decoded {
        decoded.is_watertight() and is_close(decoded, river, steps)
      }
  }

  if compress(river, steps, prefer) returns bytes {
    if Packed.open(bytes, open_limit) returns packed {
      if packed.decompress(limit) returns decoded { decoding_is_close(decoded, river, steps) }
    }
  }
}

spec fn is_close(decoded: Model, river: Model, steps: Steps) -> Bool {
  river.has_right_shape()
    and decoded.has_right_shape()
    and (decoded.width(), decoded.height()) == (river.width(), river.height())
    and every y in 0..river.height() {
      every x in 0..river.width() {
        decoded.terrain[y][x] == river.terrain[y][x]
          and is_within(
            decoded.current_at(x, y),
            river.current_at(x, y),
            step_for(river.terrain[y][x], steps),
          )
      }
    }
}

spec fn step_for(terrain: Terrain, steps: Steps) -> Int {
  match terrain {
    :land => 1
    :habitat => steps.habitat
    :water => steps.water
  }
}

spec fn is_within(found: Current, exact: Current, step: Int) -> Bool {
  -step < found.west - exact.west < step
    and -step < found.east - exact.east < step
    and -step < found.south - exact.south < step
    and -step < found.north - exact.north < step
}

// No discharge is off by a step, however long the cross-section is. From one piece of land or the
// rim to another it's exact, so each side of an island carries what it did.
pub proof fn a_discharge_is_kept(
  river: Model,
  steps: Steps,
  prefer: Preference,
  limit: Size,
  left: Corner,
  right: Corner,
) {
  require river.has_corner(left), river.has_corner(right)

  spec exact = discharge_in(river, left, right)
  claim if compress(river, steps, prefer) returns bytes and size_when_open(bytes, river) <= limit {
    Packed.open(bytes, limit) returns packed
      and packed.discharge(left, right) returns found
      and -steps.water < found - exact < steps.water
      and (not both_touch(river, left, right, :habitat)
        or -steps.habitat < found - exact < steps.habitat)
      and (not both_touch(river, left, right, :land) or found == exact)
  }

  if compress(river, steps, prefer) returns bytes {
    if Packed.open(bytes, limit) returns packed {
      discharge_is_rounded(packed, river, steps, left, right)
    }
  }
}

spec fn discharge_in(river: Model, left: Corner, right: Corner) -> Int {
  stream.level_of(river, left.x, left.y) - stream.level_of(river, right.x, right.y)
}

spec fn both_touch(river: Model, left: Corner, right: Corner, terrain: Terrain) -> Bool {
  river.touches(left.x, left.y, terrain) and river.touches(right.x, right.y, terrain)
}

// Across one edge, `discharge_in` is that edge's flow. So along any path it's the sum of the flows.
pub proof fn a_discharge_is_the_flow_across(river: Model, x: Size, y: Size) {
  require river.is_watertight(), river.has(x, y)

  spec current = river.current_at(x, y)
  claim discharge_in(river, Corner { x, y: y + 1 }, Corner { x, y }) == current.west
  claim discharge_in(river, Corner { x: x + 1, y: y + 1 }, Corner { x: x + 1, y }) == current.east
  claim discharge_in(river, Corner { x, y }, Corner { x: x + 1, y }) == current.south
  claim discharge_in(river, Corner { x, y: y + 1 }, Corner { x: x + 1, y: y + 1 }) == current.north
}

// Asking for a small file never gives a larger one, or another reason for a refusal. By
// `compress`'s own claim, whether it refuses depends only on the model.
pub proof fn a_small_file_is_no_worse(river: Model, steps: Steps) {
  claim if compress(river, steps, :quick) returns quick
      and compress(river, steps, :small) returns small {
    small.size <= quick.size
  }

  claim if compress(river, steps, :quick) fails reason
      and compress(river, steps, :small) fails other {
    other == reason
  }
}

// Both of a model's files open if the quick one fits the limit. They have the same width, height
// and steps, give the same answers inside the grid, and decompress to the same model.
pub proof fn both_files_agree(
  river: Model,
  steps: Steps,
  open_limit: Size,
  limit: Size,
  cell: Cell,
  left: Corner,
  right: Corner,
) {
  claim if compress(river, steps, :quick) returns quick_bytes
      and compress(river, steps, :small) returns small_bytes
      and size_when_open(quick_bytes, river) <= open_limit {
    Packed.open(quick_bytes, open_limit) returns quick
      and Packed.open(small_bytes, open_limit) returns small
      and (small.width(), small.height(), small.steps())
        == (quick.width(), quick.height(), quick.steps())
      and (if river.has(cell.x, cell.y) { small.current(cell) == quick.current(cell) })
      and (if river.has_corner(left) and river.has_corner(right) {
        small.discharge(left, right) == quick.discharge(left, right)
      })
      and (small.decompress(limit) fails OverLimit) == (quick.decompress(limit) fails OverLimit)
      and if quick.decompress(limit) returns decoded { small.decompress(limit) == decoded }
  }

  a_small_file_is_no_worse(river, steps)
  if compress(river, steps, :quick) returns quick_bytes
      and compress(river, steps, :small) returns small_bytes
      and Packed.open(quick_bytes, open_limit) returns quick
      and Packed.open(small_bytes, open_limit) returns small {
    prove quick.is_rounding_of(river, steps) and small.is_rounding_of(river, steps)
    current_is_rounded(quick, river, steps, cell)
    current_is_rounded(small, river, steps, cell)
    discharge_is_rounded(quick, river, steps, left, right)
    discharge_is_rounded(small, river, steps, left, right)
    if quick.decompress(limit) returns first and small.decompress(limit) returns second {
      only_one_is_rounded(first, second, river, steps)
    }
  }
}

// With either choice, asking for one cell or cross-section gives the decompressed model's answer.
pub proof fn a_query_agrees_with_decompressing(
  river: Model,
  steps: Steps,
  prefer: Preference,
  open_limit: Size,
  limit: Size,
  cell: Cell,
  left: Corner,
  right: Corner,
) {
  require river.has(cell.x, cell.y), river.has_corner(left), river.has_corner(right)
  claim if compress(river, steps, prefer) returns bytes
      and Packed.open(bytes, open_limit) returns packed
      and packed.decompress(limit) returns decoded {
    packed.current(cell) == decoded.current_at(cell.x, cell.y)
      and packed.discharge(left, right) == discharge_in(decoded, left, right)
  }

  if compress(river, steps, prefer) returns bytes
      and Packed.open(bytes, open_limit) returns packed
      and packed.decompress(limit) returns decoded {
    current_is_rounded(packed, river, steps, cell)
    discharge_is_rounded(packed, river, steps, left, right)
    level_is_rounded(decoded, river, steps, left.x, left.y)
    level_is_rounded(decoded, river, steps, right.x, right.y)
  }
}

// With either choice, a sheet is a part of the decompressed model, with dry land around it. If it
// has some of the grid's cells and fits the limit, it's only refused for water that would reach
// that land.
pub proof fn a_sheet_agrees_with_decompressing(
  river: Model,
  steps: Steps,
  prefer: Preference,
  open_limit: Size,
  whole_limit: Size,
  sheet: Sheet,
  limit: Size,
) {
  claim if compress(river, steps, prefer) returns bytes
      and Packed.open(bytes, open_limit) returns packed
      and packed.decompress(whole_limit) returns whole {
    not (packed.decompress_sheet(sheet, limit) fails Damaged)
      and (if packed.decompress_sheet(sheet, limit) returns drawn {
        sheets.is_cut_from(drawn, sheet, whole)
      })
      and if packed.decompress_sheet(sheet, limit) fails :flooded_overhang(cell) {
        sheets.has(sheet, cell.x, cell.y) and sheets.spills_into(whole, cell.x, cell.y)
      }
  }

  if compress(river, steps, prefer) returns bytes
      and Packed.open(bytes, open_limit) returns packed
      and packed.decompress(whole_limit) returns whole {
    prove packed.is_rounding_of(river, steps)
    prove packed.contents.decodes_to(whole)

    // An honest file has no tile that can't be read, so no sheet of it is refused as damaged.
    if packed.contents is :second(tiles) { round_trip.rounding_holds_banks(tiles, river, steps) }
    prove packed.contents.is_readable()
  }
}

// The rest are about any file in version 2, even a forged one.

pub proof fn a_current_is_the_decoded_one(packed: Packed, limit: Size, cell: Cell) {
  require packed.contents is :second(_)
  claim if packed.decompress(limit) returns decoded and decoded.has(cell.x, cell.y) {
    packed.current(cell) == decoded.current_at(cell.x, cell.y)
  }

  if packed.contents is :second(tiles) and packed.decompress(limit) returns decoded {
    if decoded.has(cell.x, cell.y) { decoding.cell_is_decoded(tiles, decoded, cell.x, cell.y) }
  }
}

pub proof fn a_discharge_is_the_decoded_one(
  packed: Packed,
  limit: Size,
  left: Corner,
  right: Corner,
) {
  require packed.contents is :second(_)
  claim if packed.decompress(limit) returns decoded
      and decoded.has_corner(left)
      and decoded.has_corner(right) {
    packed.discharge(left, right) == discharge_in(decoded, left, right)
  }

  if packed.contents is :second(tiles) and packed.decompress(limit) returns decoded {
    decoding.level_is_decoded(tiles, decoded, left.x, left.y)
    decoding.level_is_decoded(tiles, decoded, right.x, right.y)
  }
}

pub proof fn a_sheet_is_the_decoded_one(
  packed: Packed,
  whole_limit: Size,
  sheet: Sheet,
  limit: Size,
) {
  require packed.contents is :second(_)
  claim if packed.decompress(whole_limit) returns whole
      and packed.decompress_sheet(sheet, limit) returns drawn {
    sheets.is_cut_from(drawn, sheet, whole)
  }
}
