// Checks what happens to a sheet that's compressed again, with its file's steps.

import random
import riverflow { Model, Packed, Preference, Steps, Terrain, compress, max_flow }
import ../format/version_1/writer
import ./calls { round_trip }
import ./plain
import ./samples { random_sheet, sheet_at, usual }

test "the island's sheet comes back unchanged" {
  prefer = each(Preference.all)
  packed = Packed.open(compress(samples.island(), usual, prefer))
  expect packed.decompress().eastward[1] == [400, 0, 0, 290, 400]
  site = packed.decompress_sheet(sheet_at(2, 1, 2, 2))
  expect site.eastward == [[0, 290, 400], [667, 400, 300]]
  expect site.northward == [[23, 10], [-267, -100], [0, 0]]
  expect round_trip(site, usual, prefer) == site
}

fn creek_sheets(packed: Packed) -> List<Model> {
  List.filled_by(128, at => packed.decompress_sheet(sheet_at(at % 32 * 20, at / 32 * 10, 20, 10)))
}

test "the creek's sheets come back unchanged" {
  (steps, prefer) = (Steps { water: 100, habitat: each(10, 7) }, each(Preference.all))
  packed = Packed.open(compress(samples.creek(), steps, prefer))
  sites = creek_sheets(packed) + [packed.decompress_sheet(sheet_at(1, 26, 20, 20))]
  expect sites.count(site => round_trip(site, steps, prefer) != site) == 0
}

test "the creek's sheets take at most a tenth more than they did when they were rounded again" {
  (prefer, whole, before) =
    each((Preference.quick, 24_373, 42_493), (Preference.small, 6179, 13_859))
  bytes = compress(samples.creek(), usual, prefer)
  expect bytes.size == whole
  sites = creek_sheets(Packed.open(bytes))
  expect sites.sum(site => compress(site, usual, prefer).size) <= before + before / 10
}

// Two rows of water that circle, with no flow across the rim.
fn eddy(south_flows: List<Int>) -> Model {
  still = south_flows.map(_ => 0)
  terrain = List.filled(2, List.filled(south_flows.size - 1, Terrain.water))
  plain.model_of(terrain, [still, south_flows, still])
}

test "an eddy is kept if it could be a sheet, and is otherwise rounded" {
  prefer = each(Preference.all)
  expect eddy([0, 130, 230, 0]).northward[1] == [-130, -100, 230]
  expect round_trip(eddy([0, 130, 0]), usual, prefer) == eddy([0, 130, 0])
  expect round_trip(eddy([0, 130, 230, 0]), usual, prefer) == eddy([0, 130, 230, 0])
  expect round_trip(eddy([0, 130, 160, 0]), usual, prefer) == eddy([0, 100, 200, 0])
}

// Takes sheets of a file, and then sheets of those, and compresses each again.
fn expect_sheets_are_kept(model: Model, steps: Steps, seed: u64) {
  var rng = random.new(seed)
  first = Packed.open(compress(model, steps))
  for _ in 0..10 {
    var packed = copy first
    for _ in 0..3 {
      sheet = random_sheet(edit rng, packed.width(), packed.height(), most_bits: 4)
      site = packed.decompress_sheet(sheet) catch :flooded_overhang(_) { continue }
      bytes = compress(site, steps, Preference.all[rng.below(2)]) catch :too_large(_) { continue }
      packed = Packed.open(bytes)
      expect packed.steps() == steps and packed.decompress() == site
    }
  }
}

test "any sheet that's compressed again keeps its flows" (seed: u64) {
  (model, steps) = samples.random_river(seed)
  expect_sheets_are_kept(model, steps, seed)
}

// Its levels are near one limit in the south, and near the other in the north.
test "so does a sheet whose levels and steps are as large as they can be" (seed: u64) {
  var rng = random.new(seed)
  (sign, spread) = (2 * rng.below(2) - 1, max_flow >> (20 * rng.below(3)))
  terrain = List.filled_by(10, _ => List.filled_by(8, _ => {
    if rng.below(8) == 0 { Terrain.habitat } else { :water }
  }))

  levels = List.filled_by(11, y => List.filled_by(9, x => {
    if x + y == 0 { 0 } else { sign * (5 - y).sign() * (max_flow - rng.below(spread)) }
  }))

  water = 1 + rng.below(max_flow >> (13 * rng.below(4)))
  steps = Steps { water, habitat: 1 + rng.below(water) }
  expect_sheets_are_kept(plain.model_of(terrain, levels), steps, seed)
}

// With so few corners and such small steps, it's often a near thing whether one could be a sheet.
test "a tiny model is kept if it could be a sheet, and is otherwise packed as it always was" (
  seed: u64,
) {
  var rng = random.new(seed)
  for _ in 0..20 {
    (width, height, water) = (2 + rng.below(4), 2 + rng.below(2), 2 + rng.below(5))
    steps = Steps { water, habitat: 1 + rng.below(water) }
    terrain = List.filled_by(height, _ => List.filled_by(width, _ => {
      if rng.below(5) == 0 { Terrain.habitat } else { :water }
    }))

    levels = List.filled_by(height + 1, _ => List.filled_by(width + 1, _ => rng.below(12)))
    model = plain.model_of(terrain, levels)
    expect round_trip(model, steps, :quick) == plain.decoded(model, steps)
    if not plain.needs_a_datum(model, steps) {
      expect compress(model, steps, :small) == writer.compress(model, steps)
    }
  }
}

test "a model is rounded if no file could have its rim, or could reach its datum" {
  terrain = List.filled(2, List.filled(2, Terrain.water))
  ragged = plain.model_of(terrain, [[0, 1, 2], [3, 130, 5], [6, 7, 8]])
  expect round_trip(ragged, usual, :quick) == plain.rounded(ragged, usual)

  // The nearest datum that suits both of these corners is about 5 times 10^17.
  var model = eddy([0, 0, 500_000_000, 0])
  model.terrain[0][2] = :habitat
  steps = Steps { water: 1_000_000_001, habitat: 1_000_000_000 }
  expect round_trip(model, steps, :quick) == plain.rounded(model, steps)
  model = Model { ..eddy([0, 0, 99_000_000, 0]), terrain: model.terrain }
  expect round_trip(model, steps, :quick) == model
}
