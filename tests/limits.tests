import random
import riverflow { Model, OverLimit, Packed, Steps }
import sim
import ../flow/grid { Grid }
import ../format/container { Batch, Version }
import ./forging { dry_tile, repeated }

const lossless = Steps { water: 1, habitat: 1 }

// Reads bytes as README.md says to when you don't trust them.
fn read_within(bytes: [u8], limit: Size) -> Model { Packed.open(bytes, limit).decompress(limit) }

test "a short file with a vast grid is refused before it takes the reader's memory" {
  version = each(Version.all)
  bytes = repeated(version, Grid { width: 8000, height: 8000 }, lossless, dry_tile(version, 0))
  expect bytes.size < 32_000
  used = sim.bytes_allocated(() => { expect read_within(bytes, 100_000) fails OverLimit { .. } })
  expect used <= 100_000
}

// Each power of two is as likely as any other.
fn any_size(edit rng: random.Rng, most_bits: Size) -> Size {
  1 + rng.below(1 << rng.below(most_bits + 1))
}

// Forges dry land of any shape, in runs of any length. Some runs are of a single byte that's no
// tile at all, since those make the longest directory.
fn any_land(edit rng: random.Rng) -> List<u8> {
  version = Version.all[rng.below(2)]
  (long, short) = (any_size(edit rng, 17), any_size(edit rng, 8))
  size = [Grid { width: long, height: short }, Grid { width: short, height: long }][rng.below(2)]
  tile = if rng.below(4) == 0 { [u8(255)] } else { dry_tile(version, 0) }
  run_length = any_size(edit rng, 12)
  batches = List.filled_by(size.tile_count().ceil_div(run_length), run => {
    var batch = Batch.new()
    batch.add(min(run_length, size.tile_count() - run * run_length), tile)
    batch
  })

  container.join(version, size, lossless, batches)
}

// This counts all that's allocated, even what's soon freed.
test "reading any file allocates no more than a few times the limit" (seed: u64) {
  var rng = random.new(seed)
  (bytes, limit) = (any_land(edit rng), any_size(edit rng, 20))
  used = sim.bytes_allocated(() => {
    _ = read_within(bytes, limit) catch _ { return }
  })

  expect used <= 4 * limit + 10_000
}

test "an open file counts as its bytes, and 32 more for each tile" {
  bytes = repeated(:second, Grid { width: 40, height: 16 }, lossless, dry_tile(:second, 0))
  needed = bytes.size + 6 * 32
  expect Packed.open(bytes, limit: needed) succeeds
  expect Packed.open(bytes, limit: needed - 1) fails OverLimit { needed, limit: needed - 1 }
  expect Packed.open(bytes[..bytes.size - 1], limit: 0) fails :bad_checksum
}

test "a model that's one row high isn't returned if its flows alone are over the limit" {
  version = each(Version.all)
  bytes = repeated(version, Grid { width: 1000, height: 1 }, lossless, dry_tile(version, 0))
  decoded = Packed.open(bytes).decompress()
  expect 8 * (decoded.eastward + decoded.northward).sum(row => row.size) > 24_000
  expect Packed.open(bytes).decompress(limit: 24_000) fails OverLimit { .. }
}
