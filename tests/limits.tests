import riverflow { Model, OverLimit, Packed, Steps }
import sim
import ../flow/grid { Grid }
import ../format/container { Version }
import ./forging { dry_tile, repeated }

const lossless = Steps { water: 1, habitat: 1 }

// Reads bytes as README.md says to when you don't trust them.
fn read_within(bytes: [u8], limit: Size) -> Model { Packed.open(bytes).decompress(limit) }

test "a short file with a vast grid is refused before it takes the reader's memory" {
  version = each(Version.all)
  bytes = repeated(version, Grid { width: 8000, height: 8000 }, lossless, dry_tile(version, 0))
  expect bytes.size < 32_000
  used = sim.bytes_allocated(() => { expect read_within(bytes, 100_000) fails OverLimit { .. } })
  expect used <= 100_000
}
