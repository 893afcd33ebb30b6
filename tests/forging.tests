// Makes tiles and files without a model.

import riverflow { Steps }
import cursor/low_bits { Writer }
import ../flow/grid { Grid }
import ../format/container { Batch, Version }
import ../format/packing
import ../format/version_1/writer

pub fn dry_tile(version: Version, level: Int) -> List<u8> {
  var bits = Writer.new(), bytes = List<u8>()
  match version {
    :first => writer.write_dry(edit bits, level)
    :second => packing.write_dry(edit bytes, level)
  }

  bytes + bits.finish()
}

// A file whose tiles are all the same, so that each takes one bit.
pub fn repeated(version: Version, size: Grid, steps: Steps, tile: [u8]) -> List<u8> {
  require tile.size > 0

  var batch = Batch.new()
  batch.add(size.tile_count(), tile)
  container.join(version, size, steps, [batch])
}
