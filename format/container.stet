// The packed file. Its numbers are little-endian.
//
//   4 bytes    "RFLO"
//   1 byte     the version, 1 or 2, which only changes what's in a tile
//   4 + 4      the width and height in cells
//   8 + 8      the steps for water and for habitat
//   directory  the sizes of the tiles, and which of them repeat the one before
//   tiles      the bytes of each tile that has its own
//   4 bytes    the CRC-32C of all that comes before
//
// Each tile is padded with zeros to a whole byte.

import crc
import ../flow/grid { Extent, Grid }
import ../flow/stream { Step, Steps }
import ./codes { Damaged }
import ./directory { Run, TileSize, count_of, size_of }

const magic = "RFLO"
const header_size = 29
const checksum_size = 4

pub table Version | number: u8 {
  first           | 1
  second          | 2
}

// Some of a file's tiles, in order. Each core fills batches of its own.
pub type Batch { bytes: List<u8> = [], runs: List<Run> = [] }
  claim @runs.last() is not some(run) or run.size <= @bytes.size

pub fn Batch.new() -> Batch { Batch {} }

// Adds `count` tiles that have the same bytes.
pub inline fn Batch.add(edit self, count: Size, tile: [u8]) {
  proved require count > 0 and 0 < tile.size < 1 << 16

  if edit @runs.last() is some(run) and @bytes[@bytes.size - run.size..] == tile {
    run.count = Size.of(run.count + count) else panic("a grid has at most 2^56 tiles")
  } else {
    @bytes.extend(tile)
    @runs.push(Run { size: tile.size, count })
  }
}

pub fn join(version: Version, grid: Grid, steps: Steps, batches: [Batch]) -> List<u8> {
  var header = copy magic.bytes
  header.push(version.number)
  header.put_le32(u32(grid.width))
  header.put_le32(u32(grid.height))
  header.put_le64(u64(steps.water))
  header.put_le64(u64(steps.habitat))

  var runs = List<Run>()
  for batch in batches { runs.extend(batch.runs) }
  var bytes = header + directory.write(runs)
  room =
    Size.of(batches.sum(batch => i128(batch.bytes.size))) else panic("the batches fit in memory")
  bytes.reserve_exact(room + checksum_size)
  for batch in batches { bytes.extend(batch.bytes) }
  bytes.put_le32(crc.crc32c(0, bytes))
  bytes
}

// The parts of a file whose checksum and directory are right.
pub type Container {
  pub readonly version: Version,
  pub readonly grid: Grid,
  pub readonly steps: Steps,
  pub readonly tiles: [u8],
  runs: List<Run>,
}
  claim @runs.sum(run => run.count) == @grid.tile_count()
  claim @runs.sum(run => run.size) == @tiles.size

pub fn Container.open(bytes: [u8]) -> Container fails Damaged {
  [number, ..] = bytes.strip_prefix(magic) else fail :wrong_format
  version =
    Version.all.first_where(known => known.number == number) else fail :unknown_version(number)
  body = checked_body(bytes)
  width = Extent.of(body.load_le32(5)) else fail :malformed
  height = Extent.of(body.load_le32(9)) else fail :malformed
  water = Step.of(body.load_le64(13)) else fail :malformed
  habitat = Step.of(body.load_le64(21)) else fail :malformed
  if habitat > water { fail :malformed }

  grid = Grid { width, height }
  (runs, tiles) = directory.read(body[header_size..], grid.tile_count())
  Container { version, grid, steps: Steps { water, habitat }, tiles, runs }
}

// Returns an entry for each tile, by its number. `entry_at` is given the tile's offset in `tiles`.
pub inline fn Container.entries<T: Plain>(self, entry_at: fn(Size) -> T) -> List<T> {
  var entries = List<T>(), start: Size = 0
  entries.reserve_exact(@grid.tile_count())
  for at, run in @runs {
    invariant entries.size == @runs[..at].sum(done => done.count)
    invariant start == @runs[..at].sum(done => done.size)

    entry = entry_at(start)
    if run.count == 1 { entries.push(entry) } else { entries.grow_by(run.count, entry) }
    start += run.size
  }

  entries
}

// Returns all but the checksum.
fn checked_body(bytes: [u8]) -> [u8] fails Damaged {
  end = bytes.size - checksum_size
  if end < header_size or bytes.load_le32(end) != crc.crc32c(0, bytes[..end]) { fail :bad_checksum }
  bytes[..end]
}
