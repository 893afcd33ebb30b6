// The packed file. Its numbers are little-endian.
//
//   4 bytes    "RFLO"
//   1 byte     the version
//   4 + 4      the width and height in cells
//   8 + 8      the steps for water and for habitat
//   directory  for each tile, a zero bit if its bytes are the same as the last tile's, as they are
//              across dry land. Otherwise a one, and a code of order 5 for their number
//   tiles      the bytes of each tile that has its own
//   4 bytes    the CRC-32C of all that comes before
//
// The directory and each tile are padded with zeros to a whole byte.

import crc
import cursor/low_bits { Writer }
import ../flow/grid { Extent, Grid, Tile }
import ../flow/stream { Step, Steps }
import ./codes { Damaged }

const magic = "RFLO"
const version = 1
const header_size = 29
const checksum_size = 4
const size_order = 5

pub type Builder { directory: Writer, tiles: List<u8> = [], last_start: Size = 0 }
  claim @last_start <= @tiles.size

pub fn Builder.new(grid: Grid, steps: Steps) -> Builder {
  var header = copy magic.bytes
  header.push(version)
  header.put_le32(u32(grid.width))
  header.put_le32(u32(grid.height))
  header.put_le64(u64(steps.water))
  header.put_le64(u64(steps.habitat))
  Builder { directory: Writer.append_to(header) }
}

// Adds the next tile.
pub fn Builder.add(edit self, tile: [u8]) {
  is_new = @tiles[@last_start..] != tile
  @directory.put(Int(is_new), 1)
  if is_new {
    codes.write(edit @directory, tile.size, size_order)
    @last_start = @tiles.size
    @tiles.extend(tile)
  }
}

pub fn Builder.finish(take self) -> List<u8> {
  var bytes = @directory.finish()
  bytes.extend(@tiles)
  bytes.put_le32(crc.crc32c(0, bytes))
  bytes
}

// `starts` has the offset in `tiles` of each tile, by its number.
pub type Container {
  pub readonly grid: Grid,
  pub readonly steps: Steps,
  tiles: List<u8>,
  starts: List<Size>,
}
  claim @starts.size == @grid.tile_count()
  claim every start in @starts { start <= @tiles.size }

pub fn Container.open(bytes: [u8]) -> Container fails Damaged {
  body = checked_body(bytes)
  width = Extent.of(body.load_le32(5)) else fail :malformed
  height = Extent.of(body.load_le32(9)) else fail :malformed
  water = Step.of(body.load_le64(13)) else fail :malformed
  habitat = Step.of(body.load_le64(21)) else fail :malformed
  if habitat > water { fail :malformed }

  grid = Grid { width, height }
  (starts, tiles) = read_directory(body[header_size..], grid.tile_count())
  Container { grid, steps: Steps { water, habitat }, tiles, starts }
}

// Returns the bytes from a tile's start to the end of the last tile.
pub fn Container.bytes_from(self, tile: Tile) -> [u8] {
  proved require tile.grid == @grid

  @tiles[@starts[tile.number()]..]
}

// Returns all but the checksum.
fn checked_body(bytes: [u8]) -> [u8] fails Damaged {
  [found, ..] = bytes.strip_prefix(magic) else fail :wrong_format
  if found != version { fail :unknown_version(found) }
  end = bytes.size - checksum_size
  if end < header_size or bytes.load_le32(end) != crc.crc32c(0, bytes[..end]) { fail :bad_checksum }
  bytes[..end]
}

// Returns each tile's start, and the bytes that follow the directory. The list grows as entries are
// read, so a header can't claim more memory than its file backs.
fn read_directory(bytes: [u8], tile_count: Size) -> (List<Size>, [u8]) fails Damaged {
  claim if succeeds {
    result.0.size == tile_count and result.0.all(start => start <= result.1.size)
  }

  var reader = low_bits.reader(bytes), starts = List<Size>()
  var start: Size = 0, end: Size = 0
  for _ in 0..tile_count {
    invariant start <= end and starts.all(earlier => earlier <= end)

    if codes.read_flag(edit reader) {
      size = codes.read(edit reader, size_order)
      if size > bytes.size - end { fail :malformed }
      (start, end) = (end, end + size)
    }

    if start == end { fail :malformed }
    starts.push(start)
  }

  tiles = bytes[reader.bytes_read().size..]
  if tiles.size != end { fail :malformed }
  (starts, tiles)
}
