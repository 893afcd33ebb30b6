// The packed file. Its numbers are little-endian.
//
//   4 bytes    "RFLO"
//   1 byte     the version, 1 or 2, which only changes what's in a tile
//   4 + 4      the width and height in cells
//   8 + 8      the steps for water and for habitat
//   directory  the sizes of the tiles, and which of them repeat the one before
//   tiles      the bytes of each tile that has its own
//   4 bytes    the CRC-32C of all that comes before
//
// Each tile is padded with zeros to a whole byte.
//
// The tiles give each corner a level, and flows are the differences of those. The level of corner
// (0, 0) is the file's datum. It's 0 unless the model could be a sheet (flow/datum.stet). It has no
// field of its own, and a reader needn't know it, since it cancels in every difference.

part proofs/container

import crc
import ../flow/grid { Extent, Grid }
import ../flow/stream { Step, Steps }
import ./codes { Damaged }
import ./directory { Run, count_of, size_of }

const magic = "RFLO"
const header_size = 29
const checksum_size = 4

pub table Version | number: u8 {
  first           | 1
  second          | 2
}

// The bytes of each tile in turn, given those of each run.
spec fn tiles_of(runs: [Run], bytes: [u8]) -> [[u8]] {
  claim result.size == count_of(runs)

  last = runs.last() else return []
  start = max(bytes.size - last.size, 0)
  tiles_of(runs[..runs.size - 1], bytes[..start]) + copies(bytes[start..], last.count)
}

// Where each of those tiles starts.
spec fn starts_of(runs: [Run]) -> [Int] {
  claim result.size == count_of(runs)

  last = runs.last() else return []
  starts_of(runs[..runs.size - 1]) + copies(size_of(runs[..runs.size - 1]), last.count)
}

pub spec fn copies<T: Exact>(item: T, count: Int) -> [T] {
  opaque

  claim result.size == max(count, 0) and every found in result { identical(found, item) }

  range_list(0, count).map(_ => item)
}

// Some of a file's tiles, in order. Each core fills batches of its own.
pub type Batch { bytes: List<u8> = [], runs: List<Run> = [] }
  claim @bytes.size == size_of(@runs)

pub spec fn Batch.tile_list(self) -> [[u8]] {
  opaque

  tiles_of(@runs, @bytes)
}

pub spec fn all_tiles(batches: [Batch]) -> [[u8]] {
  last = batches.last() else return []
  all_tiles(batches[..batches.size - 1]) + last.tile_list()
}

pub fn Batch.new() -> Batch {
  claim result.tile_list().size == 0

  Batch {}
}

// Adds `count` tiles that have the same bytes.
pub inline fn Batch.add(edit self, count: Size, tile: [u8]) {
  proved require count > 0 and 0 < tile.size < 1 << 16
  claim @tile_list() == (old self).tile_list() + copies(tile, count)

  if @runs.last() is some(last) and @bytes[@bytes.size - last.size..] == tile {
    total = Size.of(last.count + count) else panic("a grid has at most 2^56 tiles")
    @runs[@runs.size - 1] = Run { ..last, count: total }
  } else {
    @bytes.extend(tile)
    @runs.push(Run { size: tile.size, count })
  }
}

// Puts all the tiles in one batch, so that a run which spans two batches is only stored once.
pub fn merged(batches: [Batch]) -> Batch {
  claim result.tile_list() == all_tiles(batches)

  var whole = Batch.new()
  for batch in batches { whole.extend(batch) }
  whole
}

fn Batch.extend(edit self, other: Batch) {
  claim @tile_list() == (old self).tile_list() + other.tile_list()

  var start: Size = 0
  for at, run in other.runs {
    invariant start == size_of(other.runs[..at]) and start <= other.bytes.size
    invariant @tile_list()
      == (old self).tile_list() + tiles_of(other.runs[..at], other.bytes[..start])

    @add(run.count, other.bytes[start..start + run.size])
    start += run.size
  }
}

pub fn join(version: Version, grid: Grid, steps: Steps, batches: [Batch]) -> List<u8> {
  claim if all_tiles(batches).size == grid.tile_count() {
    Container.open(result) returns file
      and file.has_header(version, grid, steps)
      and file.tile_list() == all_tiles(batches)
  }

  runs = all_runs(batches)
  listing = directory.write(runs)
  var bytes = header_of(version, grid, steps)
  spec header = bytes
  room =
    Size.of(batches.sum(batch => i128(batch.bytes.size))) else panic("the batches fit in memory")
  bytes.reserve_exact(listing.size + room + checksum_size)
  bytes.extend(listing)
  for at, batch in batches {
    invariant bytes == header + listing + bytes_of(batches[..at])

    bytes.extend(batch.bytes)
  }

  add_checksum(edit bytes)
  proof batches_join(batches)
  proof if all_tiles(batches).size == grid.tile_count() {
    file_reads_back(bytes, header, listing, runs, bytes_of(batches), version, grid, steps)
  }

  bytes
}

spec fn runs_of(batches: [Batch]) -> [Run] { batches.flat_map(batch => batch.runs) }

spec fn bytes_of(batches: [Batch]) -> [u8] { batches.flat_map(batch => batch.bytes) }

fn all_runs(batches: [Batch]) -> List<Run> {
  claim result == runs_of(batches)

  var runs = List<Run>()
  for batch in batches { runs.extend(batch.runs) }
  runs
}

spec fn is_header(bytes: [u8], version: Version, grid: Grid, steps: Steps) -> Bool {
  opaque

  claim if result {
    bytes.size == header_size and bytes.starts_with(magic) and bytes[4] == version.number
  }

  bytes.size == header_size
    and bytes.starts_with(magic)
    and bytes[4] == version.number
    and bytes.load_le32(5) == grid.width
    and bytes.load_le32(9) == grid.height
    and bytes.load_le64(13) == steps.water
    and bytes.load_le64(21) == steps.habitat
}

fn header_of(version: Version, grid: Grid, steps: Steps) -> List<u8> {
  claim is_header(result, version, grid, steps)

  var header = copy magic.bytes
  header.push(version.number)
  header.put_le32(u32(grid.width))
  header.put_le32(u32(grid.height))
  header.put_le64(u64(steps.water))
  header.put_le64(u64(steps.habitat))
  header
}

pub spec fn has_checksum(bytes: [u8]) -> Bool {
  opaque

  end = bytes.size - checksum_size
  end >= 0 and bytes.load_le32(end) == crc.crc32c_of(0, bytes[..end])
}

fn add_checksum(edit bytes: List<u8>) {
  claim bytes.size == old bytes.size + checksum_size
    and bytes[..old bytes.size] == old bytes
    and has_checksum(bytes)

  bytes.put_le32(crc.crc32c(0, bytes))
}

// A file whose checksum and header are right. It tells the grid's size before any memory is
// allocated for the tiles. `rest` is the directory and the tiles.
pub type Envelope { version: Version, pub readonly grid: Grid, steps: Steps, rest: [u8] }

pub fn Envelope.of(bytes: [u8]) -> Envelope fails Damaged {
  [number, ..] = bytes.strip_prefix(magic) else fail :wrong_format
  version =
    Version.all.first_where(known => known.number == number) else fail :unknown_version(number)
  body = checked_body(bytes)
  (grid, steps) = read_header(body[..header_size])
  Envelope { version, grid, steps, rest: body[header_size..] }
}

pub fn Envelope.open(self) -> Container fails Damaged {
  (runs, tiles) = directory.read(@rest, @grid.tile_count())
  Container { version: @version, grid: @grid, steps: @steps, tiles, runs }
}

// The parts of a file whose checksum and directory are right.
pub type Container {
  pub readonly version: Version,
  pub readonly grid: Grid,
  pub readonly steps: Steps,
  pub readonly tiles: [u8],
  runs: List<Run>,
}
  claim count_of(@runs) == @grid.tile_count() and size_of(@runs) == @tiles.size

pub spec fn Container.has_header(self, version: Version, grid: Grid, steps: Steps) -> Bool {
  @version == version and @grid == grid and @steps == steps
}

pub spec fn Container.tile_list(self) -> [[u8]] {
  opaque

  claim result.size == @grid.tile_count()

  tiles_of(@runs, @tiles)
}

pub spec fn Container.starts(self) -> [Int] {
  opaque

  claim result.size == @grid.tile_count()
  claim every number, start in result { appears_at(@tiles, @tile_list()[number], start) } by {
    tiles_are_at_their_starts(@runs, @tiles)
  }

  starts_of(@runs)
}

// Takes both steps with no limit, which is how the claims say what's in a file.
pub fn Container.open(bytes: [u8]) -> Container fails Damaged {
  claim if succeeds { has_checksum(bytes) }
  claim every file: Container {
    if file.is_stored_in(bytes) { succeeds and identical(result, file) }
  }

  claim never panics
  claim terminates

  Envelope.of(bytes).open()
}

spec fn Container.is_stored_in(self, bytes: [u8]) -> Bool {
  end = bytes.size - checksum_size
  end >= header_size + @tiles.size
    and has_checksum(bytes)
    and is_header(bytes[..header_size], @version, @grid, @steps)
    and directory.is_body(bytes[header_size..end], @runs, @grid.tile_count())
    and bytes[end - @tiles.size..end] == @tiles
}

fn read_header(header: [u8]) -> (Grid, Steps) fails Damaged {
  require header.size == header_size
  claim every file: Container {
    if is_header(header, file.version, file.grid, file.steps) {
      succeeds and result == (file.grid, file.steps)
    }
  }

  width = Extent.of(header.load_le32(5)) else fail :malformed
  height = Extent.of(header.load_le32(9)) else fail :malformed
  water = Step.of(header.load_le64(13)) else fail :malformed
  habitat = Step.of(header.load_le64(21)) else fail :malformed
  if habitat > water { fail :malformed }
  (Grid { width, height }, Steps { water, habitat })
}

// Returns an entry for each tile, by its number. `entry_at` is given the tile's offset in `tiles`.
pub inline fn Container.entries<T: Plain>(self, entry_at: pure fn(Size) -> T) -> List<T> {
  claim result.size == @grid.tile_count()
  claim every number, start in @starts() { identical(result[number], entry_at(start)) }

  var entries = List<T>(), start: Size = 0
  entries.reserve_exact(@grid.tile_count())
  for at, run in @runs {
    invariant entries.size == count_of(@runs[..at]) and start == size_of(@runs[..at])

    entry = entry_at(start)
    if run.count == 1 { entries.push(entry) } else { entries.grow_by(run.count, entry) }
    start += run.size
  }

  entries
}

// Returns all but the checksum.
fn checked_body(bytes: [u8]) -> [u8] fails Damaged {
  claim succeeds == (bytes.size >= header_size + checksum_size and has_checksum(bytes))
  claim if succeeds { result == bytes[..bytes.size - checksum_size] }

  end = bytes.size - checksum_size
  if end < header_size or bytes.load_le32(end) != crc.crc32c(0, bytes[..end]) { fail :bad_checksum }
  bytes[..end]
}
