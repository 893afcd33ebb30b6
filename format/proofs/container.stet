// Why a file opens to the tiles that were put in its batches.

part of container

proof fn runs_join(first: [Run], first_bytes: [u8], second: [Run], second_bytes: [u8]) {
  require size_of(second) == second_bytes.size
  decreases second.size
  claim tiles_of(first + second, first_bytes + second_bytes)
    == tiles_of(first, first_bytes) + tiles_of(second, second_bytes)

  if second.last() is some(last) {
    start = second_bytes.size - last.size
    earlier = second[..second.size - 1]
    runs_join(first, first_bytes, earlier, second_bytes[..start])
  }
}

proof fn batches_join(batches: [Batch]) {
  decreases batches.size
  claim size_of(runs_of(batches)) == bytes_of(batches).size
  claim tiles_of(runs_of(batches), bytes_of(batches)) == all_tiles(batches)

  if batches.last() is some(last) {
    earlier = batches[..batches.size - 1]
    batches_join(earlier)
    runs_join(runs_of(earlier), bytes_of(earlier), last.runs, last.bytes)
  }
}

proof fn tiles_are_at_their_starts(runs: [Run], bytes: [u8]) {
  require size_of(runs) == bytes.size
  decreases runs.size
  claim every number, start in starts_of(runs) {
    appears_at(bytes, tiles_of(runs, bytes)[number], start)
  }

  if runs.last() is some(last) {
    tiles_are_at_their_starts(runs[..runs.size - 1], bytes[..bytes.size - last.size])
  }
}

proof fn file_reads_back(
  bytes: List<u8>,
  header: [u8],
  listing: [u8],
  runs: List<Run>,
  tiles: [u8],
  version: Version,
  grid: Grid,
  steps: Steps,
) {
  spec end = bytes.size - checksum_size

  require end >= 0,
    bytes[..end] == header + listing + tiles,
    has_checksum(bytes),
    bytes.size <= 1 << 48,
    runs.size <= 1 << 48
  require is_header(header, version, grid, steps), directory.is_directory(listing, runs)
  require count_of(runs) == grid.tile_count(), size_of(runs) == tiles.size

  claim Container.open(bytes) returns file
    and file.has_header(version, grid, steps)
    and file.tile_list() == tiles_of(runs, tiles)

  prove Container { version, grid, steps, tiles, runs }.is_stored_in(bytes)
}
