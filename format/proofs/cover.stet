// Lemmas about a cover's bits.

part of cover

proof fn quarter_has_bit(row: u16, quarter: Int, x: Int) {
  require 0 <= quarter < 4, 0 <= x < 4
  claim has_bit((Int(row) >> (4 * quarter)) & 15, x) == has_bit(row, 4 * quarter + x)
}

proof fn quarters_are_right(land: Offset, habitat: Offset) {
  claim every x in 0..4 {
    quarters[land + 16 * habitat][x] == terrain_at(land, habitat, x)
  } by {
    cases land, habitat
  }
}
