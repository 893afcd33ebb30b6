// Lemmas that a signed number reads back from its low bytes.

part of header

proof fn two_bytes_read_back(bytes: [u8], at: Int, number: Term) {
  require holds(bytes, at, 2, number)
  claim i16.wrap(bytes.load_le16(at)) == number
}

proof fn three_bytes_read_back(bytes: [u8], at: Int, number: Term) {
  require holds(bytes, at, 3, number), at >= 1
  claim i32.wrap(bytes.load_le32(at - 1)) >> 8 == number
}

proof fn five_bytes_read_back(bytes: [u8], at: Int, number: Term) {
  require holds(bytes, at, 5, number)
  claim Int(i32.wrap(bytes.load_le32(at + 1))) * 256 + bytes[at] == number
}

proof fn six_bytes_read_back(bytes: [u8], term: Size, number: Term) {
  require holds(bytes, 18 + 6 * term, 6, number)
  claim wide_term(bytes, term) == number
}
