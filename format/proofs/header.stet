// Lemmas that a signed number reads back from its low bytes.

part of header

proof fn six_bytes_read_back(bytes: [u8], term: Size, number: Term) {
  require holds(bytes, 18 + 6 * term, 6, number)
  claim wide_term(bytes, term) == number
}
