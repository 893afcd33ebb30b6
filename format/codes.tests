// Follows the format's description, one bit at a time.
fn plain_code(number: Unsigned, order: Order) -> List<u8> {
  var sum = number + 2.pow(order), lower = List<Int>()
  while sum > 1 {
    lower.push(sum % 2)
    sum /= 2
  }

  bits = List.filled(lower.size - order, 0) + [1] + lower
  var bytes = List.filled(bits.size.ceil_div(8), u8(0))
  for at, bit in bits { bytes[at / 8] += u8(bit * 2.pow(at % 8)) }
  bytes
}

test "codes of every length and order follow the format" {
  for order in 0..=max_order {
    for width in 0..=max_order {
      number = (1 << width) - 1
      var writer = Writer.new()
      write(edit writer, number, order)
      bytes = writer.finish()
      expect bytes == plain_code(number, order)

      var whole = Reader.new(bytes), short = Reader.new(bytes[..bytes.size - 1])
      expect read(edit whole, order) == number
      expect read(edit short, order) fails :malformed
    }
  }
}

test "a series of signed numbers reads back" (numbers: List<(Signed, Order)>) {
  var writer = Writer.new()
  for (number, order) in numbers { write(edit writer, zigzag(number), order) }
  bytes = writer.finish()
  var reader = Reader.new(bytes)
  for (number, order) in numbers { expect unzigzag(read(edit reader, order)) == number }
}

test "a code for too large a number is refused" {
  bytes = List.filled(7, u8(0)) + [each(u8(0), 0x80, 0xc0)] + List.filled(9, u8(0xff))
  var reader = Reader.new(bytes)
  expect read(edit reader, 0) fails :malformed
}

expect [0, -1, 1, -2, 2].map(number => zigzag(number)) == [0, 1, 2, 3, 4]

test "codes of one order read back, however they share their peeks" (
  numbers: List<Unsigned>,
  order: Order,
) {
  var writer = Writer.new(), found = List<Unsigned>()
  for number in numbers + [7] { write(edit writer, number, order) }
  bytes = writer.finish()
  var reader = Reader.new(bytes)
  for _ in numbers { found.push(read(edit reader, order)) }
  expect found == numbers and read(edit reader, order) == 7
}
