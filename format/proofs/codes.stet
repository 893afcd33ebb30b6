// Lemmas about the bits of a short code.

part of codes

proof fn top_bit_is_dropped(sum: Int, width: Int, zeros: Int) {
  require 0 <= zeros < 32,
    0 <= width < 32,
    zeros + 1 + width <= 32,
    1 << width <= sum < 2 << width,
    sum < 1 << 32

  spec bits = u64.wrap((2 * sum + 1) << zeros)
  claim bits % pow2(zeros + 1 + width) == (2 * (sum - (1 << width)) + 1) << zeros

  remainder_is_mask(bits, zeros + 1 + width)
  prove bits & ((u64(1) <<% (zeros + 1 + width)) -% 1)
    == (2 * (sum - (1 << width)) + 1) << zeros by bits
}

proof fn remainder_is_mask(bits: u64, length: Int) {
  require 0 <= length <= 32
  claim bits % pow2(length) == bits & ((u64(1) <<% length) -% 1) by { cases length }
}
