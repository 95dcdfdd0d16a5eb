part of addresses

// The addresses that share a prefix run from the one that ends in zeros to the one that ends in
// ones.
pub proof fn prefix_is_range(first_high: u64, first_low: u64, high: u64, low: u64, bits: Int) {
  require 0 <= bits <= 128 and ip_begins(first_high, first_low, bits)
  claim ip_within(first_high, first_low, high, low, bits)
    == ((first_high, first_low) <= (high, low)
      and (high, low) <= (first_high | ~ip_mask(bits), first_low | ~ip_mask(bits - 64)))

  prefix_is_range_in_word(first_high, high, min(bits, 64))
  prefix_is_range_in_word(first_low, low, max(bits - 64, 0))
}

proof fn prefix_is_range_in_word(first: u64, word: u64, bits: Int) {
  require 0 <= bits <= 64 and (bits == 64 or first <<% bits == 0)
  claim ((first & ip_mask(bits)) == (word & ip_mask(bits)))
    == (first <= word <= (first | ~ip_mask(bits))) by bits
}

// Widening sorts addresses into blocks that have no gaps and don't overlap.
pub proof fn joins_between(lengths: Lengths, a: Addr, between: Addr, b: Addr) {
  require lengths.joins(a, b) and (is_between(between, a, b) or is_between(between, b, a))
  claim lengths.joins(between, a) and lengths.joins(a, between)
  claim lengths.joins(between, b) and lengths.joins(b, between)

  prove lengths.joins(a, a)
}

pub proof fn joins_both_ways(lengths: Lengths, a: Addr, b: Addr) {
  claim lengths.joins(a, a) and lengths.joins(a, b) == lengths.joins(b, a)
}
