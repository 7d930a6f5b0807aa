test "counts agree with a plain set" (numbers: List<u8>) {
  var bits = no_bits(256)
  for number in numbers { set_bit(edit bits, number) }
  set = RankedSet.new(bits)
  distinct = Set.of(numbers)
  for limit in 0..=256 {
    expect set.count_below(u32(limit)) == distinct.count(number => number < limit)
  }
}
