import ./bits

test "counts agree with a plain set" (numbers: List<u8>) {
  var words = bits.none_up_to(256)
  for number in numbers { bits.set(edit words, number) }
  set = RankedSet.new(words)
  distinct = Set.of(numbers)
  for limit in 0..=256 {
    expect set.count_below(u32(limit)) == distinct.count(number => number < limit)
  }
}
