// A set of numbers, one bit for each, that can say at once how many of them are below a number.
internal type RankedSet { internal readonly words: List<Word> }

// Bit k of word w stands for the number 64 * w + k. `before` counts the earlier words' numbers.
internal data Word { bits: u64, before: u32 }

internal simd fn RankedSet.new(masks: [u64]) -> RankedSet {
  var words = List.filled(masks.size, Word { bits: 0, before: 0 }), before: u32 = 0
  for at, each in masks {
    words[at] = Word { bits: each, before }
    before += u32(each.count_ones())
  }

  RankedSet { words }
}

internal inline fn RankedSet.count_below(self, number: u32) -> Int {
  word = @words[number / 64]
  Int(word.before) + (word.bits & ((u64(1) << (number % 64)) - 1)).count_ones()
}
