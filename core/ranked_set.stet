import ./bits

// A set of numbers, one bit for each, that can say at once how many of them are below a number.
internal type RankedSet { internal readonly words: List<Word> }
  claim every at, word in @words { word.before == total_before(@words, at) }

// Bit k of word w stands for the number 64 * w + k. `before` counts the earlier words' numbers.
internal data Word { bits: u64, before: u32 }

internal simd fn RankedSet.new(masks: [u64]) -> RankedSet {
  claim result.words.size == masks.size
  claim every number: Size { result.has(number) == bits.has(masks, number) }

  var words = List.filled(masks.size, Word { bits: 0, before: 0 }), before: u32 = 0
  for at, each in masks {
    invariant before == total_before(words, at)
    invariant every i in 0..at {
      words[i].bits == masks[i] and words[i].before == total_before(words, i)
    }

    words[at] = Word { bits: each, before }
    before += u32(each.count_ones())
  }

  RankedSet { words }
}

internal inline fn RankedSet.count_below(self, number: u32) -> Int {
  claim result == @rank(number)

  word = @words[number / 64]
  proof rank_by_words(self, number)
  Int(word.before) + (word.bits & ((u64(1) << (number % 64)) - 1)).count_ones()
}

internal spec fn RankedSet.has(self, number: Int) -> Bool {
  0 <= number < 64 * @words.size and has_bit(@words[number / 64].bits, number % 64)
}

// How many of the set's numbers are below this one, counted one at a time.
internal spec fn RankedSet.rank(self, number: Int) -> Int {
  claim result >= 0

  if number <= 0 { 0 } else { @rank(number - 1) + Int(@has(number - 1)) }
}

spec fn total_before(words: [Word], at: Int) -> Int {
  if words.get(at - 1) is some(last) { last.before + last.bits.count_ones() } else { 0 }
}

spec fn ones_below(mask: u64, lane: Int) -> Int {
  require 0 <= lane < 64

  (mask & ((u64(1) << lane) - 1)).count_ones()
}

proof fn one_more_lane(mask: u64, lane: Int) {
  require 0 <= lane < 64
  claim ones_below(mask, lane) + Int(has_bit(mask, lane))
    == if lane == 63 { mask.count_ones() } else { ones_below(mask, lane + 1) }
}

internal proof fn rank_by_words(set: RankedSet, number: Int) {
  require 0 <= number < 64 * set.words.size
  claim set.rank(number)
    == set.words[number / 64].before + ones_below(set.words[number / 64].bits, number % 64)

  if number > 0 {
    rank_by_words(set, number - 1)
    one_more_lane(set.words[(number - 1) / 64].bits, (number - 1) % 64)
  }
}

internal proof fn rank_rises(set: RankedSet, low: Int, high: Int) {
  claim if 0 <= low < high { set.rank(low) + Int(set.has(low)) <= set.rank(high) }

  if 0 <= low < high { rank_rises(set, low, high - 1) }
}

internal proof fn rank_is_level(set: RankedSet, low: Int, high: Int) {
  require 0 <= low <= high and every number in low..high { not set.has(number) }
  claim set.rank(low) == set.rank(high)

  if low < high { rank_is_level(set, low, high - 1) }
}
