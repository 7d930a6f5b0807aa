// Sets of numbers as lists of words, in which bit k of word w stands for the number 64 * w + k.
// Unlike a BitSet, these can be read and written 64 bits at a time, starting anywhere.

import masks
import ./ranges { Span }

// An empty set with room for the numbers from 0 to `largest`.
internal fn none_up_to(largest: Size) -> List<u64> { List.filled(largest / 64 + 1, u64(0)) }

internal fn set(edit words: [u64], number: Size) { words[number / 64] |= u64(1) << (number % 64) }

// Adds `start + k` for each bit k of the mask.
internal fn set_from(edit words: [u64], start: Size, mask: u64) {
  words[start / 64] |= mask <<% (start % 64)
  overflow = mask >> 1 >> (63 - start % 64)
  if overflow != 0 { words[start / 64 + 1] |= overflow }
}

// The mask of the `count` numbers from `start` on.
internal fn read(words: [u64], start: Size, count: Int) -> u64 {
  var mask = words[start / 64] >> (start % 64)
  if start % 64 + count > 64 { mask |= words[start / 64 + 1] <<% (64 - start % 64) }
  lowest(mask, count)
}

internal fn lowest(mask: u64, count: Int) -> u64 {
  require 1 <= count <= 64

  mask & (u64.max_value() >> (64 - count))
}

// The numbers in the words that a span touches, in rising order.
internal fn list(words: [u64], span: Span) -> List<u32> {
  var numbers = List<u32>()
  for at in span.start / 64..span.end.ceil_div(64) {
    var left = words[at]
    while left != 0 {
      numbers.push(u32(64 * at + masks.first_set_bit(left)))
      left = masks.clear_first_set_bit(left)
    }
  }

  numbers
}
