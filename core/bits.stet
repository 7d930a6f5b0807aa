// Sets of numbers as lists of words, in which bit k of word w stands for the number 64 * w + k.
// Unlike a BitSet, these can be read and written 64 bits at a time, starting anywhere.

import masks
import ./ranges { Span }

internal spec fn has(words: [u64], number: Int) -> Bool {
  0 <= number < 64 * words.size and has_bit(words[number / 64], number % 64)
}

// An empty set with room for the numbers from 0 to `largest`.
internal fn none_up_to(largest: Size) -> List<u64> {
  claim result.size == largest / 64 + 1
  claim every number: Size { not has(result, number) }

  List.filled(largest / 64 + 1, u64(0))
}

internal fn set(edit words: [u64], number: Size) {
  claim every each: Size { has(words, each) == (has(old words, each) or each == number) }

  words[number / 64] |= u64(1) << (number % 64)
}

// Adds `start + k` for each bit k of the mask.
internal fn set_from(edit words: [u64], start: Size, mask: u64) {
  claim every each: Size {
    has(words, each) == (has(old words, each) or has_bit(mask, each - start))
  }

  words[start / 64] |= mask <<% (start % 64)

  // The bits that didn't fit go in the next word. That's a shift by `64 - start % 64`, but a u64
  // can't be shifted by 64, and two shifts get around that without a branch.
  overflow = mask >> 1 >> (63 - start % 64)
  if overflow != 0 { words[start / 64 + 1] |= overflow }
}

// The mask of the `count` numbers from `start` on.
internal fn read(words: [u64], start: Size, count: Int) -> u64 {
  claim every k in 0..64 { has_bit(result, k) == (k < count and has(words, start + k)) }

  var mask = words[start / 64] >> (start % 64)
  if start % 64 + count > 64 { mask |= words[start / 64 + 1] <<% (64 - start % 64) }
  lowest(mask, count)
}

internal fn lowest(mask: u64, count: Int) -> u64 {
  require 1 <= count <= 64
  claim every k in 0..64 { has_bit(result, k) == (k < count and has_bit(mask, k)) }

  mask & (u64.max_value() >> (64 - count))
}

// The numbers in the words that a span touches, in rising order.
internal fn list(words: [u64], span: Span) -> List<u32> {
  claim lists(result, words, span.start / 64 * 64, span.end.ceil_div(64) * 64)

  var numbers = List<u32>()
  for at in span.start / 64..span.end.ceil_div(64) {
    invariant lists(numbers, words, span.start / 64 * 64, 64 * at)

    var left = words[at]
    spec var done = 0
    while left != 0 {
      invariant 0 <= done <= 64 and lists(numbers, words, span.start / 64 * 64, 64 * at + done)
      invariant every k in 0..64 { has_bit(left, k) == (k >= done and has_bit(words[at], k)) }

      numbers.push(u32(64 * at + masks.first_set_bit(left)))
      spec done = masks.first_set_bit(left) + 1
      left = masks.clear_first_set_bit(left)
    }
  }

  numbers
}

// Whether these are just the set's numbers from `low` up to `high`, in rising order.
internal spec fn lists(numbers: [u32], words: [u64], low: Int, high: Int) -> Bool {
  (every j, later in numbers {
    low <= later < high and has(words, later) and every i in 0..j { numbers[i] < later }
  })
    and every number in low..high {
      if has(words, number) {
        any each in numbers { each == number }
      }
    }
}
