// Terms and lemmas which show that the counts leave each item a position of its own.

part of groups

// How many items have this key, of those before `at` in `batch`.
spec fn seen(keys: [List<u32>], key: Int, batch: Int, at: Int) -> Int {
  require 0 <= batch <= keys.size and 0 <= at
  decreases (batch, at)
  claim result >= 0

  if at > 0 {
    return seen(keys, key, batch, at - 1)
      + Int(batch < keys.size and at <= keys[batch].size and keys[batch][at - 1] == key)
  }

  if batch > 0 { seen(keys, key, batch - 1, keys[batch - 1].size) } else { 0 }
}

spec fn are_counts(counts: [Int], keys: [List<u32>], batch: Int, at: Int) -> Bool {
  0 <= batch <= keys.size and 0 <= at and every i, count in counts {
    count == if i == 0 { 0 } else { seen(keys, i - 1, batch, at) }
  }
}

proof fn seen_rises(
  keys: [List<u32>],
  key: Int,
  batch: Int,
  at: Int,
  later_batch: Int,
  later_at: Int,
) {
  require 0 <= batch < keys.size and 0 <= at <= keys[batch].size
  require batch <= later_batch <= keys.size
    and later_at >= if batch == later_batch { at } else { 0 }
  decreases (later_batch, later_at)
  claim seen(keys, key, batch, at) <= seen(keys, key, later_batch, later_at)

  if batch == later_batch and at == later_at { return }
  if later_at > 0 {
    seen_rises(keys, key, batch, at, later_batch, later_at - 1)
  } else {
    seen_rises(keys, key, batch, at, later_batch - 1, keys[later_batch - 1].size)
  }
}

proof fn is_in_a_group(bounds: [Int], count: Int, at: Int) {
  require 0 <= count < bounds.size and bounds[0] <= at < bounds[count]
  claim any key in 0..count { bounds[key] <= at < bounds[key + 1] }

  if at < bounds[count - 1] { is_in_a_group(bounds, count - 1, at) }
}
