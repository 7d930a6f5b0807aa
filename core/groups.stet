// A counting sort, which brings together the items that have the same key.

part proofs/groups

// The items with key k are from `bounds[k]` up to `bounds[k + 1]`, in the order that they came in.
internal data Groups<T: Plain> {
  items: List<T>,
  bounds: List<Int>,
  origins: ProofOnly<List<Origin>>,
}

// Which batch an item came from, and where it was in that batch.
internal data Origin { batch: Size, at: Size }

// Sorts what `keep` makes of each batch's items, given the batch's number.
internal inline fn group<Batch, Item, T: Plain>(
  batches: [Batch],
  key_count: Size,
  blank: T,
  items_of: pure fn(Batch) -> [Item],
  key_of: pure fn(Item) -> u32,
  keep: pure fn(u32, Item) -> T,
) -> Groups<T> {
  spec keys = batches.map(batch => items_of(batch).map(item => key_of(item)))

  claim are_bounds(result.bounds, key_count, result.items.size)
  claim result.items.size == batches.sum(batch => items_of(batch).size)
  claim result.origins.size == result.items.size
  claim are_placed(keys, result.origins, result.bounds, result.bounds[1..], batches.size, 0)
  claim every at, origin in result.origins {
    origin.batch < min(batches.size, 1 << 32)
      and origin.at < items_of(batches[origin.batch]).size
      and identical(
        result.items[at],
        keep(u32(origin.batch), items_of(batches[origin.batch])[origin.at]),
      )
  }

  var bounds = List.filled(key_count + 1, 0)
  for number, batch in batches {
    invariant are_counts(bounds, keys, number, 0)
    invariant bounds.sum() == batches[..number].sum(each => items_of(each).size)

    for at, item in items_of(batch) {
      invariant are_counts(bounds, keys, number, at)
      invariant bounds.sum() == batches[..number].sum(each => items_of(each).size) + at

      bounds[Int(key_of(item)) + 1] += 1
    }
  }

  add_up(edit bounds)

  var items = List.filled(bounds[key_count], blank), next = copy bounds[..key_count]
  spec var origins = items.map(_ => Origin { batch: batches.size, at: 0 })
  for number, batch in batches {
    invariant origins.size == items.size

    invariant every i, origin in origins {
      origin.batch == batches.size
        or (origin.batch < min(batches.size, 1 << 32)
          and origin.at < items_of(batches[origin.batch]).size
          and identical(
            items[i],
            keep(u32(origin.batch), items_of(batches[origin.batch])[origin.at]),
          ))
    }

    for at, item in items_of(batch) {
      invariant every key, position in next {
        position == bounds[key] + seen(keys, key, number, at) and position <= bounds[key + 1]
      }

      invariant are_placed(keys, origins, bounds, next, number, at)

      key = key_of(item)
      items[next[key]] = keep(u32(number), item)
      proof seen_rises(keys, key, number, at + 1, batches.size, 0)
      spec origins = origins.with_item_at(next[key], Origin { batch: number, at })
      next[key] += 1
    }
  }

  prove every at, origin in origins { origin.batch < batches.size } by {
    is_in_a_group(bounds, key_count, at)
  }

  Groups { items, bounds, origins: proof_only(origins) }
}

// Turns each count into the total so far.
fn add_up(edit counts: [Int]) {
  proved require counts.size > 0 and counts[0] == 0 and every count in counts { count >= 0 }
  claim are_bounds(counts, counts.size - 1, counts[counts.size - 1])
  claim every at in 1..counts.size { counts[at] == counts[at - 1] + (old counts)[at] }
  claim counts[counts.size - 1] == (old counts).sum()

  for at in 1..counts.size { counts[at] += counts[at - 1] }
}

// Whether these cut `total` items into `count` groups.
internal spec fn are_bounds(bounds: [Int], count: Int, total: Int) -> Bool {
  0 <= count
    and bounds.size == count + 1
    and bounds[0] == 0
    and bounds[count] == total
    and every j, later in bounds {
      0 <= later <= total and every i in 0..j { bounds[i] <= later }
    }
}

internal spec fn Origin.is_before(self, batch: Int, at: Int) -> Bool {
  @batch < batch or (@batch == batch and @at < at)
}

// Each key's positions, from its start up to its end, have just its items from before `at` in
// `batch`, in order.
internal spec fn are_placed(
  keys: [List<u32>],
  origins: [Origin],
  starts: [Int],
  ends: [Int],
  batch: Int,
  at: Int,
) -> Bool {
  ends.size < starts.size
    and (every key, end in ends {
      0 <= starts[key] <= end <= origins.size and every j in starts[key]..end {
        origin = origins[j]
        origin.is_before(batch, at)
          and origin.batch < keys.size
          and origin.at < keys[origin.batch].size
          and keys[origin.batch][origin.at] == key
          and every i in starts[key]..j { origins[i].is_before(origin.batch, origin.at) }
      }
    })
    and every number, each in keys {
      every i, key in each {
        if number < batch or (number == batch and i < at) {
          key < ends.size and any j in starts[key]..ends[key] {
            origins[j].batch == number and origins[j].at == i
          }
        }
      }
    }
}
