// The plain meaning of a packed vector, which the claims compare the tuned code with.

import ./fluids { Fluids }
import ./schema { Schema }

// Where each record starts, and then where the last one ends, if there are no gaps. Here and below,
// `fluids` has an item for each record.
internal spec fn packed_starts(schema: Schema, fluids: [Fluids]) -> List<Int> {
  opaque

  claim result.size == fluids.size + 1 and result[0] == 0
  claim every at, mix in fluids { result[at + 1] == result[at] + schema.width(mix) }
  claim every j, later in result {
    every i in 0..j { result[i] <= later }
  }

  mix = fluids.last() else return [0]
  earlier = packed_starts(schema, fluids[..fluids.size - 1])
  earlier + [earlier[fluids.size - 1] + schema.width(mix)]
}

// What a position is for, which is one unknown of one record. A record's number is its slot in a
// whole layout, and its place in a local one.
internal spec data Label { record: Int, unknown: Int }

// The label of each position in that vector.
internal spec fn packed_labels(schema: Schema, fluids: [Fluids]) -> List<Label> {
  opaque
  spec starts = packed_starts(schema, fluids)

  claim result.size == starts[fluids.size]
  claim every at, label in result {
    0 <= label.record < fluids.size
      and starts[label.record] <= at < starts[label.record + 1]
      and label.unknown == schema.unknowns(fluids[label.record])[at - starts[label.record]]
  }

  bounds = packed_starts(schema, fluids)
  range_list(0, bounds[fluids.size]).map(at => {
    record = record_at(bounds, fluids.size, at)
    Label { record, unknown: schema.unknowns(fluids[record])[at - bounds[record]] }
  })
}

// Which of the first `count` records has a position.
spec fn record_at(starts: [Int], count: Int, at: Int) -> Int {
  require 0 <= count < starts.size and starts[0] <= at < starts[count]
  claim 0 <= result < count and starts[result] <= at < starts[result + 1]

  if starts[count - 1] <= at { count - 1 } else { record_at(starts, count - 1, at) }
}

// For each record, how many of those before it have this unknown, and then how many do in all.
internal spec fn unknown_ranks(schema: Schema, fluids: [Fluids], unknown: Int) -> List<Int> {
  opaque

  claim result.size == fluids.size + 1 and result[0] == 0
  claim every at, mix in fluids {
    result[at + 1] == result[at] + Int(schema.needs(mix, unknown))
  }

  claim every j, later in result {
    every i in 0..j { result[i] <= later }
  }

  mix = fluids.last() else return [0]
  earlier = unknown_ranks(schema, fluids[..fluids.size - 1], unknown)
  earlier + [earlier[fluids.size - 1] + Int(schema.needs(mix, unknown))]
}

// Two rows of `count` records that have the same widths are spaced alike.
internal proof fn keep_pace(a: [Int], a_first: Int, b: [Int], b_first: Int, count: Int) {
  require 0 <= count and 0 <= a_first < a.size - count and 0 <= b_first < b.size - count
  require every at in a_first..a_first + count {
    a[at + 1] - a[at] == b[at - a_first + b_first + 1] - b[at - a_first + b_first]
  }

  claim every at in a_first..=a_first + count {
    a[at] - a[a_first] == b[at - a_first + b_first] - b[b_first]
  }

  if count > 0 { keep_pace(a, a_first, b, b_first, count - 1) }
}

// A whole layout keeps its fluids by cell. This lists them by record, given the cell in each slot.
internal spec fn fluids_by_slot(cells: [u32], by_cell: [Fluids]) -> List<Fluids> {
  cells.map(cell => by_cell.get(cell) else :rock)
}
