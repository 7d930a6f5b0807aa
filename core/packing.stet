// The plain meaning of a packed vector, which the claims compare the tuned code with.

import ./fluids { Fluids }
import ./partitioning { Link }
import ./schema { Schema }

// Where each slot's record starts, and then where the last one ends, if there are no gaps.
internal spec fn packed_starts(schema: Schema, cells: [u32], fluids: [Fluids]) -> List<Int> {
  opaque

  claim result.size == cells.size + 1 and result[0] == 0
  claim every slot, cell in cells {
    result[slot + 1] == result[slot] + schema.width(fluids.get(cell) else :rock)
  }

  claim every j, later in result {
    every i in 0..j { result[i] <= later }
  }

  cell = cells.last() else return [0]
  earlier = packed_starts(schema, cells[..cells.size - 1], fluids)
  earlier + [earlier[cells.size - 1] + schema.width(fluids.get(cell) else :rock)]
}

// The records that a link copies are spaced as their copies are.
internal proof fn copies_keep_pace(
  schema: Schema,
  cells: [u32],
  fluids: [Fluids],
  link: Link,
  count: Int,
) {
  spec starts = packed_starts(schema, cells, fluids)

  require link.is_copied_in(cells) and 0 <= count <= link.size

  claim every slot in link.to..=link.to + count {
    starts[slot] - starts[link.to] == starts[slot - link.to + link.from] - starts[link.from]
  }

  if count > 0 {
    copies_keep_pace(schema, cells, fluids, link, count - 1)
    prove cells[link.to + count - 1] == cells[link.from + count - 1]
  }
}
