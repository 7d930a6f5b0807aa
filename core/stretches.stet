// A *stretch* is some cells in a row whose slots are in a row too. Most meshes have long ones, so
// it takes much less time and memory to go by stretches than by cells.

import masks
import ./bits
import ./boundary { Boundary }
import ./ranges { Span }
import ./ranked_set { RankedSet }

const words_per_batch = 1 << 10

// Every 64th cell starts a stretch, so that none crosses a word of `firsts`.
internal type Stretches { firsts: RankedSet }

internal data Stretch { number: Size, first_cell: u32, size: u32 }

internal fn Stretches.new(owners: [u32], boundaries: [Boundary]) -> Stretches {
  var firsts = bits.none_up_to(owners.size)
  firsts.parallel_chunks(words_per_batch, (word, edit words) => {
    mark_new_owners(edit words, owners[64 * word..])
  })

  for boundary in boundaries {
    for at, cell in boundary.cells {
      if at == 0 or boundary.cells[at - 1] + 1 != cell { bits.set(edit firsts, cell) }
      if boundary.cells.get(at + 1) != cell + 1 { bits.set(edit firsts, cell + 1) }
    }
  }

  Stretches { firsts: RankedSet.new(firsts) }
}

// Marks each word's first cell, and each cell whose owner isn't that of the cell before it.
simd fn mark_new_owners(edit words: [u64], owners: [u32]) {
  for at, edit word in words {
    near = owners[64 * at..]
    if near.size > 64 {
      word = 1 | (masks.bitmask_x64(lane => near[lane] != near[lane + 1]) <<% 1)
    } else {
      word = 1
      for lane in 1..near.size { word |= u64(near[lane] != near[lane - 1]) << lane }
    }
  }
}

// The number of stretches that start before this cell.
internal inline fn Stretches.count_before(self, cell: u32) -> Int { @firsts.count_below(cell) }

// The first cell of the stretch that this one is in.
internal inline fn Stretches.first_cell(self, cell: u32) -> u32 {
  cell - u32((@firsts.words[cell / 64].bits <<% (63 - cell % 64)).leading_zeros())
}

// Visits the stretches of some cells, which have to end at a multiple of 64 or with the last cell.
internal inline fn Stretches.each(self, cells: Span, visit: fn(Stretch)) {
  require cells.start % 64 == 0

  for start in cells.start..cells.end by 64 {
    word = @firsts.words[start / 64]
    lane_count = min(cells.end - start, 64)
    var later = word.bits, number: Size = word.before, lane = 0
    while later != 0 and lane < lane_count {
      later = masks.clear_first_set_bit(later)
      end = min(masks.first_set_bit(later), lane_count)
      visit(Stretch { number, first_cell: u32(start + lane), size: u32(end - lane) })
      (number, lane) = (number + 1, end)
    }
  }
}
