// A *stretch* is some cells in a row whose slots are in a row too. Most meshes have long ones, so
// it takes much less time and memory to go by stretches than by cells.

import masks
import ./bits
import ./boundary { Boundary }
import ./ranges { Span }
import ./ranked_set { RankedSet, rank_by_words, rank_is_level }

const words_per_batch = 1 << 10

// Every 64th cell starts a stretch, so that none crosses a word of `firsts`.
internal type Stretches { internal readonly firsts: RankedSet }
  claim every word in @firsts.words { has_bit(word.bits, 0) }

internal data Stretch { number: Size, first_cell: u32, size: u32 }

internal fn Stretches.new(owners: [u32], boundaries: [Boundary]) -> Stretches {
  claim result.suit(owners, boundaries)

  var firsts = find_new_owners(owners)
  for boundary in boundaries { mark_ends(edit firsts, boundary.cells) }

  set = RankedSet.new(firsts)
  prove every at, word in set.words { has_bit(word.bits, 0) } by { prove set.has(64 * at) }
  Stretches { firsts: set }
}

// Marks where each row of consecutive cells starts, and the cell after it.
fn mark_ends(edit firsts: [u64], cells: [u32]) {
  claim every cell: Size {
    if bits.has(old firsts, cell) { bits.has(firsts, cell) }
  }

  claim has_ends(firsts, cells, cells.size)

  for at, cell in cells {
    if at == 0 or cells[at - 1] + 1 != cell { bits.set(edit firsts, cell) }
    if cells.get(at + 1) != cell + 1 { bits.set(edit firsts, cell + 1) }
  }
}

fn find_new_owners(owners: [u32]) -> List<u64> {
  claim result.size == owners.size / 64 + 1
  claim every at, word in result { has_bit(word, 0) and has_new_owners(word, owners, 64 * at) }
  claim every cell in 1..owners.size { bits.has(result, cell) or owners[cell] == owners[cell - 1] }

  var firsts = bits.none_up_to(owners.size)
  firsts.parallel_chunks(words_per_batch, (first, edit words) => {
    mark_new_owners(edit words, first, owners)
  })

  firsts
}

// Marks each word's first cell, and each cell whose owner isn't that of the cell before it.
simd fn mark_new_owners(edit words: [u64], first: Size, owners: [u32]) {
  claim every at, word in words { has_new_owners(word, owners, 64 * (first + at)) }

  for at, edit word in words { word = new_owners_from(owners, 64 * (first + at)) }
}

inline fn new_owners_from(owners: [u32], start: Size) -> u64 {
  claim has_new_owners(result, owners, start)

  near = owners[start..]
  if near.size > 64 {
    return 1 | (masks.bitmask_x64(lane => near[lane] != near[lane + 1]) <<% 1)
  }

  var word: u64 = 1
  for lane in 1..near.size { word |= u64(near[lane] != near[lane - 1]) << lane }

  word
}

// The number of stretches that start before this cell.
internal inline fn Stretches.count_before(self, cell: u32) -> Int { @firsts.count_below(cell) }

// The first cell of the stretch that this one is in.
internal inline fn Stretches.first_cell(self, cell: u32) -> u32 {
  claim result == @first_of(cell)

  first = cell - u32(distance_back(@firsts.words[cell / 64].bits, cell % 64))
  proof share_a_first(self, first, cell)
  first
}

// How far it is from a lane back to the last bit that's set.
inline fn distance_back(mask: u64, lane: masks.Lane64) -> Int {
  proved require has_bit(mask, 0)
  claim has_bit(mask, lane - result)
  claim every k in 0..64 {
    if lane - result < k <= lane { not has_bit(mask, k) }
  }

  (mask <<% (63 - lane)).leading_zeros()
}

// The stretches of some cells, in order.
internal inline fn Stretches.within(self, cells: Span) -> Walk {
  require cells.start % 64 == 0

  Walk { stretches: self, cell: cells.start, end: cells.end, later: 0, number: 0 }
}

// The stretches from `cell` up to `end`. Partway through a word, `later` has the bits that are
// left.
internal type Walk {
  internal readonly stretches: read Stretches,
  internal readonly cell: Size,
  internal readonly end: Size,
  later: u64,
  number: Size,
}
  claim @cell <= @end
  claim if @cell < @end and @cell % 64 != 0 { @stretches.resume_at(@cell, @later, @number) }

pub Walk is Iterator {
  inline fn next(edit self) -> Stretch? {
    claim (result is none) == (old @cell == @end)
    claim identical(@stretches, old @stretches) and @end == old @end
    claim if result is some(stretch) {
      @stretches.has(stretch)
        and stretch.first_cell == old @cell
        and @cell == old @cell + stretch.size
    } else {
      @cell == @end
    }

    if @cell >= @end { return none }

    lane = @cell % 64
    if lane == 0 {
      word = @stretches.firsts.words[@cell / 64]
      proof rank_by_words(@stretches.firsts, @cell)
      (@later, @number) = (word.bits, word.before)
    }

    prove @stretches.resume_at(@cell, @later, @number)
    prove masks.first_set_bit(@later) == lane
    @later = masks.clear_first_set_bit(@later)
    end = min(@cell - lane + masks.first_set_bit(@later), @end)
    prove @cell < end and every cell in @cell + 1..end { not @stretches.firsts.has(cell) }
    prove every cell in @cell..end { @stretches.first_of(cell) == @cell } by {
      share_a_first(@stretches, @cell, cell)
    }

    stretch = Stretch { number: @number, first_cell: u32(@cell), size: u32(end - @cell) }
    proof rank_is_level(@stretches.firsts, @cell + 1, end)
    (@cell, @number) = (end, @number + 1)
    stretch
  }
}

internal spec fn Stretches.first_of(self, cell: Int) -> Int {
  claim min(cell, 0) <= result <= cell

  if cell <= 0 or @firsts.has(cell) { cell } else { @first_of(cell - 1) }
}

internal spec fn Stretches.has(self, stretch: Stretch) -> Bool {
  first = stretch.first_cell
  0 < stretch.size <= 64 - first % 64
    and @firsts.has(first)
    and stretch.number == @firsts.rank(first)
    and every cell in first..first + stretch.size { @first_of(cell) == first }
}

// A stretch has one owner, and is either all interior or in a row in that owner's boundary.
internal spec fn Stretches.suit(self, owners: [u32], boundaries: [Boundary]) -> Bool {
  @firsts.has(0)
    and (every cell in 1..owners.size { @firsts.has(cell) or owners[cell] == owners[cell - 1] })
    and every boundary in boundaries {
      every at, cell in boundary.cells {
        (@firsts.has(cell) or follows_on(boundary.cells, at))
          and (@firsts.has(cell + 1) or follows_on(boundary.cells, at + 1))
      }
    }
}

spec fn follows_on(cells: [u32], at: Int) -> Bool {
  0 < at < cells.size and cells[at - 1] + 1 == cells[at]
}

spec fn has_ends(firsts: [u64], cells: [u32], count: Int) -> Bool {
  every at, cell in cells {
    if at < count {
      (bits.has(firsts, cell) or follows_on(cells, at))
        and (bits.has(firsts, cell + 1) or follows_on(cells, at + 1))
    }
  }
}

spec fn has_new_owners(word: u64, owners: [u32], start: Int) -> Bool {
  0 <= start and has_bit(word, 0) and every cell in start + 1..min(start + 64, owners.size) {
    has_bit(word, cell - start) or owners[cell] == owners[cell - 1]
  }
}

spec fn Stretches.resume_at(self, cell: Int, later: u64, number: Int) -> Bool {
  @firsts.has(cell) and number == @firsts.rank(cell) and every k in 0..64 {
    has_bit(later, k) == (k >= cell % 64 and has_bit(@firsts.words[cell / 64].bits, k))
  }
}

proof fn share_a_first(stretches: Stretches, first: Int, cell: Int) {
  require 0 <= first <= cell and stretches.firsts.has(first)
  require every between in first + 1..=cell { not stretches.firsts.has(between) }
  claim stretches.first_of(cell) == first

  if first < cell { share_a_first(stretches, first, cell - 1) }
}
