// Finds the records that new fluids change, and the remap that follows from those.

part proofs/changes

import masks
import parallel
import ./batches { Batches }
import ./bits
import ./fluids { Fluids }
import ./offsets { Offsets, offset_is_read }
import ./packing { Label, fluids_by_slot, packed_labels, packed_starts }
import ./partitioning { Link, Partitioning, is_home_or_copy }
import ./ranges { Span, joins }
import ./remap { Remap }
import ./schema { Schema }
import ./shifts { Resize, are_rising, growth_before }

// Each batch makes a remap of its own. Joining them after this many keeps their memory small.
const batches_per_round = 32

// A layout's parts as they were before an update, and the fluids after it.
internal data Change {
  schema: read Schema,
  partitioning: read Partitioning,
  offsets: read Offsets,
  before: [Fluids],
  after: [Fluids],
}

// Returns the remap, and the records that change size. The cores share the work in batches of cells
// or of slots, whose size has no effect on the answer.
internal fn Change.plan(self, batch_size: Size) -> (Remap, List<Resize>) {
  require batch_size > 0 and batch_size % 64 == 0
  proved require @is_sound()
  claim @is_plan(result.0, result.1, 0, @partitioning.cells.size)

  changed = @changed_slots(batch_size)
  batches = Batches.new(@partitioning.cells.size, batch_size)
  if batches.count() == 1 { return @plan_batch(changed, batches.span(0)) }

  var remap = Remap.new(@schema.unknown_count), resizes = List<Resize>()
  remap.reserve(2 * changed.sum(word => word.count_ones()))  // Few changes need more than two.
  for round in 0..batches.count().ceil_div(batches_per_round) {
    invariant @is_plan(
      remap,
      resizes,
      0,
      min(round * batches_per_round * batch_size, @partitioning.cells.size),
    )

    first = round * batches_per_round
    count = min(batches_per_round, batches.count() - first)
    pieces = parallel.filled_by(count, at => @plan_batch(changed, batches.span(first + at)))
    for at, (piece, resized) in pieces {
      invariant @is_plan(remap, resizes, 0, batches.start(first + at))

      @join(edit remap, edit resizes, piece, resized, proof_only(batches.span(first + at)))
    }
  }

  (remap, resizes)
}

// Carries a plan on with that of the next slots.
fn Change.join(
  self,
  edit remap: Remap,
  edit resizes: List<Resize>,
  piece: Remap,
  resized: [Resize],
  slots: ProofOnly<Span>,
) {
  proved require @is_plan(remap, resizes, 0, slots.start)
    and @is_plan(piece, resized, slots.start, slots.end)
  claim @is_plan(remap, resizes, 0, slots.end)

  remap.append(piece)
  resizes.extend(resized)
}

// A bit for each slot, which is set for the cells that change and for their copies.
fn Change.changed_slots(self, batch_size: Size) -> List<u64> {
  proved require @is_sound()
  claim @are_marked(result, 0, @partitioning.cells.size)

  var slots = @mark_homes(batch_size)
  spec homes = slots
  for done, link in @partitioning.links {
    invariant every slot: Size {
      if bits.has(homes, slot) { bits.has(slots, slot) }
    }

    invariant every i, each in @partitioning.links {
      i >= done or @are_marked(slots, each.to, each.to + each.size)
    }

    mark_copies(edit slots, link)
  }

  prove every slot, cell in @partitioning.cells { not @changes(cell) or bits.has(slots, slot) } by {
    is_home_or_copy(@partitioning, slot)
  }

  slots
}

// Some of the 64 slots from `first` on. Bit k of `mask` stands for the slot `first + k`.
type SlotMask { first: u32, mask: u64 }

fn Change.mark_homes(self, batch_size: Size) -> List<u64> {
  claim every cell in 0..@after.size {
    if @changes(cell) { bits.has(result, @partitioning.home(cell)) }
  }

  var slots = bits.none_up_to(@partitioning.cells.size)
  batches = Batches.new(@after.size, batch_size).map(cells => @changed_homes(cells))
  prove every cell in 0..@after.size {
    if @changes(cell) {
      has_slot(batches[cell / batch_size], @partitioning.home(cell))
    }
  }

  for done, found in batches {
    invariant every i in 0..done {
      every slot: Size {
        if has_slot(batches[i], slot) { bits.has(slots, slot) }
      }
    }

    mark_masks(edit slots, found)
  }

  slots
}

fn mark_masks(edit slots: [u64], found: [SlotMask]) {
  claim every slot: Size {
    if bits.has(old slots, slot) or has_slot(found, slot) { bits.has(slots, slot) }
  }

  for each in found { bits.set_from(edit slots, each.first, each.mask) }
}

inline fn mark_copies(edit slots: [u64], link: Link) {
  claim every slot: Size {
    if bits.has(old slots, slot) { bits.has(slots, slot) }
  }

  claim every slot in link.to..link.to + link.size {
    if bits.has(old slots, slot - link.to + link.from) { bits.has(slots, slot) }
  }

  for at in 0..link.size by 64 {
    changed = bits.read(slots, link.from + at, min(link.size - at, 64))
    bits.set_from(edit slots, link.to + at, changed)
  }
}

// The homes of those of these cells that change, with a mask for each stretch that has any.
simd fn Change.changed_homes(self, cells: Span) -> List<SlotMask> {
  claim @are_found(result, cells.start, cells.end)

  var found = List<SlotMask>()
  for start in cells.start..cells.end by 64 {
    end = min(start + 64, cells.end)
    changed = differences(@before[start..end], @after[start..end])

    if changed == 0 { continue }

    for stretch in @partitioning.stretches.within(Span { start, end }) {
      invariant identical(_rest.stretches, @partitioning.stretches)
        and _rest.end == end
        and _rest.cell >= start
      invariant @are_found(found, cells.start, _rest.cell)

      own = bits.lowest(changed >> (stretch.first_cell % 64), stretch.size)

      if own != 0 {
        found.push(SlotMask { first: @partitioning.first_slots[stretch.number], mask: own })
      }
    }
  }

  found
}

inline fn differences(before: [Fluids], after: [Fluids]) -> u64 {
  require before.size == after.size, after.size <= 64
  claim every k in 0..64 {
    has_bit(result, k) == (k < after.size and before[k] != after[k])
  }

  if after.size == 64 {
    return masks.bitmask_x64(lane => before[lane] != after[lane])
  }

  var mask: u64 = 0
  for lane in 0..after.size { mask |= u64(before[lane] != after[lane]) << lane }

  mask
}

// Plans for just these slots' part of the vector.
fn Change.plan_batch(self, changed: [u64], slots: Span) -> (Remap, List<Resize>) {
  require slots.start % 64 == 0, slots.end % 64 == 0 or slots.end == @partitioning.cells.size
  require slots.end <= @partitioning.cells.size
  proved require @is_sound() and @are_marked(changed, 0, @partitioning.cells.size)
  claim @is_plan(result.0, result.1, slots.start, slots.end)

  var remap = Remap.new(@schema.unknown_count), resizes = List<Resize>()
  origin = @old_start(slots.start)
  records = @gather(changed, slots)
  remap.reserve(records.size + 1)
  for at, record in records {
    spec done = if at == 0 { slots.start } else { records[at - 1].slot + 1 }

    // The plan is right up to the end of the last record that changed.
    invariant @is_plan(remap, resizes, slots.start, done)

    spec earlier = remap
    remap.keep(record.start - origin - remap.old_size)
    proof keeps_a_row(self, earlier, remap, resizes, slots.start, done, record.slot)
    spec kept = remap
    remap.change_record(@schema, record.cell, record.before, record.after)
    proof changes_a_record(self, kept, remap, slots.start, record)
    growth = @schema.width(record.after) - @schema.width(record.before)
    proof adds_a_resize(self, resizes, slots.start, Resize { slot: record.slot, growth })
    if growth != 0 { resizes.push(Resize { slot: record.slot, growth }) }
  }

  spec earlier = remap
  remap.keep(@old_start(slots.end) - origin - remap.old_size)
  proof keeps_a_row(
    self,
    earlier,
    remap,
    resizes,
    slots.start,
    if records.last() is some(last) { last.slot + 1 } else { slots.start },
    slots.end,
  )
  (remap, resizes)
}

fn Change.old_start(self, slot: Size) -> Int {
  proved require @is_sound() and slot <= @partitioning.cells.size
  claim result == @old_starts()[slot]

  proof offset_is_read(@offsets, @partitioning, @schema, @before, slot)
  @offsets.of_slot(@partitioning, slot)
}

type ChangedRecord { start: Size, slot: u32, cell: u32, before: Fluids, after: Fluids }

// Most of these reads miss the cache. In a short loop of their own, many can be under way at once.
fn Change.gather(self, changed: [u64], slots: Span) -> List<ChangedRecord> {
  proved require slots.start % 64 == 0, slots.end % 64 == 0 or slots.end == @partitioning.cells.size
  proved require @is_sound() and @are_marked(changed, 0, @partitioning.cells.size)
  claim every j, record in result {
    @is_record(record)
      and slots.has(record.slot)
      and every i in 0..j { result[i].slot < record.slot }
  }

  claim every slot, cell in @partitioning.cells {
    if slots.has(slot) and @changes(cell) {
      any record in result { record.slot == slot }
    }
  }

  numbers = bits.list(changed, slots)
  var records = numbers.map(slot => {
    cell = @partitioning.cells[slot]
    ChangedRecord {
      start: @offsets.starts[cell],
      slot,
      cell,
      before: @before[cell],
      after: @after[cell],
    }
  })

  spec homes = records
  var link = @partitioning.first_link_past(slots.start)
  for at, edit record in records {
    invariant at == homes.size or every i in 0..link {
      @partitioning.links[i].to + @partitioning.links[i].size <= numbers[at]
    }

    invariant every i, home in homes {
      if i < at {
        records[i].slot == numbers[i] and @is_record(records[i])
      } else {
        records[i] == home
      }
    }

    while @partitioning.links.get(link) is some(each) and each.to + each.size <= record.slot {
      invariant 0 <= link <= @partitioning.links.size
      invariant every i in 0..link {
        @partitioning.links[i].to + @partitioning.links[i].size <= record.slot
      }

      link += 1
    }

    proof offset_is_read(@offsets, @partitioning, @schema, @before, record.slot)
    record.start += @offsets.distance_from_home(@partitioning, record.slot, link)
  }

  records
}

internal spec fn Change.old_starts(self) -> List<Int> {
  packed_starts(@schema, fluids_by_slot(@partitioning.cells, @before))
}

internal spec fn Change.new_starts(self) -> List<Int> {
  packed_starts(@schema, fluids_by_slot(@partitioning.cells, @after))
}

spec fn Change.old_labels(self) -> List<Label> {
  packed_labels(@schema, fluids_by_slot(@partitioning.cells, @before))
}

spec fn Change.new_labels(self) -> List<Label> {
  packed_labels(@schema, fluids_by_slot(@partitioning.cells, @after))
}

internal spec fn Change.is_sound(self) -> Bool {
  @before.size == @partitioning.cell_count
    and @after.size == @before.size
    and @offsets.agree_with(@partitioning, @old_starts())
}

// Whether a remap and its resizes are right for the slots from `first` up to `end`.
internal spec fn Change.is_plan(
  self,
  remap: Remap,
  resizes: [Resize],
  first: Int,
  end: Int,
) -> Bool {
  @is_remap(remap, first, end) and @are_resizes(resizes, first, end)
}

internal spec fn Change.is_remap(self, remap: Remap, first: Int, end: Int) -> Bool {
  0 <= first <= end <= @partitioning.cells.size
    and remap.old_size == @old_starts()[end] - @old_starts()[first]
    and remap.new_size == @new_starts()[end] - @new_starts()[first]
    and @is_right(remap, @old_starts()[first], @new_starts()[first])
}

// Its runs move only survivors, and it fills only what's new. Its positions count from these
// starts.
spec fn Change.is_right(self, remap: Remap, old_start: Int, new_start: Int) -> Bool {
  remap.unknown_count == @schema.unknown_count
    and (every fill in remap.fills { @appears(new_start + fill.at, fill.cell, fill.unknown) })
    and every from: Size {
      every to: Size {
        if joins(remap.runs, from, to) { @survives(old_start + from, new_start + to) }
      }
    }
}

spec fn Change.survives(self, from: Int, to: Int) -> Bool {
  0 <= from < @old_labels().size
    and 0 <= to < @new_labels().size
    and @old_labels()[from] == @new_labels()[to]
}

spec fn Change.appears(self, at: Int, cell: u32, unknown: u32) -> Bool {
  0 <= at < @new_labels().size
    and cell < @before.size
    and @partitioning.cells[@new_labels()[at].record] == cell
    and @new_labels()[at].unknown == unknown
    and not @schema.needs(@before[cell], unknown)
}

spec fn Change.are_resizes(self, resizes: [Resize], first: Int, end: Int) -> Bool {
  0 <= first <= end <= @partitioning.cells.size
    and are_rising(resizes)
    and (every resize in resizes { first <= resize.slot < end })
    and every slot: Size {
      growth_before(resizes, slot) == @distance(slot.clamp(first, end)) - @distance(first)
    }
}

spec fn Change.distance(self, slot: Int) -> Int {
  require 0 <= slot <= @partitioning.cells.size

  @new_starts()[slot] - @old_starts()[slot]
}
