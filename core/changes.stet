// Finds the records that new fluids change, and the remap that follows from those.

import masks
import parallel
import ./batches { Batches }
import ./bits
import ./fluids { Fluids }
import ./offsets { Offsets }
import ./partitioning { Partitioning }
import ./ranges { Span }
import ./remap { Remap }
import ./schema { Schema }
import ./shifts { Resize }

// Each batch makes a remap of its own. Joining them after this many keeps their memory small.
const batches_per_round = 32

// A layout's parts as they were before an update, and the fluids after it.
internal data Change {
  schema: read Schema,
  partitioning: read Partitioning,
  offsets: read Offsets,
  before: [Fluids],
  after: [Fluids],
}

// Returns the remap, and the records that change size. The cores share the work in batches of cells
// or of slots, whose size has no effect on the answer.
internal fn Change.plan(self, batch_size: Size) -> (Remap, List<Resize>) {
  require batch_size > 0 and batch_size % 64 == 0

  changed = @changed_slots(batch_size)
  batches = Batches.new(@partitioning.cells.size, batch_size)
  if batches.count() == 1 { return @plan_batch(changed, batches.span(0)) }

  var remap = Remap.new(@schema.unknown_count), resizes = List<Resize>()
  remap.reserve(2 * changed.sum(word => word.count_ones()))  // Few changes need more than two.
  for first in 0..batches.count() by batches_per_round {
    count = min(batches_per_round, batches.count() - first)
    for (piece, resized) in parallel.filled_by(
      count,
      at => @plan_batch(changed, batches.span(first + at)),
    ) {
      remap.append(piece)
      resizes.extend(resized)
    }
  }

  (remap, resizes)
}

// A bit for each slot, which is set for the cells that change and for their copies.
fn Change.changed_slots(self, batch_size: Size) -> List<u64> {
  var slots = bits.none_up_to(@partitioning.cells.size)
  for found in Batches.new(@after.size, batch_size).map(cells => @changed_homes(cells)) {
    for (slot, changed) in found { bits.set_from(edit slots, slot, changed) }
  }

  for link in @partitioning.links {
    for at in 0..link.size by 64 {
      changed = bits.read(slots, link.from + at, min(link.size - at, 64))
      bits.set_from(edit slots, link.to + at, changed)
    }
  }

  slots
}

// For each stretch of these cells that has a change, its first slot and a mask of its changes.
simd fn Change.changed_homes(self, cells: Span) -> List<(u32, u64)> {
  var found = List<(u32, u64)>()
  for start in cells.start..cells.end by 64 {
    end = min(start + 64, cells.end)
    changed = differences(@before[start..end], @after[start..end])
    if changed == 0 { continue }

    for stretch in @partitioning.stretches.within(Span { start, end }) {
      own = bits.lowest(changed >> (stretch.first_cell % 64), stretch.size)
      if own != 0 { found.push((@partitioning.first_slots[stretch.number], own)) }
    }
  }

  found
}

inline fn differences(before: [Fluids], after: [Fluids]) -> u64 {
  require before.size == after.size, after.size <= 64

  if after.size == 64 {
    return masks.bitmask_x64(lane => before[lane] != after[lane])
  }

  var mask: u64 = 0
  for lane in 0..after.size { mask |= u64(before[lane] != after[lane]) << lane }
  mask
}

// Plans for just these slots' part of the vector.
fn Change.plan_batch(self, changed: [u64], slots: Span) -> (Remap, List<Resize>) {
  var remap = Remap.new(@schema.unknown_count), resizes = List<Resize>()
  origin = @offsets.of_slot(@partitioning, slots.start)
  records = @gather(changed, slots)
  remap.reserve(records.size + 1)
  for record in records {
    remap.keep(record.start - origin - remap.old_size)
    remap_record(edit remap, @schema, record)
    growth = @schema.width(record.after) - @schema.width(record.before)
    if growth != 0 { resizes.push(Resize { slot: record.slot, growth }) }
  }

  remap.keep(@offsets.of_slot(@partitioning, slots.end) - origin - remap.old_size)
  (remap, resizes)
}

type ChangedRecord { start: Size, slot: u32, cell: u32, before: Fluids, after: Fluids }

// Most of these reads miss the cache. In a short loop of their own, many can be under way at once.
fn Change.gather(self, changed: [u64], slots: Span) -> List<ChangedRecord> {
  var records = bits.list(changed, slots).map(slot => {
    cell = @partitioning.cells[slot]
    ChangedRecord {
      start: @offsets.starts[cell],
      slot,
      cell,
      before: @before[cell],
      after: @after[cell],
    }
  })

  var link = @partitioning.first_link_past(slots.start)
  for edit record in records {
    while @partitioning.links.get(link) is some(each) and each.to + each.size <= record.slot {
      link += 1
    }

    record.start += @offsets.distance_from_home(@partitioning, record.slot, link)
  }

  records
}

// Adds one record to a remap, by merging the unknowns that it had with those that it needs.
fn remap_record(edit remap: Remap, schema: Schema, record: ChangedRecord) {
  var done = 0
  for unknown in schema.unknowns(record.after) {
    if schema.position(record.before, unknown) is some(position) {
      remap.discard(position - done)
      remap.keep(1)
      done = position + 1
    } else {
      remap.add(record.cell, unknown)
    }
  }

  remap.discard(schema.width(record.before) - done)
}
