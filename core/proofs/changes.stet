// Terms and lemmas for the steps of a plan.

part of changes

spec fn Change.changes(self, cell: Int) -> Bool {
  0 <= cell < min(@before.size, @after.size) and @before[cell] != @after[cell]
}

spec fn Change.are_marked(self, changed: [u64], first: Int, end: Int) -> Bool {
  every slot, cell in @partitioning.cells {
    if first <= slot < end and @changes(cell) { bits.has(changed, slot) }
  }
}

spec fn has_slot(found: [SlotMask], slot: Int) -> Bool {
  any each in found { has_bit(each.mask, slot - each.first) }
}

spec fn Change.are_found(self, found: [SlotMask], first: Int, end: Int) -> Bool {
  every cell in first..end {
    if @changes(cell) { has_slot(found, @partitioning.home(cell)) }
  }
}

spec fn Change.is_record(self, record: ChangedRecord) -> Bool {
  record.slot < @partitioning.cells.size
    and record.cell == @partitioning.cells[record.slot]
    and record.start == @old_starts()[record.slot]
    and @before.get(record.cell) == record.before
    and @after.get(record.cell) == record.after
}

// Records that don't change all move by the same distance.
proof fn move_together(change: Change, start: Int, end: Int) {
  require change.is_sound() and 0 <= start <= end <= change.partitioning.cells.size
  require every slot in start..end { not change.changes(change.partitioning.cells[slot]) }
  claim every slot in start..=end { change.distance(slot) == change.distance(start) }

  if start < end { move_together(change, start, end - 1) }
}

proof fn keeps_a_row(
  change: Change,
  earlier: Remap,
  remap: Remap,
  resizes: [Resize],
  first: Int,
  start: Int,
  end: Int,
) {
  require change.is_sound()
    and change.is_plan(earlier, resizes, first, start)
    and start <= end <= change.partitioning.cells.size
  require every slot in start..end { not change.changes(change.partitioning.cells[slot]) }
  require remap.has_kept(earlier, change.old_starts()[end] - change.old_starts()[start])
  claim change.is_plan(remap, resizes, first, end)

  move_together(change, start, end)
  prove every to in change.new_starts()[start]..change.new_starts()[end] {
    change.survives(to - change.distance(start), to)
  } by {
    slot = change.new_labels()[to].record
    prove start <= slot < end
    prove change.distance(slot) == change.distance(start)
      and change.distance(slot + 1) == change.distance(start)
    prove change.old_labels()[to - change.distance(start)].record == slot
  }
}

proof fn changes_a_record(
  change: Change,
  earlier: Remap,
  remap: Remap,
  first: Int,
  record: ChangedRecord,
) {
  require change.is_sound()
    and change.is_record(record)
    and change.is_remap(earlier, first, record.slot)
  require remap.old_size == earlier.old_size + change.schema.width(record.before)
    and remap.new_size == earlier.new_size + change.schema.width(record.after)
    and remap.has_changed(earlier, change.schema, record.cell, record.before, record.after)
  claim change.is_remap(remap, first, record.slot + 1)
}

proof fn adds_a_resize(change: Change, resizes: [Resize], first: Int, resize: Resize) {
  require change.are_resizes(resizes, first, resize.slot)
    and resize.slot < change.partitioning.cells.size
  require resize.growth == change.distance(resize.slot + 1) - change.distance(resize.slot)
  claim change.are_resizes(
    if resize.growth == 0 { resizes } else { resizes + [resize] },
    first,
    resize.slot + 1,
  )
}
