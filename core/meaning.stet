// The terms that a layout's claims use, and then the laws that hold for every layout.

part of layout

spec fn Layout.starts(self) -> List<Int> {
  packed_starts(@schema, fluids_by_slot(@partitioning.cells, @fluids))
}

spec fn Layout.labels(self) -> List<Label> {
  packed_labels(@schema, fluids_by_slot(@partitioning.cells, @fluids))
}

// Whether a position is where this partition keeps this unknown of this cell.
pub spec fn Layout.holds(self, at: Int, entry: Entry) -> Bool {
  0 <= at < @labels().size
    and 0 <= entry.partition < @partitioning.sections.size
    and @partitioning.sections[entry.partition].has(@labels()[at].record)
    and @partitioning.cells[@labels()[at].record] == entry.cell
    and @labels()[at].unknown == entry.unknown
}

// Two layouts have the same schema, and the same cells and copies in the same order.
pub spec fn Layout.has_same_cells(self, other: Layout) -> Bool {
  identical(@schema, other.schema) and identical(@partitioning, other.partitioning)
}

// A remap has the two layouts' sizes. Each run joins positions of the same partition, cell and
// unknown. Each fill is for the cell and the unknown at its position, which that cell didn't have.
pub spec fn is_remap_between(remap: Remap, before: Layout, after: Layout) -> Bool {
  remap.old_size == before.size()
    and remap.new_size == after.size()
    and remap.unknown_count == after.schema.unknown_count
    and (every run in remap.runs {
      every to in run.to..run.to + run.size {
        every entry: Entry {
          after.holds(to, entry) == before.holds(to - run.to + run.from, entry)
        }
      }
    })
    and every fill in remap.fills {
      fill.cell < before.fluids.size
        and not before.schema.needs(before.fluids[fill.cell], fill.unknown)
        and every entry: Entry {
          if after.holds(fill.at, entry) {
            entry.cell == fill.cell and entry.unknown == fill.unknown
          }
        }
    }
}

// These two pass on the partitioning's terms, which a caller's claims can't name.
pub spec fn Layout.owns(self, partition: Int, cell: Int) -> Bool {
  @partitioning.owns(partition, cell)
}

pub spec fn Layout.copies_from(self, receiver: Int, sender: Int) -> Bool {
  @partitioning.copies_from(receiver, sender)
}

// Whether a partition owns or copies a cell.
pub spec fn Layout.keeps(self, partition: Int, cell: Int) -> Bool {
  0 <= partition < @partitioning.sections.size and any slot, each in @partitioning.cells {
    @partitioning.sections[partition].has(slot) and each == cell
  }
}

// Whether a position is where a cell's owner keeps this unknown.
pub spec fn Layout.is_original(self, at: Int, cell: Int, unknown: Int) -> Bool {
  0 <= at < @labels().size
    and 0 <= cell < @fluids.size
    and @labels()[at].record == @partitioning.home(cell)
    and @labels()[at].unknown == unknown
}

pub spec fn Layout.is_record(self, span: Span, partition: Int, cell: Int) -> Bool {
  0 <= partition < @partitioning.sections.size and any slot, each in @partitioning.cells {
    @partitioning.sections[partition].has(slot)
      and each == cell
      and span.start == @starts()[slot]
      and span.end == @starts()[slot + 1]
  }
}

// Each cell has the one owner that it was given. It's in that owner's boundary if it touches
// another partition, and otherwise in its interior. Just the partitions that it touches copy it.
pub spec fn Layout.follows(self, mesh: Mesh, owners: [u32]) -> Bool {
  owners.size == @fluids.size and every partition in 0..@partition_count() {
    every cell, owner in owners {
      is_copied = is_next_to(mesh.connections, owners, cell, partition)
      is_touched = any other: u32 { is_next_to(mesh.connections, owners, cell, other) }
      @owns(partition, cell) == (owner == partition)
        and @keeps(partition, cell) == (owner == partition or is_copied)
        and @interior_cells(partition).has(u32(cell)) == (owner == partition and not is_touched)
        and @boundary_cells(partition).has(u32(cell)) == (owner == partition and is_touched)
        and @copied_cells(partition).has(u32(cell)) == is_copied
    }
  }
}

// Whether a position is for the same cell and unknown as an owner's value.
pub spec fn Layout.is_copy_of(self, at: Int, original: Int) -> Bool {
  0 <= at < @labels().size
    and @is_original(original, @partitioning.cells[@labels()[at].record], @labels()[at].unknown)
}

// Whatever can be looked up now has the value that the same lookup found before, or else its
// default.
pub spec fn Layout.is_remapped<T: Exact>(
  self,
  values: [T],
  before: Layout,
  old_values: [T],
  defaults: [T],
) -> Bool {
  values.size == @size() and every partition in 0..@partition_count() {
    every cell in 0..@cell_count() {
      every unknown in 0..@schema.unknown_count {
        if @offset_in(partition, cell, unknown) is some(at) {
          identical(
            values[at],
            if before.offset_in(partition, cell, unknown) is some(was) {
              old_values[was]
            } else {
              defaults[unknown]
            },
          )
        }
      }
    }
  }
}

// Whatever a partition can look up has the value that the cell's owner had.
pub spec fn Layout.has_owners_values<T: Exact>(self, values: [T], old_values: [T]) -> Bool {
  every partition in 0..@partition_count() {
    every cell in 0..@cell_count() {
      every unknown in 0..@schema.unknown_count {
        if @offset_in(partition, cell, unknown) is some(at) {
          @offset(cell, unknown) is some(original) and identical(values[at], old_values[original])
        }
      }
    }
  }
}

// No value has two positions.
pub proof fn has_one_position(layout: Layout, entry: Entry, a: Int, b: Int) {
  claim if layout.holds(a, entry) and layout.holds(b, entry) { a == b }

  if layout.holds(a, entry) and layout.holds(b, entry) {
    slots_differ(
      layout.partitioning.value,
      entry.partition,
      layout.labels()[a].record,
      layout.labels()[b].record,
    )
  }
}

// No two values share a position.
pub proof fn has_one_entry(layout: Layout, at: Int, a: Entry, b: Entry) {
  claim if layout.holds(at, a) and layout.holds(at, b) { a == b }
}

// The vector has only values that are needed. Each is in the span of its section that lists its
// cell, so interior cells come before boundary cells, and those before copies.
pub proof fn is_in_the_right_span(layout: Layout, at: Int, entry: Entry) {
  spec section = layout.section(entry.partition)
  spec cell = u32(entry.cell)

  require layout.holds(at, entry)

  claim at < layout.size()
    and layout.keeps(entry.partition, cell)
    and layout.schema.needs(layout.fluids[cell], entry.unknown)
  claim section.whole().has(at)
  claim section.interior.has(at) == layout.interior_cells(entry.partition).has(cell)
  claim section.boundary.has(at) == layout.boundary_cells(entry.partition).has(cell)
  claim section.copies.has(at) == layout.copied_cells(entry.partition).has(cell)
  claim section.owned().has(at) == layout.owns(entry.partition, cell)
  claim section.owned().has(at) == layout.is_original(at, cell, entry.unknown)

  slots = layout.partitioning.sections[entry.partition]
  prove every slot, each in layout.partitioning.cells {
    if slots.has(slot) and each == entry.cell { slot == layout.labels()[at].record }
  } by {
    slots_differ(layout.partitioning.value, entry.partition, slot, layout.labels()[at].record)
  }
}

// The sections fill the vector, in order of partition.
pub proof fn sections_fill_the_vector(layout: Layout) {
  spec count = layout.partition_count()

  claim layout.size() == if count == 0 { 0 } else { layout.section(count - 1).copies.end }
  claim every partition in 0..count {
    layout.section(partition).interior.start
      == if partition == 0 { 0 } else { layout.section(partition - 1).copies.end }
  }
}

// So what `Layout.new` claims of the mesh still holds after any updates.
pub proof fn still_follows(before: Layout, after: Layout, mesh: Mesh, owners: [u32]) {
  require before.follows(mesh, owners) and after.has_same_cells(before)
  claim after.follows(mesh, owners)
}

// Two partitions copy from each other just if they touch. So they have an exchange each way or
// none, and neither is left waiting for a message that the other doesn't send.
pub proof fn neighbors_copy_each_other(layout: Layout, mesh: Mesh, owners: [u32], a: Int, b: Int) {
  require layout.follows(mesh, owners) and owners.size == mesh.cell_count
  require 0 <= a < layout.partition_count() and 0 <= b < layout.partition_count()
  claim layout.copies_from(a, b)
    == (a != b and any (one, other) in mesh.connections {
      (owners[one] == a and owners[other] == b) or (owners[one] == b and owners[other] == a)
    })
}

// A run brings each value that survives, and there's a fill for each one that's new.
pub proof fn is_kept_or_filled(remap: Remap, before: Layout, after: Layout, entry: Entry, to: Int) {
  require after.has_same_cells(before)
    and is_remap_between(remap, before, after)
    and after.holds(to, entry)
  claim if before.schema.needs(before.fluids[entry.cell], entry.unknown) {
    every was in 0..before.size() {
      if before.holds(was, entry) { joins(remap.runs, was, to) }
    }
  } else {
    any fill in remap.fills { fill.at == to and fill.unknown == entry.unknown }
  }

  if remap.runs.find_where(run => run.lands_on(to)) is some(number) {
    from = to - remap.runs[number].to + remap.runs[number].from
    prove before.holds(from, entry) and joins(remap.runs, from, to)
    prove every was in 0..before.size() {
      if before.holds(was, entry) { was == from }
    } by {
      has_one_position(before, entry, from, was)
    }
  } else {
    prove to < remap.new_size and not is_landed_on(remap.runs, to)
    prove any fill in remap.fills { fill.at == to }
  }
}

pub proof fn remapping_loses_nothing<T: Exact>(
  remap: Remap,
  before: Layout,
  old_values: [T],
  after: Layout,
  values: [T],
  defaults: [T],
) {
  require after.has_same_cells(before) and is_remap_between(remap, before, after)
  require old_values.size == before.size()
    and values.size == after.size()
    and defaults.size == after.schema.unknown_count
  require remap.is_applied(old_values, values, defaults)
  claim after.is_remapped(values, before, old_values, defaults)

  prove every partition in 0..after.partition_count() {
    every cell in 0..after.cell_count() {
      every unknown in 0..after.schema.unknown_count {
        if after.offset_in(partition, cell, unknown) is some(at) {
          identical(
            values[at],
            if before.offset_in(partition, cell, unknown) is some(was) {
              old_values[was]
            } else {
              defaults[unknown]
            },
          )
        }
      }
    }
  } by {
    entry = Entry { partition, cell, unknown }
    if after.offset_in(partition, cell, unknown) is some(to) {
      is_kept_or_filled(remap, before, after, entry, to)
    }
  }
}
