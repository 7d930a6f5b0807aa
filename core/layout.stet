import bitset { BitSet }
import masks
import ./fluids { Fluids }
import ./mesh { Mesh }
import ./offsets { Offsets }
import ./partitioning { Link, Partitioning }
import ./problem { Problem }
import ./ranges { Exchange, Run, Section, Span, add_run }
import ./remap { Remap }
import ./schema { Schema }

// Says where each value is in the vector, which the caller keeps. Asking about a cell, a partition
// or an unknown that doesn't exist is the caller's mistake, and panics as a bad index does.
pub type Layout {
  pub readonly schema: Schema,
  pub readonly fluids: List<Fluids>,  // What each cell holds.
  partitioning: Frozen<Partitioning>,
  offsets: Offsets,  // Where each slot's record starts, and then where the last one ends.
}

// What one position in the vector holds. It's a copy unless the partition owns the cell.
pub data Entry { partition: Int, cell: Int, unknown: Int }

// `owners` and `fluids` have an item for each of the mesh's cells. Partitions are numbered from 0.
pub fn Layout.new(
  mesh: Mesh,
  owners: [u32],
  partition_count: u32,
  take schema: Schema,
  fluids: [Fluids],
) -> Layout fails Problem {
  claim if succeeds { result.is_packed() }

  if fluids.size != mesh.cell_count { fail :wrong_fluids_count(fluids.size, mesh.cell_count) }

  partitioning = Partitioning.new(mesh, owners, partition_count)
  var offsets = List.filled(partitioning.cells.size + 1, 0)
  for slot, cell in partitioning.cells {
    offsets[slot + 1] = offsets[slot] + schema.width(fluids[cell])
  }

  Layout { schema, fluids, partitioning: Frozen.of(partitioning), offsets: Offsets.new(offsets) }
}

// Changes the layout to suit new fluids, and returns the remap that brings a vector along. The
// remap covers copies too, so one that was up to date still is.
pub fn Layout.update(edit self, fluids: [Fluids]) -> Remap fails Problem {
  claim fails == (fluids.size != old @fluids.size)
  claim if fails { identical(self, old self) }
  tested claim if (old self).is_packed() { @is_packed() }

  if fluids.size != @fluids.size { fail :wrong_fluids_count(fluids.size, @fluids.size) }

  var remap = Remap.new(@schema.unknown_count), done = 0
  for slot in @changed_slots(fluids).iter() {
    remap.keep(@offsets.at(slot) - remap.old_size)
    @offsets.shift(done, slot + 1, remap.new_size - remap.old_size)
    cell = @partitioning.cells[slot]
    remap_record(edit remap, @schema, cell, @fluids[cell], fluids[cell])
    done = slot + 1
  }

  remap.keep(@size() - remap.old_size)
  @offsets.shift(done, @offsets.size(), remap.new_size - remap.old_size)
  @fluids.copy_from(fluids)
  remap
}

// The slots of the cells whose fluids differ from these, and of their copies.
simd fn Layout.changed_slots(self, fluids: [Fluids]) -> BitSet {
  require fluids.size == @fluids.size

  var slots = BitSet.new(), start: Size = 0
  while start + 64 <= fluids.size {
    var changed = masks.bitmask_x64(lane => fluids[start + lane] != @fluids[start + lane])
    while changed != 0 {
      slots.add(@partitioning.home_slots[start + masks.first_set_bit(changed)])
      changed = masks.clear_first_set_bit(changed)
    }

    start += 64
  }

  for cell in start..fluids.size {
    if fluids[cell] != @fluids[cell] { slots.add(@partitioning.home_slots[cell]) }
  }

  for section in @partitioning.sections {
    for at, cell in @cells_in(section.copies) {
      if fluids[cell] != @fluids[cell] { slots.add(section.copies.start + at) }
    }
  }

  slots
}

// Adds one record to a remap, by merging the unknowns that it had with those that it needs.
fn remap_record(edit remap: Remap, schema: Schema, cell: u32, before: Fluids, after: Fluids) {
  var done = 0
  for unknown in schema.unknowns(after) {
    if schema.position(before, unknown) is some(position) {
      remap.discard(position - done)
      remap.keep(1)
      done = position + 1
    } else {
      remap.add(cell, unknown)
    }
  }

  remap.discard(schema.width(before) - done)
}

// The number of values in the vector, counting copies.
pub fn Layout.size(self) -> Size { @offsets.at(@partitioning.cells.size) }

pub fn Layout.cell_count(self) -> Size { @fluids.size }

pub fn Layout.partition_count(self) -> Size { @partitioning.sections.size }

pub fn Layout.owner(self, cell: Int) -> Int {
  require 0 <= cell < @cell_count()

  @partitioning.partition_at(@partitioning.home_slots[cell])
}

// Where a cell's owner keeps its values. For rock, that's an empty span.
pub fn Layout.record(self, cell: Int) -> Span {
  require 0 <= cell < @cell_count()

  @record_at(@partitioning.home_slots[cell])
}

// Where a partition keeps a cell's values, or none if it neither owns nor copies that cell.
pub fn Layout.record_in(self, partition: Int, cell: Int) -> Span? {
  require 0 <= partition < @partition_count(), 0 <= cell < @cell_count()

  @record_at(try @partitioning.slot_in(partition, cell))
}

// Where a cell's owner keeps one of its unknowns, or none if the cell doesn't need that one now.
pub fn Layout.offset(self, cell: Int, unknown: Int) -> Int? {
  @record(cell).start + try @schema.position(@fluids[cell], unknown)
}

// Like `offset`, but within one partition's section, so it finds that partition's copies too.
pub fn Layout.offset_in(self, partition: Int, cell: Int, unknown: Int) -> Int? {
  record = @record_in(partition, cell)
  position = try @schema.position(@fluids[cell], unknown)
  (try record).start + position
}

// The reverse of `offset_in`, as for naming the cell that has the worst residual.
pub fn Layout.entry_at(self, offset: Int) -> Entry {
  require 0 <= offset < @size()

  slot = @offsets.last_up_to(offset)
  cell = @partitioning.cells[slot]
  unknown = @schema.unknowns(@fluids[cell])[offset - @offsets.at(slot)]
  Entry { partition: @partitioning.partition_at(slot), cell, unknown }
}

// Where a partition's values are in the vector.
pub fn Layout.section(self, partition: Int) -> Section {
  slots = @slots_of(partition)
  Section {
    interior: @values_in(slots.interior),
    boundary: @values_in(slots.boundary),
    copies: @values_in(slots.copies),
  }
}

// These three list the cells of a section's spans, rock included, in the order of their records.
pub fn Layout.interior_cells(self, partition: Int) -> [u32] {
  @cells_in(@slots_of(partition).interior)
}

pub fn Layout.boundary_cells(self, partition: Int) -> [u32] {
  @cells_in(@slots_of(partition).boundary)
}

pub fn Layout.copied_cells(self, partition: Int) -> [u32] { @cells_in(@slots_of(partition).copies) }

// The ranges that neighbors have to exchange, in order of receiver and then of sender. Two
// partitions that touch always have an exchange each way, even if there's nothing in it just now.
pub fn Layout.exchanges(self) -> List<Exchange> {
  var exchanges = List<Exchange>()
  for receiver in 0..@partition_count() {
    span = @partitioning.links_into(receiver)
    for links in @partitioning.links[span.start..span.end].chunks_by(link => link.sender) {
      var runs = List<Run>()
      for link in links { add_run(edit runs, @values_along(link)) }
      start = @offsets.at(links[0].to)
      into = Span { start, end: start + runs.sum(run => run.size) }
      exchanges.push(Exchange { sender: links[0].sender, receiver, runs, into })
    }
  }

  exchanges
}

// Carries out every exchange, for a caller that has the whole vector in one memory.
pub fn Layout.refresh_copies<T: Plain>(self, edit values: [T]) fails Problem {
  claim never allocates

  if values.size != @size() { fail :wrong_vector_size(values.size, @size()) }

  for link in @partitioning.links {
    run = @values_along(link)
    values.copy_items(run.from, run.to, run.size)
  }
}

fn Layout.slots_of(self, partition: Int) -> Section {
  require 0 <= partition < @partition_count()

  @partitioning.sections[partition]
}

fn Layout.cells_in(self, slots: Span) -> [u32] { @partitioning.cells[slots.start..slots.end] }

fn Layout.values_in(self, slots: Span) -> Span {
  Span { start: @offsets.at(slots.start), end: @offsets.at(slots.end) }
}

fn Layout.values_along(self, slots: Link) -> Run {
  source = @values_in(Span { start: slots.from, end: slots.from + slots.size })
  Run { from: source.start, to: @offsets.at(slots.to), size: source.size() }
}

fn Layout.record_at(self, slot: Size) -> Span { @values_in(Span { start: slot, end: slot + 1 }) }

// The vector has no gaps: each record starts where the last one ends, and is just wide enough.
spec fn Layout.is_packed(self) -> Bool {
  if @offsets.size() != @partitioning.cells.size + 1 or @offsets.exact(0) != 0 { return false }

  every slot, cell in @partitioning.cells {
    cell < @fluids.size
      and @offsets.exact(slot + 1) - @offsets.exact(slot) == @schema.width(@fluids[cell])
  }
}
