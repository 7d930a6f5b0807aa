part exchanges
part meaning
part local_laws
part message_laws
part proofs/layout
part proofs/local_laws
part proofs/message_laws
part proofs/update_steps
part proofs/trade_steps

import ./changes { Change }
import ./fluids { Fluids }
import ./local_layout { LocalLayout, Message, Notice, UnknownMessage }
import ./mesh { Mesh, is_next_to }
import ./offsets { Offsets, add_up_widths }
import ./packing { Label, fluids_by_slot, keep_pace, packed_labels, packed_starts }
import ./partitioning {
  Partitioning, is_among, is_home_or_copy, is_owned_or_linked, links_bring_their_senders,
  slots_differ,
}
import ./problem { Problem }
import ./ranges {
  Exchange, Run, Section, Span, add_run, are_longest, fill_in_order, is_landed_on, joins,
}
import ./refresh { Schedule, are_carried_out, are_independent, refresh_on_one_core }
import ./remap { Remap }
import ./schema { Schema }

const unknowns_per_batch = 1 << 18
const max_batch_size = 1 << 15
const min_copies_to_share = 1 << 14

// Says where each value is in the vector, which the caller keeps. Asking about a cell, a partition
// or an unknown that doesn't exist is the caller's mistake, and panics as a bad index does.
pub type Layout {
  pub readonly schema: Schema,
  pub readonly fluids: List<Fluids>,  // What each cell holds.
  partitioning: Frozen<Partitioning>,
  schedule: Frozen<Schedule>?,  // A small model has none, and is refreshed on one core.
  offsets: Offsets,
}
  claim @fluids.size == @partitioning.cell_count
  claim (@schedule is none) == (@partitioning.cells.size - @fluids.size < min_copies_to_share)
  claim if @schedule is some(schedule) { schedule.covers(@partitioning.links.size) }
  // Every offset that's kept is that of a vector with no gaps.
  claim @offsets.agree_with(
    @partitioning.value,
    packed_starts(@schema, fluids_by_slot(@partitioning.cells, @fluids)),
  )

// What one position in the vector holds. It's a copy unless the partition owns the cell.
pub data Entry { partition: Int, cell: Int, unknown: Int }

// `owners` and `fluids` have an item for each of the mesh's cells. Partitions are numbered from 0.
pub fn Layout.new(
  mesh: Mesh,
  owners: [u32],
  partition_count: u32,
  take schema: Schema,
  fluids: [Fluids],
) -> Layout fails Problem {
  claim if fluids.size == mesh.cell_count
      and owners.size == mesh.cell_count
      and owners.all(owner => owner < partition_count) {
    // A connection makes two copies at most.
    succeeds or (fails :too_many_cells and mesh.cell_count + 2 * mesh.connections.size >= 1 << 32)
  } else {
    fails
  }

  claim if succeeds {
    result.fluids == fluids
      and identical(result.schema, schema)
      and result.partition_count() == partition_count
  }

  claim if succeeds { result.follows(mesh, owners) }

  if fluids.size != mesh.cell_count { fail :wrong_fluids_count(fluids.size, mesh.cell_count) }

  partitioning = Partitioning.new(mesh, owners, partition_count)
  starts = add_up_widths(schema, partitioning.cells, cell => fluids[cell])
  offsets = Offsets.new(partitioning, starts)
  is_large = partitioning.cells.size - fluids.size >= min_copies_to_share
  schedule = if is_large { Frozen.of(Schedule.new(partitioning)) } else { none }
  layout = Layout { schema, fluids, partitioning: Frozen.of(partitioning), schedule, offsets }
  proof follows_its_partitioning(layout, mesh, owners)
  layout
}

// Changes the layout to suit new fluids, and returns the remap that brings a vector along. The
// remap covers copies too, so one that was up to date still is.
pub fn Layout.update(edit self, fluids: [Fluids]) -> Remap fails Problem {
  claim fails == (fluids.size != old @fluids.size)
  claim if fails { identical(self, old self) }
  claim if succeeds { @fluids == fluids and @has_same_cells(old self) }
  claim if succeeds { is_remap_between(result, old self, self) }

  if fluids.size != @fluids.size { fail :wrong_fluids_count(fluids.size, @fluids.size) }

  @change_fluids(fluids, batch_size_for(@schema))
}

// How many cells, and later how many slots, a core takes at a time in an update. Wide records are
// more work, so they go in smaller batches. Narrow ones stop at `max_batch_size`, which leaves
// enough batches for the cores to share.
fn batch_size_for(schema: Schema) -> Size {
  width = max(schema.unknown_count, unknowns_per_batch / max_batch_size)

  // Cells and slots are marked in words of 64 bits, and a batch has to begin where a word does.
  unknowns_per_batch.ceil_div(width).round_up(64)
}

fn Layout.change_fluids(edit self, fluids: [Fluids], batch_size: Size) -> Remap {
  proved require fluids.size == @fluids.size
  claim @fluids == fluids and @has_same_cells(old self)
  claim is_remap_between(result, old self, self)

  change = Change {
    schema: @schema,
    partitioning: @partitioning.value,
    offsets: @offsets,
    before: @fluids,
    after: fluids,
  }

  (remap, resizes) = change.plan(batch_size)
  @offsets.resize(
    @partitioning.value,
    resizes,
    proof_only((old self).starts()),
    proof_only(packed_starts(@schema, fluids_by_slot(@partitioning.cells, fluids))),
  )
  copy_fluids(edit @fluids, fluids, batch_size)
  proof labels_are_entries(remap, old self, self)
  remap
}

fn copy_fluids(edit fluids: [Fluids], source: [Fluids], batch_size: Size) {
  proved require fluids.size == source.size
  claim fluids == source

  fluids.parallel_chunks(batch_size, (start, edit batch) => {
    batch.copy_from(source[start..start + batch.size])
  })
}

// One partition's part of the layout as it is now, for a process that holds just that partition.
// From then on the two are independent.
pub fn Layout.local(self, partition: Int) -> LocalLayout {
  require 0 <= partition < @partition_count()
  claim result.partition() == partition and @agrees_with(result)

  LocalLayout.new(@partitioning.value, partition, @schema, @fluids)
}

// The number of values in the vector, counting copies.
pub fn Layout.size(self) -> Size { @offsets.size }

pub fn Layout.cell_count(self) -> Size { @fluids.size }

pub fn Layout.partition_count(self) -> Size { @offsets.sections.size }

pub fn Layout.owner(self, cell: Int) -> Int {
  require 0 <= cell < @cell_count()
  claim @owns(result, cell)

  @partitioning.partition_at(@partitioning.home_slot(u32(cell)))
}

// Where a cell's owner keeps its values. For rock, that's an empty span.
pub fn Layout.record(self, cell: Int) -> Span {
  require 0 <= cell < @cell_count()
  claim every partition in 0..@partition_count() {
    if @owns(partition, cell) { @is_record(result, partition, cell) }
  }

  start = @offsets.starts[cell]
  Span { start, end: start + @schema.width(@fluids[cell]) }
}

// Where a partition keeps a cell's values, or none if it neither owns nor copies that cell.
pub fn Layout.record_in(self, partition: Int, cell: Int) -> Span? {
  require 0 <= partition < @partition_count(), 0 <= cell < @cell_count()
  claim (result is not none) == @keeps(partition, cell)
  claim if result is some(span) { @is_record(span, partition, cell) }

  proof kept_cells_are_brought(self, partition, cell)
  record = @record(cell)
  owned = @offsets.sections[partition].owned()
  if owned.start < record.end and record.start < owned.end { return record }

  // An empty record can be at the edge of several spans, so only its slot says which it's in.
  home = @partitioning.home_slot(u32(cell))
  if @partitioning.sections[partition].owned().has(home) { return record }

  link = try @partitioning.link_that_brings(partition, home)
  proof link_brings_record(self, partition, link, cell)
  run = @offsets.link_runs[link]
  Span { start: run.to + (record.start - run.from), end: run.to + (record.end - run.from) }
}

// Where a cell's owner keeps one of its unknowns, or none if the cell doesn't need that one now.
pub inline fn Layout.offset(self, cell: Int, unknown: Int) -> Int? {
  require 0 <= cell < @cell_count(), 0 <= unknown < @schema.unknown_count
  claim never panics
  claim (result is not none) == @schema.needs(@fluids[cell], unknown)
  claim if result is some(at) { @is_original(at, cell, unknown) }

  @schema.offset_from(@offsets.starts[cell], @fluids[cell], unknown)
}

// Like `offset`, but within one partition's section, so it finds that partition's copies too.
pub inline fn Layout.offset_in(self, partition: Int, cell: Int, unknown: Int) -> Int? {
  require 0 <= partition < @partition_count()
  require 0 <= cell < @cell_count(), 0 <= unknown < @schema.unknown_count
  claim never panics
  claim terminates
  claim (result is not none) == (@keeps(partition, cell) and @schema.needs(@fluids[cell], unknown))
  claim if result is some(at) { @holds(at, Entry { partition, cell, unknown }) }

  offset = try @offset(cell, unknown)
  section = @offsets.sections[partition]

  // The value is among a partition's owned ones just if that partition owns its cell.
  proof is_in_its_spans(self, partition, offset)
  if section.interior.start <= offset < section.boundary.end { return offset }

  proof copy_is_found(self, offset, Entry { partition, cell, unknown })
  @offsets.of_copy(@partitioning.value, partition, offset)
}

// The reverse of `offset_in`, as for naming the cell that has the worst residual.
pub fn Layout.entry_at(self, offset: Int) -> Entry {
  require 0 <= offset < @size()
  claim @holds(offset, result)

  partition = @offsets.sections.partition_point(section => section.copies.end <= offset)
  var slots = @partitioning.sections[partition].owned(), original = offset
  proof is_in_its_spans(self, partition, offset)
  if @offsets.sections[partition].copies.has(offset) {
    link = @partitioning.links_into(partition)
        .find_holder(offset, each => @offsets.link_runs[each].target())
      else panic("links fill the copies")
    run = @offsets.link_runs[link]
    proof link_pairs_up(self, link, offset)
    (slots, original) = (@partitioning.links[link].source(), run.from + (offset - run.to))
  }

  slot = slots.find_holder(original, each => @record(@partitioning.cells[each]))
    else panic("the vector has no gaps")
  cell = @partitioning.cells[slot]
  unknown = @schema.unknowns(@fluids[cell])[original - @offsets.starts[cell]]
  prove @is_original(original, cell, unknown)
  Entry { partition, cell, unknown }
}

// Where a partition's values are in the vector.
pub fn Layout.section(self, partition: Int) -> Section {
  require 0 <= partition < @partition_count()

  @offsets.sections[partition]
}

// These three list the cells of a section's spans, rock included, in the order of their records.
pub fn Layout.interior_cells(self, partition: Int) -> [u32] {
  @cells_in(@slots_of(partition).interior)
}

pub fn Layout.boundary_cells(self, partition: Int) -> [u32] {
  @cells_in(@slots_of(partition).boundary)
}

pub fn Layout.copied_cells(self, partition: Int) -> [u32] { @cells_in(@slots_of(partition).copies) }

fn Layout.slots_of(self, partition: Int) -> Section {
  require 0 <= partition < @partition_count()

  @partitioning.sections[partition]
}

fn Layout.cells_in(self, slots: Span) -> [u32] { @partitioning.cells[slots.start..slots.end] }
