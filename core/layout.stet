import ./changes { Change }
import ./fluids { Fluids }
import ./mesh { Mesh }
import ./offsets { Offsets, offset_is_read }
import ./packing { Place, packed_places, packed_starts }
import ./partitioning { Partitioning }
import ./problem { Problem }
import ./ranges { Exchange, Run, Section, Span, add_run, joins }
import ./refresh { Schedule }
import ./remap { Remap }
import ./schema { Schema }

const unknowns_per_batch = 1 << 18
const min_copies_to_share = 1 << 14

// Says where each value is in the vector, which the caller keeps. Asking about a cell, a partition
// or an unknown that doesn't exist is the caller's mistake, and panics as a bad index does.
pub type Layout {
  pub readonly schema: Schema,
  pub readonly fluids: List<Fluids>,  // What each cell holds.
  partitioning: Frozen<Partitioning>,
  schedule: Frozen<Schedule>?,  // A small model has none, and is refreshed on one core.
  offsets: Offsets,
}
  claim @fluids.size == @partitioning.cell_count
  // Every offset that's kept is that of a vector with no gaps.
  claim @offsets.agree_with(
    @partitioning.value,
    packed_starts(@schema, @partitioning.cells, @fluids),
  )

// What one position in the vector holds. It's a copy unless the partition owns the cell.
pub data Entry { partition: Int, cell: Int, unknown: Int }

// `owners` and `fluids` have an item for each of the mesh's cells. Partitions are numbered from 0.
pub fn Layout.new(
  mesh: Mesh,
  owners: [u32],
  partition_count: u32,
  take schema: Schema,
  fluids: [Fluids],
) -> Layout fails Problem {
  claim if succeeds { result.is_packed() }

  if fluids.size != mesh.cell_count { fail :wrong_fluids_count(fluids.size, mesh.cell_count) }

  partitioning = Partitioning.new(mesh, owners, partition_count)
  offsets = Offsets.new(partitioning, add_up_widths(schema, partitioning.cells, fluids))
  is_large = partitioning.cells.size - fluids.size >= min_copies_to_share
  schedule = if is_large { Frozen.of(Schedule.new(partitioning)) } else { none }
  layout = Layout { schema, fluids, partitioning: Frozen.of(partitioning), schedule, offsets }
  proof has_no_gaps(layout)
  layout
}

fn add_up_widths(schema: Schema, cells: [u32], fluids: [Fluids]) -> List<Size> {
  claim result == packed_starts(schema, cells, fluids)

  var starts = List<Size>.filled(cells.size + 1, 0)
  for slot, cell in cells {
    invariant every i in 0..=slot { starts[i] == packed_starts(schema, cells, fluids)[i] }

    starts[slot + 1] = starts[slot] + schema.width(fluids[cell])
  }

  starts
}

// Changes the layout to suit new fluids, and returns the remap that brings a vector along. The
// remap covers copies too, so one that was up to date still is.
pub fn Layout.update(edit self, fluids: [Fluids]) -> Remap fails Problem {
  claim fails == (fluids.size != old @fluids.size)
  claim if fails { identical(self, old self) }
  claim @is_packed()
  claim if succeeds { @fluids == fluids and @has_same_cells(old self) }
  claim if succeeds { is_remap_between(result, old self, self) }

  proof has_no_gaps(self)
  if fluids.size != @fluids.size { fail :wrong_fluids_count(fluids.size, @fluids.size) }

  cells_per_batch = unknowns_per_batch.ceil_div(max(@schema.unknown_count, 8)).round_up(64)
  @change_fluids(fluids, cells_per_batch)
}

fn Layout.change_fluids(edit self, fluids: [Fluids], batch_size: Size) -> Remap {
  proved require fluids.size == @fluids.size
  claim @is_packed() and @fluids == fluids and @has_same_cells(old self)
  claim is_remap_between(result, old self, self)

  change = Change {
    schema: @schema,
    partitioning: @partitioning.value,
    offsets: @offsets,
    before: @fluids,
    after: fluids,
  }

  (remap, resizes) = change.plan(batch_size)
  @offsets.resize(
    @partitioning.value,
    resizes,
    proof_only((old self).starts()),
    proof_only(packed_starts(@schema, @partitioning.cells, fluids)),
  )
  copy_fluids(edit @fluids, fluids, batch_size)
  proof has_no_gaps(self)
  proof places_are_entries(remap, old self, self)
  remap
}

fn copy_fluids(edit fluids: [Fluids], source: [Fluids], batch_size: Size) {
  proved require fluids.size == source.size
  claim fluids == source

  fluids.parallel_chunks(batch_size, (start, edit batch) => {
    batch.copy_from(source[start..start + batch.size])
  })
}

// The number of values in the vector, counting copies.
pub fn Layout.size(self) -> Size { @offsets.size }

pub fn Layout.cell_count(self) -> Size { @fluids.size }

pub fn Layout.partition_count(self) -> Size { @offsets.sections.size }

pub fn Layout.owner(self, cell: Int) -> Int {
  require 0 <= cell < @cell_count()

  @partitioning.partition_at(@partitioning.home_slot(u32(cell)))
}

// Where a cell's owner keeps its values. For rock, that's an empty span.
pub fn Layout.record(self, cell: Int) -> Span {
  require 0 <= cell < @cell_count()

  start = @offsets.starts[cell]
  Span { start, end: start + @schema.width(@fluids[cell]) }
}

// Where a partition keeps a cell's values, or none if it neither owns nor copies that cell.
pub fn Layout.record_in(self, partition: Int, cell: Int) -> Span? {
  require 0 <= partition < @partition_count(), 0 <= cell < @cell_count()

  record = @record(cell)
  owned = @offsets.sections[partition].owned()
  if owned.start < record.end and record.start < owned.end { return record }

  // An empty record can be at the edge of several spans, so only its slot says which it's in.
  home = @partitioning.home_slot(u32(cell))
  if @partitioning.sections[partition].owned().has(home) { return record }

  run = @offsets.link_runs[try @partitioning.link_that_brings(partition, home)]
  Span { start: run.to + (record.start - run.from), end: run.to + (record.end - run.from) }
}

// Where a cell's owner keeps one of its unknowns, or none if the cell doesn't need that one now.
pub inline fn Layout.offset(self, cell: Int, unknown: Int) -> Int? {
  require 0 <= cell < @cell_count()

  @schema.offset_from(@offsets.starts[cell], @fluids[cell], unknown)
}

// Like `offset`, but within one partition's section, so it finds that partition's copies too.
pub inline fn Layout.offset_in(self, partition: Int, cell: Int, unknown: Int) -> Int? {
  require 0 <= partition < @partition_count()

  offset = try @offset(cell, unknown)
  section = @offsets.sections[partition]
  if section.interior.start <= offset < section.boundary.end { return offset }

  @offsets.of_copy(@partitioning.value, partition, offset)
}

// The reverse of `offset_in`, as for naming the cell that has the worst residual.
pub fn Layout.entry_at(self, offset: Int) -> Entry {
  require 0 <= offset < @size()

  partition = @offsets.sections.partition_point(section => section.copies.end <= offset)
  var slots = @partitioning.sections[partition].owned(), original = offset
  if @offsets.sections[partition].copies.has(offset) {
    link = @partitioning.links_into(partition)
        .find_holder(offset, each => @offsets.link_runs[each].target())
      else panic("links fill the copies")
    run = @offsets.link_runs[link]
    (slots, original) = (@partitioning.links[link].source(), run.from + (offset - run.to))
  }

  slot = slots.find_holder(original, each => @record(@partitioning.cells[each]))
    else panic("the vector has no gaps")
  cell = @partitioning.cells[slot]
  unknown = @schema.unknowns(@fluids[cell])[original - @offsets.starts[cell]]
  Entry { partition, cell, unknown }
}

// Where a partition's values are in the vector.
pub fn Layout.section(self, partition: Int) -> Section {
  require 0 <= partition < @partition_count()

  @offsets.sections[partition]
}

// These three list the cells of a section's spans, rock included, in the order of their records.
pub fn Layout.interior_cells(self, partition: Int) -> [u32] {
  @cells_in(@slots_of(partition).interior)
}

pub fn Layout.boundary_cells(self, partition: Int) -> [u32] {
  @cells_in(@slots_of(partition).boundary)
}

pub fn Layout.copied_cells(self, partition: Int) -> [u32] { @cells_in(@slots_of(partition).copies) }

// The ranges that neighbors have to exchange, in order of receiver and then of sender. Two
// partitions that touch always have an exchange each way, even if there's nothing in it just now.
pub fn Layout.exchanges(self) -> List<Exchange> {
  var exchanges = List<Exchange>()
  for receiver in 0..@partition_count() {
    links = @partitioning.links_into(receiver)
    for at in links.start..links.end {
      (sender, run) = (@partitioning.links[at].sender, @offsets.link_runs[at])
      if at == links.start or sender != @partitioning.links[at - 1].sender {
        exchanges.push(Exchange {
          sender,
          receiver,
          runs: [],
          into: Span { start: run.to, end: run.to },
        })
      }

      edit exchange = exchanges[exchanges.size - 1]
      add_run(edit exchange.runs, run)
      exchange.into.end += run.size
    }
  }

  exchanges
}

// Carries out every exchange, for a caller that has the whole vector in one memory.
pub fn Layout.refresh_copies<T: Plain>(self, edit values: [T]) fails Problem {
  if values.size != @size() { fail :wrong_vector_size(values.size, @size()) }

  if @schedule is some(schedule) {
    schedule.refresh(@offsets, edit values)
  } else {
    @refresh_on_one_core(edit values)
  }
}

fn Layout.refresh_on_one_core<T: Plain>(self, edit values: [T]) {
  claim never allocates

  for run in @offsets.link_runs { values.copy_items(run.from, run.to, run.size) }
}

fn Layout.slots_of(self, partition: Int) -> Section {
  require 0 <= partition < @partition_count()

  @partitioning.sections[partition]
}

fn Layout.cells_in(self, slots: Span) -> [u32] { @partitioning.cells[slots.start..slots.end] }

spec fn Layout.start_of(self, slot: Size) -> Int { @offsets.start_of(@partitioning.value, slot) }

spec fn Layout.starts(self) -> List<Int> { packed_starts(@schema, @partitioning.cells, @fluids) }

// The vector has no gaps: each record starts where the last one ends, and is just wide enough.
spec fn Layout.is_packed(self) -> Bool {
  @start_of(0) == 0 and every slot, cell in @partitioning.cells {
    cell < @fluids.size and @start_of(slot + 1) - @start_of(slot) == @schema.width(@fluids[cell])
  }
}

proof fn has_no_gaps(layout: Layout) {
  claim layout.is_packed()

  prove every slot, start in layout.starts() { layout.start_of(slot) == start } by {
    offset_is_read(layout.offsets, layout.partitioning.value, layout.schema, layout.fluids, slot)
  }
}

spec fn Layout.places(self) -> List<Place> { packed_places(@schema, @partitioning.cells, @fluids) }

// Whether a position is where this partition keeps this unknown of this cell.
pub spec fn Layout.holds(self, at: Int, entry: Entry) -> Bool {
  0 <= at < @places().size
    and 0 <= entry.partition < @partitioning.sections.size
    and @partitioning.sections[entry.partition].has(@places()[at].slot)
    and @partitioning.cells[@places()[at].slot] == entry.cell
    and @places()[at].unknown == entry.unknown
}

// Two layouts have the same schema, and the same cells and copies in the same order.
pub spec fn Layout.has_same_cells(self, other: Layout) -> Bool {
  identical(@schema, other.schema) and identical(@partitioning, other.partitioning)
}

// A remap has the two layouts' sizes. Each run joins positions of the same partition, cell and
// unknown. Each fill is for the cell and the unknown at its position, which that cell didn't have.
pub spec fn is_remap_between(remap: Remap, before: Layout, after: Layout) -> Bool {
  remap.old_size == before.size()
    and remap.new_size == after.size()
    and remap.unknown_count == after.schema.unknown_count
    and (every run in remap.runs {
      every to in run.to..run.to + run.size {
        every entry: Entry {
          after.holds(to, entry) == before.holds(to - run.to + run.from, entry)
        }
      }
    })
    and every fill in remap.fills {
      fill.cell < before.fluids.size
        and not before.schema.needs(before.fluids[fill.cell], fill.unknown)
        and every entry: Entry {
          if after.holds(fill.at, entry) {
            entry.cell == fill.cell and entry.unknown == fill.unknown
          }
        }
    }
}

proof fn places_are_entries(remap: Remap, before: Layout, after: Layout) {
  spec change = Change {
    schema: before.schema,
    partitioning: before.partitioning.value,
    offsets: before.offsets,
    before: before.fluids,
    after: after.fluids,
  }

  require after.has_same_cells(before) and change.is_remap(remap, 0, before.partitioning.cells.size)

  claim is_remap_between(remap, before, after)

  prove every run in remap.runs {
    every to in run.to..run.to + run.size {
      joins(remap.runs, to - run.to + run.from, to)
        and before.places()[to - run.to + run.from] == after.places()[to]
    }
  }
}
