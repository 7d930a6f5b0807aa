import ./changes { Change }
import ./fluids { Fluids }
import ./mesh { Mesh, is_next_to }
import ./offsets { Offsets, offset_is_read }
import ./packing { Place, copies_keep_pace, packed_places, packed_starts }
import ./partitioning { Partitioning, is_among, is_home_or_copy, is_owned_or_linked, slots_differ }
import ./problem { Problem }
import ./ranges { Exchange, Run, Section, Span, add_run, is_landed_on, joins }
import ./refresh { Schedule, are_carried_out, are_independent, refresh_on_one_core }
import ./remap { Remap }
import ./schema { Schema }

const unknowns_per_batch = 1 << 18
const min_copies_to_share = 1 << 14

// Says where each value is in the vector, which the caller keeps. Asking about a cell, a partition
// or an unknown that doesn't exist is the caller's mistake, and panics as a bad index does.
pub type Layout {
  pub readonly schema: Schema,
  pub readonly fluids: List<Fluids>,  // What each cell holds.
  partitioning: Frozen<Partitioning>,
  schedule: Frozen<Schedule>?,  // A small model has none, and is refreshed on one core.
  offsets: Offsets,
}
  claim @fluids.size == @partitioning.cell_count
  claim (@schedule is none) == (@partitioning.cells.size - @fluids.size < min_copies_to_share)
  claim if @schedule is some(schedule) { schedule.covers(@partitioning.links.size) }
  // Every offset that's kept is that of a vector with no gaps.
  claim @offsets.agree_with(
    @partitioning.value,
    packed_starts(@schema, @partitioning.cells, @fluids),
  )

// What one position in the vector holds. It's a copy unless the partition owns the cell.
pub data Entry { partition: Int, cell: Int, unknown: Int }

// `owners` and `fluids` have an item for each of the mesh's cells. Partitions are numbered from 0.
pub fn Layout.new(
  mesh: Mesh,
  owners: [u32],
  partition_count: u32,
  take schema: Schema,
  fluids: [Fluids],
) -> Layout fails Problem {
  claim if fluids.size == mesh.cell_count
      and owners.size == mesh.cell_count
      and owners.all(owner => owner < partition_count) {
    succeeds or fails :too_many_cells
  } else {
    fails
  }

  claim if succeeds {
    result.fluids == fluids
      and identical(result.schema, schema)
      and result.partition_count() == partition_count
  }

  claim if succeeds { result.is_packed() }
  claim if succeeds { result.follows(mesh, owners) }

  if fluids.size != mesh.cell_count { fail :wrong_fluids_count(fluids.size, mesh.cell_count) }

  partitioning = Partitioning.new(mesh, owners, partition_count)
  offsets = Offsets.new(partitioning, add_up_widths(schema, partitioning.cells, fluids))
  is_large = partitioning.cells.size - fluids.size >= min_copies_to_share
  schedule = if is_large { Frozen.of(Schedule.new(partitioning)) } else { none }
  layout = Layout { schema, fluids, partitioning: Frozen.of(partitioning), schedule, offsets }
  proof has_no_gaps(layout)
  proof follows_its_partitioning(layout, mesh, owners)
  layout
}

fn add_up_widths(schema: Schema, cells: [u32], fluids: [Fluids]) -> List<Size> {
  claim result == packed_starts(schema, cells, fluids)

  var starts = List<Size>.filled(cells.size + 1, 0)
  for slot, cell in cells {
    invariant every i in 0..=slot { starts[i] == packed_starts(schema, cells, fluids)[i] }

    starts[slot + 1] = starts[slot] + schema.width(fluids[cell])
  }

  starts
}

// Changes the layout to suit new fluids, and returns the remap that brings a vector along. The
// remap covers copies too, so one that was up to date still is.
pub fn Layout.update(edit self, fluids: [Fluids]) -> Remap fails Problem {
  claim fails == (fluids.size != old @fluids.size)
  claim if fails { identical(self, old self) }
  claim @is_packed()
  claim if succeeds { @fluids == fluids and @has_same_cells(old self) }
  claim if succeeds { is_remap_between(result, old self, self) }

  proof has_no_gaps(self)
  if fluids.size != @fluids.size { fail :wrong_fluids_count(fluids.size, @fluids.size) }

  cells_per_batch = unknowns_per_batch.ceil_div(max(@schema.unknown_count, 8)).round_up(64)
  @change_fluids(fluids, cells_per_batch)
}

fn Layout.change_fluids(edit self, fluids: [Fluids], batch_size: Size) -> Remap {
  proved require fluids.size == @fluids.size
  claim @is_packed() and @fluids == fluids and @has_same_cells(old self)
  claim is_remap_between(result, old self, self)

  change = Change {
    schema: @schema,
    partitioning: @partitioning.value,
    offsets: @offsets,
    before: @fluids,
    after: fluids,
  }

  (remap, resizes) = change.plan(batch_size)
  @offsets.resize(
    @partitioning.value,
    resizes,
    proof_only((old self).starts()),
    proof_only(packed_starts(@schema, @partitioning.cells, fluids)),
  )
  copy_fluids(edit @fluids, fluids, batch_size)
  proof has_no_gaps(self)
  proof places_are_entries(remap, old self, self)
  remap
}

fn copy_fluids(edit fluids: [Fluids], source: [Fluids], batch_size: Size) {
  proved require fluids.size == source.size
  claim fluids == source

  fluids.parallel_chunks(batch_size, (start, edit batch) => {
    batch.copy_from(source[start..start + batch.size])
  })
}

// The number of values in the vector, counting copies.
pub fn Layout.size(self) -> Size { @offsets.size }

pub fn Layout.cell_count(self) -> Size { @fluids.size }

pub fn Layout.partition_count(self) -> Size { @offsets.sections.size }

pub fn Layout.owner(self, cell: Int) -> Int {
  require 0 <= cell < @cell_count()
  claim @owns(result, cell)

  @partitioning.partition_at(@partitioning.home_slot(u32(cell)))
}

// Where a cell's owner keeps its values. For rock, that's an empty span.
pub fn Layout.record(self, cell: Int) -> Span {
  require 0 <= cell < @cell_count()
  claim every partition in 0..@partition_count() {
    if @owns(partition, cell) { @is_record(result, partition, cell) }
  }

  start = @offsets.starts[cell]
  Span { start, end: start + @schema.width(@fluids[cell]) }
}

// Where a partition keeps a cell's values, or none if it neither owns nor copies that cell.
pub fn Layout.record_in(self, partition: Int, cell: Int) -> Span? {
  require 0 <= partition < @partition_count(), 0 <= cell < @cell_count()
  claim (result is not none) == @keeps(partition, cell)
  claim if result is some(span) { @is_record(span, partition, cell) }

  proof kept_cells_are_brought(self, partition, cell)
  record = @record(cell)
  owned = @offsets.sections[partition].owned()
  if owned.start < record.end and record.start < owned.end { return record }

  // An empty record can be at the edge of several spans, so only its slot says which it's in.
  home = @partitioning.home_slot(u32(cell))
  if @partitioning.sections[partition].owned().has(home) { return record }

  link = try @partitioning.link_that_brings(partition, home)
  proof link_brings_record(self, partition, link, cell)
  run = @offsets.link_runs[link]
  Span { start: run.to + (record.start - run.from), end: run.to + (record.end - run.from) }
}

// Where a cell's owner keeps one of its unknowns, or none if the cell doesn't need that one now.
pub inline fn Layout.offset(self, cell: Int, unknown: Int) -> Int? {
  require 0 <= cell < @cell_count(), 0 <= unknown < @schema.unknown_count
  claim never panics
  claim (result is not none) == @schema.needs(@fluids[cell], unknown)
  claim if result is some(at) { @is_original(at, cell, unknown) }

  @schema.offset_from(@offsets.starts[cell], @fluids[cell], unknown)
}

// Like `offset`, but within one partition's section, so it finds that partition's copies too.
pub inline fn Layout.offset_in(self, partition: Int, cell: Int, unknown: Int) -> Int? {
  require 0 <= partition < @partition_count()
  require 0 <= cell < @cell_count(), 0 <= unknown < @schema.unknown_count
  claim never panics
  claim terminates
  claim (result is not none) == (@keeps(partition, cell) and @schema.needs(@fluids[cell], unknown))
  claim if result is some(at) { @holds(at, Entry { partition, cell, unknown }) }

  offset = try @offset(cell, unknown)
  section = @offsets.sections[partition]
  proof is_in_its_spans(self, partition, offset)
  if section.interior.start <= offset < section.boundary.end { return offset }

  proof sources_rise(self, partition)
  proof copy_is_found(self, offset, Entry { partition, cell, unknown })
  @offsets.of_copy(@partitioning.value, partition, offset)
}

// The reverse of `offset_in`, as for naming the cell that has the worst residual.
pub fn Layout.entry_at(self, offset: Int) -> Entry {
  require 0 <= offset < @size()
  claim @holds(offset, result)

  partition = @offsets.sections.partition_point(section => section.copies.end <= offset)
  var slots = @partitioning.sections[partition].owned(), original = offset
  proof is_in_its_spans(self, partition, offset)
  if @offsets.sections[partition].copies.has(offset) {
    link = @partitioning.links_into(partition)
        .find_holder(offset, each => @offsets.link_runs[each].target())
      else panic("links fill the copies")
    run = @offsets.link_runs[link]
    proof link_pairs_up(self, link, offset)
    (slots, original) = (@partitioning.links[link].source(), run.from + (offset - run.to))
  }

  slot = slots.find_holder(original, each => @record(@partitioning.cells[each]))
    else panic("the vector has no gaps")
  cell = @partitioning.cells[slot]
  unknown = @schema.unknowns(@fluids[cell])[original - @offsets.starts[cell]]
  prove @is_original(original, cell, unknown)
  Entry { partition, cell, unknown }
}

// Where a partition's values are in the vector.
pub fn Layout.section(self, partition: Int) -> Section {
  require 0 <= partition < @partition_count()

  @offsets.sections[partition]
}

// These three list the cells of a section's spans, rock included, in the order of their records.
pub fn Layout.interior_cells(self, partition: Int) -> [u32] {
  @cells_in(@slots_of(partition).interior)
}

pub fn Layout.boundary_cells(self, partition: Int) -> [u32] {
  @cells_in(@slots_of(partition).boundary)
}

pub fn Layout.copied_cells(self, partition: Int) -> [u32] { @cells_in(@slots_of(partition).copies) }

// The ranges that neighbors have to exchange, in order of receiver and then of sender. Two
// partitions that touch always have an exchange each way, even if there's nothing in it just now.
pub fn Layout.exchanges(self) -> List<Exchange> {
  claim every exchange in result { @is_exchange(exchange) }
  claim are_in_order(result)

  // No copy is left out.
  claim every receiver in 0..@partition_count() {
    copies = @section(receiver).copies
    are_received(result, receiver, copies.start, copies.end)
  }

  var exchanges = List<Exchange>()
  for receiver, section in @offsets.sections {
    invariant are_in_order(exchanges)
      and every each in exchanges { @is_exchange(each) and each.receiver < receiver }
    invariant every done, each in @offsets.sections {
      done >= receiver or are_received(exchanges, done, each.copies.start, each.copies.end)
    }

    links = @partitioning.links_into(receiver)
    var next = links.start
    spec var filled = section.copies.start
    proof runs_fill_the_copies(self, receiver)
    while next < links.end {
      decreases links.end - next
      invariant links.start <= next <= links.end
      invariant filled
        == if next < links.end { @offsets.link_runs[next].to } else { section.copies.end }
      invariant are_in_order(exchanges) and every each in exchanges {
        @is_exchange(each)
          and each.receiver <= receiver
          and each.into.end <= filled
          and (each.receiver < receiver
            or next == links.end
            or each.sender < @partitioning.links[next].sender)
      }

      invariant every done, each in @offsets.sections {
        done >= receiver or are_received(exchanges, done, each.copies.start, each.copies.end)
      }

      invariant are_received(exchanges, receiver, section.copies.start, filled)

      (exchange, end) = @first_exchange(receiver, next)
      spec filled = exchange.into.end
      exchanges.push(exchange)
      next = end
    }
  }

  exchanges
}

// Gathers one sender's links, from `first` on. Also returns the number of the link after them.
fn Layout.first_exchange(self, receiver: Size, first: Size) -> (Exchange, Size) {
  spec links = @partitioning.links
  spec limit = @partitioning.link_bounds[receiver + 1]

  proved require receiver < @partition_count()
    and @partitioning.link_bounds[receiver] <= first < limit
  claim @is_exchange(result.0)
    and result.0.receiver == receiver
    and result.0.sender == links[first].sender
  claim first < result.1 <= limit
    and (result.1 == limit or links[result.1].sender > links[first].sender)
  claim result.0.into.start == @offsets.link_runs[first].to
  claim result.0.into.end
    == @offsets.link_runs[result.1 - 1].to + @offsets.link_runs[result.1 - 1].size

  sender = @partitioning.links[first].sender
  start = @offsets.link_runs[first].to
  var runs = List<Run>(), end = start, next = first
  proof runs_fill_the_copies(self, receiver)
  while next < @partitioning.link_bounds[receiver + 1]
      and @partitioning.links[next].sender == sender {
    invariant first <= next <= @partitioning.link_bounds[receiver + 1]
    invariant end
      == if next == first {
        start
      } else {
        @offsets.link_runs[next - 1].to + @offsets.link_runs[next - 1].size
      }

    invariant fill_in_order(runs, start, end)
    invariant every from: Size {
      every to: Size {
        if joins(runs, from, to) { @is_sent(sender, from, to) }
      }
    }

    run = @offsets.link_runs[next]
    prove every to in run.to..run.to + run.size {
      @is_sent(sender, to - run.to + run.from, to)
    } by {
      link_pairs_up(self, next, to)
    }

    add_run(edit runs, run)
    end += run.size
    next += 1
  }

  prove every run in runs {
    every to in run.to..run.to + run.size { joins(runs, to - run.to + run.from, to) }
  }

  (Exchange { sender, receiver, runs, into: Span { start, end } }, next)
}

// Carries out every exchange, for a caller that has the whole vector in one memory.
pub fn Layout.refresh_copies<T: Plain>(self, edit values: [T]) fails Problem {
  claim succeeds == (values.size == @size())
  claim if succeeds { @is_refreshed(old values, values) } else { identical(values, old values) }

  // Only sharing the work may allocate. Everything else that this calls claims not to.
  claim if @partitioning.cells.size - @fluids.size < min_copies_to_share {
    Schedule.refresh never called
  }

  if values.size != @size() { fail :wrong_vector_size(values.size, @size()) }

  proof links_are_independent(self)
  if @schedule is some(schedule) {
    schedule.refresh(@offsets, edit values)
  } else {
    refresh_on_one_core(@offsets.link_runs, edit values)
  }

  proof links_refresh_the_copies(self, old values, values)
}

fn Layout.slots_of(self, partition: Int) -> Section {
  require 0 <= partition < @partition_count()

  @partitioning.sections[partition]
}

fn Layout.cells_in(self, slots: Span) -> [u32] { @partitioning.cells[slots.start..slots.end] }

spec fn Layout.start_of(self, slot: Size) -> Int { @offsets.start_of(@partitioning.value, slot) }

spec fn Layout.starts(self) -> List<Int> { packed_starts(@schema, @partitioning.cells, @fluids) }

// The vector has no gaps: each record starts where the last one ends, and is just wide enough.
spec fn Layout.is_packed(self) -> Bool {
  @start_of(0) == 0 and every slot, cell in @partitioning.cells {
    cell < @fluids.size and @start_of(slot + 1) - @start_of(slot) == @schema.width(@fluids[cell])
  }
}

proof fn has_no_gaps(layout: Layout) {
  claim layout.is_packed()

  prove every slot, start in layout.starts() { layout.start_of(slot) == start } by {
    offset_is_read(layout.offsets, layout.partitioning.value, layout.schema, layout.fluids, slot)
  }
}

spec fn Layout.places(self) -> List<Place> { packed_places(@schema, @partitioning.cells, @fluids) }

// Whether a position is where this partition keeps this unknown of this cell.
pub spec fn Layout.holds(self, at: Int, entry: Entry) -> Bool {
  0 <= at < @places().size
    and 0 <= entry.partition < @partitioning.sections.size
    and @partitioning.sections[entry.partition].has(@places()[at].slot)
    and @partitioning.cells[@places()[at].slot] == entry.cell
    and @places()[at].unknown == entry.unknown
}

// Two layouts have the same schema, and the same cells and copies in the same order.
pub spec fn Layout.has_same_cells(self, other: Layout) -> Bool {
  identical(@schema, other.schema) and identical(@partitioning, other.partitioning)
}

// A remap has the two layouts' sizes. Each run joins positions of the same partition, cell and
// unknown. Each fill is for the cell and the unknown at its position, which that cell didn't have.
pub spec fn is_remap_between(remap: Remap, before: Layout, after: Layout) -> Bool {
  remap.old_size == before.size()
    and remap.new_size == after.size()
    and remap.unknown_count == after.schema.unknown_count
    and (every run in remap.runs {
      every to in run.to..run.to + run.size {
        every entry: Entry {
          after.holds(to, entry) == before.holds(to - run.to + run.from, entry)
        }
      }
    })
    and every fill in remap.fills {
      fill.cell < before.fluids.size
        and not before.schema.needs(before.fluids[fill.cell], fill.unknown)
        and every entry: Entry {
          if after.holds(fill.at, entry) {
            entry.cell == fill.cell and entry.unknown == fill.unknown
          }
        }
    }
}

proof fn places_are_entries(remap: Remap, before: Layout, after: Layout) {
  spec change = Change {
    schema: before.schema,
    partitioning: before.partitioning.value,
    offsets: before.offsets,
    before: before.fluids,
    after: after.fluids,
  }

  require after.has_same_cells(before) and change.is_remap(remap, 0, before.partitioning.cells.size)

  claim is_remap_between(remap, before, after)

  prove every run in remap.runs {
    every to in run.to..run.to + run.size {
      joins(remap.runs, to - run.to + run.from, to)
        and before.places()[to - run.to + run.from] == after.places()[to]
    }
  }
}

pub spec fn Layout.owns(self, partition: Int, cell: Int) -> Bool {
  0 <= cell < @fluids.size
    and 0 <= partition < @partitioning.sections.size
    and @partitioning.sections[partition].owns(@partitioning.home(cell))
}

// Whether a partition owns or copies a cell.
pub spec fn Layout.keeps(self, partition: Int, cell: Int) -> Bool {
  0 <= partition < @partitioning.sections.size and any slot, each in @partitioning.cells {
    @partitioning.sections[partition].has(slot) and each == cell
  }
}

// Whether a position is where a cell's owner keeps this unknown.
pub spec fn Layout.is_original(self, at: Int, cell: Int, unknown: Int) -> Bool {
  0 <= at < @places().size
    and 0 <= cell < @fluids.size
    and @places()[at].slot == @partitioning.home(cell)
    and @places()[at].unknown == unknown
}

pub spec fn Layout.is_record(self, span: Span, partition: Int, cell: Int) -> Bool {
  0 <= partition < @partitioning.sections.size and any slot, each in @partitioning.cells {
    @partitioning.sections[partition].has(slot)
      and each == cell
      and span.start == @starts()[slot]
      and span.end == @starts()[slot + 1]
  }
}

// Each cell has the one owner that it was given. It's in that owner's boundary if it touches
// another partition, and otherwise in its interior. Just the partitions that it touches copy it.
pub spec fn Layout.follows(self, mesh: Mesh, owners: [u32]) -> Bool {
  owners.size == @fluids.size and every partition in 0..@partition_count() {
    every cell, owner in owners {
      is_copied = is_next_to(mesh.connections, owners, cell, partition)
      is_touched = any other: u32 { is_next_to(mesh.connections, owners, cell, other) }
      @owns(partition, cell) == (owner == partition)
        and @keeps(partition, cell) == (owner == partition or is_copied)
        and @interior_cells(partition).has(u32(cell)) == (owner == partition and not is_touched)
        and @boundary_cells(partition).has(u32(cell)) == (owner == partition and is_touched)
        and @copied_cells(partition).has(u32(cell)) == is_copied
    }
  }
}

// No value has two positions.
pub proof fn has_one_position(layout: Layout, entry: Entry, a: Int, b: Int) {
  claim if layout.holds(a, entry) and layout.holds(b, entry) { a == b }

  if layout.holds(a, entry) and layout.holds(b, entry) {
    slots_differ(
      layout.partitioning.value,
      entry.partition,
      layout.places()[a].slot,
      layout.places()[b].slot,
    )
  }
}

// No two values share a position.
pub proof fn has_one_entry(layout: Layout, at: Int, a: Entry, b: Entry) {
  claim if layout.holds(at, a) and layout.holds(at, b) { a == b }
}

// The vector has only values that are needed. Each is in the span of its section that lists its
// cell, so interior cells come before boundary cells, and those before copies.
pub proof fn is_in_its_place(layout: Layout, at: Int, entry: Entry) {
  spec section = layout.section(entry.partition)
  spec cell = u32(entry.cell)

  require layout.holds(at, entry)

  claim at < layout.size()
    and layout.keeps(entry.partition, cell)
    and layout.schema.needs(layout.fluids[cell], entry.unknown)
  claim section.whole().has(at)
  claim section.interior.has(at) == layout.interior_cells(entry.partition).has(cell)
  claim section.boundary.has(at) == layout.boundary_cells(entry.partition).has(cell)
  claim section.copies.has(at) == layout.copied_cells(entry.partition).has(cell)
  claim section.owned().has(at) == layout.owns(entry.partition, cell)
  claim section.owned().has(at) == layout.is_original(at, cell, entry.unknown)

  slots = layout.partitioning.sections[entry.partition]
  is_in_its_spans(layout, entry.partition, at)
  is_owned_or_linked(layout.partitioning.value, entry.partition, layout.places()[at].slot)
  prove every slot, each in layout.partitioning.cells {
    if slots.has(slot) and each == entry.cell { slot == layout.places()[at].slot }
  } by {
    slots_differ(layout.partitioning.value, entry.partition, slot, layout.places()[at].slot)
  }

  lists_its_slots(layout, entry.partition, u32(entry.cell))
}

// The sections fill the vector, in order of partition.
pub proof fn sections_fill_the_vector(layout: Layout) {
  spec count = layout.partition_count()

  claim layout.size() == if count == 0 { 0 } else { layout.section(count - 1).copies.end }
  claim every partition in 0..count {
    layout.section(partition).interior.start
      == if partition == 0 { 0 } else { layout.section(partition - 1).copies.end }
  }
}

// So what `Layout.new` claims of the mesh still holds after any updates.
pub proof fn still_follows(before: Layout, after: Layout, mesh: Mesh, owners: [u32]) {
  require before.follows(mesh, owners) and after.has_same_cells(before)
  claim after.follows(mesh, owners)
}

proof fn lists_its_slots(layout: Layout, partition: Int, cell: u32) {
  spec slots = layout.partitioning.sections[partition]

  require 0 <= partition < layout.partition_count()

  claim layout.interior_cells(partition).has(cell)
    == is_among(layout.partitioning.cells, slots.interior, cell)
  claim layout.boundary_cells(partition).has(cell)
    == is_among(layout.partitioning.cells, slots.boundary, cell)
  claim layout.copied_cells(partition).has(cell)
    == is_among(layout.partitioning.cells, slots.copies, cell)
}

proof fn follows_its_partitioning(layout: Layout, mesh: Mesh, owners: [u32]) {
  require owners.size == layout.fluids.size and layout.partitioning.follows(mesh, owners)
  claim layout.follows(mesh, owners)

  prove every partition, slots in layout.partitioning.sections {
    every cell in 0..owners.size {
      cells = layout.partitioning.cells
      layout.interior_cells(partition).has(u32(cell)) == is_among(cells, slots.interior, cell)
        and layout.boundary_cells(partition).has(u32(cell)) == is_among(cells, slots.boundary, cell)
        and layout.copied_cells(partition).has(u32(cell)) == is_among(cells, slots.copies, cell)
        and layout.owns(partition, cell)
          == (is_among(cells, slots.interior, cell) or is_among(cells, slots.boundary, cell))
        and layout.keeps(partition, cell)
          == (layout.owns(partition, cell) or is_among(cells, slots.copies, cell))
    }
  } by {
    lists_its_slots(layout, partition, u32(cell))
  }
}

// A position is in a span of values just if its slot is in that span of slots.
proof fn is_in_its_spans(layout: Layout, partition: Int, at: Int) {
  spec slots = layout.partitioning.sections[partition]
  spec section = layout.offsets.sections[partition]
  spec slot = layout.places()[at].slot

  require 0 <= partition < layout.partitioning.sections.size and 0 <= at < layout.size()

  claim (section.interior.start <= at) == (slots.interior.start <= slot)
  claim (section.boundary.start <= at) == (slots.boundary.start <= slot)
  claim (section.copies.start <= at) == (slots.copies.start <= slot)
  claim (section.copies.end <= at) == (slots.copies.end <= slot)
}

proof fn run_ends_with_link(layout: Layout, number: Int) {
  spec link = layout.partitioning.links[number]
  spec run = layout.offsets.link_runs[number]

  require 0 <= number < layout.partitioning.links.size

  claim run.to + run.size == layout.starts()[link.to + link.size]

  each = layout.partitioning.links[number]
  copies_keep_pace(layout.schema, layout.partitioning.cells, layout.fluids, each, each.size)
}

// A link's run takes an owner's value to a copy of the same cell and unknown.
proof fn link_pairs_up(layout: Layout, number: Int, to: Int) {
  spec link = layout.partitioning.links[number]
  spec run = layout.offsets.link_runs[number]
  spec place = layout.places()[to]

  require 0 <= number < layout.partitioning.links.size and run.lands_on(to)

  claim to < layout.size() and link.to <= place.slot < link.to + link.size
  claim layout.is_original(
    to - run.to + run.from,
    layout.partitioning.cells[place.slot],
    place.unknown,
  )

  each = layout.partitioning.links[number]
  copies_keep_pace(layout.schema, layout.partitioning.cells, layout.fluids, each, each.size)
  run_ends_with_link(layout, number)
  slot = layout.places()[to].slot
  prove each.to <= slot < each.to + each.size
  home = slot - each.to + each.from
  prove layout.partitioning.cells[slot] == layout.partitioning.cells[home]
  prove layout.partitioning.home(layout.partitioning.cells[slot]) == home
  prove layout.places()[to - layout.starts()[slot] + layout.starts()[home]].slot == home
}

proof fn sources_rise(layout: Layout, partition: Int) {
  spec bounds = layout.partitioning.link_bounds
  spec runs = layout.offsets.link_runs

  require 0 <= partition < layout.partitioning.sections.size

  claim every j in bounds[partition]..bounds[partition + 1] {
    runs[j].from + runs[j].size <= layout.size()
      and every i in bounds[partition]..j { runs[i].from + runs[i].size <= runs[j].from }
  }
}

proof fn kept_cells_are_brought(layout: Layout, partition: Int, cell: Int) {
  spec partitioning = layout.partitioning.value

  require 0 <= partition < partitioning.sections.size

  claim if layout.keeps(partition, cell) and not layout.owns(partition, cell) {
    any at in partitioning.link_bounds[partition]..partitioning.link_bounds[partition + 1] {
      0 <= partitioning.home(cell) - partitioning.links[at].from < partitioning.links[at].size
    }
  }

  section = layout.partitioning.sections[partition]
  if layout.partitioning.cells[section.interior.start..section.copies.end].find_where(
    each => each == cell
  ) is some(at) {
    is_owned_or_linked(layout.partitioning.value, partition, section.interior.start + at)
  }
}

proof fn link_brings_record(layout: Layout, partition: Int, number: Int, cell: Int) {
  spec link = layout.partitioning.links[number]
  spec run = layout.offsets.link_runs[number]
  spec home = layout.partitioning.home(cell)
  spec slot = home - link.from + link.to

  require 0 <= partition < layout.partitioning.sections.size and 0 <= cell < layout.fluids.size
  require layout.partitioning.link_bounds[partition]
    <= number
    < layout.partitioning.link_bounds[partition + 1]
  require 0 <= home - link.from < link.size

  claim layout.partitioning.sections[partition].has(slot)
    and layout.partitioning.cells[slot] == cell
  claim layout.starts()[slot] == layout.starts()[home] - run.from + run.to

  each = layout.partitioning.links[number]
  copies_keep_pace(layout.schema, layout.partitioning.cells, layout.fluids, each, each.size)
}

// A partition's links take an outside value to its copy, if it has one, and to nowhere else.
proof fn copy_is_found(layout: Layout, from: Int, entry: Entry) {
  spec bounds = layout.partitioning.link_bounds
  spec runs = layout.offsets.link_runs

  require 0 <= entry.partition < layout.partitioning.sections.size
  require layout.is_original(from, entry.cell, entry.unknown)
    and not layout.owns(entry.partition, entry.cell)

  claim if layout.keeps(entry.partition, entry.cell) {
    any at in bounds[entry.partition]..bounds[entry.partition + 1] {
      0 <= from - runs[at].from < runs[at].size
    }
  } by {
    kept_cells_are_brought(layout, entry.partition, entry.cell)
  }

  claim every at in bounds[entry.partition]..bounds[entry.partition + 1] {
    if 0 <= from - runs[at].from < runs[at].size {
      layout.holds(from - runs[at].from + runs[at].to, entry)
    }
  } by {
    link_pairs_up(layout, at, from - runs[at].from + runs[at].to)
  }
}

// Whether a position is for the same cell and unknown as an owner's value.
pub spec fn Layout.is_copy_of(self, at: Int, original: Int) -> Bool {
  0 <= at < @places().size
    and @is_original(original, @partitioning.cells[@places()[at].slot], @places()[at].unknown)
}

// An exchange's runs fill part of its receiver's copies, each from its original in the sender's
// boundary.
pub spec fn Layout.is_exchange(self, exchange: Exchange) -> Bool {
  0 <= exchange.sender < @offsets.sections.size
    and 0 <= exchange.receiver < @offsets.sections.size
    and exchange.sender != exchange.receiver
    and @offsets.sections[exchange.receiver].copies.start <= exchange.into.start
    and exchange.into.end <= @offsets.sections[exchange.receiver].copies.end
    and fill_in_order(exchange.runs, exchange.into.start, exchange.into.end)
    and every run in exchange.runs {
      every to in run.to..run.to + run.size {
        @is_sent(exchange.sender, to - run.to + run.from, to)
      }
    }
}

spec fn Layout.is_sent(self, sender: Int, from: Int, to: Int) -> Bool {
  @offsets.sections.get(sender) is some(section)
    and section.boundary.start <= from < section.boundary.end
    and @is_copy_of(to, from)
}

spec fn fill_in_order(runs: [Run], start: Int, end: Int) -> Bool {
  (runs.first()?.to else end) == start and every at, run in runs {
    run.size > 0 and run.to + run.size == if at + 1 < runs.size { runs[at + 1].to } else { end }
  }
}

// They're in order of receiver and then of sender, and no two fill the same position.
spec fn are_in_order(exchanges: [Exchange]) -> Bool {
  every j, later in exchanges {
    every i in 0..j {
      each = exchanges[i]
      each.into.end <= later.into.start
        and (each.receiver < later.receiver
          or (each.receiver == later.receiver and each.sender < later.sender))
    }
  }
}

spec fn are_received(exchanges: [Exchange], receiver: Int, start: Int, end: Int) -> Bool {
  every at in start..end {
    any exchange in exchanges {
      exchange.receiver == receiver and exchange.into.start <= at < exchange.into.end
    }
  }
}

proof fn runs_fill_the_copies(layout: Layout, receiver: Int) {
  spec first = layout.partitioning.link_bounds[receiver]
  spec end = layout.partitioning.link_bounds[receiver + 1]
  spec runs = layout.offsets.link_runs
  spec copies = layout.offsets.sections[receiver].copies

  require 0 <= receiver < layout.partition_count()

  claim copies.start == if first < end { runs[first].to } else { copies.end }
  claim every at in first..end {
    copies.start <= runs[at].to
      and runs[at].to + runs[at].size <= copies.end
      and runs[at].to + runs[at].size == if at + 1 < end { runs[at + 1].to } else { copies.end }
  } by {
    run_ends_with_link(layout, at)
  }

  claim every earlier in 0..receiver { layout.offsets.sections[earlier].copies.end <= copies.start }
}

// Every position has what its cell's owner had for that unknown. So no owned value has changed.
pub spec fn Layout.is_refreshed<T: Exact>(self, before: [T], after: [T]) -> Bool {
  before.size == @size() and after.size == @size() and every at, value in after {
    every original, wanted in before {
      if @is_copy_of(at, original) { identical(value, wanted) }
    }
  }
}

proof fn links_are_independent(layout: Layout) {
  claim are_independent(layout.offsets.link_runs)

  (links, runs) = (layout.partitioning.links, layout.offsets.link_runs)
  prove every at, run in runs {
    run.to + run.size == layout.starts()[links[at].to + links[at].size]
  } by {
    run_ends_with_link(layout, at)
  }

  prove every link in links {
    every other in links {
      link.to + link.size <= other.from or other.from + other.size <= link.to
    }
  }
}

proof fn is_linked_to_its_original(layout: Layout, at: Int, original: Int) {
  require layout.is_copy_of(at, original)
  claim joins(layout.offsets.link_runs, original, at)
    or (at == original and not is_landed_on(layout.offsets.link_runs, at))

  (slot, runs) = (layout.places()[at].slot, layout.offsets.link_runs)
  is_home_or_copy(layout.partitioning.value, slot)
  prove every number, link in layout.partitioning.links {
    runs[number].lands_on(at) == (link.to <= slot < link.to + link.size)
  } by {
    run_ends_with_link(layout, number)
  }

  number = layout.partitioning.first_link_past(slot)
  if number < runs.size and runs[number].lands_on(at) { link_pairs_up(layout, number, at) }
}

proof fn links_refresh_the_copies<T: Exact>(layout: Layout, before: [T], after: [T]) {
  require before.size == layout.size()
    and after.size == layout.size()
    and are_carried_out(layout.offsets.link_runs, before, after)
  claim layout.is_refreshed(before, after)

  prove every at, value in after {
    every original, wanted in before {
      if layout.is_copy_of(at, original) { identical(value, wanted) }
    }
  } by {
    is_linked_to_its_original(layout, at, original)
  }
}

// Whatever can be looked up now has the value that the same lookup found before, or else its
// default.
pub spec fn Layout.is_remapped<T: Exact>(
  self,
  values: [T],
  before: Layout,
  old_values: [T],
  defaults: [T],
) -> Bool {
  values.size == @size() and every partition in 0..@partition_count() {
    every cell in 0..@cell_count() {
      every unknown in 0..@schema.unknown_count {
        if @offset_in(partition, cell, unknown) is some(at) {
          identical(
            values[at],
            if before.offset_in(partition, cell, unknown) is some(was) {
              old_values[was]
            } else {
              defaults[unknown]
            },
          )
        }
      }
    }
  }
}

// Whatever a partition can look up has the value that the cell's owner had.
pub spec fn Layout.has_owners_values<T: Exact>(self, values: [T], old_values: [T]) -> Bool {
  every partition in 0..@partition_count() {
    every cell in 0..@cell_count() {
      every unknown in 0..@schema.unknown_count {
        if @offset_in(partition, cell, unknown) is some(at) {
          @offset(cell, unknown) is some(original) and identical(values[at], old_values[original])
        }
      }
    }
  }
}

pub proof fn remapping_loses_nothing<T: Exact>(
  remap: Remap,
  before: Layout,
  old_values: [T],
  after: Layout,
  values: [T],
  defaults: [T],
) {
  require after.has_same_cells(before) and is_remap_between(remap, before, after)
  require old_values.size == before.size()
    and values.size == after.size()
    and defaults.size == after.schema.unknown_count
  require remap.is_applied(old_values, values, defaults)
  claim after.is_remapped(values, before, old_values, defaults)

  prove every partition in 0..after.partition_count() {
    every cell in 0..after.cell_count() {
      every unknown in 0..after.schema.unknown_count {
        if after.offset_in(partition, cell, unknown) is some(at) {
          identical(
            values[at],
            if before.offset_in(partition, cell, unknown) is some(was) {
              old_values[was]
            } else {
              defaults[unknown]
            },
          )
        }
      }
    }
  } by {
    entry = Entry { partition, cell, unknown }
    if after.offset_in(partition, cell, unknown) is some(to) {
      value_arrives(remap, before, old_values, after, values, defaults, entry, to)
    }
  }
}

proof fn value_arrives<T: Exact>(
  remap: Remap,
  before: Layout,
  old_values: [T],
  after: Layout,
  values: [T],
  defaults: [T],
  entry: Entry,
  to: Int,
) {
  require after.has_same_cells(before) and is_remap_between(remap, before, after)
  require old_values.size == before.size()
    and values.size == after.size()
    and defaults.size == after.schema.unknown_count
  require remap.is_applied(old_values, values, defaults) and after.holds(to, entry)
  claim if before.schema.needs(before.fluids[entry.cell], entry.unknown) {
    every was, value in old_values {
      if before.holds(was, entry) { identical(values[to], value) }
    }
  } else {
    identical(values[to], defaults[entry.unknown])
  }

  if remap.runs.find_where(run => run.lands_on(to)) is some(number) {
    from = to - remap.runs[number].to + remap.runs[number].from
    is_in_its_place(before, from, entry)
    prove every was in 0..old_values.size {
      if before.holds(was, entry) { was == from }
    } by {
      has_one_position(before, entry, from, was)
    }
  }
}

pub proof fn refreshing_leaves_nothing_stale<T: Exact>(
  layout: Layout,
  old_values: [T],
  values: [T],
) {
  require layout.is_refreshed(old_values, values)
  claim layout.has_owners_values(values, old_values)
}
