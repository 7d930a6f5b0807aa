part messages, unknown_messages, local_meaning, proofs/local_layout

import ./fluids { Fluids }
import ./layout { Entry }
import ./offsets { add_up_widths }
import ./packing { Label, keep_pace, packed_labels, packed_starts, unknown_ranks }
import ./partitioning { Partitioning }
import ./problem { Problem }
import ./ranges { Run, Section, Span, joins }
import ./remap { Remap }
import ./schema { Schema }
import ./subdomain { Border, Subdomain }

// Says where each value is in one partition's own vector, which is its section counted from 0. A
// cell's *place* is its index in `cells()`. Asking about a cell that the model doesn't have, or a
// place, a position or an unknown that doesn't exist, panics as a bad index does.
pub type LocalLayout {
  pub readonly schema: Schema,
  pub readonly fluids: List<Fluids>,  // What the cell in each place holds.
  internal readonly subdomain: Frozen<Subdomain>,
  // Where each place's record starts, and then where the last one ends.
  internal readonly starts: List<Size>,
}
  claim @fluids.size == @subdomain.cells.size
  // The vector has no gaps.
  claim @starts == packed_starts(@schema, @fluids)

// `model_fluids` has an item for each of the model's cells.
internal fn LocalLayout.new(
  partitioning: Partitioning,
  partition: Size,
  take schema: Schema,
  model_fluids: [Fluids],
) -> LocalLayout {
  claim result.partition() == partition and result.subdomain.is_part_of(partitioning)
  claim identical(result.schema, schema)
  claim every place, cell in result.cells() { model_fluids.get(cell) == result.fluids[place] }

  subdomain = Subdomain.new(partitioning, partition)
  fluids = subdomain.cells.map(cell => model_fluids[cell])
  starts = add_up_widths(schema, fluids, mix => mix)
  LocalLayout { schema, fluids, subdomain: Frozen.of(subdomain), starts }
}

// Changes the layout to suit new fluids, and returns the remap that brings a vector along. `fluids`
// has an item for each of `owned_cells()`, and `notices` has one from each neighbor, in any order.
pub fn LocalLayout.update(edit self, fluids: [Fluids], notices: [Notice]) -> Remap fails Problem {
  claim succeeds == (old self).can_update(fluids, notices)
  claim if fails { identical(self, old self) }
  claim if succeeds {
    @has_same_cells(old self) and @are_gathered(@fluids, fluids, notices)
  }

  claim if succeeds { @is_reached_by(result, old self) }

  after = @gather_fluids(fluids, notices)
  remap = @plan_remap(after)
  @starts = add_up_widths(@schema, after, mix => mix)
  @fluids = after
  remap
}

fn LocalLayout.plan_remap(self, after: [Fluids]) -> Remap {
  require after.size == @fluids.size
  claim @is_plan(result, after, after.size)

  var remap = Remap.new(@schema.unknown_count)
  spec var done = 0
  for place, before in @fluids {
    // The plan is right up to the end of the last record that changed.
    invariant done <= place and @is_plan(remap, after, done)

    if before == after[place] { continue }

    spec earlier = remap
    remap.keep(@starts[place] - remap.old_size)
    proof keeps_records(self, after, earlier, remap, done, place)
    remap.change_record(@schema, @cells()[place], before, after[place])
    spec done = place + 1
  }

  spec earlier = remap
  remap.keep(@size() - remap.old_size)
  proof keeps_records(self, after, earlier, remap, done, after.size)
  remap
}

pub fn LocalLayout.partition(self) -> Int { @subdomain.partition }

// The partitions that touch this one, even if only through rock, in rising order.
pub fn LocalLayout.neighbors(self) -> [Int] { @subdomain.neighbors }

// The number of values in the vector, counting copies.
pub fn LocalLayout.size(self) -> Size { @starts[@fluids.size] }

// The vector's three spans.
pub fn LocalLayout.section(self) -> Section {
  [interior, boundary, copies, end] = @subdomain.places.bounds()
  Section.between([@starts[interior], @starts[boundary], @starts[copies], @starts[end]])
}

// The model's numbers for the cells, rock included, in the order of their records. The next four
// are pieces of this list.
pub fn LocalLayout.cells(self) -> [u32] { @subdomain.cells }

pub fn LocalLayout.owned_cells(self) -> [u32] { @subdomain.cells_in(@subdomain.places.owned()) }

pub fn LocalLayout.interior_cells(self) -> [u32] { @subdomain.cells_in(@subdomain.places.interior) }

pub fn LocalLayout.boundary_cells(self) -> [u32] { @subdomain.cells_in(@subdomain.places.boundary) }

pub fn LocalLayout.copied_cells(self) -> [u32] { @subdomain.cells_in(@subdomain.places.copies) }

// Searches for a cell's place, which no update changes. That's none if the partition neither owns
// nor copies the cell.
pub fn LocalLayout.place_of(self, cell: Int) -> Int? {
  require 0 <= cell < @subdomain.model_cell_count
  claim (result is not none) == @keeps(cell)
  claim if result is some(place) { @cells()[place] == cell }

  @subdomain.place_of(cell)
}

// Where a cell's values are, or none if it isn't kept here. For rock, that's an empty span.
pub fn LocalLayout.record(self, cell: Int) -> Span? {
  claim (result is not none) == @keeps(cell)
  claim if result is some(span) { @is_record(span, cell) }

  @record_by_place(try @place_of(cell))
}

// Where one of a cell's unknowns is, or none if the cell isn't kept here or doesn't need it now.
pub fn LocalLayout.offset(self, cell: Int, unknown: Int) -> Int? {
  require 0 <= unknown < @schema.unknown_count
  claim (result is not none) == @needs(cell, unknown)
  claim if result is some(at) { @holds(at, cell, unknown) }

  @offset_by_place(try @place_of(cell), unknown)
}

// These two don't search, so they suit inner loops.
pub inline fn LocalLayout.record_by_place(self, place: Int) -> Span {
  require 0 <= place < @fluids.size
  claim @is_record(result, @cells()[place])

  Span { start: @starts[place], end: @starts[place + 1] }
}

pub inline fn LocalLayout.offset_by_place(self, place: Int, unknown: Int) -> Int? {
  require 0 <= place < @fluids.size, 0 <= unknown < @schema.unknown_count
  claim never panics
  claim (result is not none) == @schema.needs(@fluids[place], unknown)
  claim if result is some(at) { @holds(at, @cells()[place], unknown) }

  @schema.offset_from(@starts[place], @fluids[place], unknown)
}

// The reverse of `offset`.
pub fn LocalLayout.entry_at(self, offset: Int) -> Entry {
  require 0 <= offset < @size()
  claim result.partition == @partition() and @holds(offset, result.cell, result.unknown)

  place = @starts.partition_point(start => start <= offset) - 1
  unknown = @schema.unknowns(@fluids[place])[offset - @starts[place]]
  Entry { partition: @partition(), cell: @cells()[place], unknown }
}
