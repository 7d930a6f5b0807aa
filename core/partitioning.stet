// Puts the records in order. Each cell, and each copy of one, gets a *slot*, which is the index of
// its record in that order. Slots don't depend on the fluids, so they're worked out only once.

part homes, links, borders, proofs/partitioning, proofs/homes, proofs/links, proofs/borders

import parallel
import ./boundary { Boundary, covers, find_boundaries }
import ./groups { Groups, are_bounds, group }
import ./mesh { Mesh, is_next_to }
import ./ranked_set { rank_rises }
import ./problem { Problem }
import ./ranges { Section, Span, are_end_to_end, is_in_a_section }
import ./stretches { Stretch, Stretches }

internal type Partitioning {
  internal readonly cell_count: u32,
  internal readonly sections: List<Section>,  // Each partition's slots.
  internal readonly cells: List<u32>,         // The cell in each slot.
  internal readonly stretches: Stretches,
  internal readonly first_slots: List<u32>,  // Where each stretch starts in its owner's section.
  internal readonly links: List<Link>,  // In order of `to`, and for one receiver also of `from`.
  // Where each receiver's links start, and then where the last one's end.
  internal readonly link_bounds: List<Int>,
}
  claim @cells.size < 1 << 32 and are_end_to_end(@sections, @cells.size)
  claim every cell in @cells { cell < @cell_count }
  // Each cell has one home, which some partition owns, and each owned slot is a home.
  claim every cell in 0..@cell_count {
    slot = home_of(@stretches, @first_slots, cell)
    0 <= slot < @cells.size
      and @cells[slot] == cell
      and any section in @sections { section.owns(slot) }
  }
  claim every section in @sections {
    every slot in section.interior.start..section.boundary.end {
      home_of(@stretches, @first_slots, @cells[slot]) == slot
    }
  }
  // The links fill the other slots, with copies of other partitions' boundaries.
  claim are_links(@links, @link_bounds, @sections)
  claim every link in @links { link.is_copied_in(@cells) }

// The `size` slots that start at `to` are copies of the sender's that start at `from`.
internal data Link { sender: u32, from: u32, to: u32, size: u32 }

internal fn Link.source(self) -> Span { Span { start: @from, end: @from + @size } }

// Only a test lowers `max_slots`, since a model that just fits the real limit takes over 50 GB.
internal fn Partitioning.new(
  mesh: Mesh,
  owners: [u32],
  partition_count: u32,
  max_slots: u32 = u32.max_value(),
) -> Partitioning fails Problem {
  claim if owners.size == mesh.cell_count and owners.all(owner => owner < partition_count) {
    succeeds or (fails :too_many_cells and mesh.cell_count + 2 * mesh.connections.size > max_slots)
  } else {
    fails
  }

  claim if succeeds {
    result.cell_count == owners.size and result.sections.size == partition_count
  }

  claim if succeeds { result.follows(mesh, owners) }

  if owners.size != mesh.cell_count { fail :wrong_owner_count(owners.size, mesh.cell_count) }
  if parallel.find_where(owners, owner => owner >= partition_count) is some(cell) {
    fail :no_such_owner(cell)
  }

  boundaries = find_boundaries(mesh, owners, partition_count)
  proof boundaries_fit(mesh, owners, boundaries)
  copy_count = boundaries.sum(each => each.sends.sum(send => Int(send.size)))
  if owners.size + copy_count > max_slots { fail :too_many_cells }

  stretches = Stretches.new(owners, boundaries)
  Groups { items: sends, bounds: link_bounds, .. } = take gather_sends(boundaries)
  sections = plan_sections(owners, stretches, boundaries, sends, link_bounds)
  links = place_links(sends, link_bounds, sections, proof_only(boundaries))
  first_slots = place_stretches(owners, stretches, boundaries, sections)

  var cells = List.filled(u32(sections.last()?.copies.end else 0), u32(0))
  proof homes_are_one_to_one(owners, boundaries, sections)
  fill_homes(edit cells, mesh.cell_count, stretches, first_slots)
  spec homes = cells
  proof owned_slots_are_homes(homes, owners, boundaries, sections)
  fill_copies(edit cells, links, proof_only(link_bounds), proof_only(sections))
  proof all_are_cells(cells, owners.size, links, link_bounds, sections)
  proof copies_are_sent(cells, links, link_bounds, sections, boundaries)
  proof spans_follow(cells, mesh, owners, boundaries, sections)
  Partitioning {
    cell_count: mesh.cell_count,
    sections,
    cells,
    stretches,
    first_slots,
    links,
    link_bounds,
  }
}

// A cell's slot in its owner's section.
internal inline fn Partitioning.home_slot(self, cell: u32) -> u32 {
  claim result == @home(cell)

  first = @stretches.first_cell(cell)
  @first_slots[@stretches.count_before(first)] + (cell - first)
}

// The partition whose section has this slot.
internal fn Partitioning.partition_at(self, slot: Int) -> Int {
  claim if 0 <= slot < @cells.size { 0 <= result < @sections.size and @sections[result].has(slot) }

  @sections.partition_point(section => section.copies.end <= slot)
}

// Which of the links fill a partition's copies.
internal fn Partitioning.links_into(self, receiver: Int) -> Span {
  Span { start: @link_bounds[receiver], end: @link_bounds[receiver + 1] }
}

// Which link is the first to fill this slot or a later one. If none does, that's the number of
// links.
internal fn Partitioning.first_link_past(self, slot: Int) -> Int {
  claim 0 <= result <= @links.size
  claim every at, link in @links { (at < result) == (link.to + link.size <= slot) }

  @links.partition_point(link => link.to + link.size <= slot)
}

// Which link gives a partition its copy of a slot, if it has a copy.
internal fn Partitioning.link_that_brings(self, receiver: Int, slot: Int) -> Int? {
  spec links = @links_into(receiver)

  claim if result is some(at) {
    links.has(at) and @links[at].source().has(slot)
  } else {
    every at in links.start..links.end { not @links[at].source().has(slot) }
  }

  @links_into(receiver).find_holder(slot, link => @links[link].source())
}

internal spec fn Partitioning.home(self, cell: Int) -> Int {
  home_of(@stretches, @first_slots, cell)
}

// Each span has just the cells that it should. `slots_differ` adds that none is there twice.
internal spec fn Partitioning.follows(self, mesh: Mesh, owners: [u32]) -> Bool {
  every partition, section in @sections {
    has_right_cells(@cells, section, partition, mesh, owners)
  }
}

// A partition's interior cells are those of its own that touch no other partition, and its boundary
// cells are the rest. Its copies are of the outside cells that touch its own.
spec fn has_right_cells(
  cells: [u32],
  section: Section,
  partition: Int,
  mesh: Mesh,
  owners: [u32],
) -> Bool {
  every cell, owner in owners {
    is_touched = any other: u32 { is_next_to(mesh.connections, owners, cell, other) }
    is_among(cells, section.interior, cell) == (owner == partition and not is_touched)
      and is_among(cells, section.boundary, cell) == (owner == partition and is_touched)
      and is_among(cells, section.copies, cell)
        == is_next_to(mesh.connections, owners, cell, partition)
  }
}

internal spec fn is_among(cells: [u32], slots: Span, cell: Int) -> Bool {
  any slot, each in cells { slots.has(slot) and each == cell }
}
