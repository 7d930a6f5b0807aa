// Puts the records in order. Each cell, and each copy of one, gets a *slot*, which is the place of
// its record in that order. Slots don't depend on the fluids, so they're worked out only once.

import parallel
import ./boundary { Boundary, find_boundaries }
import ./mesh { Mesh }
import ./problem { Problem }
import ./ranges { Section, Span }
import ./stretches { Stretches }

internal type Partitioning {
  internal readonly cell_count: u32,
  internal readonly sections: List<Section>,  // Each partition's slots.
  internal readonly cells: List<u32>,         // The cell in each slot.
  internal readonly stretches: Stretches,
  internal readonly first_slots: List<u32>,  // Where each stretch starts in its owner's section.
  internal readonly links: List<Link>,  // In order of `to`, and for one receiver also of `from`.
  link_bounds: List<Size>,  // Where each receiver's links start, and then where the last one's end.
}

// The `size` slots that start at `to` are copies of the sender's that start at `from`.
internal data Link { sender: u32, from: u32, to: u32, size: u32 }

internal fn Link.source(self) -> Span { Span { start: @from, end: @from + @size } }

internal fn Partitioning.new(mesh: Mesh, owners: [u32], partition_count: u32) -> Partitioning
    fails Problem {
  tested claim if succeeds {
    result.has_owners(owners) and result.has_exact_copies(mesh, owners)
  }

  if owners.size != mesh.cell_count { fail :wrong_owner_count(owners.size, mesh.cell_count) }
  if parallel.find_where(owners, owner => owner >= partition_count) is some(cell) {
    fail :no_such_owner(cell)
  }

  boundaries = find_boundaries(mesh, owners, partition_count)
  copy_count = boundaries.sum(each => each.sends.sum(send => Int(send.size)))
  slot_count = u32.of(owners.size + copy_count) else fail :too_many_cells
  stretches = Stretches.new(owners, boundaries)
  sections = plan_sections(owners, stretches, boundaries)
  (links, link_bounds) = plan_links(sections, boundaries)
  first_slots = place_stretches(owners, stretches, boundaries, sections)

  var cells = List.filled(slot_count, u32(0))
  for stretch in stretches.within(Span { start: 0, end: owners.size }) {
    slot = first_slots[stretch.number]
    for at, edit cell in cells[slot..slot + stretch.size] { cell = stretch.first_cell + u32(at) }
  }

  for link in links { cells.copy_items(link.from, link.to, link.size) }
  Partitioning {
    cell_count: mesh.cell_count,
    sections,
    cells,
    stretches,
    first_slots,
    links,
    link_bounds,
  }
}

// A cell's slot in its owner's section.
internal inline fn Partitioning.home_slot(self, cell: u32) -> u32 {
  first = @stretches.first_cell(cell)
  @first_slots[@stretches.count_before(first)] + (cell - first)
}

// The partition whose section has this slot.
internal fn Partitioning.partition_at(self, slot: Int) -> Int {
  @sections.partition_point(section => section.copies.end <= slot)
}

// Which of the links fill a partition's copies.
internal fn Partitioning.links_into(self, receiver: Int) -> Span {
  Span { start: @link_bounds[receiver], end: @link_bounds[receiver + 1] }
}

// Which link is the first to fill this slot or a later one. If none does, that's the number of
// links.
internal fn Partitioning.first_link_past(self, slot: Int) -> Int {
  @links.partition_point(link => link.to + link.size <= slot)
}

// Which link gives a partition its copy of a slot, if it has a copy.
internal fn Partitioning.link_that_brings(self, receiver: Int, slot: Int) -> Int? {
  @links_into(receiver).find_holder(slot, link => @links[link].source())
}

fn plan_sections(owners: [u32], stretches: Stretches, boundaries: [Boundary]) -> List<Section> {
  var owned = List.filled(boundaries.size, 0), copied = copy owned
  for stretch in stretches.within(Span { start: 0, end: owners.size }) {
    owned[owners[stretch.first_cell]] += stretch.size
  }

  for each in boundaries {
    for send in each.sends { copied[send.receiver] += send.size }
  }

  var sections = List<Section>(), start = 0
  for partition, each in boundaries {
    owned_end = start + owned[partition]
    interior_end = owned_end - each.cells.size
    end = owned_end + copied[partition]
    sections.push(Section {
      interior: Span { start, end: interior_end },
      boundary: Span { start: interior_end, end: owned_end },
      copies: Span { start: owned_end, end },
    })

    start = end
  }

  sections
}

// Finds the slot of each stretch's first cell.
simd fn place_stretches(
  owners: [u32],
  stretches: Stretches,
  boundaries: [Boundary],
  sections: [Section],
) -> List<u32> {
  unplaced = u32.max_value()
  var slots = List.filled(stretches.count_before(u32(owners.size)), unplaced)
  for owner, each in boundaries {
    // Going backward leaves each stretch with the slot of its first cell.
    for at, cell in reverse each.cells {
      slots[stretches.count_before(cell + 1) - 1] = u32(sections[owner].boundary.start + at)
    }
  }

  var next_interior = sections.map(section => u32(section.interior.start))
  for stretch in stretches.within(Span { start: 0, end: owners.size }) {
    if slots[stretch.number] == unplaced {
      edit next = next_interior[owners[stretch.first_cell]]
      slots[stretch.number] = next
      next += stretch.size
    }
  }

  slots
}

// Sorts the sends by receiver, and returns them as links, with the bounds of each receiver's.
fn plan_links(sections: [Section], boundaries: [Boundary]) -> (List<Link>, List<Size>) {
  var bounds = List<Size>.filled(sections.size + 1, 0)
  for each in boundaries {
    for send in each.sends { bounds[Int(send.receiver) + 1] += 1 }
  }

  for receiver in 0..sections.size { bounds[receiver + 1] += bounds[receiver] }
  var links = List.filled(bounds[sections.size], Link { sender: 0, from: 0, to: 0, size: 0 })
  var next_link = copy bounds, next_slot = sections.map(section => u32(section.copies.start))
  for sender, each in boundaries {
    for send in each.sends {
      from = u32(sections[sender].boundary.start + send.start)
      to = next_slot[send.receiver]
      links[next_link[send.receiver]] = Link { sender: u32(sender), from, to, size: send.size }
      next_link[send.receiver] += 1
      next_slot[send.receiver] += send.size
    }
  }

  (links, bounds)
}

spec fn Partitioning.times_in(self, slots: Span, cell: Int) -> Int {
  @cells[slots.start..slots.end].count(each => each == cell)
}

// Each cell is owned once by its owner, and by nobody else.
spec fn Partitioning.has_owners(self, owners: [u32]) -> Bool {
  every partition, section in @sections {
    every cell, owner in owners { @times_in(section.owned(), cell) == Int(owner == partition) }
  }
}

// A partition has one copy of each outside cell that touches its own, and no other copies.
spec fn Partitioning.has_exact_copies(self, mesh: Mesh, owners: [u32]) -> Bool {
  every partition, section in @sections {
    every cell, owner in owners {
      touches = any (a, b) in mesh.connections {
        (a == cell and owners[b] == partition) or (b == cell and owners[a] == partition)
      }

      @times_in(section.copies, cell) == Int(touches and owner != partition)
    }
  }
}
