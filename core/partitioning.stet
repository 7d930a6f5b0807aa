// Puts the records in order. Each cell, and each copy of one, gets a *slot*, which is the place of
// its record in that order. Slots don't depend on the fluids, so they're worked out only once.

import parallel
import ./boundary { Boundary, find_boundaries }
import ./mesh { Mesh }
import ./problem { Problem }
import ./ranges { Section, Span }

internal type Partitioning {
  internal readonly sections: List<Section>,  // Each partition's slots.
  internal readonly cells: List<u32>,  // The cell in each slot.
  internal readonly home_slots: List<u32>,  // Each cell's slot in its owner's section.
  internal readonly links: List<Link>,  // In order of `to`, and for one receiver also of `from`.
  link_bounds: List<Size>,  // Where each receiver's links start, and then where the last one's end.
}

// The `size` slots that start at `to` are copies of the sender's that start at `from`.
internal data Link { sender: u32, from: u32, to: u32, size: u32 }

internal fn Partitioning.new(mesh: Mesh, owners: [u32], partition_count: u32) -> Partitioning
    fails Problem {
  tested claim if succeeds {
    result.has_owners(owners) and result.has_exact_copies(mesh, owners)
  }

  if owners.size != mesh.cell_count { fail :wrong_owner_count(owners.size, mesh.cell_count) }
  if parallel.find_where(owners, owner => owner >= partition_count) is some(cell) {
    fail :no_such_owner(cell)
  }

  boundaries = find_boundaries(mesh, owners, partition_count)
  copy_count = boundaries.sum(each => each.sends.sum(send => Int(send.size)))
  slot_count = u32.of(owners.size + copy_count) else fail :too_many_cells
  sections = plan_sections(owners, boundaries)
  (links, link_bounds) = plan_links(sections, boundaries)

  var cells = List.filled(slot_count, u32(0)), home_slots = List.filled(owners.size, u32(0))
  var is_boundary = List.filled(owners.size, false)
  for owner, each in boundaries {
    for at, cell in each.cells {
      slot = sections[owner].boundary.start + at
      (cells[slot], home_slots[cell], is_boundary[cell]) = (cell, u32(slot), true)
    }
  }

  var next_interior = sections.map(section => u32(section.interior.start))
  for cell, owner in owners {
    if is_boundary[cell] { continue }
    (cells[next_interior[owner]], home_slots[cell]) = (u32(cell), next_interior[owner])
    next_interior[owner] += 1
  }

  for link in links { cells.copy_items(link.from, link.to, link.size) }
  Partitioning { sections, cells, home_slots, links, link_bounds }
}

// The partition whose section has this slot.
internal fn Partitioning.partition_at(self, slot: Int) -> Int {
  @sections.partition_point(section => section.copies.end <= slot)
}

// Which of the links fill a partition's copies.
internal fn Partitioning.links_into(self, receiver: Int) -> Span {
  Span { start: @link_bounds[receiver], end: @link_bounds[receiver + 1] }
}

// Which link gives a partition its copy of a slot, if it has a copy.
internal fn Partitioning.link_that_brings(self, receiver: Int, slot: Int) -> Int? {
  span = @links_into(receiver)
  at = span.start
    + @links[span.start..span.end].partition_point(link => link.from + link.size <= slot)
  if at < span.end and @links[at].from <= slot { at } else { none }
}

fn plan_sections(owners: [u32], boundaries: [Boundary]) -> List<Section> {
  var owned = List.filled(boundaries.size, 0), copied = copy owned
  for owner in owners { owned[owner] += 1 }
  for each in boundaries {
    for send in each.sends { copied[send.receiver] += send.size }
  }

  var sections = List<Section>(), start = 0
  for partition, each in boundaries {
    owned_end = start + owned[partition]
    interior_end = owned_end - each.cells.size
    end = owned_end + copied[partition]
    sections.push(Section {
      interior: Span { start, end: interior_end },
      boundary: Span { start: interior_end, end: owned_end },
      copies: Span { start: owned_end, end },
    })

    start = end
  }

  sections
}

// Sorts the sends by receiver, and returns them as links, with the bounds of each receiver's.
fn plan_links(sections: [Section], boundaries: [Boundary]) -> (List<Link>, List<Size>) {
  var bounds = List<Size>.filled(sections.size + 1, 0)
  for each in boundaries {
    for send in each.sends { bounds[Int(send.receiver) + 1] += 1 }
  }

  for receiver in 0..sections.size { bounds[receiver + 1] += bounds[receiver] }
  var links = List.filled(bounds[sections.size], Link { sender: 0, from: 0, to: 0, size: 0 })
  var next_link = copy bounds, next_slot = sections.map(section => u32(section.copies.start))
  for sender, each in boundaries {
    for send in each.sends {
      from = u32(sections[sender].boundary.start + send.start)
      to = next_slot[send.receiver]
      links[next_link[send.receiver]] = Link { sender: u32(sender), from, to, size: send.size }
      next_link[send.receiver] += 1
      next_slot[send.receiver] += send.size
    }
  }

  (links, bounds)
}

spec fn Partitioning.times_in(self, slots: Span, cell: Int) -> Int {
  @cells[slots.start..slots.end].count(each => each == cell)
}

// Each cell is owned once by its owner, and by nobody else.
spec fn Partitioning.has_owners(self, owners: [u32]) -> Bool {
  every partition, section in @sections {
    every cell, owner in owners { @times_in(section.owned(), cell) == Int(owner == partition) }
  }
}

// A partition has one copy of each outside cell that touches its own, and no other copies.
spec fn Partitioning.has_exact_copies(self, mesh: Mesh, owners: [u32]) -> Bool {
  every partition, section in @sections {
    every cell, owner in owners {
      touches = any (a, b) in mesh.connections {
        (a == cell and owners[b] == partition) or (b == cell and owners[a] == partition)
      }

      @times_in(section.copies, cell) == Int(touches and owner != partition)
    }
  }
}
