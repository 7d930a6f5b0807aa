// Lemmas that lead from the boundaries to the mesh, and show that no section has a cell twice.

part of partitioning

spec fn are_boundaries(boundaries: [Boundary], mesh: Mesh, owners: [u32]) -> Bool {
  owners.size == mesh.cell_count
    and (every owner in owners { owner < boundaries.size })
    and every owner, boundary in boundaries {
      boundary.is_tidy() and every cell: u32 {
        every receiver: u32 {
          boundary.sends_to(cell, receiver)
            == (owners.get(cell) == owner and is_next_to(mesh.connections, owners, cell, receiver))
        }
      }
    }
}

proof fn boundaries_fit(mesh: Mesh, owners: [u32], boundaries: [Boundary]) {
  require are_boundaries(boundaries, mesh, owners)
  claim fit(owners, boundaries) and are_sendable(boundaries)

  prove every boundary in boundaries {
    every send in boundary.sends {
      every at in send.start..send.start + send.size {
        boundary.sends_to(boundary.cells[at], send.receiver)
      }
    }
  }
}

proof fn spans_follow(
  cells: [u32],
  mesh: Mesh,
  owners: [u32],
  boundaries: [Boundary],
  sections: [Section],
) {
  require are_boundaries(boundaries, mesh, owners)
    and fit(owners, boundaries)
    and have_room(sections, owners, boundaries)
  require sections.size < 1 << 32
  require has_own_cells(cells, owners, boundaries, sections)
    and has_sent_cells(cells, sections, boundaries)
  claim every partition, section in sections {
    has_right_cells(cells, section, partition, mesh, owners)
  }

  prove every boundary in boundaries {
    every send in boundary.sends {
      every at in send.start..send.start + send.size {
        boundary.sends_to(boundary.cells[at], send.receiver)
          and is_next_to(mesh.connections, owners, boundary.cells[at], send.receiver)
      }
    }
  }

  prove every cell, owner in owners {
    is_in(boundaries[owner].cells, cell)
      == any other: u32 { is_next_to(mesh.connections, owners, cell, other) }
  }
}

// A link copies homes, so the slots that it fills aren't homes.
internal proof fn links_copy_homes(partitioning: Partitioning) {
  claim every link in partitioning.links {
    every slot in link.to..link.to + link.size {
      partitioning.home(partitioning.cells[slot]) == slot - link.to + link.from
    }
  }
}

internal proof fn is_owned_or_linked(partitioning: Partitioning, partition: Int, slot: Int) {
  require 0 <= partition < partitioning.sections.size and partitioning.sections[partition].has(slot)

  spec home = partitioning.home(partitioning.cells[slot])

  claim if partitioning.sections[partition].owns(slot) {
    home == slot
  } else {
    not partitioning.sections[partition].owns(home)
      and any at in partitioning.link_bounds[partition]..partitioning.link_bounds[partition + 1] {
        link = partitioning.links[at]
        link.to <= slot < link.to + link.size and home == slot - link.to + link.from
      }
  }

  copies_have_links(partitioning.links, partitioning.link_bounds, partitioning.sections)
  links_copy_homes(partitioning)
  if not partitioning.sections[partition].owns(slot) {
    link = partitioning.links[
      link_to(
        partitioning.links,
        partitioning.link_bounds[partition],
        partitioning.link_bounds[partition + 1],
        slot,
      )
    ]
    prove link.to <= slot < link.to + link.size
      and link.sender != partition
      and partitioning.sections[link.sender].owns(home)
  }
}

// No section has a cell twice.
internal proof fn slots_differ(partitioning: Partitioning, partition: Int, a: Int, b: Int) {
  require 0 <= partition < partitioning.sections.size
  require partitioning.sections[partition].has(a) and partitioning.sections[partition].has(b)
  claim a == b or partitioning.cells[a] != partitioning.cells[b]

  is_owned_or_linked(partitioning, partition, a)
  is_owned_or_linked(partitioning, partition, b)
}

internal proof fn is_home_or_copy(partitioning: Partitioning, slot: Size) {
  require slot < partitioning.cells.size

  spec home = partitioning.home(partitioning.cells[slot])

  claim if partitioning.links.get(partitioning.first_link_past(slot)) is some(link)
      and link.to <= slot {
    slot < link.to + link.size and home == slot - link.to + link.from
  } else {
    home == slot
  }

  links_copy_homes(partitioning)
  is_owned_or_linked(partitioning, partitioning.partition_at(slot), slot)
}
