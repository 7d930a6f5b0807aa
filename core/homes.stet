// Plans each partition's section, and gives each cell its *home*, which is its slot in its owner's.

part of partitioning

fn plan_sections(
  owners: [u32],
  stretches: Stretches,
  boundaries: [Boundary],
  links: [Link],
  link_bounds: [Int],
) -> List<Section> {
  proved require fit(owners, boundaries) and stretches.suit(owners, boundaries)
  proved require are_bounds(link_bounds, boundaries.size, links.size)
  claim have_room(result, owners, boundaries)
    and are_end_to_end(result, result.last()?.copies.end else 0)
  claim every at, section in result {
    section.copies.size() == total_size(links, link_bounds[at], link_bounds[at + 1])
  }

  owned = count_owned(owners, stretches, boundaries)
  var sections = List<Section>(), start = 0
  for partition, each in boundaries {
    invariant sections.size == partition and are_end_to_end(sections, start)

    proof owned_cells_add_up(owners, each.cells, partition, owners.size)
    owned_end = start + owned[partition]
    interior_end = owned_end - each.cells.size
    var end = owned_end
    for at in link_bounds[partition]..link_bounds[partition + 1] {
      invariant end == owned_end + total_size(links, link_bounds[partition], at)

      end += links[at].size
    }

    sections.push(Section {
      interior: Span { start, end: interior_end },
      boundary: Span { start: interior_end, end: owned_end },
      copies: Span { start: owned_end, end },
    })

    start = end
  }

  sections
}

fn count_owned(owners: [u32], stretches: Stretches, boundaries: [Boundary]) -> List<Int> {
  proved require fit(owners, boundaries) and stretches.suit(owners, boundaries)
  claim result.size == boundaries.size
  claim every owner, count in result { count == interior_count(owners, [], owner, owners.size) }

  var owned = List.filled(boundaries.size, 0)
  for stretch in stretches.within(Span { start: 0, end: owners.size }) {
    invariant every owner, count in owned { count == interior_count(owners, [], owner, _rest.cell) }

    spec first = stretch.first_cell
    prove every cell in first..first + stretch.size { owners[cell] == owners[first] } by {
      is_like_its_first(owners, stretches, boundaries, cell)
    }

    prove every owner in 0..owned.size {
      interior_count(owners, [], owner, first + stretch.size)
        == interior_count(owners, [], owner, first)
          + if owners[first] == owner { stretch.size } else { 0 }
    } by {
      count_a_row(owners, [], owner, first, first + stretch.size)
    }

    owned[owners[stretch.first_cell]] += stretch.size
  }

  owned
}

const unplaced = u32.max_value()

// Finds the slot of each stretch's first cell.
simd fn place_stretches(
  owners: [u32],
  stretches: Stretches,
  boundaries: [Boundary],
  sections: [Section],
) -> List<u32> {
  require (sections.last()?.copies.end else 0) <= unplaced
  proved require fit(owners, boundaries) and stretches.suit(owners, boundaries)
  proved require have_room(sections, owners, boundaries)
    and are_end_to_end(sections, sections.last()?.copies.end else 0)
  claim every cell in 0..owners.size {
    home_of(stretches, result, cell) == plain_home(owners, boundaries, sections, cell)
  }

  var slots = place_boundaries(owners, stretches, boundaries, sections)
  var next_interior = sections.map(section => u32(section.interior.start))
  proof homes_are_one_to_one(owners, boundaries, sections)
  for stretch in stretches.within(Span { start: 0, end: owners.size }) {
    invariant next_interior.size == sections.size and every owner, next in next_interior {
      next
        == sections[owner].interior.start
          + interior_count(owners, boundaries[owner].cells, owner, _rest.cell)
    }

    invariant every cell, owner in owners {
      is_placed = cell < _rest.cell or is_in(boundaries[owner].cells, cell)
      starts_at(
        stretches,
        slots,
        cell,
        if is_placed { plain_home(owners, boundaries, sections, cell) } else { unplaced },
      )
    }

    proof count_a_stretch(owners, stretches, boundaries, stretch)
    proof numbers_differ(stretches, stretch.first_cell)
    prove (slots[stretch.number] == unplaced)
      == not is_in(boundaries[owners[stretch.first_cell]].cells, stretch.first_cell)
    if slots[stretch.number] == unplaced {
      edit next = next_interior[owners[stretch.first_cell]]
      slots[stretch.number] = next
      next += stretch.size
    }
  }

  prove every cell in 0..owners.size {
    home_of(stretches, slots, cell) == plain_home(owners, boundaries, sections, cell)
  } by {
    homes_are_in_a_row(owners, stretches, boundaries, sections, cell)
  }

  slots
}

// The same for just the boundaries' stretches.
inline fn place_boundaries(
  owners: [u32],
  stretches: Stretches,
  boundaries: [Boundary],
  sections: [Section],
) -> List<u32> {
  proved require fit(owners, boundaries) and stretches.suit(owners, boundaries)
  proved require have_room(sections, owners, boundaries)
  claim every cell, owner in owners {
    is_placed = is_in(boundaries[owner].cells, cell)
    starts_at(
      stretches,
      result,
      cell,
      if is_placed { plain_home(owners, boundaries, sections, cell) } else { unplaced },
    )
  }

  var slots = List.filled(stretches.count_before(u32(owners.size)), unplaced)
  prove every cell in 0..owners.size { starts_at(stretches, slots, cell, unplaced) } by {
    rank_rises(stretches.firsts, cell, owners.size)
  }

  for owner, each in boundaries {
    invariant every cell, other in owners {
      if not is_in(boundaries[other].cells, cell) {
        starts_at(stretches, slots, cell, unplaced)
      } else {
        other >= owner
          or starts_at(stretches, slots, cell, plain_home(owners, boundaries, sections, cell))
      }
    }

    // Going backward leaves each stretch with the slot of its first cell.
    spec before = slots
    for at, cell in reverse each.cells {
      invariant slots.size == before.size and every other in 0..owners.size {
        number = stretches.firsts.rank(other)
        if stretches.firsts.has(other) and not is_in(each.cells, other) {
          slots.get(number) == before.get(number)
        }
      }

      invariant every i in at..each.cells.size {
        starts_at(stretches, slots, each.cells[i], sections[owner].boundary.start + i)
      }

      proof is_like_its_first(owners, stretches, boundaries, cell)
      proof numbers_differ(stretches, stretches.first_of(cell))
      slots[stretches.count_before(cell + 1) - 1] = u32(sections[owner].boundary.start + at)
    }
  }

  slots
}

fn fill_homes(edit cells: [u32], cell_count: u32, stretches: Stretches, first_slots: [u32]) {
  proved require every later in 0..cell_count {
    every cell in 0..later {
      home_of(stretches, first_slots, cell) != home_of(stretches, first_slots, later)
    }
  }

  claim every cell in 0..cell_count { cells.get(home_of(stretches, first_slots, cell)) == cell }

  for stretch in stretches.within(Span { start: 0, end: cell_count }) {
    invariant identical(_rest.stretches, stretches) and _rest.end == cell_count
    invariant every cell in 0.._rest.cell {
      cells.get(home_of(stretches, first_slots, cell)) == cell
    }

    slot = first_slots[stretch.number]

    prove every cell in 0..stretch.first_cell {
      not slot <= home_of(stretches, first_slots, cell) < slot + stretch.size
    } by {
      at = home_of(stretches, first_slots, cell)
      prove home_of(stretches, first_slots, stretch.first_cell + at - slot) == at
    }

    for at, edit cell in cells[slot..slot + stretch.size] { cell = stretch.first_cell + u32(at) }
  }
}

spec fn home_of(stretches: Stretches, first_slots: [u32], cell: Int) -> Int {
  first = stretches.first_of(cell)
  (first_slots.get(stretches.firsts.rank(first)) else 0) + cell - first
}
