// Terms and lemmas which show that going by stretches gives each cell the home that counting would.

part of partitioning

// A cell's home, worked out without stretches.
spec fn plain_home(owners: [u32], boundaries: [Boundary], sections: [Section], cell: Int) -> Int {
  require 0 <= cell < owners.size
    and owners[cell] < boundaries.size
    and boundaries.size == sections.size

  owner = owners[cell]
  if boundaries[owner].cells.find_where(each => each == cell) is some(at) {
    sections[owner].boundary.start + at
  } else {
    sections[owner].interior.start + interior_count(owners, boundaries[owner].cells, owner, cell)
  }
}

// How many of the cells below `end` have this owner, and aren't in its boundary.
spec fn interior_count(owners: [u32], boundary: [u32], owner: Int, end: Int) -> Int {
  claim result >= 0

  if end <= 0 {
    0
  } else {
    interior_count(owners, boundary, owner, end - 1)
      + Int(is_interior(owners, boundary, owner, end - 1))
  }
}

spec fn is_interior(owners: [u32], boundary: [u32], owner: Int, cell: Int) -> Bool {
  0 <= cell < owners.size and owners[cell] == owner and not is_in(boundary, cell)
}

spec fn is_in(cells: [u32], cell: Int) -> Bool {
  any each in cells { each == cell }
}

// If this cell starts a stretch, then that stretch has this slot.
spec fn starts_at(stretches: Stretches, slots: [u32], cell: Int, slot: Int) -> Bool {
  if stretches.firsts.has(cell) {
    stretches.firsts.rank(cell) < slots.size and slots[stretches.firsts.rank(cell)] == slot
  }
}

// Each owner has a boundary, which has only its own cells, and none of them twice.
spec fn fit(owners: [u32], boundaries: [Boundary]) -> Bool {
  (every owner in owners { owner < boundaries.size }) and every owner, boundary in boundaries {
    every j, cell in boundary.cells {
      cell < owners.size and owners[cell] == owner and every i in 0..j { boundary.cells[i] != cell }
    }
  }
}

spec fn have_room(sections: [Section], owners: [u32], boundaries: [Boundary]) -> Bool {
  sections.size == boundaries.size and every owner, section in sections {
    section.interior.size() == interior_count(owners, boundaries[owner].cells, owner, owners.size)
      and section.boundary.size() == boundaries[owner].cells.size
  }
}

spec fn has_own_cells(
  cells: [u32],
  owners: [u32],
  boundaries: [Boundary],
  sections: [Section],
) -> Bool {
  require fit(owners, boundaries) and sections.size == boundaries.size

  (every cell in 0..owners.size {
    cells.get(plain_home(owners, boundaries, sections, cell)) == cell
  })
    and has_boundaries(cells, sections, boundaries)
    and every owner, section in sections {
      every slot in section.interior.start..section.boundary.end {
        slot < cells.size
          and cells[slot] < owners.size
          and owners[cells[slot]] == owner
          and plain_home(owners, boundaries, sections, cells[slot]) == slot
      }
    }
}

spec fn has_boundaries(cells: [u32], sections: [Section], boundaries: [Boundary]) -> Bool {
  sections.size == boundaries.size and every owner, boundary in boundaries {
    every at, cell in boundary.cells { cells.get(sections[owner].boundary.start + at) == cell }
  }
}

proof fn is_like_its_first(owners: [u32], stretches: Stretches, boundaries: [Boundary], cell: Int) {
  require fit(owners, boundaries) and stretches.suit(owners, boundaries) and 0 <= cell < owners.size

  spec first = stretches.first_of(cell)
  spec edge = boundaries[owners[cell]].cells

  claim stretches.firsts.has(first)
    and stretches.firsts.rank(cell + 1) == stretches.firsts.rank(first) + 1
  claim owners[cell] == owners[first]
  claim every at, each in edge {
    (if each == cell { at >= cell - first and edge[at - (cell - first)] == first })
      and if each == first {
        at + cell - first < edge.size and edge[at + cell - first] == cell
      }
  }

  if not stretches.firsts.has(cell) { is_like_its_first(owners, stretches, boundaries, cell - 1) }
}

proof fn homes_are_in_a_row(
  owners: [u32],
  stretches: Stretches,
  boundaries: [Boundary],
  sections: [Section],
  cell: Int,
) {
  require fit(owners, boundaries) and stretches.suit(owners, boundaries) and 0 <= cell < owners.size
  require sections.size == boundaries.size

  spec first = stretches.first_of(cell)

  claim stretches.firsts.has(first)
  claim plain_home(owners, boundaries, sections, cell)
    == plain_home(owners, boundaries, sections, first) + cell - first
}

proof fn numbers_differ(stretches: Stretches, first: Int) {
  require stretches.firsts.has(first)
  claim every other: Size {
    if other != first and stretches.firsts.has(other) {
      stretches.firsts.rank(other) != stretches.firsts.rank(first)
    }
  } by {
    rank_rises(stretches.firsts, other, first)
  }
}

proof fn count_a_row(owners: [u32], boundary: [u32], owner: Int, first: Int, end: Int) {
  require 0 <= first <= end
  require every cell in first..end {
    is_interior(owners, boundary, owner, cell) == is_interior(owners, boundary, owner, first)
  }

  claim interior_count(owners, boundary, owner, end)
    == interior_count(owners, boundary, owner, first)
      + if is_interior(owners, boundary, owner, first) { end - first } else { 0 }

  if first < end { count_a_row(owners, boundary, owner, first, end - 1) }
}

proof fn count_a_stretch(
  owners: [u32],
  stretches: Stretches,
  boundaries: [Boundary],
  stretch: Stretch,
) {
  spec first = stretch.first_cell
  spec end = first + stretch.size

  require fit(owners, boundaries)
    and stretches.suit(owners, boundaries)
    and stretches.has(stretch)
    and end <= owners.size

  claim every owner, each in boundaries {
    interior_count(owners, each.cells, owner, end)
      == interior_count(owners, each.cells, owner, first)
        + if is_interior(owners, each.cells, owner, first) { stretch.size } else { 0 }
  } by {
    prove every cell in first..end {
      is_interior(owners, each.cells, owner, cell) == is_interior(owners, each.cells, owner, first)
    } by {
      is_like_its_first(owners, stretches, boundaries, cell)
    }

    count_a_row(owners, each.cells, owner, first, end)
  }
}

proof fn owned_cells_add_up(owners: [u32], boundary: [u32], owner: Int, end: Int) {
  require 0 <= end and every j, cell in boundary {
    cell < owners.size and owners[cell] == owner and every i in 0..j { boundary[i] != cell }
  }

  claim interior_count(owners, [], owner, end)
    == interior_count(owners, boundary, owner, end) + boundary.count(cell => cell < end)

  if end > 0 { owned_cells_add_up(owners, boundary, owner, end - 1) }
}

// The interior cell that has `count` others before it.
spec fn nth_interior(owners: [u32], boundary: [u32], owner: Int, end: Int, count: Int) -> Int {
  claim if 0 <= count < interior_count(owners, boundary, owner, end) {
    is_interior(owners, boundary, owner, result)
      and interior_count(owners, boundary, owner, result) == count
  }

  if end <= 0 or count >= interior_count(owners, boundary, owner, end - 1) {
    end - 1
  } else {
    nth_interior(owners, boundary, owner, end - 1, count)
  }
}

proof fn homes_are_one_to_one(owners: [u32], boundaries: [Boundary], sections: [Section]) {
  require fit(owners, boundaries) and have_room(sections, owners, boundaries)
  claim every cell, owner in owners {
    span = if is_in(boundaries[owner].cells, cell) {
      sections[owner].boundary
    } else {
      sections[owner].interior
    }

    span.start <= plain_home(owners, boundaries, sections, cell) < span.end
  }

  claim every later, owner in owners {
    every cell in 0..later {
      owners[cell] != owner
        or plain_home(owners, boundaries, sections, cell)
          != plain_home(owners, boundaries, sections, later)
    }
  }
}

proof fn owned_slots_are_homes(
  cells: [u32],
  owners: [u32],
  boundaries: [Boundary],
  sections: [Section],
) {
  require fit(owners, boundaries) and have_room(sections, owners, boundaries)
  require every cell in 0..owners.size {
    cells.get(plain_home(owners, boundaries, sections, cell)) == cell
  }

  claim has_own_cells(cells, owners, boundaries, sections)

  prove every owner, boundary in boundaries {
    every at, cell in boundary.cells {
      plain_home(owners, boundaries, sections, cell) == sections[owner].boundary.start + at
    }
  }

  prove every owner, section in sections {
    every slot in section.interior.start..section.boundary.end {
      edge = boundaries[owner].cells
      cell = if slot < section.boundary.start {
        nth_interior(owners, edge, owner, owners.size, slot - section.interior.start)
      } else {
        edge[slot - section.boundary.start]
      }

      0 <= cell < owners.size
        and owners[cell] == owner
        and plain_home(owners, boundaries, sections, cell) == slot
        and slot < cells.size
        and cells[slot] == cell
    }
  }
}
