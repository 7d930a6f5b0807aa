// Puts the records in order. Each cell, and each copy of one, gets a *slot*, which is the place of
// its record in that order. Slots don't depend on the fluids, so they're worked out only once.

import ./mesh { Mesh }
import ./problem { Problem }
import ./ranges { Exchange, Run, Section, Span, add_run }

internal type Partitioning {
  internal readonly sections: List<Section>,  // Each partition's slots.
  internal readonly cells: List<u32>,  // The cell in each slot.
  internal readonly home_slots: List<u32>,  // Each cell's slot in its owner's section.
  copy_slots: List<Map<u32, u32>>,  // For each partition, the slot of each cell that it copies.
}

// A cell that other partitions copy. They're listed in rising order.
type BoundaryCell { cell: u32, owner: u32, receivers: [u32] }

internal fn Partitioning.new(mesh: Mesh, owners: [u32], partition_count: u32) -> Partitioning
    fails Problem {
  tested claim if succeeds {
    result.has_owners(owners) and result.has_exact_copies(mesh, owners)
  }

  if owners.size != mesh.cell_count { fail :wrong_owner_count(owners.size, mesh.cell_count) }
  if owners.find_where(owner => owner >= partition_count) is some(cell) {
    fail :no_such_owner(cell)
  }

  crossings = find_crossings(mesh, owners)
  boundary = crossings.boundary_cells(owners)
  slot_count = u32.of(owners.size + crossings.cells.size) else fail :too_many_cells
  sections = plan_sections(owners, boundary, partition_count)

  var cells = List.filled(slot_count, u32(0)), home_slots = List.filled(owners.size, u32(0))
  var copy_slots = List.filled(partition_count, Map<u32, u32>())
  var is_boundary = List.filled(owners.size, false)
  var next_boundary = sections.map(section => u32(section.boundary.start))
  var next_copy = sections.map(section => u32(section.copies.start))
  for each in boundary {
    is_boundary[each.cell] = true
    home_slots[each.cell] = place(edit cells, edit next_boundary[each.owner], each.cell)
    for receiver in each.receivers {
      copy_slots[receiver][each.cell] = place(edit cells, edit next_copy[receiver], each.cell)
    }
  }

  var next_interior = sections.map(section => u32(section.interior.start))
  for cell, owner in owners {
    if not is_boundary[cell] {
      home_slots[cell] = place(edit cells, edit next_interior[owner], u32(cell))
    }
  }

  Partitioning { sections, cells, home_slots, copy_slots }
}

// Puts a cell in the next free slot of some span, and returns that slot.
fn place(edit cells: [u32], edit next: u32, cell: u32) -> u32 {
  cells[next] = cell
  next += 1
  next - 1
}

// The partition whose section has this slot.
internal fn Partitioning.partition_at(self, slot: Int) -> Int {
  @sections.partition_point(section => section.copies.end <= slot)
}

// The slot in which a partition has a cell or a copy of it, if it has either.
internal fn Partitioning.slot_in(self, partition: Int, cell: Int) -> u32? {
  home = @home_slots[cell]
  if @sections[partition].owned().has(home) { home } else { @copy_slots[partition].get(u32(cell)) }
}

// What each partition receives from each of its neighbors, counted in slots.
internal fn Partitioning.routes(self) -> List<Exchange> {
  var routes = List<Exchange>()
  for receiver, section in @sections {
    sources = @cells[section.copies.start..section.copies.end].map(cell => @home_slots[cell])
    var start = section.copies.start
    for sent in sources.chunks_by(slot => @partition_at(slot)) {
      var runs = List<Run>()
      for at, from in sent { add_run(edit runs, Run { from, to: start + at, size: 1 }) }
      into = Span { start, end: start + sent.size }
      routes.push(Exchange { sender: @partition_at(sent[0]), receiver, runs, into })
      start = into.end
    }
  }

  routes
}

// Each pair of a cell and another partition that touches it, sorted and without repeats.
type Crossings { cells: List<u32>, receivers: List<u32> }

fn find_crossings(mesh: Mesh, owners: [u32]) -> Crossings {
  var pairs = List<(u32, u32)>()
  for (a, b) in mesh.connections {
    if owners[a] != owners[b] { pairs.extend([(a, owners[b]), (b, owners[a])]) }
  }

  pairs.sort()
  pairs.dedup()
  Crossings { cells: pairs.map(pair => pair.0), receivers: pairs.map(pair => pair.1) }
}

// Lists the boundary cells in the order of their slots. Cells that go to the same partitions are
// kept together, so that each exchange needs only a few long ranges.
fn Crossings.boundary_cells(self, owners: [u32]) -> List<BoundaryCell> {
  var boundary = List<BoundaryCell>(), start = 0
  for at, cell in @cells {
    if @cells.get(at + 1) == cell { continue }
    boundary.push(BoundaryCell { cell, owner: owners[cell], receivers: @receivers[start..at + 1] })
    start = at + 1
  }

  boundary.sort_by(each => (each.owner, each.receivers))
  boundary
}

fn plan_sections(owners: [u32], boundary: [BoundaryCell], partition_count: u32) -> List<Section> {
  zeros = List.filled(partition_count, 0)
  var owned = copy zeros, shared = copy zeros, copied = copy zeros
  for owner in owners { owned[owner] += 1 }
  for each in boundary {
    shared[each.owner] += 1
    for receiver in each.receivers { copied[receiver] += 1 }
  }

  var sections = List<Section>(), start = 0
  for partition in 0..partition_count {
    owned_end = start + owned[partition]
    interior_end = owned_end - shared[partition]
    end = owned_end + copied[partition]
    sections.push(Section {
      interior: Span { start, end: interior_end },
      boundary: Span { start: interior_end, end: owned_end },
      copies: Span { start: owned_end, end },
    })

    start = end
  }

  sections
}

spec fn Partitioning.times_in(self, slots: Span, cell: Int) -> Int {
  @cells[slots.start..slots.end].count(each => each == cell)
}

// Each cell is owned once by its owner, and by nobody else.
spec fn Partitioning.has_owners(self, owners: [u32]) -> Bool {
  every partition, section in @sections {
    every cell, owner in owners { @times_in(section.owned(), cell) == Int(owner == partition) }
  }
}

// A partition has one copy of each outside cell that touches its own, and no other copies.
spec fn Partitioning.has_exact_copies(self, mesh: Mesh, owners: [u32]) -> Bool {
  every partition, section in @sections {
    every cell, owner in owners {
      touches = any (a, b) in mesh.connections {
        (a == cell and owners[b] == partition) or (b == cell and owners[a] == partition)
      }

      @times_in(section.copies, cell) == Int(touches and owner != partition)
    }
  }
}
