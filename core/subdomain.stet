// What one partition needs to know of a partitioning, and no more. Each of its cells and copies has
// a *place*, which is its slot counted from the start of the section.

import ./partitioning { Partitioning, sent_cells_are_together, slots_differ }
import ./problem { Problem }
import ./ranges { Run, Section, Span, fill_in_order }

internal type Subdomain {
  internal readonly partition: Size,
  internal readonly model_cell_count: u32,
  internal readonly places: Section,
  internal readonly cells: List<u32>,       // The cell in each place.
  by_number: List<u32>,                     // The places, in order of their cells' numbers.
  internal readonly neighbors: List<Int>,   // In rising order.
  internal readonly borders: List<Border>,  // One for each neighbor.
}
  claim @places.interior.start == 0 and @places.copies.end == @cells.size
  claim every j, later in @cells {
    every i in 0..j { @cells[i] != later }
  }
  claim are_sorted_places(@by_number, @cells)
  claim @borders.size == @neighbors.size
  claim every j, border in @borders {
    border.is_within(@places) and every i in 0..j {
      @neighbors[i] < @neighbors[j] and every place in border.received.start..border.received.end {
        not @borders[i].received.has(place)
      }
    }
  }

// What goes to one neighbor, and what comes from it.
internal type Border {
  internal readonly sent: List<Run>,  // Each is from some places here to part of a message's cells.
  internal readonly sent_places: ProofOnly<List<Int>>,  // The same, one cell at a time.
  internal readonly received: Span,  // The places of the neighbor's cells.
}
  claim fill_in_order(@sent, 0, @sent_places.size)
  claim every run in @sent {
    run.to + run.size <= @sent_places.size
      and every at in run.to..run.to + run.size { @sent_places[at] == at - run.to + run.from }
  }

internal fn Subdomain.new(partitioning: Partitioning, partition: Size) -> Subdomain {
  claim result.partition == partition and result.is_part_of(partitioning)

  slots = partitioning.sections[partition]
  cells = partitioning.cells[slots.interior.start..slots.copies.end]
  prove every j, later in cells {
    every i in 0..j { cells[i] != later }
  } by {
    slots_differ(partitioning, partition, slots.interior.start + i, slots.interior.start + j)
  }

  [origin, boundary, copies, end] = slots.bounds()
  neighbors = partitioning.neighbors_of(partition)
  Subdomain {
    partition,
    model_cell_count: partitioning.cell_count,
    places: Section.between([0, boundary - origin, copies - origin, end - origin]),
    cells,
    by_number: sort_places(cells),
    neighbors,
    borders: neighbors.map(neighbor => Border.new(partitioning, partition, neighbor)),
  }
}

fn Border.new(partitioning: Partitioning, partition: Size, neighbor: Int) -> Border {
  require partition < partitioning.sections.size, 0 <= neighbor < partitioning.sections.size
  claim result.is_between(partitioning, partition, neighbor)

  origin = partitioning.sections[partition].interior.start
  outgoing = partitioning.slots_between(partition, neighbor)
  incoming = partitioning.slots_between(neighbor, partition)
  links = partitioning.links_between(partition, neighbor)
  proof sent_cells_are_together(partitioning, partition, neighbor, outgoing)
  proof sent_cells_are_together(partitioning, neighbor, partition, incoming)
  Border {
    sent: partitioning.links[links.start..links.end].map(link => {
      Run { from: link.from - origin, to: link.to - outgoing.start, size: link.size }
    }),
    sent_places: proof_only(
      partitioning.cells[outgoing.start..outgoing.end].map(cell => partitioning.home(cell) - origin)
    ),
    received: Span { start: incoming.start - origin, end: incoming.end - origin },
  }
}

fn sort_places(cells: [u32]) -> List<u32> {
  claim are_sorted_places(result, cells)

  var places = List.filled_by(cells.size, place => u32(place))
  places.sort_by_int(place => cells[place])
  places
}

internal fn Subdomain.place_of(self, cell: Int) -> Int? {
  claim if result is some(place) {
    0 <= place < @cells.size and @cells[place] == cell
  } else {
    every each in @cells { each != cell }
  }

  place = try @by_number.get(@by_number.partition_point(each => @cells[each] < cell))
  if @cells[place] == cell { place } else { none }
}

// Where a neighbor is in `neighbors` and `borders`.
internal fn Subdomain.border_with(self, neighbor: Int) -> Size fails Problem {
  claim if @neighbors.has(neighbor) {
    succeeds and result < @neighbors.size and @neighbors[result] == neighbor
  } else {
    fails :not_a_neighbor(neighbor)
  }

  border = @neighbors.partition_point(each => each < neighbor)
  if @neighbors.get(border) != neighbor { fail :not_a_neighbor(neighbor) }

  border
}

internal fn Subdomain.cells_in(self, places: Span) -> [u32] { @cells[places.start..places.end] }

spec fn are_sorted_places(places: [u32], cells: [u32]) -> Bool {
  (every place in places { place < cells.size })
    and (every j, later in places {
      every i in 0..j { cells[places[i]] <= cells[later] }
    })
    and every place, _ in cells {
      any each in places { each == place }
    }
}

// Whether it has just the cells of its partition's section, in the same spans and order, and a
// border with each partition that it copies from.
internal spec fn Subdomain.is_part_of(self, partitioning: Partitioning) -> Bool {
  slots = partitioning.sections.get(@partition) else return false
  origin = slots.interior.start
  @model_cell_count == partitioning.cell_count
    and @places.boundary.start == slots.boundary.start - origin
    and @places.copies.start == slots.copies.start - origin
    and @places.copies.end == slots.copies.end - origin
    and (every place, cell in @cells { cell == partitioning.cells[origin + place] })
    and (every other in 0..partitioning.sections.size {
      @neighbors.has(other) == partitioning.copies_from(@partition, other)
    })
    and every at, neighbor in @neighbors {
      0 <= neighbor < partitioning.sections.size
        and @borders[at].is_between(partitioning, @partition, neighbor)
    }
}

spec fn Border.is_within(self, places: Section) -> Bool {
  places.copies.start <= @received.start
    and @received.end <= places.copies.end
    and every place in @sent_places { places.boundary.has(place) }
}

// Whether it sends just the cells that the neighbor copies, and receives just those that it owns.
internal spec fn Border.is_between(
  self,
  partitioning: Partitioning,
  partition: Int,
  neighbor: Int,
) -> Bool {
  slots = partitioning.sections.get(partition) else return false
  origin = slots.interior.start
  sent = partitioning.cells_sent(partition, neighbor)
  @sent_places.size == sent.size
    and (every at, place in @sent_places {
      slots.boundary.has(origin + place) and partitioning.cells[origin + place] == sent[at]
    })
    and slots.copies.start <= origin + @received.start
    and origin + @received.end <= slots.copies.end
    and partitioning.cells[origin + @received.start..origin + @received.end]
      == partitioning.cells_sent(neighbor, partition)
    and every slot in slots.copies.start..slots.copies.end {
      @received.has(slot - origin) == partitioning.owns(neighbor, partitioning.cells[slot])
    }
}
