// What one partition needs to know of a partitioning, and no more. Each of its cells and copies has
// a *place*, which is its slot counted from the start of the section.

import arrays
import ./partitioning { Partitioning, slots_differ }
import ./problem { Problem }
import ./ranges { Section, Span }

internal type Subdomain {
  internal readonly partition: Size,
  internal readonly model_cell_count: u32,
  internal readonly places: Section,
  internal readonly cells: List<u32>,       // The cell in each place.
  by_number: List<u32>,                     // The places, in order of their cells' numbers.
  internal readonly neighbors: List<Int>,   // In rising order.
  internal readonly borders: List<Border>,  // One for each neighbor.
}
  claim @places.interior.start == 0 and @places.copies.end == @cells.size
  claim every j, later in @cells {
    every i in 0..j { @cells[i] != later }
  }
  claim are_sorted_places(@by_number, @cells)

// The places that a neighbor copies, in the order of its copies, and the places of its cells here.
internal data Border { sent: List<Span>, received: Span }

internal fn Subdomain.new(partitioning: Partitioning, partition: Size) -> Subdomain {
  claim result.partition == partition and result.is_part_of(partitioning)

  slots = partitioning.sections[partition]
  cells = partitioning.cells[slots.interior.start..slots.copies.end]
  prove every j, later in cells {
    every i in 0..j { cells[i] != later }
  } by {
    slots_differ(partitioning, partition, slots.interior.start + i, slots.interior.start + j)
  }

  neighbors = find_neighbors(partitioning, partition)
  Subdomain {
    partition,
    model_cell_count: partitioning.cell_count,
    places: Section.between(arrays.map(slots.bounds(), slot => slot - slots.interior.start)),
    cells,
    by_number: sort_places(cells),
    neighbors,
    borders: neighbors.map(neighbor => Border.new(partitioning, partition, neighbor)),
  }
}

// Touching goes both ways, so the partitions that it copies from are also those that copy from it.
fn find_neighbors(partitioning: Partitioning, partition: Size) -> List<Int> {
  links = partitioning.links_into(partition)
  var neighbors = List<Int>()
  for link in partitioning.links[links.start..links.end] {
    if neighbors.last() != link.sender { neighbors.push(link.sender) }
  }

  neighbors
}

fn Border.new(partitioning: Partitioning, partition: Size, neighbor: Int) -> Border {
  origin = partitioning.sections[partition].interior.start
  outgoing = partitioning.links_between(partition, neighbor)
  incoming = partitioning.links_between(neighbor, partition)
  (first, last) = (partitioning.links[incoming.start], partitioning.links[incoming.end - 1])
  Border {
    sent: partitioning.links[outgoing.start..outgoing.end].map(link => {
      Span { start: link.from - origin, end: link.from + link.size - origin }
    }),
    received: Span { start: first.to - origin, end: last.to + last.size - origin },
  }
}

fn sort_places(cells: [u32]) -> List<u32> {
  claim are_sorted_places(result, cells)

  var places = List.filled_by(cells.size, place => u32(place))
  places.sort_by_int(place => cells[place])
  places
}

internal fn Subdomain.place_of(self, cell: Int) -> Int? {
  claim if result is some(place) {
    0 <= place < @cells.size and @cells[place] == cell
  } else {
    every each in @cells { each != cell }
  }

  place = try @by_number.get(@by_number.partition_point(each => @cells[each] < cell))
  if @cells[place] == cell { place } else { none }
}

// Where a neighbor is in `neighbors` and `borders`.
internal fn Subdomain.border_with(self, neighbor: Int) -> Size fails Problem {
  border = @neighbors.partition_point(each => each < neighbor)
  if @neighbors.get(border) != neighbor { fail :not_a_neighbor(neighbor) }

  border
}

internal fn Subdomain.cells_in(self, places: Span) -> [u32] { @cells[places.start..places.end] }

spec fn are_sorted_places(places: [u32], cells: [u32]) -> Bool {
  (every place in places { place < cells.size })
    and (every j, later in places {
      every i in 0..j { cells[places[i]] <= cells[later] }
    })
    and every place, _ in cells {
      any each in places { each == place }
    }
}

// Whether it has just the cells of its partition's section, in the same spans and order.
internal spec fn Subdomain.is_part_of(self, partitioning: Partitioning) -> Bool {
  slots = partitioning.sections.get(@partition) else return false
  origin = slots.interior.start
  @model_cell_count == partitioning.cell_count
    and @places.boundary.start == slots.boundary.start - origin
    and @places.copies.start == slots.copies.start - origin
    and @places.copies.end == slots.copies.end - origin
    and every place, cell in @cells { cell == partitioning.cells[origin + place] }
}
