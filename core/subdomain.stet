// What one partition needs to know of a partitioning, and no more. Each of its cells and copies has
// a *place*, which is its slot counted from the start of the section.

import arrays
import ./partitioning { Partitioning }
import ./problem { Problem }
import ./ranges { Section, Span }

internal type Subdomain {
  internal readonly partition: Size,
  internal readonly model_cell_count: u32,
  internal readonly places: Section,
  internal readonly cells: List<u32>,       // The cell in each place.
  by_number: List<u32>,                     // The places, in order of their cells' numbers.
  internal readonly neighbors: List<Int>,   // In rising order.
  internal readonly borders: List<Border>,  // One for each neighbor.
}

// The places that a neighbor copies, in the order of its copies, and the places of its cells here.
internal data Border { sent: List<Span>, received: Span }

internal fn Subdomain.new(partitioning: Partitioning, partition: Size) -> Subdomain {
  slots = partitioning.sections[partition]
  cells = partitioning.cells[slots.interior.start..slots.copies.end]
  neighbors = find_neighbors(partitioning, partition)
  Subdomain {
    partition,
    model_cell_count: partitioning.cell_count,
    places: Section.between(arrays.map(slots.bounds(), slot => slot - slots.interior.start)),
    cells,
    by_number: sort_places(cells),
    neighbors,
    borders: neighbors.map(neighbor => Border.new(partitioning, partition, neighbor)),
  }
}

// Touching goes both ways, so the partitions that it copies from are also those that copy from it.
fn find_neighbors(partitioning: Partitioning, partition: Size) -> List<Int> {
  links = partitioning.links_into(partition)
  var neighbors = List<Int>()
  for link in partitioning.links[links.start..links.end] {
    if neighbors.last() != link.sender { neighbors.push(link.sender) }
  }

  neighbors
}

fn Border.new(partitioning: Partitioning, partition: Size, neighbor: Int) -> Border {
  origin = partitioning.sections[partition].interior.start
  outgoing = partitioning.links_between(partition, neighbor)
  incoming = partitioning.links_between(neighbor, partition)
  (first, last) = (partitioning.links[incoming.start], partitioning.links[incoming.end - 1])
  Border {
    sent: partitioning.links[outgoing.start..outgoing.end].map(link => {
      Span { start: link.from - origin, end: link.from + link.size - origin }
    }),
    received: Span { start: first.to - origin, end: last.to + last.size - origin },
  }
}

fn sort_places(cells: [u32]) -> List<u32> {
  var places = List.filled_by(cells.size, place => u32(place))
  places.sort_by_int(place => cells[place])
  places
}

internal fn Subdomain.place_of(self, cell: Int) -> Int? {
  place = try @by_number.get(@by_number.partition_point(each => @cells[each] < cell))
  if @cells[place] == cell { place } else { none }
}

// Where a neighbor is in `neighbors` and `borders`.
internal fn Subdomain.border_with(self, neighbor: Int) -> Size fails Problem {
  border = @neighbors.partition_point(each => each < neighbor)
  if @neighbors.get(border) != neighbor { fail :not_a_neighbor(neighbor) }

  border
}

internal fn Subdomain.cells_in(self, places: Span) -> [u32] { @cells[places.start..places.end] }
