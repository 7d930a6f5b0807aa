// What one partition needs to know of a partitioning, and no more. Each of its cells and copies has
// a *place*, which is its slot counted from the start of the section.

import arrays
import ./partitioning { Partitioning }
import ./ranges { Section, Span }

internal type Subdomain {
  internal readonly partition: Size,
  internal readonly model_cell_count: u32,
  internal readonly places: Section,
  internal readonly cells: List<u32>,  // The cell in each place.
  by_number: List<u32>,                // The places, in order of their cells' numbers.
}

internal fn Subdomain.new(partitioning: Partitioning, partition: Size) -> Subdomain {
  slots = partitioning.sections[partition]
  cells = partitioning.cells[slots.interior.start..slots.copies.end]
  Subdomain {
    partition,
    model_cell_count: partitioning.cell_count,
    places: Section.between(arrays.map(slots.bounds(), slot => slot - slots.interior.start)),
    cells,
    by_number: sort_places(cells),
  }
}

fn sort_places(cells: [u32]) -> List<u32> {
  var places = List.filled_by(cells.size, place => u32(place))
  places.sort_by_int(place => cells[place])
  places
}

internal fn Subdomain.place_of(self, cell: Int) -> Int? {
  place = try @by_number.get(@by_number.partition_point(each => @cells[each] < cell))
  if @cells[place] == cell { place } else { none }
}

internal fn Subdomain.cells_in(self, places: Span) -> [u32] { @cells[places.start..places.end] }
