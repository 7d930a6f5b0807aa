import cellpack { Entry, Span }
import random
import sim
import ../black_oil
import ./helpers { panics }
import ./model { positions, random_world }
import ./samples { row }

test "a local layout counts from 0, whatever happens to the whole layout afterward" {
  var whole = row()
  local = whole.local(1)
  if each(false, true) { _ = whole.update([:gas, :rock, :water, :oil_gas_water]) }

  expect local.size() == 4 and local.cells() == [3, 2, 1] and local.fluids == [:rock, :oil, :oil]
  expect local.neighbors() == [0]
  expect local.section().interior == Span { start: 0, end: 0 }
  expect local.section().boundary == Span { start: 0, end: 2 }
  expect local.section().copies == Span { start: 2, end: 4 }
  expect local.offset(1, black_oil.dissolved_gas) == 3
  expect local.offset_by_place(2, black_oil.dissolved_gas) == 3
  expect local.entry_at(1) == Entry { partition: 1, cell: 2, unknown: black_oil.dissolved_gas }
  expect local.record(3) == Span { start: 0, end: 0 }
  expect local.record(0) is none and local.offset(0, black_oil.pressure) is none
}

test "asking about what doesn't exist panics" {
  sim.allow_panics(23)
  whole = row()
  local = whole.local(1)
  for partition in [-1, 2] { expect panics(() => whole.local(partition)) }
  for cell in [-1, 4, 1 << 32] {
    expect panics(() => local.place_of(cell))
    expect panics(() => local.record(cell))
    expect panics(() => local.offset(cell, 0))
  }

  // Cell 0 isn't kept here, and cell 3 is rock, but that doesn't excuse a wrong unknown.
  for unknown in [-1, 5] {
    expect panics(() => local.offset(0, unknown))
    expect panics(() => local.offset(3, unknown))
    expect panics(() => local.offset_by_place(0, unknown))
  }

  for place in [-1, 3] {
    expect panics(() => local.record_by_place(place))
    expect panics(() => local.offset_by_place(place, 0))
  }

  for offset in [-1, 4] { expect panics(() => local.entry_at(offset)) }
  expect not panics(() => local.offset(0, 4))
}

test "a local layout agrees with the model, even if it's taken after an update" (seed: u32) {
  var rng = random.new(seed), world = random_world(edit rng), whole = world.layout()
  world.stir(edit rng)
  _ = whole.update(world.fluids)
  for partition in 0..world.partition_count {
    local = whole.local(partition)
    cells = world.cells(partition)
    all = cells.interior + cells.boundary + cells.copies
    expect local.partition() == partition
    expect local.neighbors() == world.neighbors_of(partition)
    expect local.cells() == all and local.fluids == all.map(cell => world.fluids[cell])
    expect local.interior_cells() == cells.interior and local.boundary_cells() == cells.boundary
    expect local.copied_cells() == cells.copies
    expect local.owned_cells() == cells.interior + cells.boundary

    entries = world.entries_of(partition, all)
    expect List.filled_by(local.size(), at => local.entry_at(at)) == entries
    expect local.section().boundary.start == world.entries_of(partition, cells.interior).size
    expect local.section().copies.size() == world.entries_of(partition, cells.copies).size
    expect local.section().whole() == Span { start: 0, end: entries.size }

    var start = 0
    for place, cell in all {
      end = start + world.entries_of(partition, [cell]).size
      expect local.record_by_place(place) == Span { start, end }
      start = end
    }

    position = positions(entries)
    for cell in 0..world.owners.size {
      place = all.find(u32(cell))
      expect local.place_of(cell) == place
      expect local.record(cell) == place.map(found => local.record_by_place(found))
      for unknown in 0..world.unknown_count {
        expected = position.get(Entry { partition, cell, unknown })
        expect local.offset(cell, unknown) == expected
        if place is some(found) { expect local.offset_by_place(found, unknown) == expected }
      }
    }
  }
}
