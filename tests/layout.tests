import cellpack { Entry, Fluids, Layout, Mesh, Span }
import random
import sim
import ../black_oil
import ./helpers { panics }
import ./model { positions, random_world }
import ./samples { wet_row }

test "records take only the room that their fluids need" {
  fluids: List<Fluids> = [:water, :rock, :oil_water, :oil_gas, :water]
  layout = Layout.new(Mesh.box(5, 1, 1), [0, 0, 0, 1, 1], 2, black_oil.schema(), fluids)
  expect layout.size() == 12
  expect layout.record(1) == Span { start: 1, end: 1 }
  expect layout.record(2) == Span { start: 1, end: 4 }
  expect layout.record_in(0, 3) == Span { start: 4, end: 6 } and layout.record_in(0, 4) is none
  expect layout.offset(2, black_oil.dissolved_gas) == 3
  expect layout.offset_in(1, 2, black_oil.dissolved_gas) == 11
  expect layout.offset(2, black_oil.gas_saturation) is none
  expect layout.offset(1, black_oil.pressure) is none
}

test "a model with no cells, or only rock, has an empty vector" {
  expect Layout.new(Mesh.new(0), [], 0, black_oil.schema(), []).size() == 0
  expect Layout.new(Mesh.box(2, 1, 1), [0, 1], 2, black_oil.schema(), [:rock, :rock]).size() == 0
}

test "every cell needs its fluids" {
  expect Layout.new(Mesh.new(2), [0, 0], 1, black_oil.schema(), [:oil]) fails :wrong_fluids_count(
    1,
    2,
  )
}

test "asking about what doesn't exist panics" {
  sim.allow_panics(32)
  layout = wet_row()
  expect layout.size() == 11
  for cell in [-1, 4] {
    expect panics(() => layout.owner(cell))
    expect panics(() => layout.record(cell))
    expect panics(() => layout.record_in(0, cell))
    expect panics(() => layout.offset(cell, 0))
    expect panics(() => layout.offset_in(0, cell, 0))
  }

  for partition in [-1, 2] {
    expect panics(() => layout.record_in(partition, 0))
    expect panics(() => layout.offset_in(partition, 0, 0))
    expect panics(() => layout.section(partition))
    expect panics(() => layout.interior_cells(partition).size)
    expect panics(() => layout.boundary_cells(partition).size)
    expect panics(() => layout.copied_cells(partition).size)
  }

  // Cell 3 is rock, and partition 0 doesn't keep it, but that doesn't excuse a wrong unknown.
  for unknown in [-1, 5] {
    for cell in [0, 3] {
      expect panics(() => layout.offset(cell, unknown))
      expect panics(() => layout.offset_in(0, cell, unknown))
    }
  }

  for offset in [-1, 11] { expect panics(() => layout.entry_at(offset)) }
  expect layout.offset(3, 4) is none and layout.offset_in(0, 3, 4) is none
  expect layout.entry_at(10) == Entry { partition: 1, cell: 1, unknown: black_oil.dissolved_gas }
}

test "the sections fill the vector with the model's cells, in its order" (seed: u32) {
  var rng = random.new(seed)
  world = random_world(edit rng)
  layout = world.layout()
  var start = 0
  for partition in 0..world.partition_count {
    cells = world.cells(partition)
    expect layout.interior_cells(partition) == cells.interior
    expect layout.boundary_cells(partition) == cells.boundary
    expect layout.copied_cells(partition) == cells.copies

    section = layout.section(partition)
    spans = [section.interior, section.boundary, section.copies]
    for at, group in [cells.interior, cells.boundary, cells.copies] {
      end = start + world.entries_of(partition, group).size
      expect spans[at] == Span { start, end }
      start = end
    }
  }

  expect layout.size() == start
}

test "every lookup agrees with the model" (seed: u32) {
  var rng = random.new(seed)
  world = random_world(edit rng)
  layout = world.layout()
  entries = world.entries()
  expect List.filled_by(layout.size(), at => layout.entry_at(at)) == entries

  expected = positions(entries)
  for cell, owner in world.owners {
    expect layout.owner(cell) == owner
    for unknown in 0..world.unknown_count {
      expect layout.offset(cell, unknown) == expected.get(Entry { partition: owner, cell, unknown })
      for partition in 0..world.partition_count {
        expect layout.offset_in(partition, cell, unknown)
          == expected.get(Entry { partition, cell, unknown })
      }
    }
  }
}

test "a sum over what each partition owns counts every unknown once" (seed: u32) {
  var rng = random.new(seed)
  world = random_world(edit rng)
  layout = world.layout()
  var counts = Map<(Int, Int), Int>()
  for partition in 0..world.partition_count {
    owned = layout.section(partition).owned()
    for at in owned.start..owned.end {
      entry = layout.entry_at(at)
      counts.increment((entry.cell, entry.unknown))
    }
  }

  for cell, fluids in world.fluids {
    for unknown in 0..world.unknown_count {
      is_active = fluids != :rock and world.needs.has((fluids, unknown))
      expect counts.get((cell, unknown)) == if is_active { 1 } else { none }
    }
  }
}

test "both ends of every connection can be read by the owner of either" (seed: u32) {
  var rng = random.new(seed)
  world = random_world(edit rng)
  layout = world.layout()
  for (a, b) in world.connections {
    expect layout.record_in(world.owners[a], b)?.size() == layout.record(b).size()
    expect layout.record_in(world.owners[b], a)?.size() == layout.record(a).size()
  }
}

test "a search passes over empty records" {
  fluids: List<Fluids> = [:rock, :oil, :rock, :rock, :water, :rock]
  layout = Layout.new(Mesh.new(6), [0; 6], 1, black_oil.schema(), fluids)
  expect List.filled_by(3, at => layout.entry_at(at).cell) == [1, 1, 4]
}

test "each value is found again where scattered owners leave a partition hundreds of ranges" {
  var rng = random.new(1)
  owners = List.filled_by(12 * 12 * 12, _ => u32(rng.below(10)))
  fluids = owners.map(_ => Fluids.all[rng.below(8)])
  layout = Layout.new(Mesh.box(12, 12, 12), owners, 10, black_oil.schema(), fluids)
  expected = positions(List.filled_by(layout.size(), at => layout.entry_at(at)))
  for partition in 0..10 {
    for cell in 0..owners.size {
      expect layout.offset_in(partition, cell, 0)
        == expected.get(Entry { partition, cell, unknown: 0 })
    }
  }
}

test "a partition has a record for just its own cells and its copies, even if it's empty" (
  seed: u32,
) {
  var rng = random.new(seed), world = random_world(edit rng), layout = world.layout()
  world.stir(edit rng)
  _ = layout.update(world.fluids)
  var start = 0
  for partition in 0..world.partition_count {
    cells = world.cells(partition)
    var expected = Map<Int, Span>()
    for cell in cells.interior + cells.boundary + cells.copies {
      end = start + world.entries_of(partition, [cell]).size
      expected[cell] = Span { start, end }
      start = end
    }

    for cell in 0..world.owners.size {
      expect layout.record_in(partition, cell) == expected.get(cell)
    }
  }
}
