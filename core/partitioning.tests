import random
import ../tests/model { random_world }

test "each partition has its interior, then its boundary, and then its copies" {
  partitioning = Partitioning.new(Mesh.box(6, 1, 1), [1, 1, 1, 0, 0, 0], 2)
  expect partitioning.cells == [4, 5, 3, 2, 0, 1, 2, 3]
  expect List.filled_by(6, cell => partitioning.home_slot(u32(cell))) == [4, 5, 6, 2, 0, 1]
  expect partitioning.sections[1] == Section {
    interior: Span { start: 4, end: 6 },
    boundary: Span { start: 6, end: 7 },
    copies: Span { start: 7, end: 8 },
  }

  expect partitioning.links
    == [Link { sender: 1, from: 6, to: 3, size: 1 }, Link { sender: 0, from: 2, to: 7, size: 1 }]
  expect partitioning.link_that_brings(1, 2) == 1 and partitioning.link_that_brings(1, 0) is none
}

test "repeated connections make one copy, and a cell that touches itself makes none" {
  var mesh = Mesh.new(3)
  for (a, b) in [(0, 1), (1, 0), (0, 1), (2, 2)] { mesh.connect(a, b) }
  expect Partitioning.new(mesh, [0, 1, 1], 2).cells == [0, 1, 2, 1, 0]
}

test "a partition may own nothing" {
  partitioning = Partitioning.new(Mesh.box(2, 1, 1), [1, 3], 5)
  expect partitioning.sections.map(section => section.whole().size()) == [0, 2, 0, 2, 0]
  expect List.filled_by(4, slot => partitioning.partition_at(slot)) == [1, 1, 3, 3]
}

test "every cell needs one owner that exists" {
  mesh = Mesh.box(3, 1, 1)
  expect Partitioning.new(mesh, [0, 0], 1) fails :wrong_owner_count(2, 3)
  expect Partitioning.new(mesh, [0, 0, 0, 0], 1) fails :wrong_owner_count(4, 3)
  expect Partitioning.new(mesh, [0, 2, 1], 2) fails :no_such_owner(1)
}

test "each cell is in its home slot, wherever its stretch starts or ends in a word" {
  (cell_count, period) = (each(1, 63, 64, 65, 128, 129, 66_000), each(1, 63, 64, 1000))
  var mesh = Mesh.new(cell_count)
  mesh.connect(0, cell_count - 1)
  owners = List.filled_by(cell_count, cell => u32(cell / period % 2))
  partitioning = Partitioning.new(mesh, owners, 2)
  for cell, owner in owners {
    slot = partitioning.home_slot(u32(cell))
    expect partitioning.cells[slot] == cell and partitioning.sections[owner].owned().has(slot)
  }
}

test "a model is refused just when its cells and their copies are more than the limit" (seed: u32) {
  var rng = random.new(seed)
  world = random_world(edit rng)
  count = u32(world.partition_count)
  var slots = u32(world.owners.size)
  for partition in 0..count { slots += u32(world.cells(partition).copies.size) }

  expect Partitioning.new(world.mesh(), world.owners, count, slots).cells.size == slots
  if slots > 0 {
    expect Partitioning.new(world.mesh(), world.owners, count, slots - 1) fails :too_many_cells
  }
}
