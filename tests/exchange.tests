import cellpack { Entry, Exchange, Fluids, Layout, Mesh, Run, Span }
import random
import sim
import ../black_oil
import ./model { positions, random_world, runs_of }

test "neighbors keep their exchange while only rock would be sent" {
  layout = Layout.new(Mesh.box(2, 1, 1), [0, 1], 2, black_oil.schema(), [:oil, :rock])
  expect layout.exchanges() == [
    Exchange { sender: 1, receiver: 0, runs: [], into: Span { start: 2, end: 2 } },
    Exchange {
      sender: 0,
      receiver: 1,
      runs: [Run { from: 0, to: 2, size: 2 }],
      into: Span { start: 2, end: 4 },
    },
  ]
}

test "a face of a box goes in at most nine ranges: its middle, its edges and its corners" {
  owners = List.filled_by(
    18 * 18 * 18,
    cell => u32(cell % 18 / 6 + cell / 18 % 18 / 6 * 3 + cell / 324 / 6 * 9),
  )
  fluids = List.filled(owners.size, Fluids.oil_water)
  exchanges = Layout.new(Mesh.box(18, 18, 18), owners, 27, black_oil.schema(), fluids).exchanges()
  expect exchanges.size == 108
  expect exchanges.all(exchange => exchange.into.size() == 6 * 6 * 3 and exchange.runs.size <= 9)
}

test "a vector of the wrong size isn't refreshed" {
  layout = Layout.new(Mesh.box(2, 1, 1), [0, 1], 2, black_oil.schema(), [:water, :water])
  size = each(3, 5)
  var values = List.filled_by(size, at => at)
  expect layout.refresh_copies(edit values) fails :wrong_vector_size(_, 4)
  expect values == List.filled_by(size, at => at)
}

test "the exchanges pair each copy with its owner's value, in the fewest runs" (seed: u32) {
  var rng = random.new(seed)
  world = random_world(edit rng)
  position = positions(world.entries())
  var exchanges = world.layout().exchanges().reversed(), start = 0
  for receiver in 0..world.partition_count {
    cells = world.cells(receiver)
    start += world.entries_of(receiver, cells.interior + cells.boundary).size
    for sender in 0..world.partition_count {
      sent = cells.copies.filter(cell => world.owners[cell] == sender)
      if sent.is_empty() { continue }

      pairs = world.entries_of(sender, sent)
        .map(entry => (position[entry], position[Entry { ..entry, partition: receiver }]))
      into = Span { start, end: start + pairs.size }
      expect exchanges.pop() == Exchange { sender, receiver, runs: runs_of(pairs), into }
      start = into.end
    }
  }

  expect exchanges.is_empty()
}

test "a refresh leaves no stale copy, and spoils no owned value" (seed: u32) {
  var rng = random.new(seed)
  world = random_world(edit rng)
  var values = world.entries()
  world.layout().refresh_copies(edit values)
  expect values
    == world.entries().map(entry => Entry { ..entry, partition: world.owners[entry.cell] })
}

test "a large refresh gives every copy its owner's value, and needs no buffer" {
  owners = List.filled_by(20 * 20 * 40, cell => u32(cell / 400))
  fluids = owners.map(_ => Fluids.oil)
  layout = Layout.new(Mesh.box(20, 20, 40), owners, 40, black_oil.schema(), fluids)
  var values = List.filled_by(layout.size(), at => at)
  expect sim.bytes_allocated(() => layout.refresh_copies(edit values)) < 1000
  for at, value in values {
    entry = layout.entry_at(at)
    expect layout.offset(entry.cell, entry.unknown) == value
  }
}
