// Terms for the steps from a mesh's connections to a boundary's sends.

part of boundary

spec fn Boundary.is_made_of(self, crossings: [Crossing]) -> Bool {
  @is_tidy() and every cell: u32 {
    every receiver: u32 {
      @sends_to(cell, receiver) == has_crossing(crossings, cell, receiver)
    }
  }
}

spec fn has_crossing(crossings: [Crossing], cell: Int, receiver: Int) -> Bool {
  any each in crossings { cell_of(each) == cell and receiver_of(each) == receiver }
}

spec fn are_crossings(found: [(u32, Crossing)], connections: [(u32, u32)], owners: [u32]) -> Bool {
  every (owner, each) in found {
    owners.get(cell_of(each)) == owner
      and is_next_to(connections, owners, cell_of(each), receiver_of(each))
  }
}

// If two cells have different owners, the first one's crossing is among those found.
spec fn is_found(found: [(u32, Crossing)], owners: [u32], cell: u32, other: u32) -> Bool {
  if cell < owners.size and other < owners.size and owners[cell] != owners[other] {
    any (owner, each) in found {
      owner == owners[cell] and cell_of(each) == cell and receiver_of(each) == owners[other]
    }
  }
}

spec fn are_cells_of(cells: [BoundaryCell], crossings: [Crossing]) -> Bool {
  (every j, later in cells {
    every i in 0..j { cells[i].cell != later.cell }
  })
    and (every each in cells {
      each.receivers.size > 0
        and is_rising(each.receivers)
        and every receiver in each.receivers { has_crossing(crossings, each.cell, receiver) }
    })
    and every one in crossings {
      any each in cells {
        each.cell == cell_of(one) and each.receivers.has(receiver_of(one))
      }
    }
}

// Whether these send just the first `count` cells, each to just its receivers.
spec fn are_sends_of(sends: [Send], cells: [BoundaryCell], count: Int) -> Bool {
  count <= cells.size
    and (every send in sends {
      send.size > 0
        and send.start + send.size <= count
        and every at in send.start..send.start + send.size {
          cells[at].receivers.has(send.receiver)
        }
    })
    and every at in 0..count {
      every receiver in cells[at].receivers { covers(sends, receiver, at) }
    }
}

spec fn is_rising(receivers: [u32]) -> Bool {
  every j, later in receivers {
    every i in 0..j { receivers[i] < later }
  }
}

spec fn rise_for_each_receiver(sends: [Send]) -> Bool {
  every j, later in sends {
    every i in 0..j {
      sends[i].receiver != later.receiver or sends[i].is_before(later)
    }
  }
}

// These two count the copies that a boundary makes, by its sends and by its cells.
spec fn total_sent(sends: [Send]) -> Int { sends.sum(send => Int(send.size)) }

spec fn total_received(cells: [BoundaryCell]) -> Int { cells.sum(each => each.receivers.size) }

proof fn crossings_are_few(found: [List<(u32, Crossing)>], total: Int, count: Int) {
  require 0 <= count <= found.size and total >= 0
  require every at, batch in found {
    batch.size
      <= 2 * (min((at + 1) * connections_per_batch, total) - min(at * connections_per_batch, total))
  }

  claim found[..count].sum(batch => batch.size) <= 2 * min(count * connections_per_batch, total)

  if count > 0 { crossings_are_few(found, total, count - 1) }
}

proof fn sends_are_few(boundaries: [Boundary], bounds: [Int], count: Int) {
  require 0 <= count <= boundaries.size < bounds.size
  require every at, each in boundaries { total_sent(each.sends) <= bounds[at + 1] - bounds[at] }
  claim boundaries[..count].sum(each => total_sent(each.sends)) <= bounds[count] - bounds[0]

  if count > 0 { sends_are_few(boundaries, bounds, count - 1) }
}
