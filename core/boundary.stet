// Finds the cells of each partition that other partitions touch, and so have to copy.

part proofs/boundary

import parallel
import sorted/numbers
import ./batches { Batches }
import ./groups { Groups, are_bounds, group }
import ./mesh { Mesh, is_next_to }

import ./ranges { Span }

const connections_per_batch = 1 << 16

// One partition's boundary cells, in the order of their records. Cells that go to the same
// partitions are kept together, so that each exchange needs only a few long ranges.
internal data Boundary { cells: List<u32>, sends: List<Send> }

// A range of a boundary's cells that one partition copies, which is as long as it can be. A
// boundary lists them in order of receiver and then of start.
internal data Send { receiver: u32, start: u32, size: u32 }

// A cell in the high half, and another partition that touches it in the low half.
type Crossing = u64

fn crossing(cell: u32, receiver: u32) -> Crossing {
  claim cell_of(result) == cell and receiver_of(result) == receiver

  (u64(cell) << 32) | receiver
}

fn cell_of(each: Crossing) -> u32 { u32(each >> 32) }

fn receiver_of(each: Crossing) -> u32 { u32(each & 0xffff_ffff) }

internal fn find_boundaries(mesh: Mesh, owners: [u32], partition_count: u32) -> List<Boundary> {
  claim result.size == partition_count
  claim result.sum(each => total_sent(each.sends)) <= 2 * mesh.connections.size
  claim every owner, boundary in result {
    boundary.is_tidy() and every cell: u32 {
      every receiver: u32 {
        boundary.sends_to(cell, receiver)
          == (owners.get(cell) == owner and is_next_to(mesh.connections, owners, cell, receiver))
      }
    }
  }

  Groups { items, bounds, .. } = take gather_crossings(mesh, owners, partition_count)
  spec before = items
  var crossings = items
  boundaries = parallel.map_parts(edit crossings, bounds, (owner, edit own) => {
    invariant crossings.size == before.size
      and every at in bounds[owner]..before.size { crossings[at] == before[at] }

    Boundary.new(edit own)
  })

  prove every owner, boundary in boundaries {
    boundary.is_made_of(before[bounds[owner]..bounds[owner + 1]])
  }

  proof sends_are_few(boundaries, bounds, boundaries.size)

  boundaries
}

// Brings each owner's crossings together.
fn gather_crossings(mesh: Mesh, owners: [u32], partition_count: u32) -> Groups<Crossing> {
  claim are_bounds(result.bounds, partition_count, result.items.size)
  claim result.items.size <= 2 * mesh.connections.size
  claim every owner in 0..partition_count {
    every cell: u32 {
      every receiver: u32 {
        has_crossing(result.items[result.bounds[owner]..result.bounds[owner + 1]], cell, receiver)
          == (owners.get(cell) == owner and is_next_to(mesh.connections, owners, cell, receiver))
      }
    }
  }

  found = Batches.new(mesh.connections.size, connections_per_batch)
    .map(batch => find_crossings(mesh.connections, batch, owners))
  prove every at, (a, b) in mesh.connections {
    batch = found[at / connections_per_batch]
    is_found(batch, owners, a, b) and is_found(batch, owners, b, a)
  }

  proof crossings_are_few(found, mesh.connections.size, found.size)
  groups =
    group(found, partition_count, u64(0), batch => batch[..], each => each.0, (_, each) => each.1)

  prove every batch in found {
    every (owner, each) in batch {
      owner < partition_count
        and has_crossing(
          groups.items[groups.bounds[owner]..groups.bounds[owner + 1]],
          cell_of(each),
          receiver_of(each),
        )
    }
  }

  groups
}

// Each crossing comes with its cell's owner.
fn find_crossings(connections: [(u32, u32)], batch: Span, owners: [u32]) -> List<(u32, Crossing)> {
  claim are_crossings(result, connections, owners) and result.size <= 2 * batch.size()
  claim every at, (a, b) in connections {
    if batch.has(at) {
      is_found(result, owners, a, b) and is_found(result, owners, b, a)
    }
  }

  var found = List<(u32, Crossing)>()
  for (a, b) in connections[batch.start..batch.end] {
    if owners[a] != owners[b] {
      found.extend([(owners[a], crossing(a, owners[b])), (owners[b], crossing(b, owners[a]))])
    }
  }

  found
}

// A cell, and the partitions that copy it in rising order.
type BoundaryCell { cell: u32, receivers: [u32] }

fn Boundary.new(edit crossings: [Crossing]) -> Boundary {
  claim result.is_made_of(old crossings) and total_sent(result.sends) <= crossings.size

  numbers.sort_u64s(edit crossings)
  var distinct = copy crossings
  distinct.dedup()
  prove every cell: u32 {
    every receiver: u32 {
      has_crossing(distinct, cell, receiver) == has_crossing(old crossings, cell, receiver)
    }
  }

  receivers = distinct.map(receiver_of)
  var cells = find_cells(distinct, receivers)

  // Most cells have one receiver, so the quick first sort leaves little for the second to do.
  cells.sort_by_int(each => each.receivers[0])
  cells.sort_by(each => each.receivers)
  Boundary.of_cells(cells, proof_only(distinct))
}

fn Boundary.of_cells(cells: [BoundaryCell], crossings: ProofOnly<List<Crossing>>) -> Boundary {
  proved require are_cells_of(cells, crossings)
  claim result.is_made_of(crossings) and total_sent(result.sends) == total_received(cells)

  Boundary { cells: cells.map(each => each.cell), sends: find_sends(cells) }
}

fn find_cells(crossings: [Crossing], receivers: [u32]) -> List<BoundaryCell> {
  proved require receivers.size == crossings.size
    and every at, each in crossings { receivers[at] == receiver_of(each) }
  proved require every j, later in crossings {
    every i in 0..j { crossings[i] < later }
  }

  claim are_cells_of(result, crossings) and total_received(result) == crossings.size

  var cells = List<BoundaryCell>(), start = 0
  for at, each in crossings {
    invariant 0 <= start <= at
      and (start == at
        or (at < crossings.size and cell_of(crossings[start]) == cell_of(crossings[at])))
    invariant are_cells_of(cells, crossings[..start]) and total_received(cells) == start
    invariant start == crossings.size
      or every earlier in cells { earlier.cell < cell_of(crossings[start]) }

    if at + 1 < crossings.size and cell_of(crossings[at + 1]) == cell_of(each) { continue }
    cells.push(BoundaryCell { cell: cell_of(each), receivers: receivers[start..at + 1] })
    start = at + 1
  }

  cells
}

fn find_sends(cells: [BoundaryCell]) -> List<Send> {
  proved require every each in cells { is_rising(each.receivers) }
  claim are_sends_of(result, cells, cells.size) and are_in_order(result)
  claim total_sent(result) == total_received(cells)

  var pieces = find_pieces(cells)
  pieces.sort_by_int(piece => piece.receiver)
  prove are_sends_of(pieces, cells, cells.size)
  join_pieces(pieces)
}

// A send for each receiver of each row of cells that have the same receivers.
fn find_pieces(cells: [BoundaryCell]) -> List<Send> {
  proved require every each in cells { is_rising(each.receivers) }
  claim are_sends_of(result, cells, cells.size) and rise_for_each_receiver(result)
  claim total_sent(result) == total_received(cells)

  var pieces = List<Send>(), start: u32 = 0
  for at, each in cells {
    invariant start <= at and (start == at or at < cells.size)
    invariant every i in start..at { cells[i].receivers == cells[at].receivers }
    invariant are_sends_of(pieces, cells, start) and rise_for_each_receiver(pieces)
    invariant total_sent(pieces) == total_received(cells[..start])
    invariant at == cells.size
      or total_received(cells[..at]) == total_sent(pieces) + (at - start) * cells[at].receivers.size

    if at + 1 < cells.size and cells[at + 1].receivers == each.receivers { continue }
    size = u32(at + 1 - start)
    spec before = pieces
    for done, receiver in each.receivers {
      invariant total_sent(pieces) == total_sent(before) + done * size
      invariant pieces.size == before.size + done
        and every i, piece in before { pieces[i] == piece }
      invariant every i in before.size..pieces.size {
        pieces[i] == Send { receiver: each.receivers[i - before.size], start, size }
      }

      pieces.push(Send { receiver, start, size })
    }

    start += size
  }

  pieces
}

fn join_pieces(pieces: [Send]) -> List<Send> {
  proved require are_in_order(pieces)
  claim are_in_order(result) and total_sent(result) == total_sent(pieces)
  claim every receiver: u32 {
    every at: Size { covers(result, receiver, at) == covers(pieces, receiver, at) }
  }

  var sends = List<Send>()
  for piece in pieces {
    if edit sends.last() is some(last)
        and last.receiver == piece.receiver
        and last.start + last.size == piece.start {
      last.size += piece.size
    } else {
      sends.push(piece)
    }
  }

  sends
}

// No cell is there twice, or is sent twice to one receiver, and each is sent somewhere.
internal spec fn Boundary.is_tidy(self) -> Bool {
  (every j, later in @cells {
    every i in 0..j { @cells[i] != later }
  })
    and are_in_order(@sends)
    and (every send in @sends { send.start + send.size <= @cells.size })
    and every at in 0..@cells.size {
      any send in @sends { send.start <= at < send.start + send.size }
    }
}

internal spec fn Boundary.sends_to(self, cell: Int, receiver: Int) -> Bool {
  any at, each in @cells { each == cell and covers(@sends, receiver, at) }
}

internal spec fn covers(sends: [Send], receiver: Int, at: Int) -> Bool {
  any send in sends {
    send.receiver == receiver and send.start <= at < send.start + send.size
  }
}

spec fn Send.is_before(self, later: Send) -> Bool {
  @receiver < later.receiver or (@receiver == later.receiver and @start + @size <= later.start)
}

spec fn are_in_order(sends: [Send]) -> Bool {
  every j, later in sends {
    later.size > 0 and every i in 0..j { sends[i].is_before(later) }
  }
}
