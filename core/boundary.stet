// Finds the cells of each partition that other partitions touch, and so have to copy.

import parallel
import sorted/numbers
import ./batches { Batches }
import ./groups { group }
import ./mesh { Mesh }

const connections_per_batch = 1 << 16

// One partition's boundary cells, in the order of their records. Cells that go to the same
// partitions are kept together, so that each exchange needs only a few long ranges.
internal data Boundary { cells: List<u32>, sends: List<Send> }

// A range of a boundary's cells that one partition copies, which is as long as it can be. A
// boundary lists them in order of receiver and then of start.
internal data Send { receiver: u32, start: u32, size: u32 }

// A cell in the high half, and another partition that touches it in the low half.
type Crossing = u64

fn crossing(cell: u32, receiver: u32) -> Crossing { (u64(cell) << 32) | receiver }

fn cell_of(each: Crossing) -> u32 { u32(each >> 32) }

fn receiver_of(each: Crossing) -> u32 { u32(each & 0xffff_ffff) }

internal fn find_boundaries(mesh: Mesh, owners: [u32], partition_count: u32) -> List<Boundary> {
  found = Batches.new(mesh.connections.size, connections_per_batch)
    .map(batch => find_crossings(mesh.connections[batch.start..batch.end], owners))

  var by_owner =
    group(found, partition_count, u64(0), batch => batch[..], each => each.0, (_, each) => each.1)
  parallel.map_parts(edit by_owner.items, by_owner.bounds, (_, edit own) => Boundary.new(edit own))
}

// Each crossing comes with its cell's owner.
fn find_crossings(connections: [(u32, u32)], owners: [u32]) -> List<(u32, Crossing)> {
  var found = List<(u32, Crossing)>()
  for (a, b) in connections {
    if owners[a] != owners[b] {
      found.extend([(owners[a], crossing(a, owners[b])), (owners[b], crossing(b, owners[a]))])
    }
  }

  found
}

// A cell, and the partitions that copy it in rising order.
type BoundaryCell { cell: u32, receivers: [u32] }

fn Boundary.new(edit crossings: [Crossing]) -> Boundary {
  numbers.sort_u64s(edit crossings)
  var distinct = copy crossings
  distinct.dedup()
  receivers = distinct.map(receiver_of)

  var cells = List<BoundaryCell>(), start = 0
  for at, each in distinct {
    if at + 1 < distinct.size and cell_of(distinct[at + 1]) == cell_of(each) { continue }
    cells.push(BoundaryCell { cell: cell_of(each), receivers: receivers[start..at + 1] })
    start = at + 1
  }

  // Most cells have one receiver, so the quick first sort leaves little for the second to do.
  cells.sort_by_int(each => each.receivers[0])
  cells.sort_by(each => each.receivers)
  Boundary { cells: cells.map(each => each.cell), sends: find_sends(cells) }
}

fn find_sends(cells: [BoundaryCell]) -> List<Send> {
  var pieces = List<Send>(), start: u32 = 0
  for alike in cells.chunks_by(each => each.receivers) {
    size = u32(alike.size)
    for receiver in alike[0].receivers { pieces.push(Send { receiver, start, size }) }
    start += size
  }

  pieces.sort_by_int(piece => piece.receiver)
  var sends = List<Send>()
  for piece in pieces {
    if edit sends.last() is some(last)
        and last.receiver == piece.receiver
        and last.start + last.size == piece.start {
      last.size += piece.size
    } else {
      sends.push(piece)
    }
  }

  sends
}
