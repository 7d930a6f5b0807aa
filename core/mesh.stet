part proofs/mesh

import parallel
import ./batches { Batches }
import ./problem { Problem }
import ./ranges { Span }

const cells_per_batch = 1 << 16

// Says which cells touch. Cells are numbered from 0, and their numbers are stored in 32 bits.
pub type Mesh { pub readonly cell_count: u32, pub readonly connections: List<(u32, u32)> }
  claim every (a, b) in @connections { a < @cell_count and b < @cell_count }

// A mesh in which no cells touch yet.
pub fn Mesh.new(cell_count: Size) -> Mesh fails Problem {
  claim fails == (cell_count >= 1 << 32)
  claim if succeeds {
    result.cell_count == cell_count and result.connections.is_empty()
  }

  Mesh { cell_count: u32.of(cell_count) else fail :too_many_cells, connections: [] }
}

// A box of cells that touch at their faces. The one at (x, y, z) is number x + nx * (y + ny * z).
pub fn Mesh.box(nx: Size, ny: Size, nz: Size) -> Mesh fails Problem {
  claim fails == (nx * ny * nz >= 1 << 32)
  claim if succeeds {
    result.cell_count == nx * ny * nz and result.connections.size <= 3 * result.cell_count
  }

  claim if succeeds {
    every (a, b) in result.connections { share_a_face(a, b, nx, ny) }
  }

  claim if succeeds {
    every b in 0..result.cell_count {
      every a in 0..b {
        if share_a_face(a, b, nx, ny) { result.connections.has((u32(a), u32(b))) }
      }
    }
  }

  if nx == 0 or ny == 0 or nz == 0 { return Mesh.new(0) }

  layer = nx.checked_mul(ny) else fail :too_many_cells
  cell_count = u32.of(i128(layer) * nz) else fail :too_many_cells

  // What's left of three connections for each cell stays as room for the caller's own.
  var connections = List.filled(3 * Int(cell_count), (u32(0), u32(0)))
  shape = Shape { nx: u32(nx), ny: u32(ny), nz: u32(nz) }
  rows = Batches.new(ny * nz, cells_per_batch.ceil_div(nx))
  bounds = List.filled_by(rows.count() + 1, batch => shape.connections_before(rows.start(batch)))
  parallel.parts(edit connections, bounds, (batch, edit part) => {
    invariant shape.are_steps(connections, bounds[batch], 0, rows.start(batch) * nx)

    shape.write_connections(rows.span(batch), edit part)

    // This counts the part's positions from the start of the whole list.
    prove every a in rows.start(batch) * nx..rows.start(batch + 1) * nx {
      every b: Int {
        if shape.is_step(a, b) {
          any at in bounds[batch]..bounds[batch + 1] {
            part[at - bounds[batch]].0 == a and part[at - bounds[batch]].1 == b
          }
        }
      }
    }
  })

  connections.truncate(bounds[rows.count()])
  prove every a in 0..cell_count {
    every b in a..cell_count { share_a_face(a, b, nx, ny) == shape.is_step(a, b) }
  } by {
    steps_cross_faces(shape, a, b)
  }

  Mesh { cell_count, connections }
}

// A box's size. A *row* is the nx cells that share a y and a z, and is number y + ny * z.
type Shape { nx: u32, ny: u32, nz: u32 }
  claim @nx > 0 and @ny > 0 and @nz > 0 and @nx * @ny * @nz < 1 << 32

fn Shape.connections_before(self, row: Int) -> Int {
  rows_with_next_y = row - row / @ny
  rows_with_next_z = min(row, Int(@ny) * (@nz - 1))
  row * (@nx - 1) + (rows_with_next_y + rows_with_next_z) * @nx
}

// Connects each cell of these rows to the next one along x, along y and along z.
fn Shape.write_connections(self, rows: Span, edit connections: [(u32, u32)]) {
  require rows.end <= Int(@ny) * @nz
  proved require connections.size == @connections_before(rows.end) - @connections_before(rows.start)
  claim @are_steps(connections, connections.size, rows.start * @nx, rows.end * @nx)

  layer = @nx * @ny
  var at = 0
  for row in rows.start..rows.end {
    invariant at == @connections_before(row) - @connections_before(rows.start)

    // The earlier rows' connections are all there, with no gaps between them.
    invariant @are_steps(connections, at, rows.start * @nx, row * @nx)

    proof row_adds_its_steps(self, row)
    spec first = at
    (has_next_y, has_next_z) = (row % @ny + 1 < @ny, row / @ny + 1 < @nz)
    for x in 0..@nx {
      invariant at == first + min(x, @nx - 1) + (Int(has_next_y) + Int(has_next_z)) * x
      invariant @are_steps(connections, at, rows.start * @nx, row * @nx + x)

      cell = u32(row * @nx + x)
      prove cell / @nx == row and cell % @nx == x
      if x + 1 < @nx {
        connections[at] = (cell, cell + 1)
        at += 1
      }

      if has_next_y {
        connections[at] = (cell, cell + @nx)
        at += 1
      }

      if has_next_z {
        connections[at] = (cell, cell + layer)
        at += 1
      }
    }
  }
}

// Records that two cells touch each other, as across a face or a fault. It's harmless to say so
// twice, or to connect a cell to itself.
pub fn Mesh.connect(edit self, a: Int, b: Int) fails Problem {
  claim succeeds == (0 <= a < @cell_count and 0 <= b < @cell_count)
  claim if fails { identical(self, old self) }
  claim if succeeds {
    @cell_count == old @cell_count and @connections == old @connections + [(u32(a), u32(b))]
  }

  if not 0 <= a < @cell_count { fail :no_such_cell(a) }
  if not 0 <= b < @cell_count { fail :no_such_cell(b) }
  @connections.push((u32(a), u32(b)))
}

// Whether two cells of a box are one apart along one axis, and level along the other two.
spec fn share_a_face(a: Int, b: Int, nx: Int, ny: Int) -> Bool {
  nx > 0
    and ny > 0
    and (a % nx - b % nx).abs()
        + (a / nx % ny - b / nx % ny).abs()
        + (a / nx / ny - b / nx / ny).abs()
      == 1
}

// Whether a cell is outside a partition, and touches one of that partition's own.
internal spec fn is_next_to(
  connections: [(u32, u32)],
  owners: [u32],
  cell: Int,
  partition: Int,
) -> Bool {
  0 <= cell < owners.size and owners[cell] != partition and any (a, b) in connections {
    (a == cell and b < owners.size and owners[b] == partition)
      or (b == cell and a < owners.size and owners[a] == partition)
  }
}
