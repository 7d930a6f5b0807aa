import ./problem { Problem }

// Says which cells touch. Cells are numbered from 0, and their numbers are stored in 32 bits.
pub type Mesh { pub readonly cell_count: u32, pub readonly connections: List<(u32, u32)> }
  claim every (a, b) in @connections { a < @cell_count and b < @cell_count }

// A mesh in which no cells touch yet.
pub fn Mesh.new(cell_count: Size) -> Mesh fails Problem {
  claim fails == (cell_count >= 1 << 32)

  Mesh { cell_count: u32.of(cell_count) else fail :too_many_cells, connections: [] }
}

// A box of cells that touch at their faces. The one at (x, y, z) is number x + nx * (y + ny * z).
pub fn Mesh.box(nx: Size, ny: Size, nz: Size) -> Mesh fails Problem {
  if nx == 0 or ny == 0 or nz == 0 { return Mesh.new(0) }

  layer = nx.checked_mul(ny) else fail :too_many_cells
  cell_count = u32.of(i128(layer) * nz) else fail :too_many_cells
  var mesh = Mesh.new(cell_count)
  mesh.connections.reserve_exact(3 * Int(cell_count))
  for z in 0..nz {
    for y in 0..ny {
      for x in 0..nx {
        cell = x + nx * y + layer * z
        if x + 1 < nx { mesh.connect(cell, cell + 1) }
        if y + 1 < ny { mesh.connect(cell, cell + nx) }
        if z + 1 < nz { mesh.connect(cell, cell + layer) }
      }
    }
  }

  mesh
}

// Records that two cells touch each other, as across a face or a fault. It's harmless to say so
// twice, or to connect a cell to itself.
pub fn Mesh.connect(edit self, a: Int, b: Int) fails Problem {
  claim succeeds == (0 <= a < @cell_count and 0 <= b < @cell_count)
  claim if fails { identical(self, old self) }

  if not 0 <= a < @cell_count { fail :no_such_cell(a) }
  if not 0 <= b < @cell_count { fail :no_such_cell(b) }
  @connections.push((u32(a), u32(b)))
}
