test "a box connects exactly the cells that are one step apart" {
  (nx, ny, nz) = (each(0..4), each(0..4), each(0..4))
  mesh = Mesh.box(nx, ny, nz)
  expect mesh.cell_count == nx * ny * nz

  var expected = List<(u32, u32)>()
  for a in 0..nx * ny * nz {
    for b in a..nx * ny * nz {
      steps = [a % nx - b % nx, a / nx % ny - b / nx % ny, a / nx / ny - b / nx / ny]
      if steps.sum(step => step.abs()) == 1 { expected.push((u32(a), u32(b))) }
    }
  }

  expect mesh.connections.sorted() == expected
}

test "a connection to a cell that doesn't exist is refused" {
  var mesh = Mesh.new(3)
  expect mesh.connect(0, 3) fails :no_such_cell(3)
  expect mesh.connect(-1, 2) fails :no_such_cell(-1)
  expect mesh.connections.is_empty()
}

test "a mesh whose cells can't be numbered is refused" {
  expect Mesh.new((1 << 32) - 1) succeeds
  expect Mesh.new(1 << 32) fails :too_many_cells
  expect Mesh.box(1 << 16, 1 << 8, 1 << 8) fails :too_many_cells
  expect Mesh.box(1 << 40, 1 << 40, 1 << 40) fails :too_many_cells
  expect Mesh.box(1 << 40, 1 << 40, 0).cell_count == 0
}

fn plain_box(nx: Size, ny: Size, nz: Size) -> Mesh {
  var mesh = Mesh.new(nx * ny * nz)
  for cell in 0..nx * ny * nz {
    if cell % nx + 1 < nx { mesh.connect(cell, cell + 1) }
    if cell / nx % ny + 1 < ny { mesh.connect(cell, cell + nx) }
    if cell / nx / ny + 1 < nz { mesh.connect(cell, cell + nx * ny) }
  }

  mesh
}

test "a box of several batches has the plain one's connections, in its order" {
  (nx, ny, nz) = each((47, 53, 31), (70_000, 1, 2), (1, 70_000, 1), (1, 2, 35_000))
  expect Mesh.box(nx, ny, nz).connections == plain_box(nx, ny, nz).connections
}
