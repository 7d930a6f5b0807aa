// Terms and lemmas that tie a box's rows to the faces that its cells share.

part of mesh

// Whether b is the next cell after a along x, along y or along z.
spec fn Shape.is_step(self, a: Int, b: Int) -> Bool {
  (b == a + 1 and a % @nx + 1 < @nx)
    or (b == a + @nx and a / @nx % @ny + 1 < @ny)
    or (b == a + @nx * @ny and a / @nx / @ny + 1 < @nz)
}

// Whether the first `count` connections are just the steps from the cells `first..end`.
spec fn Shape.are_steps(self, connections: [(u32, u32)], count: Int, first: Int, end: Int) -> Bool {
  0 <= count <= connections.size
    and (every at in 0..count {
      (a, b) = connections[at]
      first <= a < end and b < @nx * @ny * @nz and @is_step(a, b)
    })
    and every a in first..end {
      every b: Int {
        if @is_step(a, b) {
          any at in 0..count { connections[at].0 == a and connections[at].1 == b }
        }
      }
    }
}

proof fn row_adds_its_steps(shape: Shape, row: Int) {
  require 0 <= row < shape.ny * shape.nz
  claim shape.connections_before(row + 1) - shape.connections_before(row)
    == shape.nx
      - 1
      + (Int(row % shape.ny + 1 < shape.ny) + Int(row / shape.ny + 1 < shape.nz)) * shape.nx
}

proof fn steps_cross_faces(shape: Shape, a: Int, b: Int) {
  require 0 <= a <= b < shape.nx * shape.ny * shape.nz
  claim share_a_face(a, b, shape.nx, shape.ny) == shape.is_step(a, b)
}
