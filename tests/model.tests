// A slow and plain version of the package, written from the spec's words. Only `mesh` and `layout`
// call the real one, and they're only there to set up what the model is compared with.

import cellpack { Entry, Fluids, Layout, Mesh, Run, Schema }
import random

pub data World {
  partition_count: Size,
  owners: List<u32>,
  connections: List<(Int, Int)>,
  unknown_count: Size,
  needs: Set<(Fluids, Int)>,
  fluids: List<Fluids>,
}

// Worlds range from slabs with long interiors to owners that are scattered at random.
pub fn random_world(edit rng: random.Rng) -> World {
  cell_count = rng.below([5, 30, 300][rng.below(3)])
  partition_count = 1 + rng.below(6)
  scatter = [0, 5, 100][rng.below(3)]
  owners = List.filled_by(cell_count, cell => {
    u32(
      if rng.below(100) < scatter {
        rng.below(partition_count)
      } else {
        cell * partition_count / cell_count
      }
    )
  })

  var connections = List<(Int, Int)>()
  for cell in 1..cell_count {
    if rng.below(10) > 0 { connections.push((cell - 1, cell)) }
  }

  for _ in 0..rng.below(cell_count + 1) {
    connections.push((rng.below(cell_count), rng.below(cell_count)))
  }

  unknown_count = rng.below(7)
  var needs = Set<(Fluids, Int)>()
  for mix in Fluids.all {
    for unknown in 0..unknown_count {
      if rng.below(3) > 0 { needs.add((mix, unknown)) }
    }
  }

  fluids = List.filled_by(cell_count, _ => Fluids.all[rng.below(8)])
  World { partition_count, owners, connections, unknown_count, needs, fluids }
}

// Changes the fluids in no cells, a few cells or nearly all of them.
pub fn World.stir(edit self, edit rng: random.Rng) {
  percent = [0, 1, 10, 100][rng.below(4)]
  for edit fluids in @fluids {
    if rng.below(100) < percent { fluids = Fluids.all[rng.below(8)] }
  }
}

pub fn World.mesh(self) -> Mesh {
  var mesh = Mesh.new(@owners.size)
  for (a, b) in @connections { mesh.connect(a, b) }
  mesh
}

pub fn World.layout(self) -> Layout {
  schema = Schema.new(u32(@unknown_count), (fluids, unknown) => @needs.has((fluids, unknown)))
  Layout.new(@mesh(), @owners, u32(@partition_count), schema, @fluids)
}

// For each cell, the other partitions that own a cell that it touches.
fn World.neighbors(self) -> List<List<u32>> {
  var touched = List.filled(@owners.size, Set<u32>())
  for (a, b) in @connections {
    touched[a].add(@owners[b])
    touched[b].add(@owners[a])
  }

  List.filled_by(
    @owners.size,
    cell => touched[cell].keys().filter(other => other != @owners[cell]).sorted(),
  )
}

pub data Cells { interior: List<u32>, boundary: List<u32>, copies: List<u32> }

pub fn World.cells(self, partition: Int) -> Cells {
  neighbors = @neighbors()
  all = List
    .filled_by(@owners.size, cell => u32(cell))
    .sorted_by(cell => (@owners[cell], neighbors[cell], cell))
  Cells {
    interior: all.filter(cell => @owners[cell] == partition and neighbors[cell].is_empty()),
    boundary: all.filter(cell => @owners[cell] == partition and not neighbors[cell].is_empty()),
    copies: all.filter(cell => neighbors[cell].has(u32(partition))),
  }
}

// The cells of one partition that another copies, in the order of those copies.
pub fn World.cells_sent(self, sender: Int, receiver: Int) -> List<u32> {
  @cells(receiver).copies.filter(cell => @owners[cell] == sender)
}

pub fn World.neighbors_of(self, partition: Int) -> List<Int> {
  List.filled_by(@partition_count, other => other).filter(other => {
    other != partition and @connections.any(((a, b)) => {
      (@owners[a] == partition and @owners[b] == other)
        or (@owners[a] == other and @owners[b] == partition)
    })
  })
}

pub fn World.entries_of(self, partition: Int, cells: [u32]) -> List<Entry> {
  var entries = List<Entry>()
  for cell in cells {
    for unknown in 0..@unknown_count {
      if @fluids[cell] != :rock and @needs.has((@fluids[cell], unknown)) {
        entries.push(Entry { partition, cell, unknown })
      }
    }
  }

  entries
}

// What each position in the vector should hold.
pub fn World.entries(self) -> List<Entry> {
  var entries = List<Entry>()
  for partition in 0..@partition_count {
    cells = @cells(partition)
    entries += @entries_of(partition, cells.interior + cells.boundary + cells.copies)
  }

  entries
}

pub fn positions(entries: [Entry]) -> Map<Entry, Int> {
  Map.of_pairs(List.filled_by(entries.size, at => (entries[at], at)))
}

// Gathers pairs of positions into the longest runs that they make.
pub fn runs_of(pairs: [(Int, Int)]) -> List<Run> {
  all = Set.of(pairs)
  var runs = List<Run>()
  for (from, to) in pairs {
    if all.has((from - 1, to - 1)) { continue }

    var size = 1
    while all.has((from + size, to + size)) { size += 1 }
    runs.push(Run { from, to, size })
  }

  runs
}
