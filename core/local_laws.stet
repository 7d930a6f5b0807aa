// How a local layout relates to the whole one.

part of layout

// Whether a local layout was taken from this model, whatever updates either has had since.
pub spec fn Layout.is_source_of(self, local: LocalLayout) -> Bool {
  identical(local.schema, @schema) and local.subdomain.is_part_of(@partitioning.value)
}

// Whether its cells and copies also have the same fluids as they do here.
pub spec fn Layout.agrees_with(self, local: LocalLayout) -> Bool {
  @is_source_of(local)
    and every place, cell in local.subdomain.cells { @fluids.get(cell) == local.fluids[place] }
}

// Whether a local layout and its vector are, bit for bit, their section of the whole.
pub spec fn Layout.is_mirrored<T: Exact>(
  self,
  values: [T],
  local: LocalLayout,
  vector: [T],
) -> Bool {
  @lines_up(values.size, local, vector.size)
    and every at, value in vector { identical(value, values[@origin(local) + at]) }
}

// The same, for just the cells that some partitions own.
pub spec fn Layout.is_mirrored_for<T: Exact>(
  self,
  owners: [Int],
  values: [T],
  local: LocalLayout,
  vector: [T],
) -> Bool {
  @lines_up(values.size, local, vector.size) and every at, label in local.labels() {
    every owner in owners {
      if @owns(owner, local.cells()[label.record]) {
        identical(vector[at], values[@origin(local) + at])
      }
    }
  }
}

// Each copy of this unknown has the value that it has in `fresh`, a refreshed whole vector, and
// every other position is as it was.
pub spec fn Layout.is_traded<T: Exact>(
  self,
  unknown: Int,
  fresh: [T],
  local: LocalLayout,
  before: [T],
  after: [T],
) -> Bool {
  @lines_up(fresh.size, local, after.size)
    and before.size == after.size
    and every at, label in local.labels() {
      is_set = label.unknown == unknown and label.record >= local.owned_cells().size
      identical(after[at], if is_set { fresh[@origin(local) + at] } else { before[at] })
    }
}

spec fn Layout.lines_up(self, whole_size: Int, local: LocalLayout, local_size: Int) -> Bool {
  @agrees_with(local)
    and whole_size == @size()
    and local_size == local.size()
    and @origin(local) + local_size <= whole_size
}

// Where a local layout's section starts in the whole vector.
spec fn Layout.origin(self, local: LocalLayout) -> Int {
  @offsets.sections.get(local.subdomain.partition)?.interior.start else 0
}

// Whether a list has the fluids that a partition's own cells have here.
pub spec fn Layout.are_own_fluids(self, local: LocalLayout, own: [Fluids]) -> Bool {
  own.size == local.owned_cells().size
    and every place, cell in local.owned_cells() { @fluids.get(cell) == own[place] }
}

// Whether a notice has the fluids that its receiver's copies of its sender's cells have here.
pub spec fn Layout.is_told_by(self, notice: Notice) -> Bool {
  cells = @partitioning.cells_sent(notice.sender, notice.receiver)
  notice.fluids.size == cells.size
    and every at, cell in cells { @fluids.get(cell) == notice.fluids[at] }
}

// A local layout's vector is exactly its partition's section, counted from 0.
pub proof fn is_its_section(whole: Layout, local: LocalLayout) {
  spec partition = local.partition()
  spec section = whole.section(partition)
  spec origin = section.interior.start

  require whole.agrees_with(local)

  claim local.size() == section.copies.end - origin
  claim local.section().boundary.start == section.boundary.start - origin
    and local.section().copies.start == section.copies.start - origin
  claim local.interior_cells() == whole.interior_cells(partition)
    and local.boundary_cells() == whole.boundary_cells(partition)
    and local.copied_cells() == whole.copied_cells(partition)
  claim local.section().interior.start == 0 and local.section().copies.end == local.size()
  claim local.owned_cells() == local.interior_cells() + local.boundary_cells()
    and local.cells() == local.owned_cells() + local.copied_cells()
  claim every at in 0..local.size() {
    every entry: Entry {
      whole.holds(origin + at, entry)
        == (entry.partition == partition and local.holds(at, entry.cell, entry.unknown))
    }
  }

  labels_match(whole, local)
}

// A partition's neighbors are just those that touch it, so it's a neighbor of each of them.
pub proof fn neighbors_touch(
  whole: Layout,
  mesh: Mesh,
  owners: [u32],
  local: LocalLayout,
  other: Int,
) {
  spec own = local.partition()

  require whole.follows(mesh, owners)
    and owners.size == mesh.cell_count
    and whole.is_source_of(local)

  claim local.neighbors().has(other)
    == (own != other and any (a, b) in mesh.connections {
      (owners[a] == own and owners[b] == other) or (owners[a] == other and owners[b] == own)
    })

  if 0 <= other < whole.partition_count() {
    neighbors_copy_each_other(whole, mesh, owners, local.partition(), other)
  } else {
    prove every cell, owner in owners { owner == whole.owner_of(cell) }
  }
}
