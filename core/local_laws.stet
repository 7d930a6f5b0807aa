// How a local layout relates to the whole one.

part of layout

// Whether a local layout was taken from this model, whatever updates either has had since.
pub spec fn Layout.is_source_of(self, local: LocalLayout) -> Bool {
  identical(local.schema, @schema) and local.subdomain.is_part_of(@partitioning.value)
}

// Whether its cells and copies also have the same fluids as they do here.
pub spec fn Layout.agrees_with(self, local: LocalLayout) -> Bool {
  @is_source_of(local)
    and every place, cell in local.subdomain.cells { @fluids.get(cell) == local.fluids[place] }
}

// Some of the positions in a local vector. `copies_from` has the partitions that own those copies.
pub spec type Selection = everything | own_cells | copies(Cargo) | copies_from(List<Int>, Cargo)

spec fn Layout.selects(self, selection: Selection, local: LocalLayout, label: Label) -> Bool {
  match selection {
    :everything => true
    :own_cells => label.record < local.owned_cells().size
    :copies(cargo) => label.record >= local.owned_cells().size and cargo.has(label.unknown)
    :copies_from(senders, cargo) => {
      local.cells().get(label.record) is some(cell)
        and cargo.has(label.unknown)
        and any sender in senders { @owns(sender, cell) }
    }
  }
}

// Whether a local layout is its section of the whole, and the selected positions of its vector
// have, bit for bit, the whole vector's values.
pub spec fn Layout.is_mirrored<T: Exact>(
  self,
  selection: Selection,
  values: [T],
  local: LocalLayout,
  vector: [T],
) -> Bool {
  @agrees_with(local)
    and values.size == @size()
    and vector.size == local.size()
    and @origin(local) + vector.size <= values.size
    and every at, label in local.labels() {
      if @selects(selection, local, label) { identical(vector[at], values[@origin(local) + at]) }
    }
}

// The selected positions now mirror `fresh`, a refreshed whole vector, and no others have changed.
pub spec fn Layout.is_traded<T: Exact>(
  self,
  selection: Selection,
  fresh: [T],
  local: LocalLayout,
  before: [T],
  after: [T],
) -> Bool {
  @is_mirrored(selection, fresh, local, after)
    and before.size == after.size
    and every at, label in local.labels() {
      @selects(selection, local, label) or identical(after[at], before[at])
    }
}

// Where a local layout's section starts in the whole vector.
spec fn Layout.origin(self, local: LocalLayout) -> Int {
  @offsets.sections.get(local.subdomain.partition)?.interior.start else 0
}

// Whether a list has the fluids that a partition's own cells have here.
pub spec fn Layout.are_own_fluids(self, local: LocalLayout, own: [Fluids]) -> Bool {
  own.size == local.owned_cells().size
    and every place, cell in local.owned_cells() { @fluids.get(cell) == own[place] }
}

// Whether a notice has the fluids that its receiver's copies of its sender's cells have here.
pub spec fn Layout.is_told_by(self, notice: Notice) -> Bool {
  cells = @partitioning.cells_sent(notice.sender, notice.receiver)
  notice.fluids.size == cells.size
    and every at, cell in cells { @fluids.get(cell) == notice.fluids[at] }
}

// A local layout's vector is exactly its partition's section, counted from 0.
pub proof fn is_its_section(whole: Layout, local: LocalLayout) {
  spec partition = local.partition()
  spec section = whole.section(partition)
  spec origin = section.interior.start

  require whole.agrees_with(local)

  claim local.size() == section.copies.end - origin
  claim local.section().boundary.start == section.boundary.start - origin
    and local.section().copies.start == section.copies.start - origin
  claim local.interior_cells() == whole.interior_cells(partition)
    and local.boundary_cells() == whole.boundary_cells(partition)
    and local.copied_cells() == whole.copied_cells(partition)
  claim local.section().interior.start == 0 and local.section().copies.end == local.size()
  claim local.owned_cells() == local.interior_cells() + local.boundary_cells()
    and local.cells() == local.owned_cells() + local.copied_cells()
  claim every at in 0..local.size() {
    every entry: Entry {
      whole.holds(origin + at, entry)
        == (entry.partition == partition and local.holds(at, entry.cell, entry.unknown))
    }
  }

  labels_match(whole, local)
}

// A partition's neighbors are just those that touch it, so it's a neighbor of each of them.
pub proof fn neighbors_touch(
  whole: Layout,
  mesh: Mesh,
  owners: [u32],
  local: LocalLayout,
  other: Int,
) {
  spec own = local.partition()

  require whole.follows(mesh, owners)
    and owners.size == mesh.cell_count
    and whole.is_source_of(local)

  claim local.neighbors().has(other)
    == (own != other and any (a, b) in mesh.connections {
      (owners[a] == own and owners[b] == other) or (owners[a] == other and owners[b] == own)
    })

  if 0 <= other < whole.partition_count() {
    neighbors_copy_each_other(whole, mesh, owners, local.partition(), other)
  } else {
    prove every cell, owner in owners { owner == whole.owner_of(cell) }
  }
}
