// Lemmas that tie a local layout's places to the whole layout's slots.

part of layout

proof fn labels_match(whole: Layout, local: LocalLayout) {
  spec first = whole.partitioning.sections[local.partition()].interior.start
  spec origin = whole.starts()[first]

  require whole.agrees_with(local)

  claim every place, start in local.starts { whole.starts()[first + place] == origin + start }
  claim every at, label in local.labels() {
    origin + at < whole.labels().size
      and whole.labels()[origin + at].record == first + label.record
      and whole.labels()[origin + at].unknown == label.unknown
  }

  keep_pace(
    local.starts,
    0,
    whole.starts(),
    whole.partitioning.sections[local.partition()].interior.start,
    local.fluids.size,
  )
}

spec fn Layout.owner_of(self, cell: Int) -> Int {
  claim if 0 <= cell < @fluids.size { @owns(result, cell) }

  @partitioning.sections.find_where(section => section.owns(@partitioning.home(cell))) else 0
}

proof fn is_own_or_neighbors(whole: Layout, local: LocalLayout, place: Int, owner: Int) {
  require whole.is_source_of(local) and 0 <= place < local.cells().size
  require whole.owns(owner, local.cells()[place])
  claim if place < local.owned_cells().size {
    owner == local.partition()
  } else {
    local.neighbors().has(owner)
  }
}

// If one partition holds at `at` what its owner holds at `from`, the whole layout pairs the two.
proof fn is_copy_in_the_whole(
  whole: Layout,
  local: LocalLayout,
  at: Int,
  owner: LocalLayout,
  from: Int,
) {
  spec label = local.labels()[at]
  spec cell = local.cells()[label.record]

  require whole.agrees_with(local) and whole.agrees_with(owner) and 0 <= at < local.size()
  require whole.owns(owner.partition(), cell) and owner.holds(from, cell, label.unknown)

  claim whole.is_copy_of(whole.origin(local) + at, whole.origin(owner) + from)
  claim owner.labels()[from].record < owner.owned_cells().size

  labels_match(whole, local)
  labels_match(whole, owner)
  is_owned_or_linked(
    whole.partitioning.value,
    owner.partition(),
    whole.labels()[whole.origin(owner) + from].record,
  )
}
