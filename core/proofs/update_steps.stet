// The lemmas with which proved_processes.stet follows a process through an update.

part of layout

// A notice that's made from the sender's new fluids tells the truth about the model.
pub proof fn notice_is_true(whole: Layout, sender: LocalLayout, own: [Fluids], notice: Notice) {
  require whole.is_source_of(sender) and whole.are_own_fluids(sender, own)
  require sender.is_notice_of(notice, own)
  claim whole.is_told_by(notice)
}

// With true notices, a local update ends with the same fluids as the whole layout's.
pub proof fn updates_agree(whole: Layout, local: LocalLayout, own: [Fluids], notices: [Notice]) {
  require whole.is_source_of(local) and whole.are_own_fluids(local, own)
  require every notice in notices { whole.is_told_by(notice) }
  require local.can_update(own, notices) and local.are_gathered(local.fluids, own, notices)
  claim whole.agrees_with(local)

  prove every place, cell in local.cells() { whole.fluids.get(cell) == local.fluids[place] } by {
    if place >= own.size {
      owner = whole.owner_of(local.cells()[place])
      is_own_or_neighbors(whole, local, place, owner)
      received = local.border(owner).received
      prove received.has(place)
      prove local.cells()[place]
        == whole.partitioning.cells_sent(owner, local.partition())[place - received.start]
    }
  }
}

// The two remaps then do the same to the partition's values.
pub proof fn remaps_agree<T: Exact>(
  before: Layout,
  old_values: [T],
  remap: Remap,
  after: Layout,
  values: [T],
  old_local: LocalLayout,
  old_vector: [T],
  local_remap: Remap,
  local: LocalLayout,
  vector: [T],
  defaults: [T],
) {
  require before.is_mirrored(:everything, old_values, old_local, old_vector)
    and after.agrees_with(local)
  require after.has_same_cells(before) and is_remap_between(remap, before, after)
  require local.has_same_cells(old_local) and local.is_reached_by(local_remap, old_local)
  require values.size == after.size() and remap.is_applied(old_values, values, defaults)
  require vector.size == local.size() and local_remap.is_applied(old_vector, vector, defaults)
  claim after.is_mirrored(:everything, values, local, vector)

  is_its_section(before, old_local)
  is_its_section(after, local)
  prove every at, value in vector { identical(value, values[after.origin(local) + at]) } by {
    label = local.labels()[at]
    entry = Entry {
      partition: local.partition(),
      cell: local.cells()[label.record],
      unknown: label.unknown,
    }

    prove after.holds(after.origin(local) + at, entry)
    is_kept_or_filled(remap, before, after, entry, after.origin(local) + at)
    if local_remap.runs.first_where(run => run.lands_on(at)) is some(run) {
      from = at - run.to + run.from
      prove old_local.holds(from, entry.cell, entry.unknown)
      prove before.holds(before.origin(old_local) + from, entry)
      prove joins(remap.runs, before.origin(old_local) + from, after.origin(local) + at)
    } else {
      prove not is_landed_on(local_remap.runs, at)
      prove any fill in local_remap.fills { fill.at == at }
      prove not old_local.needs(entry.cell, entry.unknown)
      prove not before.schema.needs(before.fluids[entry.cell], entry.unknown)
    }
  }
}
