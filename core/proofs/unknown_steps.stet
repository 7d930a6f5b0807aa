// The terms and lemmas with which proved.stet follows a process through trades of one unknown.

part of layout

// Like `is_traded`, but for just the cells that some partitions own.
pub spec fn Layout.is_traded_with<T: Exact>(
  self,
  owners: [Int],
  unknown: Int,
  fresh: [T],
  local: LocalLayout,
  before: [T],
  after: [T],
) -> Bool {
  @lines_up(fresh.size, local, after.size)
    and before.size == after.size
    and every at, label in local.labels() {
      is_set = label.unknown == unknown
        and any owner in owners { @owns(owner, local.cells()[label.record]) }
      identical(after[at], if is_set { fresh[@origin(local) + at] } else { before[at] })
    }
}

// Like `is_mirrored`, but for just the partition's own cells and its copies of some unknowns.
pub spec fn Layout.is_mirrored_in<T: Exact>(
  self,
  unknowns: [Int],
  values: [T],
  local: LocalLayout,
  vector: [T],
) -> Bool {
  @lines_up(values.size, local, vector.size) and every at, label in local.labels() {
    if label.record < local.owned_cells().size or unknowns.has(label.unknown) {
      identical(vector[at], values[@origin(local) + at])
    }
  }
}

// A message does for one unknown of its sender's cells what a refresh does.
pub proof fn unknown_refreshes<T: Exact>(
  whole: Layout,
  unknown: Int,
  stale: [T],
  fresh: [T],
  sender: LocalLayout,
  source: [T],
  receiver: LocalLayout,
  first: [T],
  before: [T],
  after: [T],
  heard: [Int],
) {
  require whole.is_refreshed(stale, fresh)
    and whole.is_mirrored_for([sender.partition()], stale, sender, source)
  require whole.is_traded_with(heard, unknown, fresh, receiver, first, before)
  require whole.is_delivered(:one_unknown(unknown), sender, source, receiver, before, after)
  claim whole.is_traded_with(heard + [sender.partition()], unknown, fresh, receiver, first, after)

  prove every at, label in receiver.labels() {
    every from in 0..source.size {
      cell = receiver.cells()[label.record]
      if whole.owns(sender.partition(), cell) and sender.holds(from, cell, label.unknown) {
        identical(source[from], fresh[whole.origin(receiver) + at])
      }
    }
  } by {
    is_copy_in_the_whole(whole, receiver, at, sender, from)
  }
}

// A partition's neighbors own all of its copies, and none of its own cells.
pub proof fn no_copy_is_left<T: Exact>(
  whole: Layout,
  unknown: Int,
  fresh: [T],
  local: LocalLayout,
  before: [T],
  after: [T],
  heard: [Int],
) {
  require whole.is_traded_with(heard, unknown, fresh, local, before, after)
  require every neighbor in local.neighbors() { heard.has(neighbor) }
  require every sender in heard { local.neighbors().has(sender) }
  claim whole.is_traded(unknown, fresh, local, before, after)

  prove every place, cell in local.cells() {
    (place >= local.owned_cells().size) == any owner in heard { whole.owns(owner, cell) }
  } by {
    if place >= local.owned_cells().size {
      owner = whole.owner_of(local.cells()[place])
      is_own_or_neighbors(whole, local, place, owner)
    } else {
      prove every owner in heard { not whole.owns(owner, local.cells()[place]) } by {
        owner_has_a_border(whole, local, owner)
      }
    }
  }
}

proof fn owner_has_a_border(whole: Layout, local: LocalLayout, owner: Int) {
  require whole.is_source_of(local) and local.neighbors().has(owner)
  claim every place, cell in local.cells() {
    local.border(owner).received.has(place) == whole.owns(owner, cell)
  }
}

pub proof fn all_unknowns_are_traded<T: Exact>(
  whole: Layout,
  unknowns: [Int],
  values: [T],
  local: LocalLayout,
  vector: [T],
) {
  require whole.is_mirrored_in(unknowns, values, local, vector)
  require every unknown in 0..whole.schema.unknown_count { unknowns.has(unknown) }
  claim whole.is_mirrored(values, local, vector)
}
