// The lemmas with which proved_trades.stet follows a process through a trade.

part of layout

// A refresh changes none of a partition's own values.
pub proof fn own_values_stay<T: Exact>(
  whole: Layout,
  stale: [T],
  fresh: [T],
  local: LocalLayout,
  vector: [T],
) {
  require whole.is_refreshed(stale, fresh) and whole.is_mirrored(:own_cells, stale, local, vector)
  claim whole.is_mirrored(:own_cells, fresh, local, vector)

  prove every at, label in local.labels() {
    if label.record < local.owned_cells().size {
      whole.is_copy_of(whole.origin(local) + at, whole.origin(local) + at)
    }
  } by {
    is_copy_in_the_whole(whole, local, at, local, at)
  }
}

// A message does for its cargo, in the copies of its sender's cells, what a refresh does. The
// receiver's vector was `first` before it had heard from anyone.
pub proof fn message_refreshes<T: Exact>(
  whole: Layout,
  cargo: Cargo,
  stale: [T],
  fresh: [T],
  sender: LocalLayout,
  source: [T],
  receiver: LocalLayout,
  first: [T],
  before: [T],
  after: [T],
  heard: [Int],
) {
  require whole.is_refreshed(stale, fresh) and whole.is_mirrored(:own_cells, stale, sender, source)
  require whole.is_traded(:copies_from(heard, cargo), fresh, receiver, first, before)
  require whole.is_delivered(cargo, sender, source, receiver, before, after)
  claim whole.is_traded(
    :copies_from(heard + [sender.partition()], cargo),
    fresh,
    receiver,
    first,
    after,
  )

  prove every at, label in receiver.labels() {
    every from in 0..source.size {
      cell = receiver.cells()[label.record]
      if whole.owns(sender.partition(), cell) and sender.holds(from, cell, label.unknown) {
        identical(source[from], fresh[whole.origin(receiver) + at])
      }
    }
  } by {
    is_copy_in_the_whole(whole, receiver, at, sender, from)
  }
}

// A partition's neighbors own all of its copies, and none of its own cells.
pub proof fn no_copy_is_left<T: Exact>(
  whole: Layout,
  cargo: Cargo,
  fresh: [T],
  local: LocalLayout,
  before: [T],
  after: [T],
  heard: [Int],
) {
  require whole.is_traded(:copies_from(heard, cargo), fresh, local, before, after)
  require every neighbor in local.neighbors() { heard.has(neighbor) }
  require every sender in heard { local.neighbors().has(sender) }
  claim whole.is_traded(:copies(cargo), fresh, local, before, after)

  prove every place, cell in local.cells() {
    (place >= local.owned_cells().size) == any owner in heard { whole.owns(owner, cell) }
  } by {
    if place >= local.owned_cells().size {
      owner = whole.owner_of(local.cells()[place])
      is_own_or_neighbors(whole, local, place, owner)
    } else {
      prove every owner in heard { not whole.owns(owner, local.cells()[place]) } by {
        owner_has_a_border(whole, local, owner)
      }
    }
  }
}

proof fn owner_has_a_border(whole: Layout, local: LocalLayout, owner: Int) {
  require whole.is_source_of(local) and local.neighbors().has(owner)
  claim every place, cell in local.cells() {
    local.border(owner).received.has(place) == whole.owns(owner, cell)
  }
}

// Every value in a copy is for one of the schema's unknowns.
pub proof fn all_unknowns_are_traded<T: Exact>(
  whole: Layout,
  unknowns: [Int],
  values: [T],
  local: LocalLayout,
  vector: [T],
) {
  require whole.is_mirrored(:own_cells, values, local, vector)
  require every unknown in unknowns {
    whole.is_mirrored(:copies(:one_unknown(unknown)), values, local, vector)
  }

  require every unknown in 0..whole.schema.unknown_count { unknowns.has(unknown) }
  claim whole.is_mirrored(:everything, values, local, vector)

  prove every label in local.labels() { unknowns.has(label.unknown) }
}
