// Lemmas that tie a local layout's places to the whole layout's slots.

part of layout

proof fn places_match(whole: Layout, local: LocalLayout) {
  spec first = whole.partitioning.sections[local.partition()].interior.start
  spec origin = whole.starts()[first]

  require whole.agrees_with(local)

  claim every place, start in local.starts { whole.starts()[first + place] == origin + start }
  claim every at, place in local.places() {
    origin + at < whole.places().size
      and whole.places()[origin + at].slot == first + place.slot
      and whole.places()[origin + at].unknown == place.unknown
  }

  keep_pace(
    local.starts,
    0,
    whole.starts(),
    whole.partitioning.sections[local.partition()].interior.start,
    local.fluids.size,
  )
}

// What one side of a border sends is what the other side receives.
proof fn borders_match(whole: Layout, sender: LocalLayout, receiver: LocalLayout) {
  spec sent = sender.border(receiver.partition()).sent_places
  spec received = receiver.border(sender.partition()).received

  require whole.is_source_of(sender) and whole.is_source_of(receiver)
  require sender.neighbors().has(receiver.partition())
    and receiver.neighbors().has(sender.partition())

  claim sent.size == received.size()
  claim every place in received.start..received.end {
    original = sent[place - received.start]
    0 <= original < sender.owned_cells().size
      and sender.cells()[original] == receiver.cells()[place]
  }

  claim every place, cell in receiver.cells() {
    received.has(place) == whole.owns(sender.partition(), cell)
  }
}
