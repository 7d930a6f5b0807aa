// Lemmas that tie a local layout's places to the whole layout's slots.

part of layout

proof fn places_match(whole: Layout, local: LocalLayout) {
  spec first = whole.partitioning.sections[local.partition()].interior.start
  spec origin = whole.starts()[first]

  require whole.agrees_with(local)

  claim every place, start in local.starts { whole.starts()[first + place] == origin + start }
  claim every at, place in local.places() {
    origin + at < whole.places().size
      and whole.places()[origin + at].slot == first + place.slot
      and whole.places()[origin + at].unknown == place.unknown
  }

  keep_pace(
    local.starts,
    0,
    whole.starts(),
    whole.partitioning.sections[local.partition()].interior.start,
    local.fluids.size,
  )
}
