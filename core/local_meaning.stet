// The terms that a local layout's claims use.

part of local_layout

internal spec fn LocalLayout.places(self) -> List<Place> { record_places(@schema, @fluids) }

// Whether a position in the local vector is for this unknown of this cell.
pub spec fn LocalLayout.holds(self, at: Int, cell: Int, unknown: Int) -> Bool {
  0 <= at < @places().size
    and @subdomain.cells[@places()[at].slot] == cell
    and @places()[at].unknown == unknown
}

pub spec fn LocalLayout.keeps(self, cell: Int) -> Bool {
  any each in @subdomain.cells { each == cell }
}

// Whether it keeps a cell whose fluids need this unknown.
pub spec fn LocalLayout.needs(self, cell: Int, unknown: Int) -> Bool {
  any place, each in @subdomain.cells { each == cell and @schema.needs(@fluids[place], unknown) }
}

// Whether a span has all of a cell's positions, and no others.
pub spec fn LocalLayout.is_record(self, span: Span, cell: Int) -> Bool {
  any place, each in @subdomain.cells {
    each == cell and span.start == @starts[place] and span.end == @starts[place + 1]
  }
}
