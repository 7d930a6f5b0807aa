// The terms that a local layout's claims use.

part of local_layout

internal spec fn LocalLayout.places(self) -> List<Place> { record_places(@schema, @fluids) }

// Whether a position in the local vector is for this unknown of this cell.
pub spec fn LocalLayout.holds(self, at: Int, cell: Int, unknown: Int) -> Bool {
  0 <= at < @places().size
    and @subdomain.cells[@places()[at].slot] == cell
    and @places()[at].unknown == unknown
}

pub spec fn LocalLayout.keeps(self, cell: Int) -> Bool {
  any each in @subdomain.cells { each == cell }
}

// Whether it keeps a cell whose fluids need this unknown.
pub spec fn LocalLayout.needs(self, cell: Int, unknown: Int) -> Bool {
  any place, each in @subdomain.cells { each == cell and @schema.needs(@fluids[place], unknown) }
}

// Whether a span has all of a cell's positions, and no others.
pub spec fn LocalLayout.is_record(self, span: Span, cell: Int) -> Bool {
  any place, each in @subdomain.cells {
    each == cell and span.start == @starts[place] and span.end == @starts[place + 1]
  }
}

pub spec fn LocalLayout.has_same_cells(self, other: LocalLayout) -> Bool {
  identical(@schema, other.schema) and identical(@subdomain, other.subdomain)
}

// Whether a notice has these fluids for just the cells that its receiver copies.
pub spec fn LocalLayout.is_notice_of(self, notice: Notice, fluids: [Fluids]) -> Bool {
  notice.sender == @subdomain.partition and any at, border in @subdomain.borders {
    @subdomain.neighbors[at] == notice.receiver
      and notice.fluids.size == border.sent_places.size
      and every i, place in border.sent_places { fluids.get(place) == notice.fluids[i] }
  }
}

// Whether a notice is for this partition, from a neighbor, and has an item for each of their
// copies.
pub spec fn LocalLayout.expects(self, notice: Notice) -> Bool {
  notice.receiver == @subdomain.partition and any at, border in @subdomain.borders {
    @subdomain.neighbors[at] == notice.sender and notice.fluids.size == border.received.size()
  }
}

// The list has the right length, and there's just one notice from each neighbor, and no others.
pub spec fn LocalLayout.can_update(self, fluids: [Fluids], notices: [Notice]) -> Bool {
  fluids.size == @subdomain.places.boundary.end
    and (every j, notice in notices {
      @expects(notice) and every i in 0..j { notices[i].sender != notice.sender }
    })
    and every neighbor in @subdomain.neighbors {
      any notice in notices { notice.sender == neighbor }
    }
}

// Whether `all` has the list's fluids for the owned cells, and each notice's for its sender's.
pub spec fn LocalLayout.are_gathered(
  self,
  all: [Fluids],
  own: [Fluids],
  notices: [Notice],
) -> Bool {
  all.size == @fluids.size
    and (every place, mix in own { all.get(place) == mix })
    and every notice in notices {
      every at, border in @subdomain.borders {
        if @subdomain.neighbors[at] == notice.sender {
          every place in border.received.start..border.received.end {
            notice.fluids.get(place - border.received.start) == all[place]
          }
        }
      }
    }
}

// A remap has the two layouts' sizes. Each run joins positions of the same cell and unknown. Each
// fill is for the cell and the unknown at its position, which that cell didn't have.
pub spec fn LocalLayout.is_reached_by(self, remap: Remap, before: LocalLayout) -> Bool {
  remap.old_size == before.size()
    and remap.new_size == @size()
    and remap.unknown_count == @schema.unknown_count
    and (every run in remap.runs {
      every to in run.to..run.to + run.size {
        before.places()[to - run.to + run.from] == @places()[to]
      }
    })
    and every fill in remap.fills {
      @holds(fill.at, fill.cell, fill.unknown) and not before.needs(fill.cell, fill.unknown)
    }
}
