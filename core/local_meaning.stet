// The terms that a local layout's claims use.

part of local_layout

internal spec fn LocalLayout.labels(self) -> List<Label> { packed_labels(@schema, @fluids) }

// Whether a position in the local vector is for this unknown of this cell.
pub spec fn LocalLayout.holds(self, at: Int, cell: Int, unknown: Int) -> Bool {
  0 <= at < @labels().size
    and @subdomain.cells[@labels()[at].record] == cell
    and @labels()[at].unknown == unknown
}

pub spec fn LocalLayout.keeps(self, cell: Int) -> Bool {
  any each in @subdomain.cells { each == cell }
}

// Whether it keeps a cell whose fluids need this unknown.
pub spec fn LocalLayout.needs(self, cell: Int, unknown: Int) -> Bool {
  any place, each in @subdomain.cells { each == cell and @schema.needs(@fluids[place], unknown) }
}

// Whether a span has all of a cell's positions, and no others.
pub spec fn LocalLayout.is_record(self, span: Span, cell: Int) -> Bool {
  any place, each in @subdomain.cells {
    each == cell and span.start == @starts[place] and span.end == @starts[place + 1]
  }
}

pub spec fn LocalLayout.has_same_cells(self, other: LocalLayout) -> Bool {
  identical(@schema, other.schema) and identical(@subdomain, other.subdomain)
}

internal spec fn LocalLayout.border(self, neighbor: Int) -> Border {
  require @subdomain.neighbors.has(neighbor)

  @subdomain.borders[@subdomain.neighbors.find(neighbor) else 0]
}

// Whether a notice has these fluids for just the cells that its receiver copies.
pub spec fn LocalLayout.is_notice_of(self, notice: Notice, fluids: [Fluids]) -> Bool {
  notice.sender == @subdomain.partition and any at, border in @subdomain.borders {
    @subdomain.neighbors[at] == notice.receiver
      and notice.fluids.size == border.sent_places.size
      and every i, place in border.sent_places { fluids.get(place) == notice.fluids[i] }
  }
}

// Whether a notice is for this partition, from a neighbor, and has an item for each of their
// copies.
pub spec fn LocalLayout.expects(self, notice: Notice) -> Bool {
  notice.receiver == @subdomain.partition and any at, border in @subdomain.borders {
    @subdomain.neighbors[at] == notice.sender and notice.fluids.size == border.received.size()
  }
}

// The list has the right length, and there's just one notice from each neighbor, and no others.
pub spec fn LocalLayout.can_update(self, fluids: [Fluids], notices: [Notice]) -> Bool {
  fluids.size == @subdomain.places.boundary.end
    and (every j, notice in notices {
      @expects(notice) and every i in 0..j { notices[i].sender != notice.sender }
    })
    and every neighbor in @subdomain.neighbors {
      any notice in notices { notice.sender == neighbor }
    }
}

// Whether `all` has the list's fluids for the owned cells, and each notice's for its sender's.
pub spec fn LocalLayout.are_gathered(
  self,
  all: [Fluids],
  own: [Fluids],
  notices: [Notice],
) -> Bool {
  all.size == @fluids.size
    and (every place, mix in own { all.get(place) == mix })
    and every notice in notices {
      every at, border in @subdomain.borders {
        if @subdomain.neighbors[at] == notice.sender {
          every place in border.received.start..border.received.end {
            notice.fluids.get(place - border.received.start) == all[place]
          }
        }
      }
    }
}

// A remap has the two layouts' sizes. Each run joins positions of the same cell and unknown. Each
// fill is for the cell and the unknown at its position, which that cell didn't have.
pub spec fn LocalLayout.is_reached_by(self, remap: Remap, before: LocalLayout) -> Bool {
  remap.old_size == before.size()
    and remap.new_size == @size()
    and remap.unknown_count == @schema.unknown_count
    and (every run in remap.runs {
      every to in run.to..run.to + run.size {
        before.labels()[to - run.to + run.from] == @labels()[to]
      }
    })
    and every fill in remap.fills {
      @holds(fill.at, fill.cell, fill.unknown) and not before.needs(fill.cell, fill.unknown)
    }
}

// Whether a message has the fluids and values of just the cells that its receiver copies.
pub spec fn LocalLayout.is_message_of<T: Plain>(self, message: Message<T>, values: [T]) -> Bool {
  message.sender == @subdomain.partition and any at, border in @subdomain.borders {
    @subdomain.neighbors[at] == message.receiver
      and message.fluids.size == border.sent_places.size
      and @has_records(message.fluids, message.values, border.sent_places, values)
  }
}

internal spec fn LocalLayout.fluids_in(self, places: [Int]) -> List<Fluids> {
  places.map(place => @fluids.get(place) else :rock)
}

// Whether these are the fluids of the first few of `places`, and their records end to end.
internal spec fn LocalLayout.has_records<T: Exact>(
  self,
  fluids: [Fluids],
  records: [T],
  places: [Int],
  values: [T],
) -> Bool {
  require fluids.size <= places.size

  starts = packed_starts(@schema, @fluids_in(places))
  values.size == @size() and records.size == starts[fluids.size] and every i, mix in fluids {
    @fluids.get(places[i]) == mix and every at in starts[i]..starts[i + 1] {
      identical(records[at], values[at - starts[i] + @starts[places[i]]])
    }
  }
}

// Whether a message is for this partition and from a neighbor, with the fluids that its copies of
// that neighbor's cells have, and a value for each of their unknowns.
pub spec fn LocalLayout.can_unpack<T: Plain>(self, message: Message<T>) -> Bool {
  message.receiver == @subdomain.partition and any at, border in @subdomain.borders {
    places = border.received
    @subdomain.neighbors[at] == message.sender
      and message.fluids == @fluids[places.start..places.end]
      and message.values.size == @starts[places.end] - @starts[places.start]
  }
}

// Whether the sender's copies now have a message's values, and nothing else has changed.
pub spec fn LocalLayout.is_unpacked<T: Plain>(
  self,
  message: Message<T>,
  before: [T],
  after: [T],
) -> Bool {
  before.size == @size() and after.size == @size() and any number, border in @subdomain.borders {
    start = @starts[border.received.start]
    @subdomain.neighbors[number] == message.sender and every at, value in after {
      is_sent = 0 <= at - start < message.values.size
      identical(value, if is_sent { message.values[at - start] } else { before[at] })
    }
  }
}

// Whether a message has the fluids of just the cells that its receiver copies, and a value for each
// of those that needs its unknown.
pub spec fn LocalLayout.is_unknown_message_of<T: Plain>(
  self,
  message: UnknownMessage<T>,
  values: [T],
) -> Bool {
  message.sender == @subdomain.partition and any at, border in @subdomain.borders {
    @subdomain.neighbors[at] == message.receiver
      and message.fluids == @fluids_in(border.sent_places)
      and @has_values_of(
        message.unknown, message.values, border.sent_places, border.sent_places.size, values,
      )
  }
}

// Whether `picked` is one unknown's values in the first `count` of `places`, in order.
internal spec fn LocalLayout.has_values_of<T: Exact>(
  self,
  unknown: Int,
  picked: [T],
  places: [Int],
  count: Int,
  values: [T],
) -> Bool {
  require 0 <= count <= places.size

  ranks = unknown_ranks(@schema, @fluids_in(places), unknown)
  values.size == @size() and picked.size == ranks[count] and every i in 0..count {
    every from, label in @labels() {
      if label.record == places[i] and label.unknown == unknown {
        identical(picked[ranks[i]], values[from])
      }
    }
  }
}

// Whether a message is for this partition and this unknown, and from a neighbor, with the fluids
// that its copies of that neighbor's cells have, and a value for each of those that needs it.
pub spec fn LocalLayout.can_unpack_unknown<T: Plain>(
  self,
  message: UnknownMessage<T>,
  unknown: Int,
) -> Bool {
  message.receiver == @subdomain.partition
    and message.unknown == unknown
    and message.values.size == unknown_ranks(@schema, message.fluids, unknown)[message.fluids.size]
    and any at, border in @subdomain.borders {
      @subdomain.neighbors[at] == message.sender
        and message.fluids == @fluids[border.received.start..border.received.end]
    }
}

// Whether the sender's copies now have a message's values for its unknown, and nothing else has
// changed.
pub spec fn LocalLayout.is_unknown_unpacked<T: Plain>(
  self,
  message: UnknownMessage<T>,
  before: [T],
  after: [T],
) -> Bool {
  any at, border in @subdomain.borders {
    @subdomain.neighbors[at] == message.sender
      and @has_taken(message, border.received.start, border.received.end, before, after)
  }
}

// The same for just the places from `start` up to `end`, where `start` is the message's first.
spec fn LocalLayout.has_taken<T: Plain>(
  self,
  message: UnknownMessage<T>,
  start: Int,
  end: Int,
  before: [T],
  after: [T],
) -> Bool {
  ranks = unknown_ranks(@schema, message.fluids, message.unknown)
  before.size == @size()
    and after.size == @size()
    and end - start <= message.fluids.size
    and every at, label in @labels() {
      if start <= label.record < end and label.unknown == message.unknown {
        rank = ranks[label.record - start]
        rank < message.values.size and identical(after[at], message.values[rank])
      } else {
        identical(after[at], before[at])
      }
    }
}
