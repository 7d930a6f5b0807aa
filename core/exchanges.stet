// Brings the copies up to date, or says how a caller can.

part of layout

// The ranges that neighbors have to exchange, in order of receiver and then of sender. Two
// partitions that touch always have an exchange each way, even if there's nothing in it just now.
pub fn Layout.exchanges(self) -> List<Exchange> {
  claim every exchange in result { @is_exchange(exchange) }
  claim are_in_order(result)

  // No copy is left out.
  claim every receiver in 0..@partition_count() {
    copies = @section(receiver).copies
    are_received(result, receiver, copies.start, copies.end)
  }

  // A receiver hears from just the owners of the cells that it copies, whatever their fluids are.
  claim every receiver in 0..@partition_count() {
    every sender in 0..@partition_count() {
      has_exchange(result, sender, receiver) == @copies_from(receiver, sender)
    }
  } by {
    links_bring_their_senders(@partitioning.value, sender, receiver)
  }

  var exchanges = List<Exchange>()
  for receiver, section in @offsets.sections {
    invariant @are_linked(exchanges, @partitioning.link_bounds[receiver])
    invariant are_in_order(exchanges)
      and every each in exchanges { @is_exchange(each) and each.receiver < receiver }

    links = @partitioning.links_into(receiver)
    var next = links.start
    spec var filled = section.copies.start
    proof runs_fill_the_copies(self, receiver)
    while next < links.end {
      decreases links.end - next
      invariant @are_linked(exchanges, next)
      invariant filled
        == if next < links.end { @offsets.link_runs[next].to } else { section.copies.end }
      invariant are_in_order(exchanges) and every each in exchanges {
        @is_exchange(each)
          and each.receiver <= receiver
          and each.into.end <= filled
          and (each.receiver < receiver
            or next == links.end
            or each.sender < @partitioning.links[next].sender)
      }

      invariant every done, each in @offsets.sections {
        done >= receiver or are_received(exchanges, done, each.copies.start, each.copies.end)
      }

      invariant are_received(exchanges, receiver, section.copies.start, filled)

      (exchange, end) = @first_exchange(receiver, next)
      spec filled = exchange.into.end
      exchanges.push(exchange)
      next = end
    }
  }

  exchanges
}

// Gathers one sender's links, from `first` on. Also returns the number of the link after them.
fn Layout.first_exchange(self, receiver: Size, first: Size) -> (Exchange, Size) {
  spec links = @partitioning.links
  spec limit = @partitioning.link_bounds[receiver + 1]

  proved require receiver < @partition_count()
    and @partitioning.link_bounds[receiver] <= first < limit
  claim @is_exchange(result.0)
    and result.0.receiver == receiver
    and result.0.sender == links[first].sender
  claim first < result.1 <= limit
    and (result.1 == limit or links[result.1].sender > links[first].sender)
  claim every at in first..result.1 { links[at].sender == links[first].sender }
  claim result.0.into.start == @offsets.link_runs[first].to
  claim result.0.into.end
    == @offsets.link_runs[result.1 - 1].to + @offsets.link_runs[result.1 - 1].size

  sender = @partitioning.links[first].sender
  start = @offsets.link_runs[first].to
  var runs = List<Run>(), end = start, next = first
  proof runs_fill_the_copies(self, receiver)
  while next < @partitioning.link_bounds[receiver + 1]
      and @partitioning.links[next].sender == sender {
    invariant first <= next <= @partitioning.link_bounds[receiver + 1]
    invariant end
      == if next == first {
        start
      } else {
        @offsets.link_runs[next - 1].to + @offsets.link_runs[next - 1].size
      }

    invariant fill_in_order(runs, start, end) and are_longest(runs)
    invariant every from: Size {
      every to: Size {
        if joins(runs, from, to) { @is_sent(sender, from, to) }
      }
    }

    run = @offsets.link_runs[next]
    prove every to in run.to..run.to + run.size {
      @is_sent(sender, to - run.to + run.from, to)
    } by {
      link_pairs_up(self, next, to)
    }

    add_run(edit runs, run)
    end += run.size
    next += 1
  }

  prove every run in runs {
    every to in run.to..run.to + run.size { joins(runs, to - run.to + run.from, to) }
  }

  (Exchange { sender, receiver, runs, into: Span { start, end } }, next)
}

// Carries out every exchange, for a caller that has the whole vector in one memory.
pub fn Layout.refresh_copies<T: Plain>(self, edit values: [T]) fails Problem {
  claim succeeds == (values.size == @size())
  claim if succeeds { @is_refreshed(old values, values) } else { identical(values, old values) }

  // Only sharing the work may allocate. Everything else that this calls claims not to.
  claim if @partitioning.cells.size - @fluids.size < min_copies_to_share {
    Schedule.refresh never called
  }

  if values.size != @size() { fail :wrong_vector_size(values.size, @size()) }

  proof links_are_independent(self)
  if @schedule is some(schedule) {
    schedule.refresh(@offsets, edit values)
  } else {
    refresh_on_one_core(@offsets.link_runs, edit values)
  }

  proof links_refresh_the_copies(self, old values, values)
}

// An exchange's runs fill part of its receiver's copies, each from its original in the sender's
// boundary, and are as long as they can be.
pub spec fn Layout.is_exchange(self, exchange: Exchange) -> Bool {
  0 <= exchange.sender < @offsets.sections.size
    and 0 <= exchange.receiver < @offsets.sections.size
    and exchange.sender != exchange.receiver
    and @offsets.sections[exchange.receiver].copies.start <= exchange.into.start
    and exchange.into.end <= @offsets.sections[exchange.receiver].copies.end
    and fill_in_order(exchange.runs, exchange.into.start, exchange.into.end)
    and are_longest(exchange.runs)
    and every run in exchange.runs {
      every to in run.to..run.to + run.size {
        @is_sent(exchange.sender, to - run.to + run.from, to)
      }
    }
}

spec fn has_exchange(exchanges: [Exchange], sender: Int, receiver: Int) -> Bool {
  any exchange in exchanges { exchange.sender == sender and exchange.receiver == receiver }
}

// Whether these exchanges are between just the partitions that the first `count` links join.
spec fn Layout.are_linked(self, exchanges: [Exchange], count: Int) -> Bool {
  every receiver in 0..@partition_count() {
    every sender in 0..@partition_count() {
      has_exchange(exchanges, sender, receiver) == @has_link(sender, receiver, count)
    }
  }
}

spec fn Layout.has_link(self, sender: Int, receiver: Int, count: Int) -> Bool {
  require 0 <= receiver < @partition_count()

  any at in @partitioning.link_bounds[receiver]..@partitioning.link_bounds[receiver + 1] {
    at < count and @partitioning.links[at].sender == sender
  }
}

spec fn Layout.is_sent(self, sender: Int, from: Int, to: Int) -> Bool {
  @offsets.sections.get(sender) is some(section)
    and section.boundary.start <= from < section.boundary.end
    and @is_copy_of(to, from)
}

// They're in order of receiver and then of sender, and no two fill the same position.
spec fn are_in_order(exchanges: [Exchange]) -> Bool {
  every j, later in exchanges {
    every i in 0..j {
      each = exchanges[i]
      each.into.end <= later.into.start
        and (each.receiver < later.receiver
          or (each.receiver == later.receiver and each.sender < later.sender))
    }
  }
}

spec fn are_received(exchanges: [Exchange], receiver: Int, start: Int, end: Int) -> Bool {
  every at in start..end {
    any exchange in exchanges {
      exchange.receiver == receiver and exchange.into.start <= at < exchange.into.end
    }
  }
}

// Every position has what its cell's owner had for that unknown. So no owned value has changed.
pub spec fn Layout.is_refreshed<T: Exact>(self, before: [T], after: [T]) -> Bool {
  before.size == @size() and after.size == @size() and every at, value in after {
    every original, wanted in before {
      if @is_copy_of(at, original) { identical(value, wanted) }
    }
  }
}
