// What local layouts send to their neighbors. The caller carries it between processes, so nothing
// in what arrives is taken on trust.

part of local_layout

// The new fluids of the sender's cells that the receiver copies, in the order of those copies.
pub data Notice { sender: Int, receiver: Int, fluids: List<Fluids> }

// Tells a neighbor about an update. `fluids` is the list that `update` will be given.
pub fn LocalLayout.notice_for(self, neighbor: Int, fluids: [Fluids]) -> Notice fails Problem {
  @check_own_fluids(fluids)
  border = @subdomain.borders[@subdomain.border_with(neighbor)]
  var notice = Notice { sender: @partition(), receiver: neighbor, fluids: [] }
  for places in border.sent { notice.fluids.extend(fluids[places.start..places.end]) }

  notice
}

// The fluids for every place, given those of the partition's own cells and its neighbors' notices.
fn LocalLayout.gather_fluids(self, own: [Fluids], notices: [Notice]) -> List<Fluids> fails Problem {
  @check_own_fluids(own)
  var fluids = copy @fluids, has_heard = List.filled(@neighbors().size, false)
  fluids[..own.size].copy_from(own)
  for notice in notices {
    border = @border_crossed(notice.sender, notice.receiver)
    if has_heard[border] { fail :repeated_notice(notice.sender) }

    places = @subdomain.borders[border].received
    check_cell_count(notice.sender, notice.fluids, places)
    fluids[places.start..places.end].copy_from(notice.fluids)
    has_heard[border] = true
  }

  if has_heard.find(false) is some(border) { fail :missing_notice(@neighbors()[border]) }

  fluids
}

fn LocalLayout.check_own_fluids(self, fluids: [Fluids]) fails Problem {
  needed = @owned_cells().size
  if fluids.size != needed { fail :wrong_fluids_count(fluids.size, needed) }
}

// Which border something with this sender and receiver has come across.
fn LocalLayout.border_crossed(self, sender: Int, receiver: Int) -> Size fails Problem {
  if receiver != @partition() { fail :wrong_receiver(sender, receiver) }

  @subdomain.border_with(sender)
}

fn check_cell_count(sender: Int, fluids: [Fluids], places: Span) fails Problem {
  if fluids.size != places.size() { fail :wrong_cells_sent(sender, fluids.size, places.size()) }
}
