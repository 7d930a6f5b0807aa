// Terms and lemmas which show that the links carry just what the boundaries send.

part of partitioning

spec fn are_sendable(boundaries: [Boundary]) -> Bool {
  every sender, boundary in boundaries {
    boundary.is_tidy() and every send in boundary.sends { send.receiver != sender }
  }
}

spec fn are_gathered(sends: [Link], bounds: [Int], boundaries: [Boundary]) -> Bool {
  are_bounds(bounds, boundaries.size, sends.size) and every receiver in 0..boundaries.size {
    are_sent_to(sends, boundaries, receiver, bounds[receiver], bounds[receiver + 1])
  }
}

spec fn are_sent_to(
  sends: [Link],
  boundaries: [Boundary],
  receiver: Int,
  first: Int,
  end: Int,
) -> Bool {
  require 0 <= first <= end <= sends.size

  (every j in first..end {
    send = sends[j]
    send.size > 0
      and send.sender != receiver
      and send.sender < boundaries.size
      and send.from + send.size <= boundaries[send.sender].cells.size
      and (every at in send.from..send.from + send.size {
        covers(boundaries[send.sender].sends, receiver, at)
      })
      and every i in first..j {
        sends[i].sender < send.sender
          or (sends[i].sender == send.sender and sends[i].from + sends[i].size <= send.from)
      }
  })
    and every sender, boundary in boundaries {
      every send in boundary.sends {
        if send.receiver == receiver {
          any j in first..end {
            sends[j].sender == sender and sends[j].from == send.start and sends[j].size == send.size
          }
        }
      }
    }
}

spec fn total_size(links: [Link], first: Int, end: Int) -> Int {
  require 0 <= first <= end <= links.size
  claim result >= 0

  if end == first { 0 } else { total_size(links, first, end - 1) + links[end - 1].size }
}

spec fn are_placed(
  links: [Link],
  sends: [Link],
  sections: [Section],
  receiver: Int,
  first: Int,
  end: Int,
) -> Bool {
  require 0 <= first <= end <= sends.size and 0 <= receiver < sections.size

  links.size == sends.size and every at in first..end {
    (link, send) = (links[at], sends[at])
    link.sender == send.sender
      and link.size == send.size
      and link.sender < sections.size
      and link.from == sections[link.sender].boundary.start + send.from
      and link.to == sections[receiver].copies.start + total_size(sends, first, at)
  }
}

// A receiver's links bring it a boundary's slot just if one of that boundary's sends does.
spec fn carry_the_sends(
  links: [Link],
  bounds: [Int],
  sections: [Section],
  boundaries: [Boundary],
) -> Bool {
  require are_bounds(bounds, sections.size, links.size) and sections.size == boundaries.size

  every receiver in 0..sections.size {
    every sender, boundary in boundaries {
      every at in 0..boundary.cells.size {
        covers(boundary.sends, receiver, at) == any j in bounds[receiver]..bounds[receiver + 1] {
          links[j].sender == sender
            and links[j].from
              <= sections[sender].boundary.start + at
              < links[j].from + links[j].size
        }
      }
    }
  }
}

spec fn has_sent_cells(cells: [u32], sections: [Section], boundaries: [Boundary]) -> Bool {
  every receiver, section in sections {
    every cell: u32 {
      is_among(cells, section.copies, cell)
        == any boundary in boundaries { boundary.sends_to(cell, receiver) }
    }
  }
}

// Which of the links from `first` up to `end` fills a slot of the copies.
spec fn link_to(links: [Link], first: Int, end: Int, slot: Int) -> Int {
  require 0 <= first <= end <= links.size
  claim if first < end {
    first <= result < end
      and (result == first or links[result].to <= slot)
      and (result + 1 == end or slot < links[result + 1].to)
  }

  if end <= first + 1 or links[end - 1].to <= slot {
    end - 1
  } else {
    link_to(links, first, end - 1, slot)
  }
}

proof fn total_size_rises(links: [Link], first: Int, end: Int) {
  require 0 <= first <= end <= links.size
  claim every at in first..end {
    total_size(links, first, at) + links[at].size <= total_size(links, first, end)
  }

  if first < end { total_size_rises(links, first, end - 1) }
}

proof fn placed_links_fill(
  links: [Link],
  sends: [Link],
  sections: [Section],
  boundaries: [Boundary],
  receiver: Int,
  first: Int,
  end: Int,
) {
  require 0 <= first <= end <= sends.size
    and 0 <= receiver < sections.size
    and sections.size == boundaries.size
  require are_end_to_end(sections, sections.last()?.copies.end else 0)
  require every at, section in sections { section.boundary.size() == boundaries[at].cells.size }
  require sections[receiver].copies.size() == total_size(sends, first, end)
  require are_sent_to(sends, boundaries, receiver, first, end)
    and are_placed(links, sends, sections, receiver, first, end)
  claim fill_copies_of(links, sections, receiver, first, end)

  total_size_rises(sends, first, end)
}

proof fn links_rise(links: [Link], first: Int, last: Int) {
  require 0 <= first <= last < links.size
  require every at in first + 1..=last { links[at].to == links[at - 1].to + links[at - 1].size }
  claim every at in first..last { links[at].to + links[at].size <= links[last].to }

  if first < last { links_rise(links, first, last - 1) }
}

proof fn all_links_are_in_order(links: [Link], bounds: [Int], sections: [Section]) {
  require are_bounds(bounds, sections.size, links.size)
    and are_end_to_end(sections, sections.last()?.copies.end else 0)
  require every receiver in 0..sections.size {
    fill_copies_of(links, sections, receiver, bounds[receiver], bounds[receiver + 1])
  }

  claim are_links(links, bounds, sections)

  prove every at, link in links {
    any receiver, section in sections {
      bounds[receiver] <= at < bounds[receiver + 1]
        and section.copies.start <= link.to
        and link.to + link.size <= section.copies.end
    }
  }

  prove every receiver in 0..sections.size {
    every j in bounds[receiver]..bounds[receiver + 1] {
      every i in bounds[receiver]..j { links[i].to + links[i].size <= links[j].to }
    }
  } by {
    links_rise(links, bounds[receiver], j)
  }
}

proof fn copies_have_links(links: [Link], bounds: [Int], sections: [Section]) {
  require are_links(links, bounds, sections)
  claim every receiver, section in sections {
    every slot in section.copies.start..section.copies.end {
      at = link_to(links, bounds[receiver], bounds[receiver + 1], slot)
      bounds[receiver] <= at < bounds[receiver + 1]
        and links[at].to <= slot < links[at].to + links[at].size
    }
  }
}

proof fn all_are_cells(
  cells: [u32],
  cell_count: Int,
  links: [Link],
  bounds: [Int],
  sections: [Section],
) {
  require are_end_to_end(sections, cells.size) and are_links(links, bounds, sections)
  require every link in links { link.is_copied_in(cells) }
  require every section in sections {
    every slot in section.interior.start..section.boundary.end { cells[slot] < cell_count }
  }

  claim every slot, cell in cells { cell < cell_count } by {
    is_in_a_section(sections, cells.size, slot)
    copies_have_links(links, bounds, sections)
  }
}

proof fn copies_are_sent(
  cells: [u32],
  links: [Link],
  bounds: [Int],
  sections: [Section],
  boundaries: [Boundary],
) {
  require has_boundaries(cells, sections, boundaries)
  require every at, section in sections { section.boundary.size() == boundaries[at].cells.size }
  require are_links(links, bounds, sections)
    and carry_the_sends(links, bounds, sections, boundaries)
  require every link in links { link.is_copied_in(cells) }
  claim has_sent_cells(cells, sections, boundaries)

  copies_have_links(links, bounds, sections)
  prove every receiver in 0..sections.size {
    every j in bounds[receiver]..bounds[receiver + 1] {
      link = links[j]
      every slot in link.to..link.to + link.size {
        at = slot - link.to + link.from - sections[link.sender].boundary.start
        boundaries[link.sender].cells[at] == cells[slot]
          and covers(boundaries[link.sender].sends, receiver, at)
          and boundaries[link.sender].sends_to(cells[slot], receiver)
      }
    }
  }

  prove every receiver, section in sections {
    every j in bounds[receiver]..bounds[receiver + 1] {
      link = links[j]
      every slot in link.from..link.from + link.size {
        cells[slot - link.from + link.to] == cells[slot]
          and is_among(cells, section.copies, cells[slot])
      }
    }
  }
}
