// Turns the boundaries' sends into links, and fills in the copies that they bring.

part of partitioning

// Sorts the sends by receiver. Until they're placed, each `from` counts from the start of its
// sender's boundary.
fn gather_sends(boundaries: [Boundary]) -> Groups<Link> {
  proved require are_sendable(boundaries)
  claim are_gathered(result.items, result.bounds, boundaries)

  groups = group(
    boundaries,
    boundaries.size,
    Link { sender: 0, from: 0, to: 0, size: 0 },
    boundary => boundary.sends[..],
    send => send.receiver,
    (sender, send) => Link { sender, from: send.start, to: 0, size: send.size },
  )
  prove every receiver in 0..boundaries.size {
    every at in groups.bounds[receiver]..groups.bounds[receiver + 1] {
      (origin, link) = (groups.origins[at], groups.items[at])
      send = boundaries[origin.batch].sends[origin.at]
      send.receiver == receiver
        and link.sender == origin.batch
        and link.from == send.start
        and link.size == send.size
    }
  }

  groups
}

fn place_links(
  take links: List<Link>,
  bounds: [Int],
  sections: [Section],
  boundaries: ProofOnly<List<Boundary>>,
) -> List<Link> {
  proved require are_gathered(links, bounds, boundaries) and sections.size == boundaries.size
  proved require are_end_to_end(sections, sections.last()?.copies.end else 0)
  proved require every at, section in sections {
    section.boundary.size() == boundaries[at].cells.size
      and section.copies.size() == total_size(links, bounds[at], bounds[at + 1])
  }

  claim are_links(result, bounds, sections)
    and carry_the_sends(result, bounds, sections, boundaries)

  spec sends = links
  for receiver, section in sections {
    invariant links.size == sends.size
      and every i in bounds[receiver]..links.size { links[i] == sends[i] }
    invariant every done in 0..receiver {
      are_placed(links, sends, sections, done, bounds[done], bounds[done + 1])
    }

    var to = u32(section.copies.start)
    for at in bounds[receiver]..bounds[receiver + 1] {
      invariant every done in 0..receiver {
        are_placed(links, sends, sections, done, bounds[done], bounds[done + 1])
      }

      invariant to == section.copies.start + total_size(sends, bounds[receiver], at)

      link = links[at]
      links[at] = Link { ..link, from: u32(sections[link.sender].boundary.start + link.from), to }
      to += link.size
    }
  }

  prove every receiver in 0..sections.size {
    fill_copies_of(links, sections, receiver, bounds[receiver], bounds[receiver + 1])
  } by {
    placed_links_fill(
      links,
      sends,
      sections,
      boundaries,
      receiver,
      bounds[receiver],
      bounds[receiver + 1],
    )
  }

  proof all_links_are_in_order(links, bounds, sections)
  links
}

fn fill_copies(
  edit cells: [u32],
  links: [Link],
  bounds: ProofOnly<List<Int>>,
  sections: ProofOnly<List<Section>>,
) {
  proved require are_end_to_end(sections, cells.size) and are_links(links, bounds, sections)
  claim every link in links { link.is_copied_in(cells) }
  claim every section in sections {
    every slot in section.interior.start..section.boundary.end { cells[slot] == (old cells)[slot] }
  }

  for link in links { cells.copy_items(link.from, link.to, link.size) }
}

internal spec fn Link.is_copied_in(self, cells: [u32]) -> Bool {
  @from + @size <= cells.size
    and @to + @size <= cells.size
    and every slot in @to..@to + @size { cells[slot] == cells[slot - @to + @from] }
}

spec fn are_links(links: [Link], bounds: [Int], sections: [Section]) -> Bool {
  are_bounds(bounds, sections.size, links.size)
    and (every receiver in 0..sections.size {
      fill_copies_of(links, sections, receiver, bounds[receiver], bounds[receiver + 1])
    })
    and every j, link in links {
      link.is_from_a_boundary(sections)
        and (every section in sections {
          link.to + link.size <= section.interior.start or section.boundary.end <= link.to
        })
        and every i in 0..j { links[i].to + links[i].size <= link.to }
    }
}

spec fn Link.is_from_a_boundary(self, sections: [Section]) -> Bool {
  @size > 0
    and @sender < sections.size
    and sections[@sender].boundary.start <= @from
    and @from + @size <= sections[@sender].boundary.end
}

// The links from `first` up to `end` fill a receiver's copies in order, from others' boundaries.
spec fn fill_copies_of(
  links: [Link],
  sections: [Section],
  receiver: Int,
  first: Int,
  end: Int,
) -> Bool {
  require 0 <= first <= end <= links.size and 0 <= receiver < sections.size

  copies = sections[receiver].copies
  copies.end == filled_to(links, first, end, copies) and every j in first..end {
    link = links[j]
    link.to == filled_to(links, first, j, copies)
      and copies.start <= link.to
      and link.to + link.size <= copies.end
      and link.sender != receiver
      and link.is_from_a_boundary(sections)
      and every i in first..j {
        links[i].sender <= link.sender and links[i].from + links[i].size <= link.from
      }
  }
}

spec fn filled_to(links: [Link], first: Int, end: Int, copies: Span) -> Int {
  require 0 <= first <= end <= links.size

  if end == first { copies.start } else { links[end - 1].to + links[end - 1].size }
}
