// Messages with the values of just one unknown, as for a solver that works on pressure alone.

part of local_layout

// `fluids` is as in a Message, and `values` has an item for each of those that needs the unknown.
// The values alone wouldn't show a receiver that they're for other cells, or for another unknown.
pub data UnknownMessage<T: Plain> {
  sender: Int,
  receiver: Int,
  unknown: Int,
  fluids: List<Fluids>,
  values: List<T>,
}

// Gathers one unknown's values from the cells that a neighbor copies.
pub fn LocalLayout.pack_unknown<T: Plain>(
  self,
  neighbor: Int,
  unknown: Int,
  values: [T],
) -> UnknownMessage<T> fails Problem {
  claim succeeds == (@neighbors().has(neighbor) and values.size == @size())
  claim if succeeds {
    result.receiver == neighbor
      and result.unknown == unknown
      and @is_unknown_message_of(result, values)
  }

  var message = UnknownMessage<T> {
    sender: @partition(),
    receiver: neighbor,
    unknown,
    fluids: [],
    values: [],
  }

  @pack_unknown_into(neighbor, unknown, values, edit message)
  message
}

// Like `pack_unknown`, but replaces all that's in a message, and allocates nothing if its lists
// have room.
pub fn LocalLayout.pack_unknown_into<T: Plain>(
  self,
  neighbor: Int,
  unknown: Int,
  values: [T],
  edit message: UnknownMessage<T>,
) fails Problem {
  require 0 <= unknown < @schema.unknown_count
  claim succeeds == (@neighbors().has(neighbor) and values.size == @size())
  claim if fails { identical(message, old message) }
  claim if succeeds {
    message.receiver == neighbor
      and message.unknown == unknown
      and @is_unknown_message_of(message, values)
  }

  @check_vector_size(values.size)
  border = @subdomain.borders[@subdomain.border_with(neighbor)]
  message.sender = @partition()
  message.receiver = neighbor
  message.unknown = unknown
  message.fluids.clear()
  message.values.clear()
  for done, run in border.sent {
    invariant message.fluids.size == (border.sent.get(done)?.to else border.sent_places.size)
    invariant every i, mix in message.fluids { @fluids.get(border.sent_places[i]) == mix }
    invariant @has_values_of(
      unknown, message.values, border.sent_places, message.fluids.size, values,
    )

    places = run.source()
    message.fluids.extend(@fluids[places.start..places.end])
    for place in places.start..places.end {
      invariant @has_values_of(
        unknown,
        message.values,
        border.sent_places,
        place - run.from + run.to,
        values,
      )

      if @offset_by_place(place, unknown) is some(at) { message.values.push(values[at]) }
    }
  }
}

// Sets one unknown in the copies of the sender's cells, and nothing else.
pub fn LocalLayout.unpack_unknown<T: Plain>(
  self,
  message: UnknownMessage<T>,
  unknown: Int,
  edit values: [T],
) fails Problem {
  require 0 <= unknown < @schema.unknown_count
  claim succeeds == (values.size == @size() and @can_unpack_unknown(message, unknown))
  claim if succeeds {
    @is_unknown_unpacked(message, old values, values)
  } else {
    identical(values, old values)
  }

  claim never allocates

  @check_vector_size(values.size)
  places = @subdomain.borders[@border_crossed(message.sender, message.receiver)].received
  if message.unknown != unknown {
    fail :wrong_unknown(message.sender, message.unknown, unknown)
  }

  @check_same_fluids(message.sender, message.fluids, places)
  needed = count_needing(@schema, message.fluids, unknown)
  if message.values.size != needed {
    fail :wrong_values_sent(message.sender, message.values.size, needed)
  }

  var used = 0
  for place in places.start..places.end {
    invariant used == unknown_ranks(@schema, message.fluids, unknown)[place - places.start]
    invariant @has_taken(message, places.start, place, old values, values)

    if @offset_by_place(place, unknown) is some(at) {
      values[at] = message.values[used]
      used += 1
    }
  }
}

fn count_needing(schema: Schema, fluids: [Fluids], unknown: Int) -> Size {
  require 0 <= unknown < schema.unknown_count
  claim result == unknown_ranks(schema, fluids, unknown)[fluids.size]

  var count = 0
  for mix in fluids {
    if schema.position(mix, unknown) is not none { count += 1 }
  }

  count
}
