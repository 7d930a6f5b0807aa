// Messages with the values of just one unknown, as for a solver that works on pressure alone.

part of local_layout

// `fluids` is as in a Message, and `values` has an item for each of those that needs the unknown.
// The values alone wouldn't show a receiver that they're for other cells, or for another unknown.
pub data UnknownMessage<T: Plain> {
  sender: Int,
  receiver: Int,
  unknown: Int,
  fluids: List<Fluids>,
  values: List<T>,
}

// Gathers one unknown's values from the cells that a neighbor copies.
pub fn LocalLayout.pack_unknown<T: Plain>(
  self,
  neighbor: Int,
  unknown: Int,
  values: [T],
) -> UnknownMessage<T> fails Problem {
  var message = UnknownMessage<T> {
    sender: @partition(),
    receiver: neighbor,
    unknown,
    fluids: [],
    values: [],
  }

  @pack_unknown_into(neighbor, unknown, values, edit message)
  message
}

// Like `pack_unknown`, but replaces all that's in a message, and allocates nothing if its lists
// have room.
pub fn LocalLayout.pack_unknown_into<T: Plain>(
  self,
  neighbor: Int,
  unknown: Int,
  values: [T],
  edit message: UnknownMessage<T>,
) fails Problem {
  require 0 <= unknown < @schema.unknown_count

  @check_vector_size(values.size)
  border = @subdomain.borders[@subdomain.border_with(neighbor)]
  message.sender = @partition()
  message.receiver = neighbor
  message.unknown = unknown
  message.fluids.clear()
  message.values.clear()
  for run in border.sent {
    places = run.source()
    message.fluids.extend(@fluids[places.start..places.end])
    for place in places.start..places.end {
      if @offset_by_place(place, unknown) is some(at) { message.values.push(values[at]) }
    }
  }
}

// Sets one unknown in the copies of the sender's cells, and nothing else.
pub fn LocalLayout.unpack_unknown<T: Plain>(
  self,
  message: UnknownMessage<T>,
  unknown: Int,
  edit values: [T],
) fails Problem {
  require 0 <= unknown < @schema.unknown_count
  claim never allocates

  @check_vector_size(values.size)
  places = @subdomain.borders[@border_crossed(message.sender, message.receiver)].received
  if message.unknown != unknown {
    fail :wrong_unknown(message.sender, message.unknown, unknown)
  }

  @check_same_fluids(message.sender, message.fluids, places)
  needed = message.fluids.count(mix => @schema.position(mix, unknown) is not none)
  if message.values.size != needed {
    fail :wrong_values_sent(message.sender, message.values.size, needed)
  }

  var used = 0
  for place in places.start..places.end {
    if @offset_by_place(place, unknown) is some(at) {
      values[at] = message.values[used]
      used += 1
    }
  }
}
