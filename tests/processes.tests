// Runs a process for each partition of a random model, as a large simulation would.

import cellpack { Entry, Fluids, Layout, LocalLayout, Message, UnknownMessage }
import random
import sim
import ./model { World, positions, random_world }

fn locals_of(whole: Layout) -> List<LocalLayout> {
  List.filled_by(whole.partition_count(), partition => whole.local(partition))
}

fn own_fluids(local: LocalLayout, world: World) -> List<Fluids> {
  local.owned_cells().map(cell => world.fluids[cell])
}

// Each sender and receiver that touch, in no particular order.
fn shuffled_pairs(locals: [LocalLayout], edit rng: random.Rng) -> List<(Int, Int)> {
  var pairs = locals.flat_map(local => local.neighbors().map(other => (local.partition(), other)))
  rng.shuffle(edit pairs)
  pairs
}

fn sections_of(whole: Layout, values: [Int]) -> List<List<Int>> {
  List.filled_by(whole.partition_count(), partition => {
    span = whole.section(partition).whole()
    copy values[span.start..span.end]
  })
}

test "processes that keep in step hold what the whole layout's sections do" (seed: u32) {
  var rng = random.new(seed), world = random_world(edit rng)
  var whole = world.layout(), locals = locals_of(whole)
  var message = Message<Int> { sender: 0, receiver: 0, fluids: [], values: [] }
  for round in 1..=4 {
    // Every value differs, so every copy is stale.
    var values = List.filled_by(whole.size(), at => 10 * at + round)
    var vectors = sections_of(whole, values)
    defaults = List.filled_by(world.unknown_count, unknown => -100 * round - unknown)
    world.stir(edit rng)
    whole.update(world.fluids).apply(edit values, defaults)

    notices = shuffled_pairs(locals, edit rng).map(((sender, receiver)) => {
      locals[sender].notice_for(receiver, own_fluids(locals[sender], world))
    })

    for partition, edit local in locals {
      inbox = notices.filter(notice => notice.receiver == partition)
      local.update(own_fluids(local, world), inbox).apply(edit vectors[partition], defaults)
    }

    expect vectors == sections_of(whole, values)

    whole.refresh_copies(edit values)
    for (sender, receiver) in shuffled_pairs(locals, edit rng) {
      locals[sender].pack_into(receiver, vectors[sender], edit message)
      locals[receiver].unpack(message, edit vectors[receiver])
    }

    expect vectors == sections_of(whole, values)
  }
}

// Each position's value says what it's for, so one that lands in the wrong place shows.
fn labels(local: LocalLayout) -> List<Entry> {
  List.filled_by(local.size(), at => local.entry_at(at))
}

test "processes that are out of step never put a value on the wrong cell or unknown" (seed: u32) {
  var rng = random.new(seed), earlier = random_world(edit rng), later = copy earlier
  later.stir(edit rng)
  (senders, receivers) = (locals_of(earlier.layout()), locals_of(later.layout()))
  for (sender, receiver) in shuffled_pairs(senders, edit rng) {
    message = senders[sender].pack(receiver, labels(senders[sender]))
    cells = earlier.cells_sent(sender, receiver)
    expect message.fluids == cells.map(cell => earlier.fluids[cell])
    expect message.values == earlier.entries_of(sender, cells)

    for local in receivers {
      var values = labels(local)
      if local.partition() == receiver
          and cells.all(cell => earlier.fluids[cell] == later.fluids[cell]) {
        local.unpack(message, edit values)
        expect values == labels(local).map(entry => {
          if later.owners[entry.cell] == sender {
            Entry { ..entry, partition: sender }
          } else {
            entry
          }
        })
      } else {
        expect local.unpack(message, edit values) fails _
        expect values == labels(local)
      }
    }
  }
}

test "unpacking allocates nothing, and nor does packing where there's just room" (seed: u32) {
  var rng = random.new(seed)
  locals = locals_of(random_world(edit rng).layout())
  for (sender, receiver) in shuffled_pairs(locals, edit rng) {
    (from, to) = (locals[sender], locals[receiver])
    source = List.filled(from.size(), 1.0)
    expected = from.pack(receiver, source)
    var target = List.filled(to.size(), 0.0)
    var message = Message<F64> { sender: 0, receiver: 0, fluids: [], values: [] }
    message.fluids.reserve_exact(expected.fluids.size)
    message.values.reserve_exact(expected.values.size)
    for _ in 0..2 {
      expect sim.bytes_allocated(() => from.pack_into(receiver, source, edit message)) == 0
      expect sim.bytes_allocated(() => to.unpack(message, edit target)) == 0
      expect message == expected
    }
  }
}

test "a trade of one unknown refreshes just that one, and trading each in turn refreshes all" (
  seed: u32,
) {
  var rng = random.new(seed), world = random_world(edit rng)
  whole = world.layout()
  (locals, entries) = (locals_of(whole), world.entries())
  originals = positions(entries)
  var values = List.filled_by(entries.size, at => at)
  var vectors = sections_of(whole, values), by_records = sections_of(whole, values)
  var unknowns = List.filled_by(world.unknown_count, unknown => unknown)
  var message = UnknownMessage<Int> { sender: 0, receiver: 0, unknown: 0, fluids: [], values: [] }
  rng.shuffle(edit unknowns)
  for unknown in unknowns {
    for (sender, receiver) in shuffled_pairs(locals, edit rng) {
      locals[sender].pack_unknown_into(receiver, unknown, vectors[sender], edit message)
      locals[receiver].unpack_unknown(message, unknown, edit vectors[receiver])
    }

    for at, entry in entries {
      if entry.unknown == unknown {
        values[at] = originals[Entry { ..entry, partition: world.owners[entry.cell] }]
      }
    }

    expect vectors == sections_of(whole, values)
  }

  for (sender, receiver) in shuffled_pairs(locals, edit rng) {
    locals[receiver].unpack(
      locals[sender].pack(receiver, by_records[sender]),
      edit by_records[receiver],
    )
  }

  expect vectors == by_records
}

test "one unknown never lands on the wrong cell or unknown, whoever unpacks it as what" (
  seed: u32,
) {
  var rng = random.new(seed), earlier = random_world(edit rng), later = copy earlier
  if earlier.unknown_count == 0 { return }

  later.stir(edit rng)
  (senders, receivers) = (locals_of(earlier.layout()), locals_of(later.layout()))
  for (sender, receiver) in shuffled_pairs(senders, edit rng) {
    unknown = rng.below(earlier.unknown_count)
    message = senders[sender].pack_unknown(receiver, unknown, labels(senders[sender]))
    cells = earlier.cells_sent(sender, receiver)
    expect message.fluids == cells.map(cell => earlier.fluids[cell])
    expect message.values
      == earlier.entries_of(sender, cells).filter(entry => entry.unknown == unknown)

    are_in_step = cells.all(cell => earlier.fluids[cell] == later.fluids[cell])
    for local in receivers {
      before = labels(local)
      for named in 0..later.unknown_count {
        var values = copy before
        if are_in_step and local.partition() == receiver and named == unknown {
          local.unpack_unknown(message, named, edit values)
          expect values == before.map(entry => {
            is_sent = later.owners[entry.cell] == sender and entry.unknown == unknown
            if is_sent { Entry { ..entry, partition: sender } } else { entry }
          })
        } else {
          expect local.unpack_unknown(message, named, edit values) fails _
          expect values == before
        }
      }
    }
  }
}

test "one unknown is unpacked without allocating, and packed too where there's just room" (
  seed: u32,
) {
  var rng = random.new(seed)
  locals = locals_of(random_world(edit rng).layout())
  for (sender, receiver) in shuffled_pairs(locals, edit rng) {
    (from, to) = (locals[sender], locals[receiver])
    source = List.filled(from.size(), 1.0)
    var target = List.filled(to.size(), 0.0)
    for unknown in 0..from.schema.unknown_count {
      expected = from.pack_unknown(receiver, unknown, source)
      var message = UnknownMessage<F64> {
        sender: 0,
        receiver: 0,
        unknown: 0,
        fluids: [],
        values: [],
      }

      message.fluids.reserve_exact(expected.fluids.size)
      message.values.reserve_exact(expected.values.size)
      for _ in 0..2 {
        expect sim.bytes_allocated(
          () => from.pack_unknown_into(receiver, unknown, source, edit message)
        ) == 0
        expect sim.bytes_allocated(() => to.unpack_unknown(message, unknown, edit target)) == 0
        expect message == expected
      }
    }
  }
}
