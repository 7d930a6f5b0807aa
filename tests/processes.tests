// Runs a process for each partition of a random model, as a large simulation would.

import cellpack { Entry, Fluids, Layout, LocalLayout, Problem }
import random
import sim
import ./helpers { blank_message, blank_unknown_message }
import ./model { World, positions, random_world }

fn locals_of(whole: Layout) -> List<LocalLayout> {
  List.filled_by(whole.partition_count(), partition => whole.local(partition))
}

fn own_fluids(local: LocalLayout, world: World) -> List<Fluids> {
  local.owned_cells().map(cell => world.fluids[cell])
}

// Each sender and receiver that touch, in no particular order.
fn shuffled_pairs(locals: [LocalLayout], edit rng: random.Rng) -> List<(Int, Int)> {
  var pairs = locals.flat_map(local => local.neighbors().map(other => (local.partition(), other)))
  rng.shuffle(edit pairs)
  pairs
}

fn sections_of(whole: Layout, values: [Int]) -> List<List<Int>> {
  List.filled_by(whole.partition_count(), partition => {
    span = whole.section(partition).whole()
    copy values[span.start..span.end]
  })
}

test "processes that keep in step hold what the whole layout's sections do" (seed: u32) {
  var rng = random.new(seed), world = random_world(edit rng)
  var whole = world.layout(), locals = locals_of(whole)
  var message = blank_message<Int>()
  for round in 1..=4 {
    // Every value differs, so every copy is stale.
    var values = List.filled_by(whole.size(), at => 10 * at + round)
    var vectors = sections_of(whole, values)
    defaults = List.filled_by(world.unknown_count, unknown => -100 * round - unknown)
    world.stir(edit rng)
    whole.update(world.fluids).apply(edit values, defaults)

    notices = shuffled_pairs(locals, edit rng).map(((sender, receiver)) => {
      locals[sender].notice_for(receiver, own_fluids(locals[sender], world))
    })

    for partition, edit local in locals {
      inbox = notices.filter(notice => notice.receiver == partition)
      local.update(own_fluids(local, world), inbox).apply(edit vectors[partition], defaults)
    }

    expect vectors == sections_of(whole, values)

    whole.refresh_copies(edit values)
    for (sender, receiver) in shuffled_pairs(locals, edit rng) {
      locals[sender].pack_into(receiver, vectors[sender], edit message)
      locals[receiver].unpack(message, edit vectors[receiver])
    }

    expect vectors == sections_of(whole, values)
  }
}

test "a trade of one unknown refreshes just that one, and trading each in turn refreshes all" (
  seed: u32,
) {
  var rng = random.new(seed), world = random_world(edit rng)
  whole = world.layout()
  (locals, entries) = (locals_of(whole), world.entries())
  originals = positions(entries)
  var values = List.filled_by(entries.size, at => at)
  var vectors = sections_of(whole, values), by_records = sections_of(whole, values)
  var unknowns = List.filled_by(world.unknown_count, unknown => unknown)
  var message = blank_unknown_message<Int>()
  rng.shuffle(edit unknowns)
  for unknown in unknowns {
    for (sender, receiver) in shuffled_pairs(locals, edit rng) {
      locals[sender].pack_unknown_into(receiver, unknown, vectors[sender], edit message)
      locals[receiver].unpack_unknown(message, unknown, edit vectors[receiver])
    }

    for at, entry in entries {
      if entry.unknown == unknown {
        values[at] = originals[Entry { ..entry, partition: world.owners[entry.cell] }]
      }
    }

    expect vectors == sections_of(whole, values)
  }

  for (sender, receiver) in shuffled_pairs(locals, edit rng) {
    locals[receiver].unpack(
      locals[sender].pack(receiver, by_records[sender]),
      edit by_records[receiver],
    )
  }

  expect vectors == by_records
}

// Each position's value says what it's for, so one that lands anywhere else shows.
fn entries_in(local: LocalLayout) -> List<Entry> {
  List.filled_by(local.size(), at => local.entry_at(at))
}

// The same vector, once some of its values have come from a sender.
fn sent_by(sender: Int, entries: [Entry], is_sent: fn(Entry) -> Bool) -> List<Entry> {
  entries.map(entry => if is_sent(entry) { Entry { ..entry, partition: sender } } else { entry })
}

// What unpacking makes of a vector, or none if it's refused, which has to leave it as it was.
fn unpacked(before: [Entry], unpack: fn(edit [Entry]) fails Problem) -> List<Entry>? {
  var values = copy before
  unpack(edit values) catch _ {
    expect values == before
    return none
  }

  values
}

test "no value lands on the wrong cell or unknown, in step or not, whoever unpacks it as what" (
  seed: u32,
) {
  var rng = random.new(seed), earlier = random_world(edit rng), later = copy earlier
  later.stir(edit rng)
  (senders, receivers) = (locals_of(earlier.layout()), locals_of(later.layout()))
  for (sender, receiver) in shuffled_pairs(senders, edit rng) {
    (source, cells) = (entries_in(senders[sender]), earlier.cells_sent(sender, receiver))
    records = senders[sender].pack(receiver, source)
    expect records.fluids == cells.map(cell => earlier.fluids[cell])
    expect records.values == earlier.entries_of(sender, cells)

    by_unknown = List.filled_by(earlier.unknown_count, unknown => {
      senders[sender].pack_unknown(receiver, unknown, source)
    })

    for unknown, message in by_unknown {
      expect message.fluids == records.fluids
      expect message.values == records.values.filter(entry => entry.unknown == unknown)
    }

    are_in_step = cells.all(cell => earlier.fluids[cell] == later.fluids[cell])
    for local in receivers {
      fits = are_in_step and local.partition() == receiver
      before = entries_in(local)
      after = sent_by(sender, before, entry => later.owners[entry.cell] == sender)
      expect unpacked(before, (edit values) => local.unpack(records, edit values))
        == if fits { after } else { none }

      for unknown, message in by_unknown {
        expected = sent_by(sender, before, entry => {
          later.owners[entry.cell] == sender and entry.unknown == unknown
        })

        for named in 0..later.unknown_count {
          expect unpacked(
            before,
            (edit values) => local.unpack_unknown(message, named, edit values),
          ) == if fits and named == unknown { expected } else { none }
        }
      }
    }
  }
}

test "unpacking allocates nothing, and nor does packing where there's just room" (seed: u32) {
  var rng = random.new(seed)
  locals = locals_of(random_world(edit rng).layout())
  for (sender, receiver) in shuffled_pairs(locals, edit rng) {
    (from, to) = (locals[sender], locals[receiver])
    source = List.filled(from.size(), 1.0)
    var target = List.filled(to.size(), 0.0)

    expected = from.pack(receiver, source)
    var records = blank_message<F64>()
    records.fluids.reserve_exact(expected.fluids.size)
    records.values.reserve_exact(expected.values.size)
    for _ in 0..2 {
      expect sim.bytes_allocated(() => from.pack_into(receiver, source, edit records)) == 0
      expect sim.bytes_allocated(() => to.unpack(records, edit target)) == 0
      expect records == expected
    }

    for unknown in 0..from.schema.unknown_count {
      wanted = from.pack_unknown(receiver, unknown, source)
      var one = blank_unknown_message<F64>()
      one.fluids.reserve_exact(wanted.fluids.size)
      one.values.reserve_exact(wanted.values.size)
      for _ in 0..2 {
        expect sim.bytes_allocated(
          () => from.pack_unknown_into(receiver, unknown, source, edit one)
        ) == 0
        expect sim.bytes_allocated(() => to.unpack_unknown(one, unknown, edit target)) == 0
        expect one == wanted
      }
    }
  }
}
