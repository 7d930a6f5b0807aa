# cellpack
In a reservoir simulation, the unknowns that a cell needs depend on the fluids in it, and rock needs none. This package packs them into one dense vector, and remaps that vector as oil, gas and water appear or vanish. It also says which values neighboring partitions have to exchange.

    |          partition 0           |          partition 1           | ...
    | interior | boundary |  copies  | interior | boundary |  copies  |

Each cell has a *record* of just the unknowns that it needs, and each partition has a *section* of the vector. A *boundary* cell touches a cell of another partition, which keeps a *copy* of it. The vector is your own list, of F64 or any other plain type, and a *layout* says where everything is in it.

## Using it
Add the package to your project with `stet add PATH_TO_THIS_FOLDER local/cellpack`. Save this as main.stet, and run it with `stet run main.stet`.

```stet
import local/cellpack { Fluids, Layout, Mesh }
import local/cellpack/black_oil

fn main() {
  // Four cells in a row, of which partition 0 owns two and partition 1 owns the others.
  var fluids: List<Fluids> = [:water, :oil, :oil, :rock]
  var layout = Layout.new(Mesh.box(4, 1, 1), [0, 0, 1, 1], 2, black_oil.schema(), fluids)

  var values = List.filled(layout.size(), 0.0)
  if layout.offset(1, black_oil.pressure) is some(at) { values[at] = 250.0 }
  layout.refresh_copies(edit values)

  // Water reaches cell 1, so it and its copy each gain a water saturation.
  fluids[1] = :oil_water
  remap = layout.update(fluids)
  remap.apply(edit values, [200.0, 0.05, 0.01, 80.0, 0.0])  // A default for each unknown.
  Console.print("{values}")  // [0, 250, 0.05, 0, 0, 0, 0, 0, 250, 0.05, 0]
}
```

`Mesh.new` and `connect` describe other grids and faults, and `Schema.new` describes other unknowns than black oil's. `offset` finds an owner's value, `offset_in` finds a partition's copies too, and `exchanges` lists the ranges that `refresh_copies` moves.

After an update, remap each vector that you keep just once, with `apply` or `apply_into`, and ask again for any offsets and exchanges. If a default depends on the cell, go through `remap.fills` afterward. To retry a time step, keep a copy of the layout beside your copy of the vector.

A call that's given a list of the wrong size, or a connection or an owner that doesn't exist, is refused with a `Problem` that says why. Looking up a cell, a partition, an unknown or a position that doesn't exist panics, as a bad index does.

`stet doc cellpack.stet -v` describes every call, and demo/main.stet is a longer example. [bench/README.md](bench/README.md) has timings, [NOTES.md](NOTES.md) has the finer rules, and [GUIDE.md](GUIDE.md) is for those who change the code.

## A process for each partition
`layout.local(partition)` makes a *local layout*, whose vector is just that partition's section. It's independent of the whole layout, which you can then drop. In each step, every process does this:

1. It lists new fluids for its `owned_cells()`, and sends each of its `neighbors()` a *notice* of them, made by `notice_for`.
2. It gives that list and its neighbors' notices to `update`, and applies the remap.
3. It *trades* values, by sending each neighbor a *message* from `pack`, and giving each that arrives to `unpack`. To trade just one unknown, such as pressure, it uses `pack_unknown` and `unpack_unknown`.

Processes that update together like this are *in step*. Carry their notices and messages any way you like, and build them again from all of their fields. `Int(fluids)` is a number below 8, and `Fluids.all[number]` turns it back.

A notice or a message is refused if it's for or from a partition that isn't a neighbor, is addressed to another, has the wrong length, or is for another unknown than the receiver names. So is an update with a notice missing or repeated. A message whose fluids differ from the receiver's is refused with `different_fluids`, which tells you that one side has missed an update.

## Limits
### Mistakes that aren't noticed
Notices and messages have no pass number or tag, so if you could mix them up, send a number of your own with each.

- A message from an earlier pass or another vector is accepted if its fluids agree, and its values replace the right ones. A notice or a message from another model or schema is accepted too, if it happens to fit.
- A message that never comes leaves its copies as they were, so wait for one from each neighbor.
- A missed update only shows if it changed the fluids of a cell in the message, and that cell hasn't changed back.
- An old notice, or one made from another list than its sender updates with, is accepted. If its fluids are wrong, that sender's messages are refused until an update puts them right.
- After putting right a wrong notice or a missed update, trade whole records, since copies may hold defaults or old values until then.
- A local update can't notice fluids that are listed in another order than that of `owned_cells()`, and owned values may be lost.
- A stale vector of the right size is accepted. So if an update leaves the size as it was, skipping its remap or applying it twice spoils values with no error.

### Size, memory and cores
- Cells and their copies together have to number fewer than 2^32. Nothing near that has been tried.
- A remap takes 16 bytes for each new value.
- A local layout takes 17 bytes for each of its cells and copies, and a little for its schema and its neighbors. Scattered owners make it larger, and took 28 bytes for each in one trial.
- `apply` may set aside up to a quarter of the vector. A list that it outgrows doubles its capacity, so reserve room first if address space is short.
- A large model is built, updated, remapped and refreshed on several cores, with the same answers on any number. Set `STET_CORES` to limit that.

## What's proved
These hold for a model of any size, when it's new and after any updates.

**The layout**
- Each cell has the one owner that you gave it, and just the unknowns that its schema asks for.
- The vector has no gaps, no two values share a position, and no partition has a value twice.
- A section has its interior cells, then its boundary cells, and then one copy of each outside cell that touches its own, and no others.
- The lookups of either kind of layout give the right answer, and give none only for what isn't there.
- `Mesh.box` connects exactly the cells that share a face, and `connect` adds just the connection that you give it.

**Remapping and refreshing**
- After a remap, whatever you look up has the value that the same lookup found before, or your default if it found none.
- A remap's runs are the values that survive, and its fills are the new ones. Together they cover each position once.
- The exchanges fill every copy once, from the same cell and unknown in its owner's boundary. Two partitions that touch have one exchange each way, even while it's empty, and other partitions have none.
- No two runs of a remap, or of an exchange, could be merged.
- `refresh_copies` gives every copy its owner's value, and changes no owned value.

**Processes**
- A new local layout has the cells, fluids and positions of its section, and its neighbors are just the partitions that touch it.
- A notice or a message covers just the cells that its receiver copies from its sender, in the order of those copies.
- Updating and remapping do to a process's vector what they do to its section of the whole, whatever order the notices come in.
- Among processes that are in step, a trade gives each copy of the traded unknowns its owner's value, and changes nothing else, whatever order its messages come in. Trading each unknown in turn does the same as trading whole records, or as `refresh_copies`.
- An accepted message never puts a value on another cell or unknown, even if either side has missed updates.

**Refusals**
- A refused call changes nothing. Apart from a model that's too large, a call is refused just for the reasons on this page. So no call in a step is refused if the processes are in step and your lists have the right sizes.
- A model is never refused as too large while its cells plus twice its connections number fewer than 2^32, which covers any box of up to 613 million cells.

### What the proofs assume
- They cover calls that return. Only a whole layout's `offset` and `offset_in`, and a local one's `offset_by_place`, are proved not to panic on valid arguments.
- They assume that you make none of the [mistakes above](#mistakes-that-arent-noticed), except where they mention one, that notices and messages arrive as they were made, and that no owned value changes during a trade.
- Those about values cover vectors of F64 and of u64, though other types use the same code. Stet counts all of F64's NaNs as one value, so keep a vector of u64 if you need a proof that tells them apart.
- `Schema.new` is proved to follow this package's rules, such as black oil's, but not one of your own. Everything else is proved for any schema.
- A parallel loop is proved as if its passes ran in order, which Stet promises gives the same result.

## What's only tested
The tests compare the package with a plain model on random meshes, partitions and schemas, and run it on 10 million cells. These rest on tests alone:
- Other valid calls don't panic, and lookups of what doesn't exist do.
- A refused call gives the right `Problem`.
- A larger model than is proved above is refused only if it really has too many cells and copies. That's tested with a lower limit.
- `black_oil.schema()` has the right unknowns for every mix of fluids.
- The cells within each span of a section are in the order that NOTES.md gives.
- A NaN that C puts in a vector of F64 keeps its own bits through remaps, refreshes and trades, though Stet doesn't promise that.
- A local layout's memory and time don't depend on the size of the model.
- `pack_into` and `pack_unknown_into`, which reuse a message, allocate nothing if it has room. (The compiler checks that unpacking never allocates.)
- `apply_into` allocates nothing below 131,072 values, and nor does `refresh_copies` below 16,384 copied cells. Above that, they take under 8 KB on four threads, apart from the threads' stacks.
