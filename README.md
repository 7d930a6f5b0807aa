# cellpack
Packs a reservoir model's per-cell unknowns into one dense vector, and remaps that vector as oil, gas and water appear or vanish. It also gives the ranges that neighboring partitions have to exchange. If each partition has a process of its own, that process can hold [just its own part](#a-process-for-each-partition).

    |          partition 0           |          partition 1           | ...
    | interior | boundary |  copies  | interior | boundary |  copies  |

Each cell has a *record* of just the unknowns that its fluids need, and rock's is empty. A *boundary* cell touches a cell of another partition, which keeps a *copy* of it. The vector is your own list, of F64 or any other plain type.

## Using it
Add the package with `stet add PATH_TO_THIS_FOLDER local/cellpack`.

```stet
import local/cellpack { Fluids, Layout, Mesh }
import local/cellpack/black_oil

fn main() {
  // Four cells in a row, of which partition 0 owns two and partition 1 owns the others.
  var fluids: List<Fluids> = [:water, :oil, :oil, :rock]
  var layout = Layout.new(Mesh.box(4, 1, 1), [0, 0, 1, 1], 2, black_oil.schema(), fluids)

  var values = List.filled(layout.size(), 0.0)
  if layout.offset(1, black_oil.pressure) is some(at) { values[at] = 250.0 }
  layout.refresh_copies(edit values)

  // Water reaches cell 1, so it and its copy each gain a water saturation.
  fluids[1] = :oil_water
  remap = layout.update(fluids)
  remap.apply(edit values, [200.0, 0.05, 0.01, 80.0, 0.0])  // A default for each unknown.
  Console.print("{values}")  // [0, 250, 0.05, 0, 0, 0, 0, 0, 250, 0.05, 0]
}
```

demo/main.stet is a longer example, which prints a labeled vector before and after a remap.

| Call | What it does |
|-|-|
| `Mesh.box(nx, ny, nz)`, `Mesh.new(cell_count)` | Makes a box of cells that touch at their faces, or cells that don't touch yet. |
| `mesh.connect(a, b)` | Says that two cells touch, as across a fault or in an unstructured grid. |
| `Schema.new(count, (fluids, unknown) => …)` | Says which unknowns each mix of fluids needs. `black_oil.schema()` is ready-made. |
| `Fluids.present(oil, gas, water)` | Turns three Bools into a case such as `:oil_water` or `:rock`. |
| `Layout.new(mesh, owners, partition_count, schema, fluids)` | Assigns the offsets, given each cell's partition and fluids. It doesn't keep the mesh. |
| `layout.offset(cell, unknown)`, `record(cell)` | Finds the owner's value, or the span of its whole record. |
| `layout.offset_in(partition, cell, unknown)`, `record_in(partition, cell)` | Does the same among one partition's own cells and copies. |
| `layout.entry_at(offset)`, `owner(cell)` | Says what a position holds, or who owns a cell. |
| `layout.section(partition)` | Gives the three spans above. Sum over `.owned()` to count each unknown once. |
| `layout.interior_cells(partition)`, `boundary_cells`, `copied_cells` | Lists the cells of those spans. |
| `layout.update(fluids)` | Changes the layout, and returns a `Remap` of `runs` that survive and `fills` that are new. |
| `remap.apply(edit values, defaults)` | Remaps a vector in place. |
| `remap.apply_into(source, edit target, defaults)` | Remaps it into a second vector, of `remap.new_size` values. |
| `layout.exchanges()` | Lists each sender's runs for each receiver. They fill one span of the receiver's copies. |
| `layout.refresh_copies(edit values)` | Carries out all of those exchanges within one vector. |

After an update, apply its remap once to each vector that you keep, and ask again for any offsets and exchanges. A vector of the wrong size is refused, but a stale one of the right size can't be noticed. So if an update leaves the size as it was, applying its remap twice spoils values with no error. If a default depends on the cell, go through `remap.fills` afterward, since each has its position, cell and unknown. To retry a time step, keep a copy of the layout beside your copy of the vector.

Lists of the wrong size, and connections or owners that don't exist, fail with a `Problem` and change nothing. Looking up a cell, a partition or an unknown that doesn't exist panics, as a bad index does. Cells and their copies together have to number fewer than 2^32.

## A process for each partition
`layout.local(partition)` takes a *local layout*, at any time. Its vector is just that partition's section, counted from 0. From then on it's independent of the whole layout, which you can drop. Neighbors keep in step by *notices* of new fluids and *messages* of values, which you carry between them.

Here is a whole step for two partitions. In a real simulation, `left` and `right` would be in different processes.

```stet
import local/cellpack { Fluids, Layout, Mesh }
import local/cellpack/black_oil

const defaults: List<F64> = [200.0, 0.05, 0.01, 80.0, 0.0]

fn main() {
  whole =
    Layout.new(Mesh.box(4, 1, 1), [0, 0, 1, 1], 2, black_oil.schema(), [:water, :oil, :oil, :rock])
  var left = whole.local(0)   // It owns cells 0 and 1, and copies 2.
  var right = whole.local(1)  // It owns cells 3 and 2, in that order, and copies 1.
  var left_values: List<F64> = [10.0, 20.0, 21.0, 7.0, 8.0]
  var right_values: List<F64> = [30.0, 31.0, 5.0, 6.0]

  // 1. Each lists new fluids for its `owned_cells()`, and makes a notice for each neighbor.
  left_fluids: List<Fluids> = [:water, :oil_water]
  right_fluids: List<Fluids> = [:rock, :oil]
  notice_for_right = left.notice_for(1, left_fluids)
  notice_for_left = right.notice_for(0, right_fluids)

  // 2. Once it has every neighbor's notice, each updates, and remaps its vector.
  left.update(left_fluids, [notice_for_left]).apply(edit left_values, defaults)
  right.update(right_fluids, [notice_for_right]).apply(edit right_values, defaults)

  // 3. Each packs a message for each neighbor, and unpacks those that arrive, in any order.
  message_for_right = left.pack(1, left_values)
  message_for_left = right.pack(0, right_values)
  left.unpack(message_for_left, edit left_values)
  right.unpack(message_for_right, edit right_values)

  Console.print("{left_values}")   // [10, 20, 0.05, 21, 30, 31]
  Console.print("{right_values}")  // [30, 31, 20, 0.05, 21]
}
```

| Call | What it does |
|-|-|
| `local.partition()`, `size()`, `section()` | Gives its partition, its vector's size and its three spans. |
| `local.cells()`, `local.fluids` | Lists its cells and their fluids in record order. A cell's *place* is its index here, which never changes. |
| `local.owned_cells()`, `interior_cells`, `boundary_cells`, `copied_cells` | Gives pieces of that list. |
| `local.neighbors()` | Lists the partitions that touch it, even if only through rock, in rising order. |
| `local.offset(cell, unknown)`, `record(cell)`, `place_of(cell)` | Searches by the model's cell number, and gives none for a cell that it doesn't keep. |
| `local.offset_by_place(place, unknown)`, `record_by_place(place)` | Finds the same without searching, for inner loops. |
| `local.entry_at(offset)` | Says what a position holds. |
| `local.notice_for(neighbor, fluids)` | Makes a `Notice { sender, receiver, fluids }` from the list that `update` will get. |
| `local.update(fluids, notices)` | Takes one notice from each neighbor, in any order, and returns a `Remap` of the local vector. |
| `local.pack(neighbor, values)` | Makes a `Message { sender, receiver, fluids, values }`. |
| `local.pack_into(neighbor, values, edit message)` | Reuses a message, and allocates nothing if its lists have room. |
| `local.unpack(message, edit values)` | Sets that sender's copies and nothing else, and allocates nothing. |

Notices and messages list just the cells that the receiver copies, in the order of its copies. Their fields are public, so send them any way you like and build them again. `Int(fluids)` is a number below 8, and `Fluids.all[number]` turns it back.

A list or a vector of the wrong size is refused, and so is a notice or a message that's for or from a partition that isn't a neighbor, is addressed to another, or has the wrong length. So is an update with a notice missing or repeated. A message whose fluids differ from the receiver's fails with `different_fluids`, even if the sizes agree, which is how a process finds out that one of them missed an update. Each refusal is a `Problem` that says what was wrong, and changes nothing.

### Trading one unknown
A solver that works on pressure alone needn't carry whole records.

```stet
import local/cellpack { Layout, Mesh }
import local/cellpack/black_oil { pressure }

fn main() {
  mesh = Mesh.box(4, 1, 1)
  whole = Layout.new(mesh, [0, 0, 1, 1], 2, black_oil.schema(), [:water, :oil_water, :oil, :rock])
  (left, right) = (whole.local(0), whole.local(1))
  var left_values: List<F64> = [10.0, 20.0, 0.3, 21.0, 7.0, 8.0]
  var right_values: List<F64> = [30.0, 31.0, 4.0, 5.0, 6.0]

  for_right = left.pack_unknown(1, pressure, left_values)   // Its values are [20].
  for_left = right.pack_unknown(0, pressure, right_values)  // Its values are [30].
  left.unpack_unknown(for_left, pressure, edit left_values)
  right.unpack_unknown(for_right, pressure, edit right_values)

  Console.print("{left_values}")   // [10, 20, 0.3, 21, 30, 8]
  Console.print("{right_values}")  // [30, 31, 20, 5, 6]
}
```

| Call | What it does |
|-|-|
| `local.pack_unknown(neighbor, unknown, values)` | Makes an `UnknownMessage { sender, receiver, unknown, fluids, values }`. |
| `local.pack_unknown_into(neighbor, unknown, values, edit message)` | Reuses one, whichever unknown it held, and allocates nothing if its lists have room. |
| `local.unpack_unknown(message, unknown, edit values)` | Sets that unknown in that sender's copies and nothing else, and allocates nothing. |

Its `fluids` are those of every cell that the receiver copies, as in a `Message`. Its `values` have an item for each of those cells that needs the unknown, so there may be none. Carry all five fields. Such messages may arrive in any order, and between trades of whole records.

These calls refuse what `pack` and `unpack` do. That includes a message with `different_fluids`, even where the difference doesn't affect its unknown. A message for another unknown than the receiver names fails with `wrong_unknown`. Naming an unknown that the schema doesn't have panics.

### What can't be noticed
Notices and messages don't say which step, vector or model they're from. If your transport could mix those up, send a number of your own with each.
- **An old message whose fluids still agree** is accepted, and sets the copies to old values. So is one that was packed from another of your vectors.
- **A message that never comes** leaves its copies as they were. Nothing counts messages, so wait for one from each of `neighbors()`.
- **A missed update** only shows if it changed the fluids of a cell in the message, and that cell hasn't changed back since.
- **An old notice,** or one made from a different list than its sender updates with, is accepted. If its fluids were wrong, that sender's messages are then refused until an update puts them right.
- **A notice or a message from another model or schema** is accepted if it happens to fit.
- **A stale vector of the right size** is accepted, as by a whole layout. If you update and forget to remap, its values are packed as if they were for the new fluids.

## Speed
[bench/README.md](bench/README.md) has the times.

On a large model, `Mesh.box`, `Layout.new`, `update`, `apply`, `apply_into` and `refresh_copies` use several cores, and give the same answers on any number. Set `STET_CORES` to limit that, as when each core already has a process of its own. `apply_into` allocates nothing below 131,072 values, and nor does `refresh_copies` below 16,384 copied cells. Above that, sharing the work takes a little, which doesn't grow with the model. `apply` may set aside up to a quarter of the vector if values move far. And if the vector outgrows its list, the list doubles its capacity as usual, so reserve room first if you have a limit on address space. `refresh_copies` is fastest if partitions that touch have numbers that are close together.

A local layout takes 17 bytes for each of its cells and copies, and a little for its schema and its borders, whatever the size of the model.

## What's proved
These hold for a model of any size, and cover the code that runs on several cores. [Their limits](#where-the-proofs-stop) are below. core/meaning.stet, core/local_meaning.stet, core/local_laws.stet and core/unknown_laws.stet have the terms that the claims use, and proved.stet, proved_processes.stet and proved_unknowns.stet have the claims that span several calls.

**The layout,** when it's new and after any updates:
- Each cell has the one owner that you gave it, and just the unknowns that its schema asks for. Rock has none.
- The vector has no gaps. No two values share a position, and no partition has a value twice.
- A partition's interior cells come first, then its boundary cells, and then its copies. Its boundary cells are just those that touch another partition, and it has one copy of each outside cell that touches its own, and no others.
- `offset`, `offset_in`, `record`, `record_in`, `owner` and `entry_at` give the right answer, and give none only for what isn't there. The first two never panic on a partition, a cell and an unknown that exist.

**Remapping:**
- The remap from `update` has the layout's old and new sizes. Its runs keep each value with its partition, cell and unknown, and its fills are just the new unknowns. Together they cover each new position once, and no two runs could be merged.
- After `apply` or `apply_into`, whatever you look up has the value that the same lookup found before the update, or your default if it found none.

**Exchanging:**
- The exchanges fill every copy once, from the same cell and unknown in its owner's boundary. An exchange's runs fill one span of copies, its `into`, in order, and no two of them could be merged.
- Two partitions that touch have one exchange each way, even while it's empty, and other partitions have none.
- `refresh_copies` gives every copy its owner's value, and changes no owned value.

**Local layouts:**
- A new local layout has the cells, fluids, spans and positions of its partition's section. Its neighbors are just the partitions that touch it, in rising order.
- Its lookups give the right answer, and give none only for what isn't there. `offset_by_place` never panics on a place and an unknown that exist.
- A notice or a message has just the cells that its receiver copies from its sender, in the order of those copies.
- A local remap's runs keep each value with its cell and unknown, and its fills are just the new unknowns. Together they cover each new position once, and no two runs could be merged.
- Updating and remapping do to a process's vector just what they do to its section of the whole, given the same fluids and defaults. Its neighbors' notices may come in any order.
- Processes are *in step* if they all have the fluids of one whole layout. If they are, one that unpacks whole records from each neighbor, in any order, gets just what `refresh_copies` would give its section.
- No call in such an update or trade is refused, if your own lists have the right sizes.
- An accepted message of whole records gives each copy of the sender's cells the values that were packed for the same cell and unknown, and changes nothing else. That holds even if either side has missed updates.
- `notice_for`, `update`, `pack`, `pack_into` and `unpack` refuse just the calls that [their section](#a-process-for-each-partition) lists, and then change nothing. The compiler checks that `unpack` never allocates.

**Trading one unknown:**
- A message has one value for each cell that its receiver copies from its sender and that needs the unknown, in the order of those copies.
- An accepted message sets that unknown, in each copy of the sender's cells, to the value that was packed for the same cell and unknown, and changes nothing else. That holds even if either side has missed updates.
- If the processes are in step, one that unpacks an unknown from each neighbor, in any order, has the owner's value in each copy of it, and no other value changes.
- Doing that for every unknown, in any order, gives the same vector as trading whole records.
- No call in such a trade is refused, if your vectors have the right sizes.
- `pack_unknown`, `pack_unknown_into` and `unpack_unknown` refuse just the calls that [their section](#trading-one-unknown) lists, and then change nothing. The compiler checks that `unpack_unknown` never allocates.

**The inputs:**
- A mesh connects only cells that it has, and `connect` adds just the connection that you give it.
- `Mesh.box` connects exactly the cells that share a face, and refuses only a box of 2^32 cells or more.
- `update`, `apply`, `apply_into` and `refresh_copies` refuse just the calls that have a wrong size, and then change nothing.
- `Layout.new` refuses wrong sizes, and owners that don't exist. Its only other refusal is `too_many_cells`, which it never gives while the number of cells plus twice the number of connections is below 2^32. That covers any `Mesh.box` of up to 613 million cells.

### Where the proofs stop
- They cover calls that return, and don't rule out a panic unless they say so. Indexes and sums are checked at run time.
- They assume that a notice or a message comes from the same model and arrives as it was made, and that you apply each remap once. Those about trading with every neighbor also assume that no owned value changes after it's packed. So "in any order" covers the messages of one trade, and not those of two passes of a solver. The package [can't notice](#what-cant-be-noticed) most such mistakes.
- Those about values are proved for vectors of F64 and of u64. Other types use the same code, but have no proof. Stet counts all of F64's NaNs as one value, so if you need a proof that tells NaNs apart, keep a vector of u64.
- `Schema.new` is proved to follow the rules that this package gives it, such as black oil's, but not a rule of your own. Everything else is proved for any schema.
- A parallel loop is proved as if its passes ran in order, which Stet promises gives the same result.

## What's only tested
The package is compared with a plain model (tests/model.tests) on random meshes, partitions and schemas. Work that's cut up for several cores is compared with the same work done whole. Remapped values are also checked on a million cells, and the simulation's totals on 10 million, where 256 local layouts are also compared with the whole one, after trading whole records and after trading each unknown. These rest on tests alone:
- A valid call doesn't panic. That's proved only for a whole layout's `offset` and `offset_in`, and for `offset_by_place`.
- A refused call gives the right `Problem`, whether it's on a mesh, a remap or either kind of layout.
- Asking a local layout about what doesn't exist panics.
- `pack_into` and `pack_unknown_into` allocate nothing if the message has room.
- A local layout's cost doesn't depend on the model. test/local_cost.sh finds the same bytes in use, and about the same time for a step or a trade of pressures, with 10,000 cells in 2 partitions and 10 million in 10,000.
- Past the size that's proved to be accepted, a model is refused only if its cells and copies really are too many. That's tested with a lower limit.
- `black_oil.schema()` has the right unknowns. That's tested for every mix of fluids.
- A NaN that C puts in a vector of F64 keeps its own bits through `apply`, `apply_into` and `refresh_copies` (test/from_c.sh), and through either kind of message (test/local_cost.sh). Stet doesn't promise that, and Stet code can't see those bits.
- The cells within each span are in the order that NOTES.md gives.
- What `apply_into` and `refresh_copies` allocate in all (tests/allocation.tests). The compiler does check that their helpers which move values never allocate, and it's proved that a small model doesn't share its work. test/from_c.sh also counts what they allocate on four threads, which is under 8 KB, apart from the threads' stacks.

No test has a model that's anywhere near 2^32 cells and copies.
