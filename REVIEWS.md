# Reviews

## 2027-01-08, at 5fee567
**No bug was found.**

### What was tried
These ran in optimized builds of callers that aren't committed.
- **20,600 random models** of up to 125,000 cells, each through five updates, against answers worked out from the mesh and the schema's rule. That covered lookups, both kinds of remap, exchanges, refreshes, local updates, and trades of whole records and of each unknown, in shuffled order with reused messages. They had 0 to 20 unknowns, up to 300 partitions, empty partitions, repeated connections and a cell that touches all others. Large ones ran on 1, 3 and 4 cores.
- **Ten types of value,** including Bool, u8, i128, F32, an optional, a 3-byte array, a padded record and an empty one. A trade of pressures also kept the bits of -0, infinity and a subnormal.
- **Time,** at 250,000 and a million cells, with a partition for each cell, a million neighbors, alternating or random owners, and a change from all rock and back. It grew about in step with the size. The slowest call on 50 million cells, an update of nearly all of them, took 6 s. A schema of 300,000 unknowns was fine too.
- **Bad and odd input:** messages whose sender, receiver or unknown is negative, past 2^32 or at either end of Int, boxes that are empty or too large, and a model with no partitions.
- **README.md's three examples,** which print what it says.
- **Five slips,** put into a scratch copy of `apply_into`, `refresh_copies`, `pack_into`, `pack_unknown_into` and `unpack_unknown`. Each broke a proof.

Nothing near 2^32 cells was tried, for lack of memory.

### Gaps for the owner to decide
README.md names each of these, and each gave wrong values with no error. The *row* is a 4 × 1 × 1 black-oil box with owners [0, 0, 1, 1], fluids [water, oil and water, oil, rock], and vectors [10, 20, 0.3, 21, 7, 8] and [30, 31, 4, 5, 6].

1. **A message from another pass is accepted.** In the row, partition 0 packs the pressure 20, changes it to 25 and packs again. If the two are unpacked in the other order, the copy ends as 20. An older message of whole records sets it back to 20 too. This matters more now, since a solver trades pressures many times while the fluids stay the same. So "may arrive in any order" holds only within one pass. Should a message carry a pass number?
2. **A message from another vector or model is accepted if it fits.** In the row, pressures packed from a second vector of six -1s set the copy of cell 1 to -1. A message from a model with owners [0, 1, 1, 1], and oil and water in cell 0, put cell 0's pressure there. Should a message carry a tag for these?
3. **A message that never comes isn't noticed,** and its copies keep their old values. Nor is a missed update that has since been undone. In the row, partition 0 turns cell 1 to oil and back while partition 1 misses both. Its pressures are accepted, and the copy's water saturation stays 0.3, against the owner's 0.05, until that's traded too.
4. **A stale vector of the right size is accepted,** as the owner has already decided. In the row, cell 1 turns to gas and water, both update, and partition 0 doesn't remap. Its dissolved gas, 21, then arrives as vaporized oil. And where [water, oil] becomes [oil, water], remapping [10, 20, 21] twice gives [10, 80, 80], which loses the pressure 20.

### Also noticed
A local layout took 17.1 bytes for each cell and copy in a compact partition, as README.md says. With owners scattered at random it took 27.9, so there its borders take more than "a little".

## 2027-01-08, at 98f716a
**No bug was found.** This review looked where the one above didn't.

### What was tried
These ran in optimized builds of callers that aren't committed.
- **A real vector of 5.1 billion values** (u8, with a million cells and 5,000 unknowns), through three updates that took it below 2^32 and back. Every value was checked after `apply`, `apply_into` and `refresh_copies`. A local layout of 4.6 billion values kept equal to its section through those updates and both kinds of trade.
- **A model of 550 million cells** with few connections, through a refresh, an update and a remap, with every value and offset checked.
- **Several callers at once.** 48 simulations from copies of one layout ran inside a parallel loop. From C, eight threads shared one, as did children that were forked while those ran. Each got what it gets alone.
- **Other builds.** C, JavaScript and WebAssembly gave the same hash of the vector after four steps on 125,000 cells, and valgrind found no error in the first. In a project that adds the package, `stet prove deps` passes.
- **A long run** of 20,000 steps on 4,096 cells, with every third step undone from kept copies. Local layouts kept equal to the whole one, and peak memory stayed at 1.7 MB.
- **Ties and dense meshes:** 2,000 partitions that all touch, cells whose lists of 2,000 receivers differ only at the end, a million different lists of receivers, one connection repeated 8 million times, and 100 partitions in use among 400,000. Cells came in NOTES.md's order, and trading each unknown matched a refresh. `Layout.new` took 2 s at most.
- **One value as two arguments,** as in `layout.update(layout.fluids)`, `apply_into` from a vector to itself, and packing a message's own values into it. Each was right, or didn't compile.
- **Lookups of what doesn't exist,** on rock too, with one past the end, -1, ±2^32 and both ends of Int. All 147 panicked.

Nothing near 2^32 *cells* was tried here either, for lack of memory.

### Gaps for the owner to decide
These use the row above after a trade, when its vectors are [10, 20, 0.3, 21, 30, 31] and [30, 31, 20, 0.3, 21]. README.md warns of the first two.

1. **A message from another schema is accepted if it fits.** If partition 0's schema swaps the numbers of water saturation and dissolved gas, its whole records give partition 1's copy a saturation of 21 and a dissolved gas of 0.3, with no error. If messages get a tag, should it cover the schema?
2. **A wrong notice leaves defaults in copies, even after it's put right.** Partition 0's notice says that cell 1 is rock, but it updates with no change. Its pressures are then refused, as promised. After a correct update they're accepted, and the copy is [20, 0.05, 80] against the owner's [20, 0.3, 21], until the other unknowns are traded too. Should README.md say to trade whole records after such a repair?
3. **Fluids in order of cell number are accepted by a local update,** which needs the order of `owned_cells()`, as README.md says. Partition 1 owns [3, 2]. Listing its unchanged fluids as [oil, rock] turns cell 2 to rock, and loses its values 30 and 31. Should README.md list that under "What can't be noticed"?

### Also noticed
A remap takes 16 bytes for each new value, which README.md's account of memory leaves out. Updating 10 million cells from rock to all three fluids peaked at 860 MB before any vector was made, against 210 MB for no change. An update with about 2.5 billion new values didn't fit in 24 GB, though its vector of u8 did.
