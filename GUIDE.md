# A guide to the code
Read README.md first, for what the package does, and NOTES.md for the rules that a change has to keep.

## Words
The examples use a row of four cells with owners [0, 0, 1, 1] and fluids [water, oil, oil, rock], whose records have 1, 2, 2 and 0 values.

                          partition 0        partition 1
    cell                  0    1    2        3    2    1
    is a copy                       yes                yes
    slot                  0    1    2        3    4    5
    place                 0    1    2        0    1    2
    record's position     0    1    3        5    5    7

| Word | Meaning | In core/ |
|-|-|-|
| position, offset | A value's index in the vector. | offsets.stet |
| slot | A record's index in the whole layout. Each cell has one, and so does each copy. Fluids change positions, but never slots. | partitioning.stet |
| home | A cell's slot in its owner's section. Cell 2's is 4. | homes.stet |
| place | A record's index in a local layout, which is its slot counted from the start of its section. | subdomain.stet |
| label | What a proof says a position is for: a record's slot or place, and an unknown. | packing.stet |
| entry | The same for a caller: a partition, a cell and an unknown. | layout.stet |
| stretch | Up to 64 consecutive cells whose homes are consecutive too, so that a loop can take them at once. | stretches.stet |
| send | A range of one partition's boundary cells that another copies. It's found before there are any slots. | boundary.stet |
| link | A send that has been given its slots at both ends. One goes from slot 4 to slot 2. | links.stet |
| exchange | The positions of all the links from one partition to another. | exchanges.stet |
| border | The places that a local layout sends to one neighbor, and those that it receives from it. | subdomain.stet |
| refresh, trade | Bringing copies up to date, within one vector or by messages. | refresh.stet, messages.stet |
| cargo | Which unknowns a message carries: whole records, or just one. | message_laws.stet |

## Where things are
cellpack.stet and black_oil.stet are all that callers import, and core/ does the work.

- **`Layout.new`** starts in layout.stet. partitioning.stet gives out the slots, once, and offsets.stet turns them into positions.
- **`Layout.update`** has changes.stet plan the remap, and then moves the offsets by shifts.stet's distances. remap.stet applies a remap on one core, and moves.stet on several.
- **A local layout** is in local_layout.stet, with its notices and messages in messages.stet and unknown_messages.stet.

A claim about one call is on its function, and those that span several calls are in the proved*.stet files at the top. core/packing.stet says plainly what a packed vector is. The files in core/ that end in "meaning" or "laws" have the other terms that claims use, and what follows from them. core/proofs/ has the lemmas, and proofs/found/ has the searches that `stet prove` saves, which are committed but never edited.

## Tests and benchmarks
.ci/run has the commands that a change has to pass.

| Where | What it has |
|-|-|
| tests/ | Tests of the public calls, which `stet test` runs. They share model.tests, which is the plain model, samples.tests and helpers.tests. |
| A .tests file beside a module | Tests of that module's insides. |
| test/ | Scripts that run built programs, at full size or from C. Only `stet test --scripts` runs them, and Stet chooses the folder's name. |
| bench/ | The benchmarks, which [bench/README.md](bench/README.md) describes. |
