# Notes

## Open questions about the spec
- **Does rock count as touching?** Taken literally: yes. Only the mesh says which cells touch, so a
  partition gets a copy of an outside cell even if that cell touches nothing of its own but rock, and
  a copy of rock is an empty record. So no change of fluids can alter who copies whom. A caller who
  wants no copies across rock can leave those connections out of the mesh.
- **Is there one vector in all, or one for each partition?** Taken as one in all, in which each
  partition has one unbroken section. A layout always describes the whole model.
- **Should a stale vector be refused?** Taken as no, since the vector is the caller's own list and
  only its size can be checked. So when an update keeps the size, a remap that's skipped or applied
  twice gives wrong values and no error. To refuse that, the package would need a vector type that
  knows which layout it's for.
- **Which unknowns go with which fluids?** The spec doesn't say, so the caller does, in a schema.

## Rules that must always hold
1. Every unknown that a cell needs has exactly one owner, and rock has no unknowns.
2. The vector has no gaps, and no two values share a place in it.
3. A partition's interior cells come first, then its boundary cells, and then its copies.
4. A partition has copies of exactly those outside cells that touch its own.
5. After a remap, every value that survives has the same bits, and every new one is my default.
6. After an exchange, every copy equals its owner's record, and no owned value has changed.
7. A call that's refused changes nothing.
8. `apply_into` and `refresh_copies` allocate nothing on a small model. On a large one they may
   allocate a little to share the work among cores, which mustn't grow with the model.

## Other rules
- Sections are in order of partition, and a partition may own nothing.
- Interior cells are in order of their numbers. Boundary cells are ordered by the list of partitions
  that copy them, and then by number. Copies are in the same order as the records that they copy.
- A value survives if its cell needs the same unknown before and after an update. An unknown that
  vanishes and later comes back gets the default.
- An update may turn any cell into rock, or rock into any other cell. The mesh, the owners and the
  schema are fixed for the life of a layout.
- Touching goes both ways. A repeated connection, or one from a cell to itself, has no effect.
- Two partitions that touch have an exchange each way, even while it has no values to carry.
