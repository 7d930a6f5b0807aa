# Notes

## Rules that must always hold
1. Every unknown that a cell needs has exactly one owner, and rock has no unknowns.
2. The vector has no gaps, and no two values share a position in it.
3. A partition's interior cells come first, then its boundary cells, and then its copies.
4. A partition has copies of exactly those outside cells that touch its own.
5. After a remap, every value that survives has the same bits, and every new one is the caller's
   default.
6. A refresh, or a trade among processes that are in step, gives each copy of the unknowns that it
   carries its owner's value, bit for bit, and changes no other value. So trading each unknown in
   turn does the same as trading whole records.
7. Local layouts that update together and trade whole records hold, bit for bit, what the whole
   layout's sections would after the same update and refresh.
8. Among one model's local layouts, an accepted message never puts a value on a different cell or
   unknown from the one it came from.
9. A call that's refused changes nothing.
10. Unpacking allocates nothing, and nor does packing into a reused message that has room. Nor do
    `apply_into` and `refresh_copies`, except for a little to share a large model's work among
    cores, which mustn't grow with the model.
11. A local layout's memory, and the time of each call on it, depend on its own cells and copies, and
    not on the model's size or partition count.

## Other rules
- Sections are in order of partition, and a partition may own nothing. Its neighbors are listed in
  rising order.
- Interior cells are in order of their numbers. Boundary cells are ordered by the list of partitions
  that copy them, and then by number. Copies are in the same order as the records that they copy.
- A value survives if its cell needs the same unknown before and after an update. An unknown that
  vanishes and later comes back gets the default.
- An update may turn any cell into rock, or rock into any other cell. The mesh, the owners and the
  schema are fixed for the life of a layout.
- Only the mesh says which cells touch, so rock touches too, and a copy of it is an empty record.
  Touching goes both ways, and a repeated connection, or one from a cell to itself, has no effect.
- A local layout refuses to make a notice or a message for a partition that doesn't exist, as for any
  other that isn't its neighbor. It doesn't panic.
- A message of one unknown has the fluids of every cell that its receiver copies from its sender, and
  a value for each that needs the unknown. It's refused whenever those fluids differ, even if that
  doesn't affect its unknown, and whenever the receiver names another, even if it has no values.
- A notice or a message with several faults is refused for the first of these: its receiver, its
  sender, being repeated, its unknown, its number of cells, its fluids, its number of values. A fault
  in the caller's own list or vector comes before those, and a missing notice comes last.
- Naming an unknown that the schema doesn't have panics, even in a call that would be refused or
  would give none. A message that arrives with such an unknown in it is only refused.
