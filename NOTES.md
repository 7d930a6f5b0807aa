# Notes

## Open questions about the spec
- Should a message of one unknown be accepted after a missed update, if its values would still land
  on the right cells, as pressures do when oil has turned to gas? The ticket doesn't say. It's
  refused for now, as whole records are, so that rule 14 holds even then.

## Rules that must always hold
1. Every unknown that a cell needs has exactly one owner, and rock has no unknowns.
2. The vector has no gaps, and no two values share a place in it.
3. A partition's interior cells come first, then its boundary cells, and then its copies.
4. A partition has copies of exactly those outside cells that touch its own.
5. After a remap, every value that survives has the same bits, and every new one is my default.
6. After an exchange of whole records, every copy equals its owner's record, and no owned value has
   changed.
7. A call that's refused changes nothing.
8. `apply_into` and `refresh_copies` allocate nothing on a small model. On a large one they may
   allocate a little to share the work among cores, which mustn't grow with the model.
9. Local layouts that update together and trade whole records hold, bit for bit, what the whole
   layout's sections would after the same update and refresh.
10. Among one model's local layouts, an accepted message never puts a value on a different cell or
    unknown from the one it came from. That goes for a message of one unknown too.
11. A local layout's memory, and the time of each call on it, depend on its own cells and copies, and
    not on the model's size or partition count.
12. Unpacking allocates nothing, and nor does packing into a reused message that has room.
13. When neighbors that have updated together trade one unknown, each copy of it gets its owner's
    value, bit for bit, and no other value changes.
14. Trading each unknown in turn gives the same vectors as trading whole records.

## Other rules
- Sections are in order of partition, and a partition may own nothing.
- Interior cells are in order of their numbers. Boundary cells are ordered by the list of partitions
  that copy them, and then by number. Copies are in the same order as the records that they copy.
- A value survives if its cell needs the same unknown before and after an update. An unknown that
  vanishes and later comes back gets the default.
- An update may turn any cell into rock, or rock into any other cell. The mesh, the owners and the
  schema are fixed for the life of a layout.
- Touching goes both ways. A repeated connection, or one from a cell to itself, has no effect.
- Two partitions that touch have an exchange each way, even while it has no values to carry.
- Rock counts as touching. Only the mesh says which cells touch, so no change of fluids can alter who
  copies whom, and a copy of rock is an empty record.
- A local layout refuses to make a notice or a message for a partition that doesn't exist, as for any
  other that isn't its neighbor. It doesn't panic.
- A notice or a message with several faults is refused for the first of these: its receiver, its
  sender, being repeated, its unknown, its number of cells, its fluids, its number of values. So a
  missed update is reported as different fluids, even if it changed the number of values. A fault in
  the caller's own list or vector comes before those, and a missing notice comes last.
- A message of one unknown is refused if the receiver names another, even if it has no values.
- Naming an unknown that the schema doesn't have panics, even in a call that would be refused. A
  message that arrives with such an unknown in it is only refused.
