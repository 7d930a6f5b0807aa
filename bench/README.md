# Benchmarks
simulation.stet is the main one. From the package's folder, run `stet build bench/simulation.stet -o tmp/simulation` and then `tmp/simulation 500`. processes.stet runs the same field on local layouts, scattered.stet times changes that are scattered at random, and unusual.stet times tiny and odd models.

These times are for a black-oil simulation of 10 million cells and about 20 million values in 256 partitions, on four cores of an EPYC. In most steps 1 cell in 200 changes, and in every tenth 1 in 5. Its 50 steps take 5.8 s, or 9.5 s on one core. It peaks at 940 MB, of which about 150 MB is the layout.

| Call | Mean time |
|-|-:|
| `Mesh.box` | 7 ms |
| `Layout.new` | 94 ms |
| `update` | 14 ms |
| `apply` | 4 ms |
| `apply_into` | 5 ms |
| `exchanges` | 0.06 ms |
| `refresh_copies` | 0.6 ms |
| `offset` for all of a cell's unknowns, and reading them | 5 ns |
| `offset_in` for a neighbor's pressure, and reading it | 3 ns |

`refresh_copies` is fastest if partitions that touch have numbers that are close together.

For one of those 256 partitions, `local` takes about 0.7 ms and `update` 0.1 ms. Packing for all of its neighbors takes 0.01 ms, and so does unpacking. One unknown's values have to be picked out cell by cell, so packing or unpacking pressures takes about twice as long as whole records do, and the saving is in what you carry.
