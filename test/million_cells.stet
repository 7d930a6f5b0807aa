// The benchmark checks every value, so it also serves as a test at a realistic size.

import ../bench/main as bench

fn main() { bench.run(100) }
