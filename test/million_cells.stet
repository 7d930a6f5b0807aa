// This benchmark checks every value, so it also serves as a test at a realistic size.

import ../bench/scattered

fn main() { scattered.run(100) }
