#!/bin/sh
# Runs an optimized build of the simulation at its full size, of 10 million cells. The totals are
# those that the package gave before it was tuned.
set -eu

expected="Totals { runs: 14109372, fills: 14297300, exchange_runs: 105850, \
unknowns: 367964211592.728, pressures: 118834701440, other_vectors: 158101541.57999197 }"

stet build bench/simulation.stet -o tmp/simulation
output=$(tmp/simulation 500)
echo "$output"
test "$(echo "$output" | tail -n 1)" = "$expected"

# Stet's own tests run parallel loops in order, so only a built program can try other core counts.
on_one_core=$(STET_CORES=1 tmp/simulation 100 | grep '^Totals')
for cores in 2 3; do
  test "$(STET_CORES=$cores tmp/simulation 100 | tail -n 1)" = "$on_one_core"
done
