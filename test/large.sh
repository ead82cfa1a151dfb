#!/bin/sh
# Fits a million rows, and checks that the number of cores doesn't change a result.
set -e

stet build bench/main.stet -o tmp/bench
million=$(tmp/bench 1000000)
echo "$million"
test "${million##*loss: }" = 0.5767030638366856

one_table=$(ONE_TABLE=1 tmp/bench 1000000)
echo "$one_table"
test "${one_table##*loss: }" = 0.5767030638366856

# This one has weights, offsets and a least leaf weight.
tmp/bench 1000000 50

for least_weight in "" 0 50; do
  one_core=$(STET_CORES=1 tmp/bench 50000 $least_weight)
  four_cores=$(STET_CORES=4 tmp/bench 50000 $least_weight)
  test "${one_core##*loss: }" = "${four_cores##*loss: }"
done
