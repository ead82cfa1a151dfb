#!/bin/sh
# Checks that a wide table takes at most four times as long as a tall one with as many cells, and
# under 1.5 GB. It goes by CPU time, since the other scripts run beside it. The hashes were recorded
# when every column had a histogram of 256 bins.
set -e

stet build bench/shapes.stet -o tmp/shapes
read -r _ tall_cpu _ tall_hash <<END
$(tmp/shapes 1000000 20 numbers 0)
END
read -r _ wide_cpu wide_peak wide_hash <<END
$(tmp/shapes 1000 20000 numbers 0)
END

echo "tall: $tall_cpu ms, wide: $wide_cpu ms and $wide_peak MB"
test "$tall_hash $wide_hash" = "32ee41df210f fc681bff74bd"
test "$wide_cpu" -le $((4 * tall_cpu))
test "$wide_peak" -lt 1500
