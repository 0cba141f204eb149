#!/bin/sh
# Stet's tests run a parallel loop in order, so this runs the benchmark's stream on real threads.
# The answers are those of a scan that has no threads, and mustn't depend on the cores.
set -e

out=$(mktemp -d)
trap 'rm -rf "$out"' EXIT
stet build bench/stream.stet -o "$out/stream"

check() {
  percent=$1 expected=$2
  shift 2
  for cores in 1 2 4; do
    found=$(STET_CORES=$cores "$out/stream" "$percent" 20000000 "$@")
    if [ "$found" != "$expected" ]; then
      echo "at $percent% $* on $cores cores, expected '$expected', but got '$found'" >&2
      exit 1
    fi
  done
}

check 1 "kept 251742 of 20083887 traces, 1.01% of the bytes, digest f1178a4d9b59f032
errors: 292349.7825389874 ± 1920.79260657248
bytes: 146719436495.5146 ± 2156207477.167516" --no-limit

check 10 "kept 2587611 of 20083887 traces, 9.96% of the bytes, digest 14469d5f97cba068
errors: 295727.89563345764 ± 593.3722631379856
bytes: 147203852540.69052 ± 570506849.6062917" --no-limit

check 1 "kept 238428 of 20083887 traces, 0.93% of the bytes, digest 55c04d2003b64331
errors: 289964.1988479131 ± 2447.9302708357573
bytes: 149293446091.4813 ± 2223024183.4636908"

check 10 "kept 2497745 of 20083887 traces, 9.57% of the bytes, digest 7b8c706a41a3a172
errors: 296638.5250258683 ± 677.7179522146528
bytes: 146988261739.5481 ± 566599334.0950834"

check 1 "kept 206730 of 20062612 traces, 0.80% of the bytes, digest d231a7e4a36287d4
errors: 198674.37318886965 ± 1772.5177606287418
bytes: 148886992789.6714 ± 3522816297.8118896" --routes 500
