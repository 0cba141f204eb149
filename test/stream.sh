#!/bin/sh
# Stet's tests run a parallel loop in order, so this runs the benchmark's stream on real threads.
# The answers are those of a scan that has no threads, and mustn't depend on the cores.
set -e

out=$(mktemp -d)
trap 'rm -rf "$out"' EXIT
stet build bench/stream.stet -o "$out/stream"

check() {
  for cores in 1 2 4; do
    found=$(STET_CORES=$cores "$out/stream" "$1" 20000000 --no-limit)
    if [ "$found" != "$2" ]; then
      echo "at $1% on $cores cores, expected '$2', but got '$found'" >&2
      exit 1
    fi
  done
}

check 1 "kept 251742 of 20083887 traces, 1.01% of the bytes, digest f1178a4d9b59f032
errors: 292349.7825389874 ± 1920.79260657248
bytes: 146719436495.5146 ± 2156207477.167516"

check 10 "kept 2587611 of 20083887 traces, 9.96% of the bytes, digest 14469d5f97cba068
errors: 295727.89563345764 ± 593.3722631379856
bytes: 147203852540.69052 ± 570506849.6062917"
