#!/bin/sh
# Stet's tests run a parallel loop in order, so this runs the benchmark's stream on real threads.
# The answers are those of the version before it had threads, and mustn't depend on the cores.
set -e

out=$(mktemp -d)
trap 'rm -rf "$out"' EXIT
stet build bench/stream.stet -o "$out/stream"

check() {
  for cores in 1 2 4; do
    found=$(STET_CORES=$cores "$out/stream" "$1" 20000000)
    if [ "$found" != "$2" ]; then
      echo "at $1% on $cores cores, expected '$2', but got '$found'" >&2
      exit 1
    fi
  done
}

check 1 "kept 251742 of 20083887 traces, 1.01% of the bytes, digest a89c4c70063e0c94
errors: 292350.5078416478 ± 1920.7947032118661
bytes: 146719974557.28308 ± 2156213857.7711515"

check 10 "kept 2587609 of 20083887 traces, 9.96% of the bytes, digest d5075a7d0869a683
errors: 295727.91825123783 ± 593.372324844013
bytes: 147203940322.03827 ± 570507416.9351323"
