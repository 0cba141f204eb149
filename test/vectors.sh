#!/bin/sh
# A harmless edit to the scanner can make the compiler halve its vectors, which changes no answer
# but takes a quarter longer. So this looks for the hash's multiplications in 512-bit registers.
set -e

if [ "$(uname -m)" != x86_64 ]; then
  echo "only an x86-64 build has a copy for AVX-512" >"$SKIP_FILE"
  exit 0
fi

out=$(mktemp -d)
trap 'rm -rf "$out"' EXIT
stet build test/digest.stet --listing -o "$out/digest"
stet asm -v scan_blocks "$out/digest" >"$out/listing"

if ! grep -q 'vpmulld zmm' "$out/listing"; then
  echo "scan_blocks no longer hashes with 512-bit vectors" >&2
  exit 1
fi
