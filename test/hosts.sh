#!/bin/sh
# Stet's tests run vector code a lane at a time, so this runs the real instructions of each build.
# All must give one digest. If it changes, this version decides differently from earlier ones.
set -e

expected="301402 kept, digest 4a865de036a9c289; with the limit, 124133 kept, digest 29d9f58a85fe4325"
expected="$expected; with routes, 108903 kept, digest 73a0a0830f2ceec6"
source=test/digest.stet
out=$(mktemp -d)
trap 'rm -rf "$out"' EXIT

check() {
  name=$1
  shift
  found=$("$@")
  if [ "$found" != "$expected" ]; then
    echo "$name: expected '$expected', but got '$found'" >&2
    exit 1
  fi
  echo "$name: $found"
}

stet build $source -o "$out/widest"
check "the widest vectors" "$out/widest"

stet build $source --no-avx512 -o "$out/narrow"
check "without AVX-512" "$out/narrow"

stet build $source --dev -o "$out/scalar"
check "without vectors" "$out/scalar"

if ! command -v node >/dev/null; then
  echo "the JavaScript and Wasm builds need node" >"$SKIP_FILE"
  exit 0
fi

stet build $source --js "$out/js"
check "JavaScript" node "$out/js/digest.js"

stet build $source --target wasm32-wasip1 -o "$out/main.wasm"

# With its fast calls into WASI, node 22 itself often ends with a segfault on a busy machine.
check "Wasm" node --no-warnings --no-turbo-fast-api-calls -e '
  const wasi = new (require("node:wasi").WASI)({ version: "preview1" });
  const code = require("node:fs").readFileSync(process.argv[1]);
  WebAssembly.instantiate(code, wasi.getImportObject()).then(({ instance }) => wasi.start(instance));
' "$out/main.wasm"
