#!/bin/sh
# No answer may depend on the processor or the number of cores. This runs a design session with and
# without AVX-512, on several counts of cores, and compares the digests of all its answers.
set -eu

built=$(mktemp -d)
trap 'rm -rf "$built"' EXIT

stet build bench/session.stet -o "$built/widest" >/dev/null
stet build bench/session.stet --no-avx512 -o "$built/narrower" >/dev/null

expected=$(STET_CORES=1 "$built/widest" 2 2>/dev/null)
[ -n "$expected" ]
for program in widest narrower; do
  for cores in 1 2 3 4 8; do
    found=$(STET_CORES=$cores "$built/$program" 2 2>/dev/null)
    if [ "$found" != "$expected" ]; then
      echo "$program on $cores cores gives $found, and not $expected" >&2
      exit 1
    fi
  done
done

# The awkward operands have to give the plain machine's answers in narrower vectors too.
stet build test/vectors.stet --no-avx512 -o "$built/vectors" >/dev/null
"$built/vectors"
