#!/bin/sh
# No answer may depend on the processor or the number of cores. This runs a design session and
# some plans with and without AVX-512, on several counts of cores, and compares all their answers.
set -eu

built=$(mktemp -d)
trap 'rm -rf "$built"' EXIT

# Takes a program's source, and then its arguments.
compare() {
  source=$1
  shift
  stet build "$source" -o "$built/widest" >/dev/null
  stet build "$source" --no-avx512 -o "$built/narrower" >/dev/null

  expected=$(STET_CORES=1 "$built/widest" "$@" 2>/dev/null)
  [ -n "$expected" ]
  for program in widest narrower; do
    for cores in 1 2 3 4 8; do
      found=$(STET_CORES=$cores "$built/$program" "$@" 2>/dev/null)
      if [ "$found" != "$expected" ]; then
        echo "$source, $program on $cores cores gives $found, and not $expected" >&2
        exit 1
      fi
    done
  done
}

compare bench/session.stet 2
compare test/plans.stet

# The awkward operands have to give the plain machine's answers in narrower vectors too.
stet build test/vectors.stet --no-avx512 -o "$built/vectors" >/dev/null
"$built/vectors"
