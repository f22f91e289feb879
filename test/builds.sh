#!/bin/sh
# Checks that each kind of build gives the pinned plans, to a careful caller and to a careless one.
# It runs in the package's folder.
set -eu

for kind in "" --dev --min --no-avx512; do
  built="dist/pinned$kind"
  stet build --lib c steady.stet $kind -o "$built"
  cc -O2 -c "$built/steady_rt.c" -o "$built.o"
  for flags in -O0 "-O2 -ffast-math"; do
    echo "library: ${kind:-plain}, caller: $flags"
    c++ -std=c++17 $flags -Wall -Wextra -Werror -iquote "$built" hosts/cpp/pinned.cpp \
      "$built.o" "$built/libsteady.a" -pthread -o "$built.run"
    "$built.run"
  done
done
