#!/bin/sh
# Builds the library, and runs each C++ program against it. It runs in the package's folder.
set -eu

stet build --lib c steady.stet -o dist/c
cc -O2 -c dist/c/steady_rt.c -o dist/steady_rt.o
for program in demo tests; do
  c++ -std=c++17 -O2 -Wall -Wextra -Werror -iquote dist/c "hosts/cpp/$program.cpp" \
    dist/steady_rt.o dist/c/libsteady.a -pthread -o "dist/$program"
  "dist/$program"
done
