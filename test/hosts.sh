#!/bin/sh
# Builds the library for C++, and runs the callers in hosts/cpp. It runs in the package's folder.
set -eu

stet build --lib c scene.stet -o dist/c

# Compiles FOLDER/NAME.cpp to dist/NAME.
compile() {
  c++ -std=c++20 -O2 -Wall -Wextra -Werror -ffp-contract=off -fvisibility=hidden -iquote dist/c \
    "$1" dist/c/libscene.a -pthread -o "dist/$(basename "$1" .cpp)"
}

# The README's example has to print what the README shows.
readme_block() { sed -n '/^```'"$1"'$/,/^```$/p' README.md | sed '1d;$d'; }
readme_block cpp > dist/example.cpp
compile dist/example.cpp
dist/example > dist/example.txt
readme_block text | diff - dist/example.txt

for demo in demo settings_demo; do
  compile hosts/cpp/demos/$demo.cpp
  dist/$demo > dist/$demo.txt
  diff hosts/cpp/demos/$demo.expected dist/$demo.txt
done

compile hosts/cpp/tests/tests.cpp
dist/tests

# Small runs, so that the benchmarks keep working.
compile hosts/cpp/benchmarks/bench.cpp
dist/bench 100 > /dev/null
for benchmark in frames weeding stereo churn; do
  compile hosts/cpp/benchmarks/$benchmark.cpp
  dist/$benchmark 20 1000 > /dev/null
done
