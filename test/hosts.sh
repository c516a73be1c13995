#!/bin/sh
# Builds the library for C++, and runs the callers in hosts/cpp. It runs in the package's folder.
set -eu

stet build --lib c scene.stet -o dist/c

compile() {
  c++ -std=c++20 -O2 -Wall -Wextra -Werror -ffp-contract=off -fvisibility=hidden -iquote dist/c \
    "hosts/cpp/$1.cpp" dist/c/libscene.a -pthread -o "dist/$1"
}

for demo in demo settings_demo; do
  compile $demo
  dist/$demo > dist/$demo.txt
  diff hosts/cpp/$demo.expected dist/$demo.txt
done

compile tests
dist/tests

# Small runs, so that the benchmarks keep working.
compile bench
dist/bench 100 > /dev/null
compile frames
dist/frames 20 1000 > /dev/null
compile weeding
dist/weeding 20 1000 > /dev/null
compile stereo
dist/stereo 20 1000 > /dev/null
compile churn
dist/churn 20 1000 > /dev/null
