// Times a call many times over, in microseconds.
#pragma once

#include <algorithm>
#include <chrono>
#include <numeric>
#include <vector>

struct Timer {
  std::vector<double> times;

  template <class Call> void time(Call call) {
    auto start = std::chrono::steady_clock::now();
    call();
    times.push_back(std::chrono::duration<double, std::micro>(std::chrono::steady_clock::now() - start).count());
  }

  double least() const { return *std::min_element(times.begin(), times.end()); }
  double most() const { return *std::max_element(times.begin(), times.end()); }
  double total() const { return std::accumulate(times.begin(), times.end(), 0.0); }
  double mean() const { return total() / times.size(); }

  double median() {
    std::sort(times.begin(), times.end());
    return times[times.size() / 2];
  }
};
