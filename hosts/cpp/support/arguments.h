// The arguments of a benchmark that plays a game: how many frames, and then how many objects.
#pragma once

#include <cstdio>
#include <cstdlib>

struct Arguments {
  int frames, count;
};

// Ends the program if either number is too small.
inline Arguments parse_arguments(int argument_count, char **arguments, int usual_frames, const char *noun = "objects") {
  int frames = argument_count > 1 ? std::atoi(arguments[1]) : usual_frames;
  int count = argument_count > 2 ? std::atoi(arguments[2]) : 50'000;
  if (frames < 1 || count < 1000) {
    std::fprintf(stderr, "Give at least 1 frame, and at least 1000 %s.\n", noun);
    std::exit(2);
  }
  return {frames, count};
}
