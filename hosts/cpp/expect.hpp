#pragma once

#include <cstdio>
#include <cstdlib>

inline void expect(bool is_true, const char *what) {
  if (is_true) return;
  std::fprintf(stderr, "FAILED: %s\n", what);
  std::exit(1);
}
