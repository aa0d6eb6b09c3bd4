// Tests the built library through despeck.hpp.
#include <algorithm>
#include <cstdio>
#include <cstdlib>
#include <vector>

#include "despeck.hpp"

namespace {

using Bytes = std::vector<uint8_t>;

void expect(bool is_true, const char *what) {
  if (is_true) return;
  std::fprintf(stderr, "FAILED: %s\n", what);
  std::exit(1);
}

template <class Exception, class Action>
bool throws(Action action) {
  try {
    action();
  } catch (const Exception &) {
    return true;
  }
  return false;
}

void rows_come_out_in_order() {
  const int height = 250;
  despeck::Remover remover({.width = 5, .height = height, .format = despeck_Format_rgb16});
  expect(remover.row_size() == 30, "a row has six bytes for each pixel");

  int64_t released = 0;
  for (int y = 0; y < height; y++) {
    for (const auto &row : remover.push(Bytes(30, y))) {
      expect(row.y == released, "rows are in order");
      expect(std::ranges::equal(despeck::pixels(row), Bytes(30, released)), "a row keeps its pixels");
      released++;
    }
    if (y < height - 1) expect(released == std::max<int64_t>(0, y + 1 - remover.delay()), "the delay is exact");
  }
  expect(released == height, "the last push gives back the rest");
}

void mistakes_are_refused() {
  const despeck::Photo photo{.width = 4, .height = 1, .format = despeck_Format_gray8};
  despeck::Remover remover(photo);
  expect(throws<std::invalid_argument>([&] { (void)remover.push(Bytes(3)); }), "a short row is refused");
  expect(remover.push(Bytes(4)).size() == 1, "a refused row can be pushed again");
  expect(throws<std::out_of_range>([&] { (void)remover.push(Bytes(4)); }), "an extra row is refused");

  for (despeck::Photo bad : {despeck::Photo{0, 1, despeck_Format_gray8}, {1, -1, despeck_Format_gray8}, {1, 1, 99}}) {
    expect(throws<std::invalid_argument>([&] { despeck::Remover{bad}; }), "a bad size or format is refused");
  }

  despeck::Settings settings = despeck::standard_settings();
  settings.max_size = 0;
  expect(throws<std::invalid_argument>([&] { despeck::Remover(photo, settings); }), "a bad setting is refused");
}

}  // namespace

int main() {
  rows_come_out_in_order();
  mistakes_are_refused();
}
