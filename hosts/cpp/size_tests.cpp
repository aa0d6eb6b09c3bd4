// Pushes huge and hostile photographs through the built library, and measures its time and memory.
#include <sys/resource.h>

#include <chrono>
#include <cstdio>
#include <functional>
#include <random>

#include "despeck.hpp"
#include "dive.hpp"
#include "expect.hpp"

namespace {

using Bytes = std::vector<uint8_t>;
using Tile = std::vector<Bytes>;

int64_t peak_megabytes() {
  rusage usage;
  getrusage(RUSAGE_SELF, &usage);
  return usage.ru_maxrss / 1024;
}

Tile gray_tile(int width, int height, const std::function<uint8_t(int, int)> &level_at) {
  Tile tile(height);
  for (int y = 0; y < height; y++) {
    for (int x = 0; x < width; x++) tile[y].insert(tile[y].end(), 3, level_at(x, y));
  }
  return tile;
}

// Cleans an RGB photograph that repeats the tile, and returns the number of specks.
int64_t clean(const char *name, const Tile &tile, int64_t width, int64_t height,
              const despeck::Settings &settings = despeck::standard_settings()) {
  const auto start = std::chrono::steady_clock::now();
  despeck::Remover remover({width, height, despeck_Format_rgb8}, settings);
  Bytes pixels(remover.row_size());
  int64_t released = 0, specks = 0;
  for (int64_t y = 0; y < height; y++) {
    const Bytes &part = tile[y % tile.size()];
    for (size_t at = 0; at < pixels.size(); at += part.size()) {
      std::copy_n(part.begin(), std::min(part.size(), pixels.size() - at), pixels.begin() + at);
    }
    for (const auto &row : remover.push(pixels)) {
      expect(row.y == released++, "rows are in order");
      specks += despeck::specks(row).size();
    }
  }

  expect(released == height, "every row comes out");
  const std::chrono::duration<double> time = std::chrono::steady_clock::now() - start;
  std::printf("%s, %ld x %ld: %ld specks, %.2f s, peak %ld MB\n", name, width, height, specks, time.count(), peak_megabytes());
  return specks;
}

}  // namespace

int main() {
  const Dive dive(1500, 1000);
  Tile dive_tile;
  for (int y = 0; y < 1000; y++) dive_tile.push_back(dive.with_backscatter(dive.clear_row(y), y));
  std::mt19937 random;
  const Tile noise = gray_tile(1000, 1000, [&](int, int) { return random(); });
  const Tile checks = gray_tile(2, 2, [](int x, int y) { return x == y ? 255 : 0; });
  const Tile dots = gray_tile(10, 10, [](int x, int y) { return x < 2 && y < 2 ? 255 : 0; });
  const int64_t tiles_megabytes = peak_megabytes();

  // The peak never falls, so these go from the least memory to the most.
  expect(clean("a strip", dots, 100, 1'000'000) == 1'000'000, "each dot of a tall strip is found");
  expect(peak_megabytes() - tiles_megabytes < 5, "a million rows and a million specks take no more than a few do");
  expect(clean("a dive", dive_tile, 9000, 6000) > 12'000, "specks are found all over a camera's photograph");
  expect(peak_megabytes() - tiles_megabytes < 15, "a photograph of 162 MB takes under 15");
  clean("noise", noise, 9000, 2000);
  expect(clean("checks", checks, 9000, 2000) == 0, "one blob with nine million runs is left");
  expect(clean("dots", dots, 9000, 2000) == 180'000, "each of 180,000 dots is found");
  expect(clean("a mosaic", dive_tile, 30'000, 20'000) > 130'000, "specks are found all over a huge photograph");
  expect(peak_megabytes() - tiles_megabytes < 50, "a photograph of 1,800 MB takes under 50");

  // The brightness across this wraps a 32-bit total, and each square's own is the most that it can be.
  despeck::Settings largest = despeck::standard_settings();
  largest.max_size = 1000;
  const Tile moon = gray_tile(3000, 2100, [](int x, int y) { return std::hypot(x - 1499.5, y - 1049.5) < 500 ? 255 : 230; });
  expect(clean("the largest specks", moon, 12'000, 2100, largest) == 4, "a speck of the largest size is found");
}
