// Pushes huge and hostile photographs through the built library, and measures its time and memory.
#include <sys/resource.h>

#include <chrono>
#include <cstdio>
#include <functional>
#include <random>

#include "despeck.hpp"
#include "dive.hpp"
#include "expect.hpp"

namespace {

using Bytes = std::vector<uint8_t>;
using Tile = std::vector<Bytes>;

int64_t peak_megabytes() {
  rusage usage;
  getrusage(RUSAGE_SELF, &usage);
  return usage.ru_maxrss / 1024;
}

Tile gray_tile(int width, int height, const std::function<uint8_t(int, int)> &level_at) {
  Tile tile(height);
  for (int y = 0; y < height; y++) {
    for (int x = 0; x < width; x++) tile[y].insert(tile[y].end(), 3, level_at(x, y));
  }
  return tile;
}

Tile mask_tile(int width, int height, const std::function<bool(int, int)> &is_masked) {
  Tile tile(height);
  for (int y = 0; y < height; y++) {
    for (int x = 0; x < width; x++) tile[y].push_back(is_masked(x, y));
  }
  return tile;
}

std::span<const uint8_t> repeat_row(const Tile &tile, int64_t y, Bytes &row) {
  const Bytes &part = tile[y % tile.size()];
  for (size_t at = 0; at < row.size(); at += part.size()) {
    std::copy_n(part.begin(), std::min(part.size(), row.size() - at), row.begin() + at);
  }
  return row;
}

struct Counts {
  int64_t specks = 0, left = 0;
  uint64_t area_left = 0;

  bool operator==(const Counts &) const = default;
};

// Cleans an RGB photograph that repeats the tile and any mask, and counts what's listed.
Counts clean(const char *name, const Tile &tile, int64_t width, int64_t height, const Tile &mask = {},
             const despeck::Settings &settings = despeck::standard_settings()) {
  const auto start = std::chrono::steady_clock::now();
  despeck::Remover remover({width, height, despeck_Format_rgb8}, settings);
  Bytes pixels(remover.row_size()), mask_bytes(width);
  int64_t released = 0;
  Counts counts;
  for (int64_t y = 0; y < height; y++) {
    const auto mask_row = mask.empty() ? std::nullopt : std::optional(repeat_row(mask, y, mask_bytes));
    for (const auto &row : remover.push(repeat_row(tile, y, pixels), mask_row)) {
      expect(row.y == released++, "rows are in order");
      counts.specks += despeck::specks(row).size();
      for (const auto &blob : despeck::left_blobs(row)) {
        expect(blob.bounds.top <= row.y && row.y < blob.bounds.bottom, "a blob comes with one of its own rows");
        counts.left++;
        counts.area_left += blob.area;
      }
    }
  }

  expect(released == height, "every row comes out");
  const std::chrono::duration<double> time = std::chrono::steady_clock::now() - start;
  std::printf("%s, %ld x %ld: %ld specks, %ld left, %.2f s, peak %ld MB\n", name, width, height, counts.specks, counts.left,
              time.count(), peak_megabytes());
  return counts;
}

}  // namespace

int main() {
  const Dive dive(1500, 1000);
  Tile dive_tile;
  for (int y = 0; y < 1000; y++) dive_tile.push_back(dive.with_backscatter(dive.clear_row(y), y));
  std::mt19937 random;
  const Tile noise = gray_tile(1000, 1000, [&](int, int) { return random(); });
  const Tile checks = gray_tile(2, 2, [](int x, int y) { return x == y ? 255 : 0; });
  const Tile dots = gray_tile(10, 10, [](int x, int y) { return x < 2 && y < 2 ? 255 : 0; });
  const Tile dashes = gray_tile(2, 4, [](int x, int y) { return x == 0 && y < 3 ? 255 : 0; });
  const Tile rope = gray_tile(100, 1, [](int x, int) { return x == 50 ? 255 : 0; });
  const Tile blank = mask_tile(1500, 1, [](int, int) { return false; });
  const Tile plain = mask_tile(1500, 1000, [](int x, int) { return x < 750; });
  const Tile ragged = mask_tile(1500, 1000, [&](int x, int) { return x < 750 && random() % 2 == 0; });
  const Tile beside_dots = mask_tile(20, 1, [](int x, int) { return x == 2; });
  const Tile beside_dashes = mask_tile(2, 4, [](int x, int y) { return x == 1 && y == 3; });
  const int64_t tiles_megabytes = peak_megabytes();

  // The peak never falls, so these go from the least memory to the most.
  expect(clean("a strip", dots, 100, 1'000'000) == Counts{1'000'000, 0, 0}, "each dot of a tall strip is found");
  expect(clean("a masked strip", dots, 100, 300'000, beside_dots) == Counts{150'000, 150'000, 600'000},
         "each dot that's beside the mask is left");
  expect(clean("a strip of dashes", dashes, 100, 100'000) == Counts{0, 1'250'000, 3'750'000}, "each dash is listed");
  expect(clean("a rope", rope, 100, 1'000'000) == Counts{0, 1, 1'000'000}, "a blob of a million rows is listed once");
  expect(peak_megabytes() - tiles_megabytes < 5, "a million rows and a million specks take no more than a few do");
  expect(clean("a dive", dive_tile, 9000, 6000).specks > 12'000, "specks are found all over a camera's photograph");
  expect(clean("a blank mask", dive_tile, 9000, 6000, blank).specks > 12'000, "a blank mask hides no specks");
  expect(clean("a plain mask", dive_tile, 9000, 6000, plain).specks > 6000, "specks are found beside a plain mask");
  expect(clean("a ragged mask", dive_tile, 9000, 6000, ragged).specks > 6000, "specks are found beside a ragged mask");
  expect(peak_megabytes() - tiles_megabytes < 15, "a photograph of 162 MB takes under 15");
  clean("noise", noise, 9000, 2000);
  expect(clean("checks", checks, 9000, 2000) == Counts{0, 1, 9'000'000}, "one blob with nine million runs is left");
  expect(clean("dots", dots, 9000, 2000) == Counts{180'000, 0, 0}, "each of 180,000 dots is found");
  expect(clean("dashes", dashes, 9000, 2000) == Counts{0, 2'250'000, 6'750'000}, "each of two million dashes is listed");
  expect(clean("masked dashes", dashes, 9000, 2000, beside_dashes) == Counts{0, 2'250'000, 6'750'000},
         "each dash is listed if they all touch the mask, and have to stay whole");
  expect(clean("a mosaic", dive_tile, 30'000, 20'000).specks > 130'000, "specks are found all over a huge photograph");
  expect(peak_megabytes() - tiles_megabytes < 50, "a photograph of 1,800 MB takes under 50");

  // The brightness across this wraps a 32-bit total, and each square's own is the most that it can be.
  despeck::Settings largest = despeck::standard_settings();
  largest.max_size = 1000;
  const Tile moon = gray_tile(3000, 2100, [](int x, int y) { return std::hypot(x - 1499.5, y - 1049.5) < 500 ? 255 : 230; });
  expect(clean("the largest specks", moon, 12'000, 2100, {}, largest).specks == 4, "a speck of the largest size is found");
  const Tile sky = mask_tile(3000, 2100, [](int x, int y) { return std::hypot(x - 1499.5, y - 1049.5) > 1000; });
  expect(clean("the largest, masked", moon, 12'000, 2100, sky, largest).specks == 4,
         "a speck of the largest size is found in a square that's partly masked");
  const Tile ripples = gray_tile(3000, 2100, [&](int x, int y) {
    return std::hypot(x - 1499.5, y - 1049.5) < 500 ? 255 : 100 + 6 * std::sin(x / 9.0) - (random() % 25 == 0 ? 20 : 0);
  });
  expect(clean("the largest, in ripples", ripples, 12'000, 2100, {}, largest).specks == 4,
         "a speck of the largest size is found among strays in ripples");
}
