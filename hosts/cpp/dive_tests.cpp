// Cleans made-up photographs, whose true look is known, and measures the result.
#include <array>
#include <cstdio>
#include <future>

#include "despeck.hpp"
#include "dive.hpp"
#include "expect.hpp"

namespace {

void backscatter_goes_and_the_subject_stays(bool is_masked) {
  const despeck::Photo photo{.width = 3000, .height = 2000, .format = despeck_Format_rgb8};
  const Dive dive(photo.width, photo.height);
  despeck::Remover remover(photo);

  // A pixel is visibly wrong if one of its colours is this far from the photograph with no backscatter.
  auto is_wrong = [](std::span<const uint8_t> row, std::span<const uint8_t> clear, int64_t x) {
    return std::ranges::any_of(std::array{0, 1, 2}, [&](int c) { return std::abs(row[3 * x + c] - clear[3 * x + c]) > 20; });
  };

  std::vector<uint8_t> mask(photo.width);
  int64_t water_before = 0, water_after = 0, subject = 0, subject_harmed = 0;
  for (int64_t y = 0; y < photo.height; y++) {
    for (int64_t x = 0; is_masked && x < photo.width; x++) mask[x] = !dive.is_water(x, y);
    const auto pixels = dive.with_backscatter(dive.clear_row(y), y);
    for (const auto &row : is_masked ? remover.push(pixels, mask) : remover.push(pixels)) {
      const auto clear = dive.clear_row(row.y), shot = dive.with_backscatter(clear, row.y);
      for (int64_t x = 0; x < photo.width; x++) {
        const bool was_wrong = is_wrong(shot, clear, x), is_still_wrong = is_wrong(despeck::pixels(row), clear, x);
        if (dive.is_water(x, row.y)) {
          water_before += was_wrong;
          water_after += is_still_wrong;
        } else {
          subject++;
          subject_harmed += is_still_wrong && !was_wrong;
        }
      }
    }
  }

  std::printf("Of %ld spoiled pixels in the water, %ld are left. Of %ld in the fish and the reef, %ld were harmed.\n",
              water_before, water_after, subject, subject_harmed);
  expect(water_after * 20 < water_before, "95% of the backscatter in the water goes");
  expect(subject_harmed * 3000 < subject, "under one in 3,000 of the subject's pixels is harmed");
  if (is_masked) expect(subject_harmed == 0, "none of a masked subject is harmed");
}

// A batch tool may clean one photograph on each core.
void removers_on_several_threads_give_the_same_bytes() {
  auto clean = [] {
    const Dive dive(900, 600);
    despeck::Remover remover({900, 600, despeck_Format_rgb8});
    std::vector<uint8_t> cleaned;
    for (int y = 0; y < 600; y++) {
      for (const auto &row : remover.push(dive.with_backscatter(dive.clear_row(y), y))) {
        std::ranges::copy(despeck::pixels(row), std::back_inserter(cleaned));
      }
    }
    return cleaned;
  };

  const std::vector<uint8_t> alone = clean();
  std::array<std::future<std::vector<uint8_t>>, 4> jobs;
  for (auto &job : jobs) job = std::async(std::launch::async, clean);
  for (auto &job : jobs) expect(job.get() == alone, "threads don't disturb each other");
}

}  // namespace

int main() {
  for (bool is_masked : {false, true}) backscatter_goes_and_the_subject_stays(is_masked);
  removers_on_several_threads_give_the_same_bytes();
}
