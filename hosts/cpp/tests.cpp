// Tests the built library through despeck.hpp.
#include <algorithm>
#include <optional>
#include <string>
#include <vector>

#include "despeck.hpp"
#include "expect.hpp"

namespace {

using Bytes = std::vector<uint8_t>;
using std::to_string;

// Returns the message that an action throws, or nothing if it returns.
template <class Exception = std::invalid_argument>
std::optional<std::string> error_from(auto action) {
  try {
    action();
  } catch (const Exception &error) {
    return error.what();
  }
  return std::nullopt;
}

// What a Remover is made from. They're all good until a test changes them.
struct Arguments {
  despeck::Photo photo{1, 1, despeck_Format_gray8};
  despeck::Settings settings = despeck::standard_settings();
  std::vector<despeck::Rect> regions = {};

  despeck::Remover remover() const { return despeck::Remover(photo, settings, regions); }

  std::optional<std::string> refusal() const {
    return error_from([&] { remover(); });
  }
};

// One of the numbers among those arguments, and its range.
struct Number {
  std::string name;
  int64_t least, most;
  int64_t *(*place_in)(Arguments &);

  Arguments set_to(int64_t value) const {
    Arguments arguments;
    *place_in(arguments) = value;
    return arguments;
  }
};

static_assert(sizeof(despeck::Settings) == 6 * sizeof(int64_t), "a new setting needs a line here");
const Number numbers[] = {
    {"width", 1, UINT32_MAX, [](Arguments &all) { return &all.photo.width; }},
    {"height", 1, UINT32_MAX, [](Arguments &all) { return &all.photo.height; }},
    {"max_size", 1, 1000, [](Arguments &all) { return &all.settings.max_size; }},
    {"min_area", 0, int64_t{1} << 56, [](Arguments &all) { return &all.settings.min_area; }},
    {"min_roundness", 0, 100, [](Arguments &all) { return &all.settings.min_roundness; }},
    {"min_contrast", 1, 255, [](Arguments &all) { return &all.settings.min_contrast; }},
    {"max_roughness", 0, 255, [](Arguments &all) { return &all.settings.max_roughness; }},
    {"max_redness", 0, 255, [](Arguments &all) { return &all.settings.max_redness; }},
};

void rows_come_out_in_order() {
  const int height = 250;
  despeck::Remover remover({.width = 5, .height = height, .format = despeck_Format_rgb16});
  expect(remover.row_size() == 30, "a row has six bytes for each pixel");

  int64_t released = 0;
  for (int y = 0; y < height; y++) {
    for (const auto &row : remover.push(Bytes(30, y))) {
      expect(row.y == released, "rows are in order");
      expect(std::ranges::equal(despeck::pixels(row), Bytes(30, released)), "a row keeps its pixels");
      released++;
    }
    if (y < height - 1) expect(released == std::max<int64_t>(0, y + 1 - remover.delay()), "the delay is exact");
  }
  expect(released == height, "the last push gives back the rest");
}

void a_bad_row_is_refused() {
  despeck::Remover remover({.width = 4, .height = 1, .format = despeck_Format_gray8});
  expect(error_from([&] { (void)remover.push(Bytes(3)); }) == "the row has the wrong size", "a short row is refused");
  for (size_t size : {0, 3, 5}) {
    expect(error_from([&] { (void)remover.push(Bytes(4), Bytes(size)); }) == "the mask row has the wrong size",
           "a bad mask row is refused");
  }
  expect(remover.push(Bytes(4)).size() == 1, "a refused row can be pushed again");
  expect(error_from<std::out_of_range>([&] { (void)remover.push(Bytes(4)); }).has_value(), "an extra row is refused");
}

void each_number_has_its_range() {
  for (const Number &number : numbers) {
    const int64_t least = number.least, most = number.most;
    for (int64_t value : {INT64_MIN, least - 1000, least - 2, least - 1, most + 1, most + 1000, INT64_MAX}) {
      const std::string range = "from " + to_string(least) + " to " + to_string(most);
      expect(number.set_to(value).refusal() == number.name + " is " + to_string(value) + ", and has to be " + range,
             "a bad number is named, with its value and its range");
    }

    for (int64_t value : {least, most}) {
      // A photograph with the longest side is too large to push.
      const Arguments arguments = number.set_to(value);
      if (arguments.photo.width * arguments.photo.height > 1) continue;
      expect(arguments.remover().push(Bytes(1)).size() == 1, "a number at the end of its range works");
    }
  }
}

void a_bad_format_is_named() {
  for (int format = 0; format < 256; format++) {
    const auto refusal = Arguments{.photo = {1, 1, static_cast<despeck::Format>(format)}}.refusal();
    expect(format <= 5 ? !refusal : refusal == "format is " + to_string(format) + ", and has to be from 0 to 5",
           "a format is named just if it doesn't exist");
  }
}

// Its caller meant to protect something, so a region that's inside out mustn't be ignored.
void a_bad_rectangle_is_named() {
  std::vector<despeck::Rect> rects = {{1, 0, 1, 1}, {0, 1, 1, 1}, {3, 0, 1, 1}, {9, 9, 3, 3}};
  const int64_t sides[] = {INT64_MIN, -1, 0, INT64_MAX};
  for (int choice = 0; choice < 256; choice++) {
    rects.push_back({sides[choice % 4], sides[choice / 4 % 4], sides[choice / 16 % 4], sides[choice / 64]});
  }

  for (const despeck::Rect &rect : rects) {
    const std::string message = "the protected rectangle " + to_string(rect.left) + ", " + to_string(rect.top) + ", " +
                                to_string(rect.right) + ", " + to_string(rect.bottom) +
                                " has to have its left less than its right, and its top less than its bottom";
    const Arguments alone{.regions = {rect}}, after_a_good_one{.regions = {{0, 0, 1, 1}, rect}};
    for (const auto &refusal : {alone.refusal(), after_a_good_one.refusal()}) {
      expect(rect.left < rect.right && rect.top < rect.bottom ? !refusal : refusal == message,
             "a rectangle is named just if it's empty or inside out");
    }
  }
}

void a_speck_is_filled_unless_it_is_protected() {
  const Bytes water(60, 70);
  Bytes two_dots = water, right_dot = water;
  for (int x : {10, 11, 12}) two_dots[x] = 250;
  for (int x : {45, 46, 47}) two_dots[x] = right_dot[x] = 250;

  const despeck::Rect right_half[] = {{.left = 30, .top = 0, .right = 60, .bottom = 40}};
  despeck::Remover remover({60, 40, despeck_Format_gray8}, despeck::standard_settings(), right_half);
  auto has_dots = [](int64_t y) { return 20 <= y && y < 23; };
  std::vector<despeck::Speck> listed;
  std::vector<despeck::LeftBlob> left;
  for (int y = 0; y < 40; y++) {
    for (const auto &row : remover.push(has_dots(y) ? two_dots : water)) {
      expect(std::ranges::equal(despeck::pixels(row), has_dots(row.y) ? right_dot : water), "only the left dot goes");
      for (const auto &speck : despeck::specks(row)) listed.push_back(speck);
      for (const auto &blob : despeck::left_blobs(row)) left.push_back(blob);
    }
  }

  expect(listed.size() == 1 && listed[0].area == 9, "only the left dot is listed");
  const despeck::Rect &bounds = listed[0].bounds;
  expect(bounds.left == 7 && bounds.top == 17 && bounds.right == 16 && bounds.bottom == 26, "its bounds have its glow");
  expect(left.size() == 1 && left[0].bounds.left == 45 && left[0].reason == despeck_Reason_protected,
         "the right dot is listed as protected");
}

void a_mask_is_copied_from_its_buffer() {
  // The dot is columns 10 to 12 of rows 20 to 22, and the dark pixel is in its glow.
  const Bytes water(60, 70);
  Bytes dot = water, dark_pixel = water, mask(60);
  for (int x : {10, 11, 12}) dot[x] = 250;
  dark_pixel[11] = 5;

  despeck::Remover remover({60, 40, despeck_Format_gray8});
  for (int y = 0; y < 40; y++) {
    mask[11] = y == 18;
    for (const auto &row : remover.push(y == 18 ? dark_pixel : 20 <= y && y < 23 ? dot : water, mask)) {
      expect(std::ranges::equal(despeck::pixels(row), row.y == 18 ? dark_pixel : water), "only the masked pixel stays");
    }
  }
}

}  // namespace

int main() {
  rows_come_out_in_order();
  a_bad_row_is_refused();
  each_number_has_its_range();
  a_bad_format_is_named();
  a_bad_rectangle_is_named();
  a_speck_is_filled_unless_it_is_protected();
  a_mask_is_copied_from_its_buffer();
}
