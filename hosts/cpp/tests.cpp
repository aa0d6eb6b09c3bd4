// Tests the built library through despeck.hpp.
#include <algorithm>
#include <string>
#include <vector>

#include "despeck.hpp"
#include "expect.hpp"

namespace {

using Bytes = std::vector<uint8_t>;

template <class Exception, class Action>
bool throws(Action action) {
  try {
    action();
  } catch (const Exception &) {
    return true;
  }
  return false;
}

void rows_come_out_in_order() {
  const int height = 250;
  despeck::Remover remover({.width = 5, .height = height, .format = despeck_Format_rgb16});
  expect(remover.row_size() == 30, "a row has six bytes for each pixel");

  int64_t released = 0;
  for (int y = 0; y < height; y++) {
    for (const auto &row : remover.push(Bytes(30, y))) {
      expect(row.y == released, "rows are in order");
      expect(std::ranges::equal(despeck::pixels(row), Bytes(30, released)), "a row keeps its pixels");
      released++;
    }
    if (y < height - 1) expect(released == std::max<int64_t>(0, y + 1 - remover.delay()), "the delay is exact");
  }
  expect(released == height, "the last push gives back the rest");
}

void mistakes_are_refused() {
  const despeck::Photo photo{.width = 4, .height = 1, .format = despeck_Format_gray8};
  despeck::Remover remover(photo);
  expect(throws<std::invalid_argument>([&] { (void)remover.push(Bytes(3)); }), "a short row is refused");
  for (size_t size : {0, 3, 5}) {
    expect(throws<std::invalid_argument>([&] { (void)remover.push(Bytes(4), Bytes(size)); }), "a bad mask row is refused");
  }
  expect(remover.push(Bytes(4)).size() == 1, "a refused row can be pushed again");
  expect(throws<std::out_of_range>([&] { (void)remover.push(Bytes(4)); }), "an extra row is refused");

  for (despeck::Photo bad : {despeck::Photo{0, 1, despeck_Format_gray8}, {1, -1, despeck_Format_gray8}, {1, 1, 99}}) {
    expect(throws<std::invalid_argument>([&] { despeck::Remover{bad}; }), "a bad size or format is refused");
  }

  for (despeck::Rect empty : {despeck::Rect{1, 0, 1, 1}, {0, 1, 1, 1}}) {
    expect(throws<std::invalid_argument>([&] { despeck::Remover(photo, despeck::standard_settings(), {&empty, 1}); }),
           "an empty region is refused");
  }

  // Its caller meant to protect something, so a region that's inside out mustn't be ignored.
  const despeck::Rect inside_out[] = {{.left = 0, .top = 0, .right = 1, .bottom = 1}, {3, 0, 1, 1}};
  expect(throws<std::invalid_argument>([&] { despeck::Remover(photo, despeck::standard_settings(), inside_out); }),
         "a region that's inside out is refused");
}

void each_setting_has_its_range() {
  using despeck::Settings;
  auto check_range = [](auto setting, int64_t least, int64_t most) {
    for (int64_t value : {least - 1, least, most, most + 1}) {
      Settings settings = despeck::standard_settings();
      settings.*setting = value;
      const bool is_refused = throws<std::invalid_argument>([&] {
        despeck::Remover remover({1, 1, despeck_Format_gray8}, settings);
        expect(remover.push(Bytes(1)).size() == 1, "a setting at the end of its range works");
      });
      expect(is_refused == (value < least || value > most), "a setting is refused just if it's out of its range");
    }
  };

  check_range(&Settings::max_size, 1, 1000);
  check_range(&Settings::min_area, 0, int64_t{1} << 56);
  check_range(&Settings::min_roundness, 0, 100);
  check_range(&Settings::min_contrast, 1, 255);
  check_range(&Settings::max_roughness, 0, 255);
  check_range(&Settings::max_redness, 0, 255);
}

// Returns the message that a Remover is refused with, or nothing if it's made.
std::string refusal(const despeck::Photo &photo, const despeck::Settings &settings = despeck::standard_settings(),
                    const std::vector<despeck::Rect> &regions = {}) {
  try {
    despeck::Remover remover(photo, settings, regions);
  } catch (const std::invalid_argument &error) {
    return error.what();
  }
  return "";
}

const despeck::Photo one_pixel{1, 1, despeck_Format_gray8};

void a_refusal_says_what_is_wrong() {
  despeck::Settings settings = despeck::standard_settings();
  settings.min_area = -1;
  expect(refusal(one_pixel, settings) == "min_area is -1, and has to be from 0 to 72057594037927936",
         "a bad setting is named");
  expect(refusal({0, 1, despeck_Format_gray8}) == "width is 0, and has to be from 1 to 4294967295", "a bad width is named");
  expect(refusal(one_pixel, despeck::standard_settings(), {{9, 9, 3, 3}}) ==
             "the protected rectangle 9, 9, 3, 3 has to have its left less than its right, and its top less than its bottom",
         "a bad rectangle is named");
}

void every_refusal_gives_a_name_a_value_and_what_is_allowed() {
  using std::to_string;
  auto check = [](const std::string &name, int64_t least, int64_t most, auto refusal_with) {
    for (int64_t value : {INT64_MIN, least - 1000, least - 1, most + 1, most + 1000, INT64_MAX}) {
      const std::string range = "from " + to_string(least) + " to " + to_string(most);
      expect(refusal_with(value) == name + " is " + to_string(value) + ", and has to be " + range, "a bad number is named");
    }
  };

  using despeck::Settings;
  auto with = [](int64_t Settings::*setting) {
    return [=](int64_t value) {
      Settings settings = despeck::standard_settings();
      settings.*setting = value;
      return refusal(one_pixel, settings);
    };
  };

  static_assert(sizeof(Settings) == 6 * sizeof(int64_t), "a new setting needs a line here");
  check("max_size", 1, 1000, with(&Settings::max_size));
  check("min_area", 0, int64_t{1} << 56, with(&Settings::min_area));
  check("min_roundness", 0, 100, with(&Settings::min_roundness));
  check("min_contrast", 1, 255, with(&Settings::min_contrast));
  check("max_roughness", 0, 255, with(&Settings::max_roughness));
  check("max_redness", 0, 255, with(&Settings::max_redness));
  check("width", 1, UINT32_MAX, [](int64_t width) { return refusal({width, 1, despeck_Format_gray8}); });
  check("height", 1, UINT32_MAX, [](int64_t height) { return refusal({1, height, despeck_Format_gray8}); });

  for (int format = 0; format < 256; format++) {
    const std::string message = format <= 5 ? "" : "format is " + to_string(format) + ", and has to be from 0 to 5";
    expect(refusal({1, 1, static_cast<despeck::Format>(format)}) == message, "a bad format is named");
  }

  const int64_t sides[] = {INT64_MIN, -1, 0, INT64_MAX};
  for (int choice = 0; choice < 256; choice++) {
    const despeck::Rect rect{sides[choice % 4], sides[choice / 4 % 4], sides[choice / 16 % 4], sides[choice / 64]};
    const std::string message = refusal(one_pixel, despeck::standard_settings(), {{0, 0, 1, 1}, rect});
    const std::string start = "the protected rectangle " + to_string(rect.left) + ", " + to_string(rect.top) + ", " +
                              to_string(rect.right) + ", " + to_string(rect.bottom) + " has to have ";
    expect(rect.left < rect.right && rect.top < rect.bottom ? message.empty() : message.starts_with(start),
           "a rectangle is named just if it's empty or inside out");
  }
}

void a_speck_is_filled_unless_it_is_protected() {
  const Bytes water(60, 70);
  Bytes two_dots = water, right_dot = water;
  for (int x : {10, 11, 12}) two_dots[x] = 250;
  for (int x : {45, 46, 47}) two_dots[x] = right_dot[x] = 250;

  const despeck::Rect right_half[] = {{.left = 30, .top = 0, .right = 60, .bottom = 40}};
  despeck::Remover remover({60, 40, despeck_Format_gray8}, despeck::standard_settings(), right_half);
  auto has_dots = [](int64_t y) { return 20 <= y && y < 23; };
  std::vector<despeck::Speck> listed;
  std::vector<despeck::LeftBlob> left;
  for (int y = 0; y < 40; y++) {
    for (const auto &row : remover.push(has_dots(y) ? two_dots : water)) {
      expect(std::ranges::equal(despeck::pixels(row), has_dots(row.y) ? right_dot : water), "only the left dot goes");
      for (const auto &speck : despeck::specks(row)) listed.push_back(speck);
      for (const auto &blob : despeck::left_blobs(row)) left.push_back(blob);
    }
  }

  expect(listed.size() == 1 && listed[0].area == 9, "only the left dot is listed");
  const despeck::Rect &bounds = listed[0].bounds;
  expect(bounds.left == 7 && bounds.top == 17 && bounds.right == 16 && bounds.bottom == 26, "its bounds have its glow");
  expect(left.size() == 1 && left[0].bounds.left == 45 && left[0].reason == despeck_Reason_protected,
         "the right dot is listed as protected");
}

void a_mask_is_copied_from_its_buffer() {
  // The dot is columns 10 to 12 of rows 20 to 22, and the dark pixel is in its glow.
  const Bytes water(60, 70);
  Bytes dot = water, dark_pixel = water, mask(60);
  for (int x : {10, 11, 12}) dot[x] = 250;
  dark_pixel[11] = 5;

  despeck::Remover remover({60, 40, despeck_Format_gray8});
  for (int y = 0; y < 40; y++) {
    mask[11] = y == 18;
    for (const auto &row : remover.push(y == 18 ? dark_pixel : 20 <= y && y < 23 ? dot : water, mask)) {
      expect(std::ranges::equal(despeck::pixels(row), row.y == 18 ? dark_pixel : water), "only the masked pixel stays");
    }
  }
}

}  // namespace

int main() {
  rows_come_out_in_order();
  mistakes_are_refused();
  each_setting_has_its_range();
  every_refusal_gives_a_name_a_value_and_what_is_allowed();
  a_refusal_says_what_is_wrong();
  a_speck_is_filled_unless_it_is_protected();
  a_mask_is_copied_from_its_buffer();
}
