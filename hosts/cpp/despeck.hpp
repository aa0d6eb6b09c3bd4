// The library's interface for C++20. It owns the library's memory, and reports errors as exceptions.
#pragma once

#include <cstdint>
#include <new>
#include <optional>
#include <span>
#include <stdexcept>
#include <string>
#include <string_view>
#include <utility>

#include "despeck.h"

namespace despeck {

// despeck.h describes each field of these.
using Format = despeck_Format;
using Photo = despeck_Photo;
using Rect = despeck_Rect;
using Settings = despeck_Settings;
using Speck = despeck_Speck;
using Reason = despeck_Reason;
using LeftBlob = despeck_LeftBlob;
using CleanRow = despeck_CleanRow;

inline Settings standard_settings() { return despeck_Settings_standard(); }

inline std::span<const uint8_t> pixels(const CleanRow &row) { return {row.pixels.data, row.pixels.size}; }
inline std::span<const Speck> specks(const CleanRow &row) { return {row.specks.data, row.specks.size}; }
inline std::span<const LeftBlob> left_blobs(const CleanRow &row) { return {row.left_blobs.data, row.left_blobs.size}; }

inline std::string_view name(Reason reason) {
  switch (reason) {
    case despeck_Reason_large: return "large";
    case despeck_Reason_long: return "long";
    case despeck_Reason_crowded: return "crowded";
    case despeck_Reason_faint: return "faint";
    case despeck_Reason_rough: return "rough";
    case despeck_Reason_red: return "red";
    case despeck_Reason_protected: return "protected";
    case despeck_Reason_dark: return "dark";
    default: throw std::invalid_argument("there's no such reason");
  }
}

// Cleans one photograph. Use it on one thread at a time. Separate Removers share nothing.
class Remover {
 public:
  // No pixel in a protected region is changed. The regions are copied. Throws std::invalid_argument
  // if a number is out of its range or a region is empty, with a message that says which, and
  // std::bad_alloc if memory runs out.
  explicit Remover(const Photo &photo, const Settings &settings = standard_settings(),
                   std::span<const Rect> protected_regions = {}) {
    refuse(despeck_try_problem_with_photo, photo.width, photo.height, photo.format);
    refuse(despeck_try_problem_with_settings, settings.max_size, settings.min_area, settings.min_roundness,
           settings.min_contrast, settings.max_roughness, settings.max_redness);
    for (const auto &[left, top, right, bottom] : protected_regions) {
      refuse(despeck_try_problem_with_region, left, top, right, bottom);
    }

    despeck_RectSlice regions{protected_regions.data(), protected_regions.size()};
    check(despeck_try_Photo_row_size(&memory_.heap, &photo, &row_size_));
    check(despeck_try_Remover_new(&memory_.heap, &photo, &settings, regions, &remover_));
    delay_ = despeck_Remover_delay(&remover_);
  }

  // The number of bytes in a row.
  size_t row_size() const { return static_cast<size_t>(row_size_); }

  // Row y comes out when row y + delay() is pushed.
  int64_t delay() const { return delay_; }

  // Takes the next row down, and returns the rows that are now finished. The last push returns all
  // that are left. They're valid until the next push, or until the Remover is destroyed.
  //
  // The row's mask has one byte for each pixel, in every format, and a pixel is masked unless its byte
  // is 0. A row with no mask has nothing masked. Both are copied, so their buffers may be reused at once.
  //
  // Throws std::invalid_argument for a row or a mask of the wrong size and std::out_of_range for a row
  // after the last, and neither changes anything. After any other exception, the rows that were held
  // are lost, and each later push throws std::runtime_error.
  [[nodiscard]] std::span<const CleanRow> push(std::span<const uint8_t> row,
                                               std::optional<std::span<const uint8_t>> mask = std::nullopt) {
    despeck_BytesOrNone mask_bytes{};
    if (mask) mask_bytes = {.is_some = true, .value = {mask->data(), mask->size()}};

    despeck_CleanRowListOrBadRow result;
    check(despeck_try_Remover_push(&memory_.heap, &remover_, {row.data(), row.size()}, mask_bytes, &result));
    if (result.kind == despeck_CleanRowListOrBadRow_failed) {
      if (result.failed == despeck_BadRow_wrong_size) {
        throw std::invalid_argument(row.size() != row_size() ? "the row has the wrong size" : "the mask row has the wrong size");
      }
      throw std::out_of_range("the photograph's last row has already been pushed");
    }

    despeck_CleanRowList earlier = std::exchange(finished_, result.ok);
    if (earlier.capacity != 0) check(despeck_try_drop_CleanRowList(&memory_.heap, &earlier));
    return {finished_.data, finished_.size};
  }

 private:
  // Everything that the library allocates is in this heap, which can't be moved once it's in use.
  struct Memory {
    despeck_Heap heap{};

    Memory() = default;
    Memory(const Memory &) = delete;
    Memory &operator=(const Memory &) = delete;
    ~Memory() { despeck_free_heap(&heap); }
  };

  static void check(despeck_TryStatus status) {
    switch (status) {
      case despeck_RETURNED: return;
      case despeck_OUT_OF_MEMORY: throw std::bad_alloc();
      case despeck_HEAP_LOST: throw std::runtime_error("an earlier error ended this photograph");
      default: throw std::runtime_error(despeck_stopped());
    }
  }

  // Throws if the library finds a problem with these numbers. Its message is freed with the heap.
  void refuse(auto find_problem, auto... numbers) {
    despeck_TextOrNone problem;
    check(find_problem(&memory_.heap, numbers..., &problem));
    if (problem.is_some) throw std::invalid_argument(std::string(problem.value.data, problem.value.size));
  }

  Memory memory_;
  despeck_Remover remover_{};
  despeck_CleanRowList finished_{};
  int64_t row_size_ = 0;
  int64_t delay_ = 0;
};

}  // namespace despeck
