// Reads and writes binary PPM and PGM files a row at a time. It stands in for a real tool's decoder.
#pragma once

#include <cctype>
#include <cerrno>
#include <cstdio>
#include <filesystem>
#include <fstream>
#include <limits>
#include <string>
#include <utility>
#include <vector>

#include "despeck.hpp"

namespace ppm {

inline bool is_gray(despeck::Format format) { return format == despeck_Format_gray8 || format == despeck_Format_gray16; }
inline bool is_16_bit(despeck::Format format) { return format == despeck_Format_gray16 || format == despeck_Format_rgb16; }

// A file has a sample's high byte first, and the library has it last.
inline void swap_byte_pairs(std::span<uint8_t> row) {
  for (size_t at = 0; at + 1 < row.size(); at += 2) std::swap(row[at], row[at + 1]);
}

class Reader {
 public:
  explicit Reader(const std::string &path) : path_(path), file_(path, std::ios::binary) {
    if (!file_) fail("can't be opened");
    char magic[2] = {};
    file_.read(magic, 2);
    if (magic[0] != 'P' || (magic[1] != '5' && magic[1] != '6')) fail("isn't a binary PPM or PGM file");
    photo_.width = read_number();
    photo_.height = read_number();
    const int64_t max_value = read_number();
    if (max_value != 255 && max_value != 65535) fail("has to have 8 or 16 bits in a sample");
    const int separator = file_.get();
    if (!std::isspace(separator)) fail("has a damaged header");
    const std::streamoff start = file_.tellg();
    const bool ends_in_cr_lf = separator == '\r' && file_.peek() == '\n';

    const bool gray = magic[1] == '5', deep = max_value == 65535;
    photo_.format = gray ? (deep ? despeck_Format_gray16 : despeck_Format_gray8)
                         : (deep ? despeck_Format_rgb16 : despeck_Format_rgb8);

    // This comes first, so that a damaged header can't ask for gigabytes of memory.
    const uintmax_t pixel_size = (gray ? 1 : 3) * (deep ? 2 : 1);
    const uintmax_t pixels_in_file = (std::filesystem::file_size(path) - start) / pixel_size;
    if (pixels_in_file / photo_.width < static_cast<uintmax_t>(photo_.height)) fail("is cut short");
    row_.resize(photo_.width * pixel_size);

    // One byte ends the header, so the LF of a CR LF is a sample. If that leaves a byte over, it wasn't
    // meant as one, and every colour would be out of place.
    file_.seekg(start + row_.size() * photo_.height);
    if (ends_in_cr_lf && file_.peek() != EOF) fail("has a header that ends in CR LF");

    // Only one picture is written, so cleaning in place would lose any other.
    if (!(file_ >> std::ws).eof()) fail("has more in it than one picture");
    file_.clear();
    file_.seekg(start);
  }

  const despeck::Photo &photo() const { return photo_; }

  // The row is valid until the next call.
  std::span<const uint8_t> next_row() {
    if (!file_.read(reinterpret_cast<char *>(row_.data()), row_.size())) fail("can't be read");
    if (is_16_bit(photo_.format)) swap_byte_pairs(row_);
    return row_;
  }

 private:
  [[noreturn]] void fail(const char *problem) const { throw std::runtime_error(path_ + " " + problem); }

  int64_t read_number() {
    while ((file_ >> std::ws).peek() == '#') file_.ignore(std::numeric_limits<std::streamsize>::max(), '\n');
    int64_t number = 0;
    if (!(file_ >> number) || number < 1) fail("has a damaged header");
    return number;
  }

  std::string path_;
  std::ifstream file_;
  despeck::Photo photo_{};
  std::vector<uint8_t> row_;
};

// Reads a PGM file as a photograph's mask, in which any sample but 0 masks its pixel.
class MaskReader {
 public:
  MaskReader(const std::string &path, const despeck::Photo &photo) : file_(path) {
    const despeck::Photo &mask = file_.photo();
    if (!is_gray(mask.format)) throw std::runtime_error(path + " is in colour, and a mask has to be gray");
    if (mask.width != photo.width || mask.height != photo.height) {
      throw std::runtime_error(path + " is " + size_of(mask) + ", and the photograph is " + size_of(photo));
    }
  }

  // The row has one byte for each pixel, and is valid until the next call.
  std::span<const uint8_t> next_row() {
    const std::span<const uint8_t> samples = file_.next_row();
    if (!is_16_bit(file_.photo().format)) return samples;

    row_.resize(samples.size() / 2);
    for (size_t x = 0; x < row_.size(); x++) row_[x] = samples[2 * x] | samples[2 * x + 1];
    return row_;
  }

 private:
  static std::string size_of(const despeck::Photo &photo) {
    return std::to_string(photo.width) + " by " + std::to_string(photo.height);
  }

  Reader file_;
  std::vector<uint8_t> row_;
};

// A new file beside PATH, which only `finish` renames to PATH. So an error never leaves half a
// photograph, and PATH may be the file that's being read.
class PartialFile {
 public:
  explicit PartialFile(const std::string &path) : path_(path) {
    // The rename would put a plain file in the place of a link, a pipe or a device.
    const std::filesystem::file_status earlier = std::filesystem::symlink_status(path);
    if (exists(earlier) && !is_regular_file(earlier)) throw std::runtime_error(path + " isn't a plain file");

    // A rename ignores a file's permissions. This goes by them alone, so that it holds for root too.
    using std::filesystem::perms;
    const perms writable = perms::owner_write | perms::group_write | perms::others_write;
    if (exists(earlier) && (earlier.permissions() & writable) == perms::none) {
      throw std::runtime_error(path + " is write-protected");
    }

    // "x" opens nothing that's there already, which could be the input, a link or another run's file.
    for (int64_t number = 0; !file_; number++) {
      partial_path_ = path + ".partial" + (number == 0 ? "" : std::to_string(number));
      file_ = std::fopen(partial_path_.c_str(), "wbx");
      if (!file_ && errno != EEXIST) fail();
    }

    // This fails on a camera's card, and on any other disk whose files have no permissions to keep.
    std::error_code ignored;
    const perms permissions = earlier.permissions() & perms::all;
    if (exists(earlier)) std::filesystem::permissions(partial_path_, permissions, ignored);
  }

  PartialFile(const PartialFile &) = delete;
  PartialFile &operator=(const PartialFile &) = delete;

  ~PartialFile() {
    if (file_) std::fclose(file_);
    // After the rename, another run may have taken the name.
    if (!is_finished_) std::remove(partial_path_.c_str());
  }

  void write(const void *bytes, size_t size) {
    if (std::fwrite(bytes, 1, size, file_) != size) fail();
  }

  void finish() {
    if (std::fclose(std::exchange(file_, nullptr)) != 0) fail();
    std::filesystem::rename(partial_path_, path_);
    is_finished_ = true;
  }

 private:
  [[noreturn]] void fail() const { throw std::runtime_error(path_ + " can't be written"); }

  std::string path_, partial_path_;
  std::FILE *file_ = nullptr;
  bool is_finished_ = false;
};

// Nothing is written to `path` itself until `finish`.
class Writer {
 public:
  Writer(const std::string &path, const despeck::Photo &photo) : file_(path), format_(photo.format) {
    const std::string header = (is_gray(format_) ? "P5\n" : "P6\n") + std::to_string(photo.width) + ' ' +
                               std::to_string(photo.height) + (is_16_bit(format_) ? "\n65535\n" : "\n255\n");
    file_.write(header.data(), header.size());
  }

  void write_row(std::span<const uint8_t> pixels) {
    row_.assign(pixels.begin(), pixels.end());
    if (is_16_bit(format_)) swap_byte_pairs(row_);
    file_.write(row_.data(), row_.size());
  }

  void finish() { file_.finish(); }

 private:
  PartialFile file_;
  despeck::Format format_;
  std::vector<uint8_t> row_;
};

}  // namespace ppm
