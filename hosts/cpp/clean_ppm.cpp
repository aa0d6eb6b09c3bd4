// A small caller: cleans one PPM or PGM file, and prints the list of changes as CSV.
#include <fcntl.h>
#include <unistd.h>

#include <charconv>
#include <iostream>
#include <map>
#include <optional>
#include <string_view>

#include "despeck.hpp"
#include "ppm.hpp"

namespace {

const char usage[] =
    "usage: clean_ppm [--explain] [--mask MASK.pgm] [--protect LEFT TOP RIGHT BOTTOM]... [--SETTING NUMBER]... "
    "IN.ppm OUT.ppm\n"
    "settings: max-size min-area min-roundness min-contrast max-roughness max-redness\n";

struct Job {
  despeck::Settings settings = despeck::standard_settings();
  std::vector<despeck::Rect> protected_regions;
  std::optional<std::string> mask_path;
  std::vector<std::string> paths;
  bool explains = false;
};

// Prints the columns that a speck and a blob that was left both have.
std::ostream &print_measures(const auto &entry) {
  const auto &[left, top, right, bottom] = entry.bounds;
  return std::cout << left << ',' << top << ',' << right << ',' << bottom << ',' << entry.area << ',' << entry.roundness;
}

void clean(const Job &job) {
  // If standard output is closed, the photograph's file could take its number, and get the list too.
  if (fcntl(STDOUT_FILENO, F_GETFD) == -1) throw std::runtime_error("the list of changes can't be written");

  ppm::Reader in(job.paths[0]);
  despeck::Remover remover(in.photo(), job.settings, job.protected_regions);

  std::optional<ppm::MaskReader> mask;
  if (job.mask_path) {
    mask.emplace(*job.mask_path, in.photo());
    std::error_code no_output_yet;
    if (std::filesystem::equivalent(*job.mask_path, job.paths[1], no_output_yet)) {
      throw std::runtime_error(*job.mask_path + " is both the mask and the output");
    }
  }

  ppm::Writer out(job.paths[1], in.photo());

  std::cout << "left,top,right,bottom,area,roundness" << (job.explains ? ",outcome\n" : "\n");
  for (int64_t y = 0; y < in.photo().height; y++) {
    const auto mask_row = mask ? std::optional(mask->next_row()) : std::nullopt;
    for (const despeck::CleanRow &row : remover.push(in.next_row(), mask_row)) {
      out.write_row(despeck::pixels(row));
      for (const auto &speck : despeck::specks(row)) print_measures(speck) << (job.explains ? ",filled\n" : "\n");
      if (!job.explains) continue;
      for (const auto &blob : despeck::left_blobs(row)) print_measures(blob) << ',' << despeck::name(blob.reason) << '\n';
    }
  }

  if (!std::cout.flush()) throw std::runtime_error("the list of changes can't be written");
  out.finish();
}

Job parse_arguments(int count, char **arguments) {
  Job job;
  const std::map<std::string_view, int64_t *> settings = {
      {"--max-size", &job.settings.max_size},           {"--min-area", &job.settings.min_area},
      {"--min-roundness", &job.settings.min_roundness}, {"--min-contrast", &job.settings.min_contrast},
      {"--max-roughness", &job.settings.max_roughness}, {"--max-redness", &job.settings.max_redness},
  };

  for (int at = 1; at < count; at++) {
    const std::string word = arguments[at];
    auto next_number = [&] {
      const std::string_view text = ++at < count ? arguments[at] : "";
      int64_t number = 0;
      const auto [end, error] = std::from_chars(text.data(), text.data() + text.size(), number);
      if (error != std::errc() || end != text.data() + text.size()) throw std::invalid_argument(word + " needs a number");
      return number;
    };

    if (word == "--protect") {
      job.protected_regions.push_back({next_number(), next_number(), next_number(), next_number()});
    } else if (word == "--explain") {
      job.explains = true;
    } else if (word == "--mask") {
      if (job.mask_path) throw std::invalid_argument("--mask may only be given once");
      job.mask_path = ++at < count ? arguments[at] : "";
      if (job.mask_path->empty() || job.mask_path->starts_with("--")) throw std::invalid_argument("--mask needs a file");
    } else if (settings.contains(word)) {
      *settings.at(word) = next_number();
    } else if (word.starts_with("--")) {
      throw std::invalid_argument("there's no option " + word);
    } else {
      job.paths.push_back(word);
    }
  }

  if (job.paths.size() != 2) throw std::invalid_argument("name one file to read and one to write");
  return job;
}

}  // namespace

int main(int count, char **arguments) {
  try {
    clean(parse_arguments(count, arguments));
    return 0;
  } catch (const std::invalid_argument &error) {
    std::cerr << "clean_ppm: " << error.what() << '\n' << usage;
    return 2;
  } catch (const std::exception &error) {
    std::cerr << "clean_ppm: " << error.what() << '\n';
    return 1;
  }
}
