// Writes a made-up photograph to try clean_ppm on.
#include <iostream>

#include "dive.hpp"
#include "ppm.hpp"

int main(int count, char **arguments) {
  if (count != 2) {
    std::cerr << "usage: sample_dive OUT.ppm\n";
    return 2;
  }

  try {
    const despeck::Photo photo{.width = 1500, .height = 1000, .format = despeck_Format_rgb8};
    const Dive dive(photo.width, photo.height);
    ppm::Writer out(arguments[1], photo);
    for (int64_t y = 0; y < photo.height; y++) out.write_row(dive.with_backscatter(dive.clear_row(y), y));
    out.finish();
  } catch (const std::exception &error) {
    std::cerr << "sample_dive: " << error.what() << '\n';
    return 1;
  }
}
