// Draws a made-up underwater photograph a row at a time, with and without its backscatter. It has
// grainy water that darkens with depth, a reef along the bottom, and a spotted fish.
#pragma once

#include <algorithm>
#include <cmath>
#include <cstdint>
#include <vector>

class Dive {
 public:
  Dive(int64_t width, int64_t height) : width_(width), height_(height), scale_(std::min(width, height)) {
    for (int64_t n = 0; n < width * height / 3000; n++) {
      const double radius = 1.5 + 10 * std::pow(random(n, -1), 5);
      particles_.push_back({random(n, -2) * width, random(n, -3) * height, radius, 0.25 + 0.6 * random(n, -4), n % 2 == 0});
    }
    std::ranges::sort(particles_, {}, &Particle::y);
  }

  bool is_water(double x, double y) const { return y < reef_top(x) && fish_at(x, y) == Part::none; }

  // Returns row y as 8-bit RGB, as it would be with no backscatter.
  std::vector<uint8_t> clear_row(int64_t y) const {
    std::vector<uint8_t> row(3 * width_);
    for (int64_t x = 0; x < width_; x++) {
      const Colour colour = colour_at(x, y);
      const double grain = 6 * (random(x, y) + random(x + width_, y) - 1);
      row[3 * x] = to_byte(colour.red + grain);
      row[3 * x + 1] = to_byte(colour.green + grain);
      row[3 * x + 2] = to_byte(colour.blue + grain);
    }
    return row;
  }

  std::vector<uint8_t> with_backscatter(std::vector<uint8_t> row, int64_t y) const {
    auto particle = std::ranges::lower_bound(particles_, y - max_reach, {}, &Particle::y);
    for (; particle != particles_.end() && particle->y < y + max_reach; ++particle) {
      const double reach = 2.5 * particle->radius;
      if (std::abs(y - particle->y) > reach) continue;
      for (int64_t x = std::max(0.0, particle->x - reach); x < std::min<double>(width_, particle->x + reach); x++) {
        const double distance = std::hypot(x - particle->x, y - particle->y);
        const double share = particle->is_soft ? std::exp(-std::pow(distance / particle->radius, 2))
                                               : std::clamp((particle->radius - distance) / 1.5 + 0.5, 0.0, 1.0);
        for (int64_t at = 3 * x; at < 3 * x + 3; at++) row[at] = to_byte(row[at] + (240 - row[at]) * share * particle->strength);
      }
    }
    return row;
  }

 private:
  struct Particle {
    double x, y, radius, strength;
    bool is_soft;  // A soft one fades from its centre, and any other is a disc with a thin edge.
  };
  struct Colour {
    double red, green, blue;
  };
  enum class Part { none, skin, spot, antenna };
  static constexpr double max_reach = 30;

  // Returns a number from 0 to 1 that depends only on the arguments.
  static double random(uint64_t a, uint64_t b) {
    uint64_t mixed = a * 0x9E3779B97F4A7C15 + b * 0xC2B2AE3D27D4EB4F;
    for (int round = 0; round < 2; round++) mixed = (mixed ^ mixed >> 31) * 0xBF58476D1CE4E5B9;
    return (mixed >> 11) * 0x1p-53;
  }

  static double smooth_random(double x, double y) {
    const int64_t left = x, top = y;
    auto across = [&](int64_t row) { return std::lerp(random(left, row), random(left + 1, row), x - left); };
    return std::lerp(across(top), across(top + 1), y - top);
  }

  static uint8_t to_byte(double level) { return std::clamp(level + 0.5, 0.0, 255.0); }

  double reef_top(double x) const { return height_ - scale_ * (0.1 + 0.15 * smooth_random(6 * x / scale_, 0)); }

  Part fish_at(double x, double y) const {
    const double along = (x - width_ / 2.0) / scale_, down = (y - height_ / 2.0) / scale_;
    if (std::abs(along) > 0.35 || std::abs(down) > 0.12) return Part::none;
    const bool is_body = std::hypot(along / 0.2, down / 0.11) < 1;
    const bool is_tail = along > 0.15 && along < 0.29 && std::abs(down) < 0.8 * (along - 0.16);
    if (is_body && std::hypot(std::fmod(x, 30) - 15, std::fmod(y, 30) - 15) < 4) return Part::spot;
    if (is_body || is_tail) return Part::skin;
    return along < 0 && std::abs(down - 0.5 * (along + 0.19)) * scale_ < 1.2 ? Part::antenna : Part::none;
  }

  Colour colour_at(double x, double y) const {
    if (y >= reef_top(x)) {
      const double lump = smooth_random(x / 4, y / 4) + smooth_random(x / 17, y / 17), hue = smooth_random(x / 90, y / 90);
      return {lump * (30 + 70 * hue), lump * 70, lump * (85 - 40 * hue)};
    }

    switch (fish_at(x, y)) {
      case Part::skin: return {225, 110, 30};
      case Part::spot:
      case Part::antenna: return {240, 235, 225};
      case Part::none: break;
    }

    const double light = 1 - 0.6 * y / height_ - 0.2 * x / width_;
    return {8 + 14 * light, 20 + 100 * light, 45 + 125 * light};
  }

  int64_t width_, height_;
  double scale_;
  std::vector<Particle> particles_;
};
