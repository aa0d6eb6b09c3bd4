// What both searches mean by a stray. Distances are in levels, from 0 to 255.

// Levels are whole, so smooth water can be nearly a level from its plane, and a stray just over 15.
pub const stray_distance = 15.01

// A sample that's this close to the water is never taken for a stray.
pub const safe_distance = stray_distance / 2.0

// Strays are at most one in this many of a ring. Any more are texture.
pub const strays_one_in = 20
