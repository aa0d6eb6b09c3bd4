// The shape of a blob, kept as the smallest octagon around it. Two outlines join in constant time
// and space, so a blob costs the same however many rows it has.

// The numbers from `start` up to `end`, which is left out. It's empty if `end <= start`.
pub data Span { start: Int, end: Int }

pub fn Span.size(self) -> Int { max(@end - @start, 0) }

pub fn Span.within(self, limit: Span) -> Span {
  Span { start: max(@start, limit.start), end: min(@end, limit.end) }
}

// Returns the parts before and after `hole`, either of which may be empty.
pub fn Span.without(self, hole: Span) -> [Span; 2] {
  if hole.size() == 0 { return [self, hole] }

  [
    Span { start: @start, end: min(@end, hole.start) },
    Span { start: max(@start, hole.end), end: @end },
  ]
}

fn Span.joined(self, other: Span) -> Span {
  Span { start: min(@start, other.start), end: max(@end, other.end) }
}

fn Span.grown(self, margin: Int) -> Span { Span { start: @start - margin, end: @end + margin } }

// A pixel is inside if these hold its x, its y, its x + y and its x - y.
pub data Outline { columns: Span, rows: Span, sums: Span, differences: Span }

// Says that no side is farther than this from the origin, so that sums of them can't overflow.
pub spec fn Outline.is_within(self, limit: Int) -> Bool {
  @columns.is_within(limit)
    and @rows.is_within(limit)
    and @sums.is_within(limit)
    and @differences.is_within(limit)
}

spec fn Span.is_within(self, limit: Int) -> Bool { -limit <= @start < @end <= limit }

// Says that a pixel is inside, or no more than `margin` outside. See `grown` for the diagonals.
pub spec fn Outline.holds(self, x: Int, y: Int, margin: Int) -> Bool {
  @columns.start - margin <= x < @columns.end + margin
    and @rows.start - margin <= y < @rows.end + margin
    and @sums.start - margin * 3 / 2 <= x + y < @sums.end + margin * 3 / 2
    and @differences.start - margin * 3 / 2 <= x - y < @differences.end + margin * 3 / 2
}

// Returns the outline of some neighbouring pixels in row y.
pub fn Outline.of_run(columns: Span, y: Int) -> Outline {
  Outline {
    columns,
    rows: Span { start: y, end: y + 1 },
    sums: Span { start: columns.start + y, end: columns.end + y },
    differences: Span { start: columns.start - y, end: columns.end - y },
  }
}

pub fn Outline.joined(self, other: Outline) -> Outline {
  Outline {
    columns: @columns.joined(other.columns),
    rows: @rows.joined(other.rows),
    sums: @sums.joined(other.sums),
    differences: @differences.joined(other.differences),
  }
}

// Moves each side out by `margin` pixels.
pub fn Outline.grown(self, margin: Int) -> Outline {
  // The diagonals lie closer together than the rows do, by a factor of about 1.5.
  diagonal_margin = margin * 3 / 2
  Outline {
    columns: @columns.grown(margin),
    rows: @rows.grown(margin),
    sums: @sums.grown(diagonal_margin),
    differences: @differences.grown(diagonal_margin),
  }
}

// Returns the columns that are inside the outline in row y.
pub fn Outline.columns_at(self, y: Int) -> Span {
  if not @rows.start <= y < @rows.end { return Span { start: @columns.start, end: @columns.start } }

  @columns
    .within(Span { start: @sums.start - y, end: @sums.end - y })
    .within(Span { start: @differences.start + y, end: @differences.end + y })
}

// Returns the width or the height, whichever is larger.
pub fn Outline.size(self) -> Int { max(@columns.size(), @rows.size()) }

// Returns the longest distance across, out of the four directions that the outline knows.
pub fn Outline.diameter(self) -> F64 {
  diagonal_steps = max(@sums.size(), @differences.size()) - 1
  max(F64(@size()), F64(diagonal_steps) / F64(2).sqrt() + 1.0)
}
