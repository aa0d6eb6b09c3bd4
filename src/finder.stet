// Takes each row through the stages that find specks, and knows how far they lag behind it.

import ./band { Band }
import ./blobs { Blob, Pixel, are_distinct, blobs_fit, is_none_of, times_in }
import ./fill { Fill }
import ./highlights { Highlighter }
import ./joiner { Joiner, is_bright }
import ./judge { Speck, describes, is_dot }
import ./left_list { Rejection, times_rejected }
import ./photo { Photo }
import ./repairs { SpeckRepair, blobs_of, times_repaired }
import ./settings { Settings }
import ./squares { Radius }
import ./water { DotMap, ring_width }

// What the judge made of some blobs. Each is either repaired as a speck, or rejected.
pub data Verdicts { repairs: List<SpeckRepair>, rejections: List<Rejection> }

// Returns how many of its blobs have this pixel.
pub spec fn Verdicts.times_in(self, pixel: Pixel) -> Int {
  times_repaired(@repairs, pixel) + times_rejected(@rejections, pixel)
}

pub type Finder {
  pub readonly photo: Photo,
  pub readonly settings: Settings,
  highlighter: Highlighter,
  joiner: Joiner,
  dot_map: DotMap,
  // The blobs that have a speck's shape, and are waiting for their neighbours to be known. They're
  // in the order of their last rows.
  dots: Deque<Blob> = Deque(),
  // Every blob that has been dropped.
  grain: ProofOnly<List<Blob>> = proof_only([]),
}
  claim @highlighter.photo == @photo and @highlighter.radius == background_radius(@settings)
  claim @highlighter.is_up_to_date() and @joiner.received == @highlighter.next_y
  claim @joiner.width == @photo.width and @dot_map.photo == @photo
  claim @joiner.rows.size
    == @joiner.received + if @joiner.received == @photo.height { 1 } else { 0 }
  claim every dot in @dots { is_dot(dot, @settings) and @joiner.has_finished(dot) }
  claim every blob in @grain {
    @joiner.has_finished(blob) and blob.pixels.size < @settings.min_area
  }
  claim are_in_order(@dots.items()) and are_distinct(@dots.items())

// Says that a speck is all of one shape of bright pixels, and that this whole shape passed the
// limits on size.
pub spec fn Finder.has_found(self, speck: Speck, blob: Blob) -> Bool {
  @is_past(blob) and is_dot(blob, @settings) and describes(speck, blob)
}

// Says that a blob is finished and isn't waiting, so that it will never be judged again.
pub spec fn Finder.is_past(self, blob: Blob) -> Bool {
  @joiner.has_finished(blob) and is_none_of(blob, @dots.items())
}

// Says that a blob is one whole shape of at least `min_area` bright pixels.
pub spec fn Finder.is_worth_listing(self, blob: Blob) -> Bool {
  @joiner.has_finished(blob) and blob.pixels.size >= @settings.min_area
}

// Says that a blob comes with its first row, or is so tall that it may come with a later one.
pub spec fn Finder.may_list_at(self, blob: Blob, y: Int) -> Bool {
  rows = blob.outline.rows
  y == rows.start or rows.start < y < rows.end and rows.end - rows.start > @tallest_on_time()
}

// A blob's end is only known once the squares of the row below it are complete.
spec fn Finder.tallest_on_time(self) -> Int { @delay() - @settings.max_size - 2 }

// Returns how many of the blobs that it has passed on have this pixel. Those are all of the
// finished ones, but for grain and the dots that are waiting.
pub spec fn Finder.times_passed_on(self, pixel: Pixel) -> Int {
  @joiner.times_returned(pixel) - times_in(@grain, pixel) - times_in(@dots.items(), pixel)
}

// Says that a pixel is bright, and isn't in a whole shape that's under `min_area`.
pub spec fn Finder.has_to_list(self, pixel: Pixel) -> Bool {
  is_bright(@joiner.rows, pixel) and times_in(@grain, pixel) == 0
}

// Says that its dots and its map fit in a band. Highlighter and Joiner say the same of themselves.
pub spec fn Finder.is_narrow(self) -> Bool {
  @dots.size <= @photo.width * @delay() and @dot_map.end_y() - @dot_map.first_y <= @delay() + 1
}

spec fn are_in_order(blobs: [Blob]) -> Bool {
  every later in 0..blobs.size {
    every earlier in 0..later {
      blobs[earlier].outline.rows.end <= blobs[later].outline.rows.end
    }
  }
}

spec fn Finder.is_ready(self, dot: Blob) -> Bool {
  @joiner.received >= min(dot.outline.rows.end + wait_for_neighbours(@settings), @photo.height)
}

// Says that no dot is kept waiting once its neighbours are known, and that its map is the band's.
pub spec fn Finder.is_up_to_date(self, released: Int) -> Bool {
  (every dot in @dots { not @is_ready(dot) })
    and @dot_map.first_y <= released
    and @dot_map.end_y() == @received()
}

// Returns the number of rows that it has looked at.
pub spec fn Finder.received(self) -> Int { @highlighter.received }

pub fn Finder.new(photo: Photo, settings: Settings) -> Finder {
  claim never panics
  claim result.received() == 0 and result.is_up_to_date(0)
  claim every pixel: Pixel { result.times_passed_on(pixel) == 0 }
  claim result.photo == photo and result.settings == settings

  Finder {
    photo,
    settings,
    highlighter: Highlighter.new(photo, background_radius(settings), settings.min_contrast),
    joiner: Joiner.new(photo.width),
    dot_map: DotMap.new(photo),
  }
}

fn background_radius(settings: Settings) -> Radius { squares.radius_for(settings.max_size) }

// Returns how far a ring can reach beyond its blob.
fn ring_reach(settings: Settings) -> Int { judge.glow_width(settings.max_size) + ring_width }

// Returns how many rows below a dot have to be joined before every dot in its ring is known. The
// last of those has a glow that just touches the ring, and is as tall as a speck can be.
fn wait_for_neighbours(settings: Settings) -> Int {
  ring_reach(settings) + judge.glow_width(settings.max_size) + settings.max_size
}

// Returns how many of the latest rows may still be read, or be reached by a speck that's to come.
// The joiner lags by the radius, a dot waits for its neighbours, and its ring begins above its top.
// That leaves one row to spare, so with one fewer the proofs still pass, and with two they fail.
pub fn Finder.delay(self) -> Size {
  background_radius(@settings)
    + wait_for_neighbours(@settings)
    + @settings.max_size
    + ring_reach(@settings)
}

// Says that a repair is a speck's, that it's filled from its ring, that all its rows are held, and
// that it's clear of the subject.
pub spec fn Finder.can_fill(self, repair: SpeckRepair, band: Band) -> Bool {
  @has_found(repair.speck, repair.blob)
    and repair.is_filled_from(@photo, band.pushed, band.pushed_masks)
    and repair.speck.bounds.top >= band.released
    and repair.speck.bounds.bottom <= band.received()
    and @photo.contains(repair.speck.bounds)
    and repair.is_clear_of_subject(band.regions.all)
}

// Says that a blob has to be listed, that the first of its rows that's held will do for that, and
// that it's only called large if it is.
pub spec fn Finder.can_leave(self, rejection: Rejection, band: Band) -> Bool {
  Rejection { blob, reason } = rejection
  @is_worth_listing(blob)
    and band.released < blob.outline.rows.end <= band.received()
    and @may_list_at(blob, max(blob.outline.rows.start, band.released))
    and (reason == :large) != blob.fits_in(@settings.max_size)
}

// Looks at the row that the band has just been given, and returns a repair for each new speck, and
// each blob that's newly found not to be one. Blobs under `min_area` are dropped, as grain.
pub fn Finder.push(edit self, band: Band) -> Verdicts {
  proved require band.photo == @photo and band.received() == @received() + 1 <= @photo.height
  proved require @is_up_to_date(band.released) and band.released == max(@received() - @delay(), 0)
  claim never panics
  claim @received() == old @received() + 1 and @is_up_to_date(band.released)
  claim @photo == old @photo and @settings == old @settings
  claim every repair in result.repairs { @can_fill(repair, band) }
  claim are_distinct(blobs_of(result.repairs))
  claim every blob: Blob {
    if (old self).is_past(blob) {
      @is_past(blob) and is_none_of(blob, blobs_of(result.repairs))
    }
  }

  claim every blob: Blob {
    if (old self).is_worth_listing(blob) { @is_worth_listing(blob) }
  }

  claim every rejection in result.rejections { @can_leave(rejection, band) }
  claim every pixel: Pixel {
    @times_passed_on(pixel) == (old self).times_passed_on(pixel) + result.times_in(pixel)
  }

  claim @is_narrow() by {
    if @dots.size > 0 {
      blobs_fit(@dots.items(), @photo.width, @joiner.received - @delay(), @joiner.received)
    }
  }

  @dot_map.follow(band)
  blobs = @join_row(band)
  misshapen = @judge_shapes(blobs, band)
  Verdicts { repairs, rejections } = @judge_rings(band)
  Verdicts { repairs, rejections: misshapen + rejections }
}

// Says that it has looked at all of the band's rows, and that each waiting dot's ring is still
// held.
spec fn Finder.is_level_with(self, band: Band) -> Bool {
  band.photo == @photo
    and band.received() == @received()
    and @dot_map.first_y == band.released
    and @dot_map.end_y() == band.received()
    and every dot in @dots {
      band.released <= max(dot.outline.rows.end - @settings.max_size - ring_reach(@settings), 0)
    }
}

// Takes the newly finished blobs. Keeps the dots, drops the grain, and returns the rest.
fn Finder.judge_shapes(edit self, blobs: [Blob], band: Band) -> List<Rejection> {
  proved require @is_level_with(band) and are_in_order(blobs) and are_distinct(blobs)
  proved require every blob in blobs {
    @joiner.has_finished(blob)
      and is_none_of(blob, @dots.items())
      and band.released <= max(blob.outline.rows.end - @tallest_on_time(), 0)
      and every dot in @dots { dot.outline.rows.end <= blob.outline.rows.end }
  }

  claim never panics
  claim identical(self, Finder { ..old self, dot_map: @dot_map, dots: @dots, grain: @grain })
  claim @is_level_with(band)
  claim every past: Blob {
    if (old self).is_past(past) and is_none_of(past, blobs) { @is_past(past) }
  }

  claim every rejection in result { @can_leave(rejection, band) }
  claim every pixel: Pixel {
    @times_passed_on(pixel) + times_in(blobs, pixel)
      == (old self).times_passed_on(pixel) + times_rejected(result, pixel)
  }

  var rejections = List<Rejection>()
  for done, blob in blobs {
    invariant @is_level_with(band)
    invariant are_distinct(@dots.items())
      and every next in blobs[done..] { is_none_of(next, @dots.items()) }
    invariant every past: Blob {
      if (old self).is_past(past) and is_none_of(past, blobs) { @is_past(past) }
    }

    invariant every dot in @dots {
      every next in blobs[done..] { dot.outline.rows.end <= next.outline.rows.end }
    }

    invariant every rejection in rejections { @can_leave(rejection, band) }
    invariant every pixel: Pixel {
      @times_passed_on(pixel) + times_in(blobs[..done], pixel)
        == (old self).times_passed_on(pixel) + times_rejected(rejections, pixel)
    }

    if blob.area < @settings.min_area {
      @grain = proof_only(@grain + [blob])
    } else if judge.fault_in_shape(blob, @settings) is some(reason) {
      rejections.push(Rejection { blob, reason })
    } else {
      @dot_map.mark(judge.footprint(blob))
      @dots.push_back(blob)
    }
  }

  rejections
}

// Judges each dot whose neighbours are now known.
fn Finder.judge_rings(edit self, band: Band) -> Verdicts {
  proved require @is_level_with(band)
  claim never panics
  claim identical(self, Finder { ..old self, dots: @dots }) and @is_up_to_date(band.released)
  claim every repair in result.repairs { @can_fill(repair, band) }
  claim are_distinct(blobs_of(result.repairs))
  claim every past: Blob {
    if (old self).is_past(past) {
      @is_past(past) and is_none_of(past, blobs_of(result.repairs))
    }
  }

  claim every rejection in result.rejections { @can_leave(rejection, band) }
  claim every pixel: Pixel {
    @times_passed_on(pixel) == (old self).times_passed_on(pixel) + result.times_in(pixel)
  }

  var repairs = List<SpeckRepair>(), rejections = List<Rejection>()
  while @next_ready_dot() is some(dot) {
    invariant @is_level_with(band)
    invariant every repair in repairs { @can_fill(repair, band) }
    invariant are_distinct(blobs_of(repairs))
    invariant every past: Blob {
      if (old self).is_past(past) { @is_past(past) and is_none_of(past, blobs_of(repairs)) }
    }

    invariant every rejection in rejections { @can_leave(rejection, band) }
    invariant every pixel: Pixel {
      @times_passed_on(pixel)
        == (old self).times_passed_on(pixel)
          + times_repaired(repairs, pixel)
          + times_rejected(rejections, pixel)
    }

    decreases @dots.size

    prove @joiner.has_finished(dot) and is_dot(dot, @settings)

    // Each dot is judged once. The proof is much quicker with this said.
    prove every done in repairs { done.blob.first_pixel() != dot.first_pixel() }

    footprint = judge.footprint(dot)
    ring = @dot_map.ring_around(footprint, band)
    if judge.fault_in_surroundings(dot, ring, band, @settings) is some(reason) {
      rejections.push(Rejection { blob: dot, reason })
    } else {
      speck = judge.describe(dot, @photo)
      repair = SpeckRepair {
        speck,
        fill: Fill.new(footprint, ring.samples, @photo.format),
        blob: dot,
      }

      // These two keep the loop's proof short.
      prove repair.is_filled_from(@photo, band.pushed, band.pushed_masks)
      prove @has_found(repair.speck, repair.blob)
      repairs.push(repair)
    }
  }

  // Of the blobs that are judged in one push, the protected ones are listed last.
  rejections.sort_by(rejection => rejection.reason == :protected)
  Verdicts { repairs, rejections }
}

// Takes the band's last row, and returns the blobs that are newly finished.
fn Finder.join_row(edit self, band: Band) -> List<Blob> {
  proved require band.photo == @photo and band.received() == @received() + 1 <= @photo.height
  proved require band.released == max(@received() - @delay(), 0)
  claim never panics
  claim identical(self, Finder { ..old self, highlighter: @highlighter, joiner: @joiner })
  claim @received() == old @received() + 1 and are_in_order(result) and are_distinct(result)
  claim every blob: Blob {
    if (old @joiner).has_finished(blob) { @joiner.has_finished(blob) and is_none_of(blob, result) }
  }

  claim every blob in result {
    @joiner.has_finished(blob) and blob.outline.rows.end >= old @joiner.received
  }

  claim every pixel: Pixel {
    @joiner.times_returned(pixel) == (old @joiner).times_returned(pixel) + times_in(result, pixel)
  }

  var blobs = List<Blob>()
  last_y = band.received() - 1
  @highlighter.push(band.row(last_y), band.mask(last_y), highlights => {
    // The last push visits many rows. The proof is much quicker with these two said.
    invariant every blob in blobs {
      @joiner.has_finished(blob) and blob.outline.rows.end >= old @joiner.received
    }

    // Each blob that the joiner returns is kept, once.
    invariant every pixel: Pixel {
      @joiner.times_returned(pixel) == (old @joiner).times_returned(pixel) + times_in(blobs, pixel)
    }

    blobs.append(@joiner.push(highlights, band.mask_around(@joiner.received)))
  })

  if @joiner.received == @photo.height { blobs.append(@joiner.finish()) }
  blobs
}

fn Finder.next_ready_dot(edit self) -> Blob? {
  claim never panics
  claim identical(self, Finder { ..old self, dots: @dots })
  claim if result is some(dot) {
    @is_ready(dot) and identical((old @dots).items(), [dot] + @dots.items())
  } else {
    identical(@dots.items(), (old @dots).items()) and every dot in @dots { not @is_ready(dot) }
  }

  ready_at = (try @dots.first()).outline.rows.end + wait_for_neighbours(@settings)
  if @joiner.received >= min(ready_at, @photo.height) { @dots.pop_front() } else { none }
}
