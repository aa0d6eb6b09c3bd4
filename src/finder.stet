// Takes each row through the stages that find specks, and knows how far they lag behind it.

import ./blobs { Blob, Joiner }
import ./highlights { Highlighter, Radius }
import ./judge { Speck }
import ./photo { Photo }
import ./settings { Settings }

pub type Finder { photo: Photo, settings: Settings, highlighter: Highlighter, joiner: Joiner }

pub fn Finder.new(photo: Photo, settings: Settings) -> Finder {
  Finder {
    photo,
    settings,
    highlighter: Highlighter.new(photo, background_radius(settings), settings.min_contrast),
    joiner: Joiner.new(),
  }
}

// The largest speck covers about a fifth of a square of this radius, so it still stands out.
fn background_radius(settings: Settings) -> Radius { settings.max_size + 2 }

// Returns how many of the latest rows a speck that's still to be found may reach.
pub fn Finder.delay(self) -> Int {
  background_radius(@settings) + @settings.max_size + judge.glow_width(@settings.max_size)
}

// Takes the next row, and returns the specks that are newly found.
pub fn Finder.push(edit self, pixels: [u8]) -> List<Speck> {
  var blobs = List<Blob>()
  @highlighter.push(pixels, highlights => blobs.append(@joiner.push(highlights)))
  if @joiner.received == @photo.height { blobs.append(@joiner.finish()) }

  blobs.retain(blob => judge.has_speck_shape(blob, @settings))
  blobs.map(blob => judge.describe(blob, @photo))
}
