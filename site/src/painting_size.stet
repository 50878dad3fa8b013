// A painting's size, in words and in drawings.
import ../../src/paintings { Details }
import ./plan_parts { cm }

pub fn size_text(details: Details) -> Text {
  if details.height is some(height) {
    "{details.width.with_commas()} × {cm(height)}"
  } else {
    "{cm(details.width)} wide"
  }
}

// Every drawing gets its heights here. A painting with none is drawn as a landscape that's at most
// a meter high.
pub fn drawn_height(details: Details) -> Int {
  // The wall is scaled to its tallest painting, so none is drawn higher than a gallery's ceiling.
  claim 1 <= result <= 400
  claim if details.height is some(height) and height <= 400 { result == height }

  min(details.height else (details.width * 3 / 4).clamp(1, 100), 400)
}
