// Reads a file that's meant to be a copy of a chart.
import ./atlas { Constellation }
import ./drawing
import ./figure { Figure }
import ./fit { Fit }
import ./merging

const max_bytes = 10 * 1024 * 1024

// Why a whole file is refused.
pub type FileProblem =
  | too_big
  | unopened
  | blank
  | not_a_chart
  | broken
  | no_constellations
  | no_room

// This comes first, so that a huge file is never loaded.
pub fn check_size(bytes: Int) {
  claim fails == (bytes > 10_485_760)

  if bytes > max_bytes { fail FileProblem.too_big }
}

// Gives the file's constellations in order, with none for one that's damaged.
pub fn read(file: [u8]) -> List<Constellation?> {
  // One bad byte in a name shouldn't cost the whole copy.
  text = (file.strip_prefix("\u{feff}") else file).utf8_lossy()
  entries = merging.entries_in(text) else fail why_unlisted(text.trim())
  if entries.is_empty() { fail FileProblem.no_constellations }
  entries.map(entry => if entry is some(it) and could_be_drawn(it) { entry } else { none })
}

fn why_unlisted(text: Str) -> FileProblem {
  if text.is_empty() { return :blank }
  if text.starts_with("\{") and text.contains(`"constellations"`) { :broken } else { :not_a_chart }
}

// A file has room for a figure that would take minutes to paint, each time that the page opens. It
// can also give one stars on which it shrinks to a point, and no view can be turned to that.
fn could_be_drawn(constellation: Constellation) -> Bool {
  Figure { strokes, corners, lines } = constellation.figure
  strokes.sum(stroke => stroke.size) <= drawing.max_points
    and lines.size <= corners.size * (corners.size - 1) / 2
    and Fit.of(corners, constellation.positions()).pose().scale() * figure.size >= 1.0
}
