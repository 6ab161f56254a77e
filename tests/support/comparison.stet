// Compares a stored batch that has holes with the complete one, for the scripts in test/.

import partscan { Point }

// `wrong` counts the readings that don't come back as they do in the complete batch, and the holes
// that don't come back as missed.
pub data Comparison { holed: List<u8>, extra_bytes: Int, reading_count: Int, wrong: Int }

// Stores the parts, which are those of `complete` with some readings missed.
pub fn Comparison.of(points: [Point], parts: [List<Int?>], complete: [u8]) -> Comparison {
  holed = partscan.encode_with_holes(points, parts)
  (ours, theirs) = (partscan.open(holed), partscan.open(complete))
  var wrong = 0
  for index, readings in parts {
    (found, expected) = (ours.part(index).intervals, theirs.part(index).intervals)
    wrong += Int(found.size != expected.size)
    for at, reading in readings {
      wrong += Int(
        if reading is none { not found[at].is_missed() } else { found[at] != expected[at] }
      )
    }
  }

  extra_bytes = holed.size - complete.size
  Comparison { holed, extra_bytes, reading_count: points.size * parts.size, wrong }
}

// Nothing came back wrong, and the holes cost at most 0.2 bits a point in each part.
pub fn Comparison.keeps_promises(self) -> Bool {
  @wrong == 0 and 5 * 8 * @extra_bytes <= @reading_count
}

pub Comparison is Shown {
  fn text(self) -> Text {
    "version {@holed[3]}, {@extra_bytes} more bytes, and {@wrong} came back wrong"
  }
}
