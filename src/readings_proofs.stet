// The words in which claims describe a batch as it was handed over.

part of readings

spec fn Readings.is_sampled(self) -> Bool {
  @part_count() <= Size.max_items()
    and @points.size <= Size.max_items()
    and @chosen.size == min(@part_count(), sample_size)
    and (every index in @chosen { index < @part_count() })
    and if @given is :holed(_, blocks) { are_samples(blocks, @points.size, @chosen.size) }
}

spec fn are_samples(blocks: [StandIns], point_count: Int, row_count: Int) -> Bool {
  blocks.size == (point_count + 63) / lane_count
    and every fillers in blocks { fillers.sampled.rows.size == row_count }
}

// A part's measurements and stand-ins.
pub spec fn Readings.filled(self, index: Int) -> [Int] {
  claim result.size <= Size.max_items()
  claim every value in result { Int.min_value() <= value <= Int.max_value() }

  if not (0 <= index < @part_count()) { return [] }
  match @given {
    :complete(parts) => parts[index]
    :holed(parts, blocks) => with_stand_ins(parts[index], index, blocks)
  }
}

spec fn with_stand_ins(part: [Int?], index: Int, blocks: [StandIns]) -> [Int] {
  opaque

  claim result.size == part.size
  claim every at in 0..part.size { result[at] == filled_at(part, index, blocks, at) }

  range_list(0, part.size).map(at => filled_at(part, index, blocks, at))
}

// A part that's too long has 0 for a hole past its last block.
spec fn filled_at(part: [Int?], index: Int, blocks: [StandIns], at: Int) -> Int {
  if 0 <= at < part.size and part[at] is some(measured) { return measured }
  if not (0 <= at < lane_count * blocks.size) { return 0 }
  (fillers, row) = (blocks[at / lane_count], index % sample_size)
  if 0 <= row < fillers.sampled.rows.size { fillers.value(row, at % lane_count) } else { 0 }
}

// A part as it was handed over, with no stand-ins.
pub spec fn Readings.scanned(self, index: Int) -> [Int?] {
  claim fills(@filled(index), result)
  claim @missed(index) == result.map(reading => reading is none)

  if not (0 <= index < @part_count()) { return [] }
  match @given {
    :complete(parts) => parts[index].map(measured => some(measured))
    :holed(parts, _) => parts[index]
  }
}

// Whether each of a part's points was missed.
pub spec fn Readings.missed(self, index: Int) -> [Bool] {
  claim result.size == @filled(index).size

  if not (0 <= index < @part_count()) { return [] }
  match @given {
    :complete(parts) => parts[index].map(_ => false)
    :holed(parts, _) => parts[index].map(reading => reading is none)
  }
}

pub spec fn Readings.has_full_parts(self) -> Bool {
  every index in 0..@part_count() { @size_of(index) == @points.size }
}

// Each part has an entry for each point, and no measurement is out of range.
pub spec fn Readings.can_be_stored(self) -> Bool {
  @has_full_parts()
    and every index in 0..@part_count() { limits.can_store(@filled(index), @points.size) }
}

// It has these points, and these parts' readings.
pub spec fn Readings.is_of(self, points: [Point], parts: [List<Int?>]) -> Bool {
  @points == points
    and @part_count() == parts.size
    and every index in 0..parts.size { @scanned(index) == parts[index] }
}

// It has the same measurements, and some value in each hole.
pub spec fn fills(filled: [Int], part: [Int?]) -> Bool {
  filled.size == part.size and every at in 0..part.size {
    if part[at] is some(measured) { filled[at] == measured } else { limits.is_value(filled[at]) }
  }
}

spec fn has_holes_before(missed: Holes, part: [Int?], end: Int) -> Bool {
  missed.end <= min(end, part.size)
    and every at in 0..part.size { missed.has(at) == (at < end and part[at] is none) }
}
