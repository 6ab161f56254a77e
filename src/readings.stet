// A batch as it was handed over, with or without holes.
//
// The coders never see a hole. Each is filled by a stand-in (stand_ins.stet), which is usually one
// of the same point's sampled readings, and is listed apart so that a reader can take it out again.
// So the rows cost about what a complete batch's would, and suit the same format.

part readings_proofs

import masks
import parallel
import ./block { BlockValues, lane_count }
import ./catalog { Replacement }
import ./census
import ./holed_sample { Sampled }
import ./holes { Holes }
import ./limits { Point, Value }
import ./pool { Pool }
import ./sampling { sample_size }
import ./stand_ins { StandIns }

// `chosen` has the positions of the sampled parts.
pub type Readings { pub readonly points: [Point], given: Given, chosen: List<Size> }
  claim @is_sampled()

// A batch that may have holes comes with the stand-ins of each block.
type Given = complete([List<Int>]) | holed([List<Int?>], List<StandIns>)

pub fn Readings.of(points: [Point], parts: [List<Int>]) -> Readings {
  claim result.points == points and result.part_count() == parts.size
  claim every index in 0..parts.size {
    result.filled(index) == parts[index] and not result.missed(index).has(true)
  }

  Readings { points, given: :complete(parts), chosen: sampling.balanced(parts.size, sample_size) }
}

pub fn Readings.with_holes(points: [Point], parts: [List<Int?>]) -> Readings {
  claim result.is_of(points, parts)

  source = Pool(parts)
  blocks = stand_ins_of(points, source)
  Readings { points, given: :holed(parts, blocks), chosen: source.chosen }
}

fn stand_ins_of(points: [Point], source: Pool) -> List<StandIns> {
  claim are_samples(result, points.size, source.chosen.size)

  parallel.filled_by(points.size.ceil_div(lane_count), index => {
    own = points.chunk_up_to(index, lane_count)
    StandIns(Sampled(own, index, source), own)
  })
}

pub fn Readings.part_count(self) -> Size {
  match @given {
    :complete(parts) => parts.size
    :holed(parts, _) => parts.size
  }
}

// How many entries a part has.
pub fn Readings.size_of(self, index: Size) -> Size {
  proved require index < @part_count()

  match @given {
    :complete(parts) => parts[index].size
    :holed(parts, _) => parts[index].size
  }
}

// Whether each part has an entry for each point. The methods below need that.
pub fn Readings.are_lined_up(self) -> Bool {
  claim result == @has_full_parts()

  for index in 0..@part_count() {
    if @size_of(index) != @points.size { return false }
  }

  true
}

// Returns a measurement, or its stand-in.
pub inline fn Readings.value(self, index: Size, at: Size) -> Int {
  proved require index < @part_count(), at < @points.size, @size_of(index) == @points.size

  claim result == @filled(index)[at]

  match @given {
    :complete(parts) => parts[index][at]
    :holed(parts, blocks) => parts[index][at] else stand_in(blocks, index, at)
  }
}

inline fn stand_in(blocks: [StandIns], index: Size, at: Size) -> Value {
  blocks[at / lane_count].value(index % sample_size, at % lane_count)
}

// A part with a value for every point, and the list of those that are stand-ins (holes.stet).
pub type Filled = borrowed([Int]) | patched(List<Int>, List<u8>)

pub inline fn Filled.values(self) -> [Int] {
  match self {
    :borrowed(values) => values
    :patched(values, _) => values
  }
}

pub inline fn Filled.holes(self) -> [u8] {
  if self is :patched(_, listed) { listed } else { [] }
}

// What's stored of a part: the list of its holes, and then its values in one of the formats.
pub data Row { holes: List<u8> = [], coded: List<u8> = [] }

pub fn Row.size(self) -> Size { @holes.size + @coded.size }

pub fn Readings.part(self, index: Size) -> Filled {
  proved require index < @part_count(), @size_of(index) == @points.size

  claim result.values() == @filled(index) and holes.lists(result.holes(), @missed(index))

  match @given {
    :complete(parts) => :borrowed(parts[index])
    :holed(parts, blocks) => fill(parts[index], index, blocks)
  }
}

simd fn fill(part: [Int?], index: Size, blocks: [StandIns]) -> Filled {
  proved require blocks.size == (part.size + 63) / lane_count
  proved require every fillers in blocks { index % sample_size < fillers.sampled.rows.size }

  spec filled = with_stand_ins(part, index, blocks)
  claim result.values() == filled
  claim holes.lists(result.holes(), part.map(reading => reading is none))

  var values = List<Int>(), missed = Holes()
  values.reserve_exact(lane_count * blocks.size)
  for block_index, fillers in blocks {
    spec start = lane_count * block_index

    invariant values.size == start
      and every at in 0..min(start, part.size) { values[at] == filled[at] }

    // The list has just the holes of the blocks that are done.
    invariant has_holes_before(missed, part, start)

    census.prefetch(part, block_index + 4)
    if missed.end > 0 and blocks.get(block_index + 3) is some(later) {
      later.sampled.rows.prefetch(index % sample_size)
    }

    var found = [0; lane_count]
    var lanes = block.unpack(part.chunk_up_to(block_index, lane_count), edit found)
    (first, row) = (lane_count * block_index, index % sample_size)

    // Most of a long run is in blocks that have no reading at all.
    if lanes == u64.max_value() {
      for lane in 0..lane_count { values.push(fillers.value(row, lane)) }
      missed.add(first, first + lane_count)
      continue
    }

    spec var done = 0
    while lanes != 0 {
      invariant 0 <= done <= lane_count and has_holes_before(missed, part, start + done)
      invariant every k in 0..lane_count {
        has_bit(lanes, k) == (k >= done and start + k < part.size and part[start + k] is none)
      }

      invariant every k in 0..min(lane_count, part.size - start) {
        has_bit(lanes, k) or found[k] == filled[start + k]
      }

      lane = masks.first_set_bit(lanes)
      spec done = lane + 1
      lanes = masks.clear_first_set_bit(lanes)
      found[lane] = fillers.value(row, lane)
      missed.add(first + lane, first + lane + 1)
    }

    for lane in 0..lane_count { values.push(found[lane]) }
  }

  values.truncate(part.size)
  :patched(values, missed.bytes())
}

pub fn Readings.sampled_count(self) -> Size {
  claim result <= sample_size

  @chosen.size
}

// Returns up to `sample_size` of a point's readings, from all through the batch, with repeats if it
// has too few. If it has holes, a stand-in may have the place of some.
pub fn Readings.sample_of_point(self, at: Size) -> List<Int> {
  proved require at < @points.size, @has_full_parts()

  claim result.size <= sample_size
  claim if @can_be_stored() {
    every value in result { limits.is_value(value) }
  }

  match @given {
    :complete(parts) => @chosen.map(index => parts[index][at])
    :holed(_, blocks) => blocks[at / lane_count].sample_of_lane(at % lane_count, @points[at])
  }
}

// The samples of a block's points. They're only copied if a stand-in has the place of a reading,
// and then come with how many lanes are used.
pub type BlockSample = borrowed(List<[Int]>) | patched(List<BlockValues>, UsedLanes)
type UsedLanes = Int where 0 <= it <= lane_count

pub inline fn BlockSample.rows(self) -> List<[Int]> {
  match self {
    :borrowed(rows) => rows
    :patched(rows, used) => List.filled_by(rows.size, row => rows[row][..used])
  }
}

pub fn Readings.sample_of_block(self, index: Size) -> BlockSample {
  proved require lane_count * index < @points.size, @has_full_parts()

  claim result.rows().size <= sample_size
  claim every values in result.rows() {
    values.size == min(@points.size - lane_count * index, lane_count)
  }

  used = min(@points.size - lane_count * index, lane_count)
  match @given {
    :complete(parts) => :borrowed(@chosen.map(part => parts[part].chunk_up_to(index, lane_count)))
    :holed(_, blocks) => {
      if blocks[index].sample_with_spares() is some(rows) { return :patched(rows, used) }
      :borrowed(List.filled_by(@chosen.size, row => blocks[index].sampled.rows[row][..used]))
    }
  }
}

// The usual value to store for a point that has holes. Any other's is its sample's trimmed mean.
pub inline fn Readings.usual_among_holes(self, at: Size) -> Value? {
  proved require at < @points.size

  :holed(_, blocks) = @given else return none
  blocks[at / lane_count].usual_to_store(at % lane_count)
}

pub type Shares = [F64; lane_count]

// Returns the share of the parts that are constant holes (stand_ins.stet) at each of a block's
// points, or none if it has no constant point.
pub fn Readings.constant_shares(self, index: Size) -> Shares? {
  proved require lane_count * index < @points.size

  :holed(_, blocks) = @given else return none
  if blocks[index].constant == 0 { return none }
  var shares = [0.0; lane_count]
  for lane in 0..lane_count { shares[lane] = blocks[index].constant_share(lane) }
  shares
}

// Returns the points whose stored usual value isn't their own, in order.
pub fn Readings.replacements(self) -> List<Replacement> {
  claim every replacement in result { replacement.at < @points.size }

  var found = List<Replacement>()
  :holed(_, blocks) = @given else return found
  for index, fillers in blocks {
    // Only a constant point is ever replaced.
    if fillers.constant == 0 { continue }
    for at in lane_count * index..min(lane_count * (index + 1), @points.size) {
      found.push(Replacement { at, reason: fillers.replacement(at % lane_count) else continue })
    }
  }

  found
}

// Returns the same batch as format 2 takes it, with failing usual values folded (folding.stet).
// That changes only stand-ins, and the two share their samples.
pub fn Readings.folded(self) -> Readings {
  claim never panics
  claim terminates
  claim result.points == @points and result.part_count() == @part_count()
  claim every index in 0..@part_count() { result.scanned(index) == @scanned(index) }

  :holed(parts, blocks) = @given else return self
  changed = List.filled_by(blocks.size, index => {
    blocks[index].folded(@points.chunk_up_to(index, lane_count))
  })

  Readings { points: @points, given: :holed(parts, changed), chosen: @chosen }
}
