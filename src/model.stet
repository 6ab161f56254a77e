// Learns what's usual in a batch, so that each part only has to store how it differs.
//
// What's left of a measurement is its residual: how many bins it is from its point's usual one.
// Nothing that's learned moves a bin, so a poor guess costs space and never accuracy.

import leb128
import parallel
import sorted/numbers
import ./bins { BinNumber, Bins, Precision }
import ./entropy { Group, Weights, max_groups, token_count }
import ./limits { Interval, Point, Value }

// Usual values and spreads come from at most this many parts. Using all of them made the
// benchmark's batch under 1% smaller, and took four times as long.
pub const sample_size = 64

// How many pieces the counting of tokens is cut into, for the cores to share.
const counting_jobs = 16

// A point, and what was learned of it. Points whose residuals spread alike share a group.
pub data Column { point: Point, usual: Value, group: Group }

// `weights` has an entry for each group.
pub data Model { precision: Precision, columns: List<Column>, weights: List<Weights> }

// Goes between one point's measurements and their residuals.
pub type Predictor { bins: Bins, usual_bin: BinNumber }

pub fn Predictor.new(point: Point, precision: Precision, usual: Value) -> Predictor {
  point_bins = Bins(point, precision)
  Predictor { bins: point_bins, usual_bin: point_bins.number_of(usual) }
}

pub inline fn Predictor.residual_of(self, measurement: Value) -> u64 {
  leb128.zigzag(@bins.number_of(measurement) - @usual_bin)
}

// Returns none if no measurement has this residual.
pub inline fn Predictor.interval(self, residual: u64) -> Interval? {
  number = try @usual_bin.checked_add(leb128.from_zigzag(residual))
  @bins.interval(try BinNumber.of(number))
}

// Whatever is learned, a measurement's residual leads back to its own bin.
pub proof fn usual_value_moves_no_bin(
  point: Point,
  precision: Precision,
  usual: Value,
  measured: Value,
) {
  spec predictor = Predictor(point, precision, usual)
  claim predictor.interval(predictor.residual_of(measured))
    == bins.rounded(point, precision, measured)

  unfold bins.rounded(point, precision, measured)
}

// The part must have a Value for each predictor.
pub fn residuals_of(predictors: [Predictor], part: [Int]) -> List<u64> {
  require part.size == predictors.size

  List.filled_by(part.size, at => predictors[at].residual_of(part[at]))
}

// Returns none if no part has these residuals.
pub fn intervals_of(predictors: [Predictor], residuals: [u64]) -> List<Interval>? {
  require residuals.size == predictors.size

  claim never panics

  var intervals = List.filled(residuals.size, Interval { low: 0, high: 0 })
  for at, residual in residuals { intervals[at] = try predictors[at].interval(residual) }
  intervals
}

pub fn Model.predictors(self) -> List<Predictor> {
  @columns.map(column => Predictor(column.point, @precision, column.usual))
}

pub fn Model.groups(self) -> List<Group> { @columns.map(column => column.group) }

// Each part must have a Value for each point. The weights can code every one of these parts.
pub fn learn(points: [Point], parts: [List<Int>], precision: Precision) -> Model {
  sampled_parts = sample_of(parts)
  var sample = List.filled(sampled_parts.size, 0), spreads = List<Int>(), columns = List<Column>()
  for at, point in points {
    for i, part in sampled_parts { sample[i] = part[at] }
    usual = trimmed_mean(edit sample) else point.design
    spread = spread_of(sample, Predictor(point, precision, usual))
    group = spreads.find(spread) else spreads.size
    if group == spreads.size { spreads.push(spread) }
    columns.push(Column { point, usual, group: u8(group) })
  }

  var model = Model { precision, columns, weights: [] }
  model.weights = model.count_tokens(parts, spreads.size).map(counts => Weights.learn(counts))
  model
}

// Returns up to `sample_size` parts, from all through the batch.
pub fn sample_of(parts: [List<Int>]) -> List<[Int]> {
  count = min(parts.size, sample_size)
  List.filled_by(count, i => parts[i * parts.size / count][..])
}

// Returns how often each token comes up in each group.
fn Model.count_tokens(self, parts: [List<Int>], group_count: Size) -> List<[Size; token_count]> {
  (predictors, groups) = (@predictors(), @groups())
  zeros = List<[Size; token_count]>.filled(group_count, [0; token_count])
  parallel.fold(
    parts.size,
    counting_jobs,
    zeros,
    (edit counts, index) => {
      for at, residual in residuals_of(predictors, parts[index]) {
        counts[groups[at]][entropy.token_of(residual)] += 1
      }
    },
    (edit totals, take counts) => {
      for group in 0..group_count {
        for token in 0..token_count { totals[group][token] += counts[group][token] }
      }
    },
  )
}

// Sorts a sample and returns the mean of its middle half, which wild readings can't pull away.
pub fn trimmed_mean(edit sample: [Int]) -> Value? {
  if sample.is_empty() { return none }
  numbers.sort_ints(edit sample)
  middle = sample[sample.size / 4..sample.size - sample.size / 4]
  Int(middle.sum(value => i128(value)) / middle.size)
}

// Returns the mean length of a sample's residuals, in half bits. The very longest count as one.
fn spread_of(sample: [Int], predictor: Predictor) -> Int {
  if sample.is_empty() { return 0 }
  bits = sample.sum(value => predictor.residual_of(value).bit_width())
  min((2 * bits).ceil_div(sample.size), max_groups - 1)
}
