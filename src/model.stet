// Learns what's usual in a batch, so that each part only has to store how it differs.
//
// What's left of a measurement is its residual: how many bins it is from its point's usual one.
// Nothing that's learned moves a bin, so a poor guess costs space and never accuracy.

import leb128
import parallel
import ./bins { BinNumber, Bins, Precision }
import ./entropy { Group, Weights, max_groups, token_count }
import ./limits { Interval, Point, Value, can_store, is_value }
import ./readings { Readings }
import ./trimming

// How many pieces the counting of tokens is cut into, for the cores to share.
const counting_jobs = 16

// A point, and what was learned of it. Points whose residuals spread alike share a group.
pub data Column { point: Point, usual: Value, group: Group }

// `weights` has an entry for each group.
pub data Model { precision: Precision, columns: List<Column>, weights: List<Weights> }

// Goes between one point's measurements and their residuals.
pub type Predictor { bins: Bins, usual_bin: BinNumber }

pub fn Predictor.new(point: Point, precision: Precision, usual: Value) -> Predictor {
  point_bins = Bins(point, precision)
  Predictor { bins: point_bins, usual_bin: point_bins.number_of(usual) }
}

pub inline fn Predictor.residual_of(self, measurement: Value) -> u64 {
  leb128.zigzag(@bins.number_of(measurement) - @usual_bin)
}

// Returns none if no measurement has this residual.
pub inline fn Predictor.interval(self, residual: u64) -> Interval? {
  number = try @usual_bin.checked_add(leb128.from_zigzag(residual))
  @bins.interval(try BinNumber.of(number))
}

// Whatever is learned, a measurement's residual leads back to its own bin.
pub proof fn usual_value_moves_no_bin(
  point: Point,
  precision: Precision,
  usual: Value,
  measured: Value,
) {
  spec predictor = Predictor(point, precision, usual)
  claim predictor.interval(predictor.residual_of(measured))
    == bins.rounded(point, precision, measured)
}

// The part must have a Value for each predictor.
pub fn residuals_of(predictors: [Predictor], part: [Int]) -> List<u64> {
  proved require can_store(part, predictors.size)

  claim result.size == part.size
  claim every at in 0..part.size { result[at] == predictors[at].residual_of(part[at]) }

  List.filled_by(part.size, at => predictors[at].residual_of(part[at]))
}

// Returns none if no part has these residuals.
pub fn intervals_of(predictors: [Predictor], residuals: [u64]) -> List<Interval>? {
  require residuals.size == predictors.size

  claim never panics
  claim (result is not none)
    == every at in 0..residuals.size { predictors[at].interval(residuals[at]) is not none }
  claim if result is some(intervals) {
    intervals.size == residuals.size
      and every at in 0..residuals.size { predictors[at].interval(residuals[at]) == intervals[at] }
  }

  var intervals = List.filled(residuals.size, Interval { low: 0, high: 0 })
  for at, residual in residuals { intervals[at] = try predictors[at].interval(residual) }
  intervals
}

pub fn Model.predictors(self) -> List<Predictor> {
  claim never panics
  claim terminates
  claim result.size == @columns.size
  claim every at in 0..result.size {
    result[at] == Predictor(@columns[at].point, @precision, @columns[at].usual)
  }

  @columns.map(column => Predictor(column.point, @precision, column.usual))
}

pub fn Model.groups(self) -> List<Group> {
  claim never panics
  claim terminates
  claim result.size == @columns.size
    and every at in 0..result.size { result[at] == @columns[at].group }

  @columns.map(column => column.group)
}

// All the columns are in these groups.
pub spec fn are_grouped(columns: [Column], group_count: Int) -> Bool {
  every column in columns { column.group < group_count }
}

pub spec fn Model.is_sound(self) -> Bool {
  @weights.size <= max_groups and are_grouped(@columns, @weights.size)
}

pub spec fn Model.points(self) -> [Point] { @columns.map(column => column.point) }

// What's left of each measurement.
pub spec fn residuals(columns: [Column], precision: Precision, part: [Int]) -> [u64] {
  opaque

  claim result.size == columns.size
  claim every at in 0..columns.size { result[at] == residual(columns, precision, part, at) }

  range_list(0, columns.size).map(at => residual(columns, precision, part, at))
}

pub spec fn residual(columns: [Column], precision: Precision, part: [Int], at: Int) -> u64 {
  if not (0 <= at < min(columns.size, part.size) and is_value(part[at])) { return 0 }
  Predictor(columns[at].point, precision, columns[at].usual).residual_of(part[at])
}

pub spec fn Model.can_code(self, part: [Int]) -> Bool {
  entropy.can_code(@weights, @groups(), residuals(@columns, @precision, part))
}

spec fn Model.can_count(self, given: Readings, group_count: Int) -> Bool {
  are_grouped(@columns, group_count)
    and given.can_be_stored()
    and given.points.size == @columns.size
}

// Each of the part's tokens has been counted in its group.
spec fn are_counted(
  counts: [Counts],
  columns: [Column],
  precision: Precision,
  part: [Int],
) -> Bool {
  every at in 0..columns.size {
    is_counted(counts, columns[at].group, residual(columns, precision, part, at))
  }
}

spec fn is_counted(counts: [Counts], group: Group, number: u64) -> Bool {
  group < counts.size and counts[group][entropy.token_of(number)] > 0
}

proof fn counted_part_can_be_coded(learned: Model, totals: [Counts], part: [Int]) {
  require are_counted(totals, learned.columns, learned.precision, part),
    learned.weights.size == totals.size
  require every group in 0..totals.size {
    every token in 0..token_count {
      totals[group][token] == 0 or learned.weights[group].share(token) > 0
    }
  }

  claim learned.can_code(part)
}

spec fn has_no_less(counts: [Counts], other: [Counts]) -> Bool {
  counts.size == other.size and every group in 0..counts.size {
    every token in 0..token_count { counts[group][token] >= other[group][token] }
  }
}

// The weights can code every one of these parts.
pub fn learn(given: Readings, precision: Precision) -> Model {
  proved require given.can_be_stored()

  claim result.is_sound() and result.precision == precision and result.points() == given.points
  claim every index in 0..given.part_count() { result.can_code(given.filled(index)) }

  var spreads = List<Int>(), columns = List<Column>()
  for at, point in given.points {
    invariant columns.size == at
      and are_grouped(columns, spreads.size)
      and spreads.size <= max_groups
    invariant every done in 0..at { columns[done].point == given.points[done] }
    invariant every j, seen in spreads { 0 <= seen < max_groups and not spreads[..j].has(seen) }

    var sample = given.sample_of_point(at)
    usual = given.usual_among_holes(at) else trimming.trimmed_mean(edit sample) else point.design
    predictor = Predictor(point, precision, usual)
    spread = spread_of(sample.map(value => predictor.residual_of(value)))
    group = spreads.find(spread) else spreads.size
    if group == spreads.size { spreads.push(spread) }
    proof pigeonhole_in_range(spreads, seen => seen, 0, max_groups)
    columns.push(Column { point, usual, group: u8(group) })
  }

  var model = Model { precision, columns, weights: [] }
  totals = model.count_tokens(given, spreads.size)
  model.weights = totals.map(counts => Weights.learn(counts))

  // Every token was counted, and every one that was counted has a share.
  prove every index in 0..given.part_count() { model.can_code(given.filled(index)) } by {
    counted_part_can_be_coded(model, totals, given.filled(index))
  }

  model
}

// How often each token comes up.
type Counts = [Size; token_count]

// Returns the counts of each group.
fn Model.count_tokens(self, given: Readings, group_count: Size) -> List<Counts> {
  proved require @can_count(given, group_count)

  claim result.size == group_count
  claim every index in 0..given.part_count() {
    are_counted(result, @columns, @precision, given.filled(index))
  }

  (predictors, part_count) = (@predictors(), given.part_count())
  job_size = max(part_count.ceil_div(counting_jobs), 1)
  jobs = parallel.filled_by(part_count.ceil_div(job_size), job => {
    @count_some(
      predictors,
      given,
      job * job_size,
      min((job + 1) * job_size, part_count),
      group_count,
    )
  })

  var totals = List<Counts>.filled(group_count, [0; token_count])
  for counts in jobs { add_counts(edit totals, counts) }

  prove every index in 0..part_count {
    are_counted(totals, @columns, @precision, given.filled(index))
  } by {
    prove has_no_less(totals, jobs[index / job_size])
    prove are_counted(jobs[index / job_size], @columns, @precision, given.filled(index))
  }

  totals
}

fn Model.count_some(
  self,
  predictors: [Predictor],
  given: Readings,
  start: Size,
  end: Size,
  group_count: Size,
) -> List<Counts> {
  proved require predictors == @predictors(), @can_count(given, group_count)
  proved require start <= end <= given.part_count()

  claim result.size == group_count
  claim every index in start..end {
    are_counted(result, @columns, @precision, given.filled(index))
  }

  groups = @groups()
  var counts = List<Counts>.filled(group_count, [0; token_count])
  for index in start..end {
    spec before = counts
    numbers = residuals_of(predictors, given.part(index).values())
    for at, number in numbers {
      invariant has_no_less(counts, before)
        and every done in 0..at { is_counted(counts, groups[done], numbers[done]) }

      counts[groups[at]][entropy.token_of(number)] += 1
    }
  }

  counts
}

fn add_counts(edit totals: [Counts], counts: [Counts]) {
  require totals.size == counts.size

  claim has_no_less(totals, old totals) and has_no_less(totals, counts)

  for group in 0..totals.size {
    for token in 0..token_count {
      totals[group][token] = Size.of(totals[group][token] + counts[group][token])
        else panic("a batch that's in memory has under 2^56 measurements")
    }
  }
}

// Returns the mean length of a sample's residuals, in half bits. The very longest count as one.
pub fn spread_of(sample: [u64]) -> Int {
  claim 0 <= result < max_groups

  if sample.is_empty() { return 0 }
  min((2 * sample.sum(number => number.bit_width())).ceil_div(sample.size), max_groups - 1)
}
