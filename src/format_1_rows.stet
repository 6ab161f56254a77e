// The rows of a batch in format 1. Each is a part's residuals (model.stet), coded by tANS
// (entropy.stet).

import parallel
import ./bins { Precision }
import ./entropy { Coding, Decoder, Encoder }
import ./holes
import ./limits { Interval, is_value }
import ./model { Column, Model, Predictor }
import ./readings { Readings, Row }

// The bytes are this part's row.
pub spec fn spells(learned: Model, row: [u8], part: [Int]) -> Bool {
  opaque

  can_write(learned, part)
    and coding_of(learned, part).encoder.spells(row, coding_of(learned, part).numbers)
}

pub spec fn can_write(learned: Model, part: [Int]) -> Bool {
  limits.can_store(part, learned.columns.size) and learned.can_code(part)
}

spec fn coding_of(learned: Model, part: [Int]) -> Coding {
  Coding {
    encoder: Encoder(learned.weights, learned.groups()),
    numbers: model.residuals(learned.columns, learned.precision, part),
  }
}

pub type Writer { predictors: List<Predictor>, encoder: Encoder }

pub spec fn Writer.is_for(self, learned: Model) -> Bool {
  @predictors == learned.predictors() and @encoder == Encoder(learned.weights, learned.groups())
}

pub fn Writer.new(learned: Model) -> Writer {
  claim result.is_for(learned)

  Writer { predictors: learned.predictors(), encoder: Encoder(learned.weights, learned.groups()) }
}

// Returns the rows of `count` parts, from `first` on.
pub fn Writer.encode(self, learned: Model, given: Readings, first: Size, count: Size) -> List<Row> {
  proved require @is_for(learned), given.has_full_parts(), first + count <= given.part_count()
  proved require every index in 0..given.part_count() { can_write(learned, given.filled(index)) }

  claim result.size == count
  claim every i in 0..count { is_row_of(learned, result[i], given, first + i) }

  parallel.filled_by(count, i => {
    part = given.part(first + i)
    Row { holes: copy part.holes(), coded: @encode_part(learned, part.values()) }
  })
}

pub spec fn is_row_of(learned: Model, row: Row, given: Readings, index: Int) -> Bool {
  spells(learned, row.coded, given.filled(index)) and holes.lists(row.holes, given.missed(index))
}

fn Writer.encode_part(self, learned: Model, part: [Int]) -> List<u8> {
  proved require @is_for(learned), can_write(learned, part)

  claim spells(learned, result, part)

  numbers = model.residuals_of(@predictors, part)
  @encoder.encode(numbers)
}

pub type Tables {
  pub readonly precision: Precision,
  pub readonly columns: List<Column>,
  predictors: List<Predictor>,
  decoder: Decoder,
}
  claim @predictors.size == @columns.size and @decoder.column_count() == @columns.size

pub spec fn Tables.are_for(self, learned: Model) -> Bool {
  @precision == learned.precision
    and @columns == learned.columns
    and @predictors == learned.predictors()
    and @decoder.is_for(learned.weights, learned.groups())
}

pub fn Tables.new(take learned: Model) -> Tables {
  proved require learned.is_sound()

  claim result.are_for(learned)

  Tables {
    precision: learned.precision,
    decoder: Decoder(learned.weights, learned.groups()),
    predictors: learned.predictors(),
    columns: learned.columns,
  }
}

// Returns none if the bytes aren't exactly one part's row.
pub fn Tables.decode(self, row: [u8]) -> List<Interval>? {
  claim never panics
  claim if result is some(intervals) { intervals.size == @columns.size }
  claim every learned: Model {
    every part: List<Int> {
      if @are_for(learned) and spells(learned, row, part) {
        result is some(intervals)
          and bins.are_rounded(intervals, learned.points(), learned.precision, part)
      }
    }
  }

  decoded = @decoder.decode(row)
  prove every learned: Model {
    every part: List<Int> {
      if @are_for(learned) and spells(learned, row, part) {
        decoded is some(numbers) and lead_back(learned, part, numbers)
      }
    }
  } by {
    residuals_lead_back(learned, part)
  }

  model.intervals_of(@predictors, try decoded)
}

spec fn lead_back(learned: Model, part: [Int], numbers: [u64]) -> Bool {
  part.size == learned.columns.size and numbers.size == part.size and every at in 0..part.size {
    is_value(part[at])
      and learned.predictors()[at].interval(numbers[at]) is some(bin)
      and bins.rounded(learned.columns[at].point, learned.precision, part[at]) == bin
  }
}

proof fn residuals_lead_back(learned: Model, part: [Int]) {
  spec numbers = coding_of(learned, part).numbers

  require part.size == learned.columns.size, every measured in part { is_value(measured) }

  claim lead_back(learned, part, numbers)

  prove every at in 0..part.size {
    learned.predictors()[at].interval(numbers[at]) is some(bin)
      and bins.rounded(learned.columns[at].point, learned.precision, part[at]) == bin
  } by {
    column = learned.columns[at]
    model.usual_value_moves_no_bin(column.point, learned.precision, column.usual, part[at])
    bins.rounding_keeps_verdicts(column.point, learned.precision, part[at])
  }
}
