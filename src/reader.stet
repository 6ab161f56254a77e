// Reads the header and the rows of a batch in either format.

import ./bins { Precision }
import ./format_1_header { Header }
import ./format_1_rows { Tables }
import ./format_2_rows
import ./layout { Layout }
import ./limits { Interval, Limits, Point }
import ./model { Column, Model }

// A batch with the old version has no fingerprint, and one with the holed version has holes.
pub table Format | version: u8 | old_version: u8 | holed_version: u8 {
  format_1       | 3           | 1               | 5
  format_2       | 4           | 2               | 6
}

pub fn Format.has_version(self, version: u8) -> Bool {
  version == @version or version == @old_version or version == @holed_version
}

pub type Reader = format_1(Tables) | format_2(Layout)

// What the writer learned, and coded a batch by.
pub spec type Plan = format_1(Model) | format_2(Layout)

pub spec fn Plan.format(self) -> Format {
  if self is :format_1(_) { :format_1 } else { :format_2 }
}

pub spec fn Plan.precision(self) -> Precision {
  match self {
    :format_1(learned) => learned.precision
    :format_2(learned) => learned.precision
  }
}

pub spec fn Plan.points(self) -> [Point] {
  match self {
    :format_1(learned) => learned.points()
    :format_2(learned) => learned.points()
  }
}

pub spec fn Plan.is_sound(self) -> Bool {
  match self {
    :format_1(learned) => learned.is_sound()
    :format_2(learned) => learned.is_rebuildable() and learned.is_for(learned.points())
  }
}

pub spec fn Plan.header(self, row_sizes: List<Size>) -> [u8] {
  require row_sizes.size <= Size.max_items()

  match self {
    :format_1(learned) => Header { model: learned, row_sizes }.spelling()
    :format_2(learned) => learned.spelling(row_sizes)
  }
}

pub spec fn Plan.spells(self, row: [u8], part: [Int]) -> Bool {
  match self {
    :format_1(learned) => format_1_rows.spells(learned, row, part)
    :format_2(learned) => format_2_rows.spells(learned, row, part)
  }
}

pub spec fn Reader.follows(self, plan: Plan) -> Bool {
  match (self, plan) {
    (:format_1(tables), :format_1(learned)) => tables.are_for(learned)
    (:format_2(parsed), :format_2(learned)) => parsed == learned
    else => false
  }
}

pub spec fn Reader.points(self) -> [Point] {
  match self {
    :format_1(tables) => tables.columns.map(column => column.point)
    :format_2(parsed) => parsed.points()
  }
}

// Returns a reader and the size of each row, or none unless the bytes are exactly one header.
pub fn Reader.parse(format: Format, bytes: [u8]) -> (Reader, List<Size>)? {
  claim never panics
  claim terminates
  claim every plan: Plan {
    every row_sizes: List<Size> {
      if plan.is_sound() and format == plan.format() and bytes == plan.header(row_sizes) {
        result is some((parsed, sizes)) and parsed.follows(plan) and sizes == row_sizes
      }
    }
  }

  match format {
    :format_1 => {
      parsed = try Header.parse(bytes)
      (:format_1(Tables(parsed.model)), parsed.row_sizes)
    }
    :format_2 => {
      (parsed, row_sizes) = try Layout.parse(bytes)
      (:format_2(parsed), row_sizes)
    }
  }
}

// Returns none if the bytes aren't exactly one part's row.
pub fn Reader.intervals(self, row: [u8]) -> List<Interval>? {
  claim never panics
  claim terminates
  claim if result is some(intervals) { intervals.size == @points().size }
  claim every plan: Plan {
    every part: List<Int> {
      if plan.is_sound() and @follows(plan) and plan.spells(row, part) {
        result is some(intervals)
          and bins.are_rounded(intervals, plan.points(), plan.precision(), part)
      }
    }
  }

  match self {
    :format_1(tables) => tables.decode(row)
    :format_2(parsed) => format_2_rows.decode(parsed, row)
  }
}

pub fn Reader.point_count(self) -> Size {
  claim result == @points().size

  match self {
    :format_1(tables) => tables.columns.size
    :format_2(parsed) => parsed.point_count
  }
}

pub fn Reader.precision(self) -> Precision {
  match self {
    :format_1(tables) => tables.precision
    :format_2(parsed) => parsed.precision
  }
}

pub fn Reader.column(self, at: Size) -> Column {
  proved require at < @points().size

  claim never panics

  match self {
    :format_1(tables) => tables.columns[at]
    :format_2(parsed) => parsed.column(at)
  }
}

pub inline fn Reader.map_columns<T>(self, pick: fn(Column) -> T) -> List<T> {
  match self {
    :format_1(tables) => tables.columns.map(column => pick(column))
    :format_2(parsed) => List.filled_by(parsed.point_count, at => pick(parsed.column(at)))
  }
}

pub fn Reader.limits(self) -> List<Limits> {
  claim result == @points().map(point => point.limits)

  match self {
    :format_1(tables) => tables.columns.map(column => column.point.limits)
    :format_2(parsed) => parsed.limits()
  }
}
