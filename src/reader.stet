// Reads the header and the rows of a batch in either format.

import ./bins { Precision }
import ./header { Header }
import ./layout { Layout }
import ./limits { Interval, Limits, Point }
import ./model { Column, Model }
import ./rows
import ./tans_rows { Tables }

// A batch with the old version has no fingerprint, and one with the holed version has holes.
pub table Format | version: u8 | old_version: u8 | holed_version: u8 {
  tans           | 3           | 1               | 5
  rice           | 4           | 2               | 6
}

pub fn Format.has_version(self, version: u8) -> Bool {
  version == @version or version == @old_version or version == @holed_version
}

pub type Reader = tans(Tables) | rice(Layout)

// What the writer learned, and coded a batch by.
pub spec type Plan = tans(Model) | rice(Layout)

pub spec fn Plan.format(self) -> Format {
  if self is :tans(_) { :tans } else { :rice }
}

pub spec fn Plan.precision(self) -> Precision {
  match self {
    :tans(learned) => learned.precision
    :rice(learned) => learned.precision
  }
}

pub spec fn Plan.points(self) -> [Point] {
  match self {
    :tans(learned) => learned.points()
    :rice(learned) => learned.points()
  }
}

pub spec fn Plan.is_sound(self) -> Bool {
  match self {
    :tans(learned) => learned.is_sound()
    :rice(learned) => learned.is_rebuildable() and learned.is_for(learned.points())
  }
}

pub spec fn Plan.header(self, row_sizes: List<Size>) -> [u8] {
  require row_sizes.size <= Size.max_items()

  match self {
    :tans(learned) => Header { model: learned, row_sizes }.spelling()
    :rice(learned) => learned.spelling(row_sizes)
  }
}

pub spec fn Plan.spells(self, row: [u8], part: [Int]) -> Bool {
  match self {
    :tans(learned) => tans_rows.spells(learned, row, part)
    :rice(learned) => rows.spells(learned, row, part)
  }
}

pub spec fn Reader.follows(self, plan: Plan) -> Bool {
  match (self, plan) {
    (:tans(tables), :tans(learned)) => tables.are_for(learned)
    (:rice(parsed), :rice(learned)) => parsed == learned
    else => false
  }
}

pub spec fn Reader.points(self) -> [Point] {
  match self {
    :tans(tables) => tables.columns.map(column => column.point)
    :rice(parsed) => parsed.points()
  }
}

// Returns a reader and the size of each row, or none unless the bytes are exactly one header.
pub fn Reader.parse(format: Format, bytes: [u8]) -> (Reader, List<Size>)? {
  claim never panics
  claim terminates
  claim every plan: Plan {
    every row_sizes: List<Size> {
      if plan.is_sound() and format == plan.format() and bytes == plan.header(row_sizes) {
        result is some((parsed, sizes)) and parsed.follows(plan) and sizes == row_sizes
      }
    }
  }

  match format {
    :tans => {
      parsed = try Header.parse(bytes)
      (:tans(Tables(parsed.model)), parsed.row_sizes)
    }
    :rice => {
      (parsed, row_sizes) = try Layout.parse(bytes)
      (:rice(parsed), row_sizes)
    }
  }
}

// Returns none if the bytes aren't exactly one part's row.
pub fn Reader.intervals(self, row: [u8]) -> List<Interval>? {
  claim never panics
  claim terminates
  claim if result is some(intervals) { intervals.size == @points().size }
  claim every plan: Plan {
    every part: List<Int> {
      if plan.is_sound() and @follows(plan) and plan.spells(row, part) {
        result is some(intervals)
          and bins.are_rounded(intervals, plan.points(), plan.precision(), part)
      }
    }
  }

  match self {
    :tans(tables) => tables.decode(row)
    :rice(parsed) => rows.decode(parsed, row)
  }
}

pub fn Reader.point_count(self) -> Size {
  claim result == @points().size

  match self {
    :tans(tables) => tables.columns.size
    :rice(parsed) => parsed.point_count
  }
}

pub fn Reader.precision(self) -> Precision {
  match self {
    :tans(tables) => tables.precision
    :rice(parsed) => parsed.precision
  }
}

pub fn Reader.column(self, at: Size) -> Column {
  proved require at < @points().size

  claim never panics

  match self {
    :tans(tables) => tables.columns[at]
    :rice(parsed) => parsed.column(at)
  }
}

pub inline fn Reader.map_columns<T>(self, pick: fn(Column) -> T) -> List<T> {
  match self {
    :tans(tables) => tables.columns.map(column => pick(column))
    :rice(parsed) => List.filled_by(parsed.point_count, at => pick(parsed.column(at)))
  }
}

pub fn Reader.limits(self) -> List<Limits> {
  claim result == @points().map(point => point.limits)

  match self {
    :tans(tables) => tables.columns.map(column => column.point.limits)
    :rice(parsed) => parsed.limits()
  }
}
