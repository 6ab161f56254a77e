// Reads the header and the rows of a batch in either format.

import ./header { Header }
import ./layout { Layout }
import ./limits { Interval, Limits }
import ./model { Column }
import ./rows
import ./tans_rows { Tables }

pub table Format | version: u8 {
  tans           | 1
  rice           | 2
}

pub type Reader = tans(Tables) | rice(Layout)

// Returns a reader and the size of each row, or none unless the bytes are exactly one header.
pub fn Reader.parse(format: Format, bytes: [u8]) -> (Reader, List<Size>)? {
  match format {
    :tans => {
      parsed = try Header.parse(bytes)
      (:tans(Tables(parsed.model)), parsed.row_sizes)
    }
    :rice => {
      (parsed, row_sizes) = try Layout.parse(bytes)
      (:rice(parsed), row_sizes)
    }
  }
}

// Returns none if the bytes aren't exactly one part's row.
pub fn Reader.intervals(self, row: [u8]) -> List<Interval>? {
  match self {
    :tans(tables) => tables.decode(row)
    :rice(parsed) => rows.decode(parsed, row)
  }
}

pub inline fn Reader.map_columns<T>(self, pick: fn(Column) -> T) -> List<T> {
  match self {
    :tans(tables) => tables.columns.map(column => pick(column))
    :rice(parsed) => List.filled_by(parsed.point_count, at => pick(parsed.column(at)))
  }
}

pub fn Reader.limits(self) -> List<Limits> {
  match self {
    :tans(tables) => tables.columns.map(column => column.point.limits)
    :rice(parsed) => parsed.limits()
  }
}
