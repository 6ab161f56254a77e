import ./bins { Precision }
import ./block { Block }
import ./limits { Limits, Point }

// One point of 0 ± 3, whose bins are single values, with no low bits.
fn one_point() -> Layout {
  described = Block.of([Point(0, Limits.between(-3, 3))])
  Layout.of(Precision {}, 1, [described], []) else panic("it's a sound layout")
}

test "the format, worked by hand" {
  (measurement, row) = each(
    (0, concat([[0, 0b1]])),
    (-1, concat([[0, 0b10]])),
    (3, concat([[0, 0b100_0000]])),
    (4, concat([[1, 8, 0, 0x80]])),  // It fails, so it escapes.
  )
  given = Readings.of([one_point().column(0).point], [[measurement]])
  expect encode(one_point(), given, first: 0, count: 1) == [Row { coded: row }]
  expect decode(one_point(), row) == [Interval { low: measurement, high: measurement }]
}

test "a row that no part has is refused" {
  row = each(
    List<u8>(),
    concat([[0, 0x80]]),                            // A symbol past the limits.
    concat([[0, 0, 0x80]]),                         // An escape with no residual.
    concat([[1, 8, 0b1]]),                          // A residual with no escape.
    concat([[9], [u8(0xff); 8], [0x7f, 0, 0x80]]),  // One that's past the range of values.
  )
  expect decode(one_point(), row) is none
}
