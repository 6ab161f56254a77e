// Writes a batch in one format or the other.

import ./bins { Precision }
import ./catalog { Catalog }
import ./container { Draft, are_rows_of, holds, is_row }
import ./estimate
import ./format_1_header { Header }
import ./format_1_rows
import ./format_2_rows
import ./layout { Layout }
import ./limits { can_store }
import ./model { Model }
import ./reader { Plan }
import ./readings { Readings, Row }
import ./refusal { BadPart }

// Parts are encoded this many at a time, so that a whole batch is never in memory twice.
pub const parts_per_wave = 128

pub fn in_format_1(given: Readings, precision: Precision) -> List<u8> {
  claim if succeeds { holds(result, given, precision) }
  claim if fails BadPart { part, reason } { refusal.is_first_refused(given, part, reason) }

  refusal.check_parts(given)
  learned = model.learn(given, precision)
  draft = write_rows(:format_1(learned, format_1_rows.Writer(learned)), given) else never
  spec written = draft.written(:format_1(learned))
  bytes = draft.finish(:format_1, Header { model: learned, row_sizes: draft.row_sizes }.bytes())
  prove written.is_in(bytes, given, precision)
  bytes
}

// A batch in format 2, and what went into its header.
pub data Format2Batch { bytes: List<u8>, learned: Layout, row_sizes: List<Size>, catalog: Catalog }

pub spec fn Format2Batch.is_of(self, given: Readings) -> Bool {
  estimate.can_sample(@learned, given) and @row_sizes.size == given.part_count()
}

// Returns none if a measurement is out of range.
pub fn in_format_2(given: Readings, take learned: Layout) -> Format2Batch? {
  proved require given.has_full_parts(), learned.is_for(given.points), learned.is_rebuildable()

  claim if result is some(batch) { holds(batch.bytes, given, learned.precision) }
  claim if result is some(batch) and given.points.size > 0 { batch.is_of(given) }

  draft = try write_rows(:format_2(learned), given)
  (row_sizes, catalog) = (draft.row_sizes, draft.catalog)
  spec written = draft.written(:format_2(learned))
  bytes = draft.finish(:format_2, learned.header_bytes(row_sizes))
  prove written.is_in(bytes, given, learned.precision)
  Format2Batch { bytes, learned, row_sizes, catalog }
}

// What turns a part's values into a row.
type Coder = format_1(read Model, format_1_rows.Writer) | format_2(read Layout)

spec fn Coder.plan(self) -> Plan {
  match self {
    :format_1(learned, _) => :format_1(learned)
    :format_2(learned) => :format_2(learned)
  }
}

spec fn Coder.suits(self, given: Readings) -> Bool {
  given.has_full_parts() and match self {
    :format_1(learned, tables) => tables.is_for(learned) and every index in 0..given.part_count() {
      format_1_rows.can_write(learned, given.filled(index))
    }
    :format_2(learned) => learned.is_for(given.points)
  }
}

// Returns the rows of `count` parts, from `first` on. Only format 2 can return none, since its
// measurements aren't checked beforehand.
fn Coder.rows(self, given: Readings, first: Size, count: Size) -> List<Row>? {
  proved require @suits(given), first + count <= given.part_count()

  claim result is not none or self is :format_2(_)
  claim if result is some(rows) {
    rows.size == count and every i in 0..count {
      is_row(@plan(), rows[i].holes + rows[i].coded, rows[i].holes.size, given.scanned(first + i))
    }
  }

  claim if result is not none {
    every index in first..first + count { can_store(given.filled(index), given.points.size) }
  }

  match self {
    :format_1(learned, tables) => tables.encode(learned, given, first, count)
    :format_2(learned) => {
      rows = try format_2_rows.encode(learned, given, first, count)
      prove every index in first..first + count {
        can_store(given.filled(index), given.points.size)
      } by {
        format_2_rows.row_has_values(learned, rows[index - first].coded, given.filled(index))
      }

      rows
    }
  }
}

// Returns a draft with every part's row.
fn write_rows(coder: Coder, given: Readings) -> Draft? {
  proved require coder.suits(given)

  claim result is not none or coder is :format_2(_)
  claim if result is some(draft) {
    given.can_be_stored()
      and draft.is_for(given)
      and draft.rows.size == given.part_count()
      and are_rows_of(coder.plan(), draft.rows, draft.catalog.sizes, given)
  }

  var draft = Draft(given.part_count(), given.replacements())
  for wave in 0..given.part_count().ceil_div(parts_per_wave) {
    invariant draft.rows.size == min(parts_per_wave * wave, given.part_count())
    invariant are_rows_of(coder.plan(), draft.rows, draft.catalog.sizes, given)
    invariant draft.is_for(given)
    invariant every index in 0..draft.rows.size {
      can_store(given.filled(index), given.points.size)
    }

    first = parts_per_wave * wave
    draft.add(try coder.rows(given, first, min(given.part_count() - first, parts_per_wave)))
  }

  draft
}
