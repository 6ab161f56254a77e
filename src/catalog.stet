// What a header says of a batch's holes, as two lists (size_list.stet).

import cursor { Cursor }
import ./size_list

pub data Catalog {
  // The size of the list of holes (holes.stet) at the start of each row.
  sizes: List<Size> = [],

  // The replacements, as they're stored. Each is its point's position, repeated some number of
  // times that gives the reason.
  mentions: List<Size> = [],
}

// A point whose stored usual value isn't its own.
pub data Replacement { at: Size, reason: Reason }

// A fold has two or more mentions, which say how to undo it (folding.stet).
pub type Reason = never_measured | folded(Size)

fn Reason.of(mentions: Size) -> Reason {
  claim result.mentions() == mentions

  if mentions == 1 { :never_measured } else { :folded(mentions) }
}

fn Reason.mentions(self) -> Size {
  match self {
    :never_measured => 1
    :folded(mentions) => mentions
  }
}

// Returns a catalog that has no rows yet. The replacements have to be in order.
pub fn Catalog.of(replacements: [Replacement]) -> Catalog {
  claim result.sizes.is_empty()
  claim every at in result.mentions {
    any replacement in replacements { replacement.at == at }
  }

  var mentions = List<Size>()
  for replacement in replacements {
    mentions.grow_by(replacement.reason.mentions(), replacement.at)
  }

  Catalog { mentions }
}

pub fn Catalog.replacements(self) -> List<Replacement> {
  claim never panics
  claim every replacement in result { @mentions.has(replacement.at) }

  var found = List<Replacement>()
  for run in @mentions.chunks_by(at => at) {
    found.push(Replacement { at: run.first() else continue, reason: Reason.of(run.size) })
  }

  found
}

pub fn Catalog.has_holes(self) -> Bool {
  claim result == @lists_any()

  @sizes.any(size => size > 0)
}

// A batch with nothing missed has no bytes for this.
pub fn Catalog.bytes(self) -> List<u8> {
  claim result == @spelling()

  var out = List<u8>()
  if not @has_holes() { return out }
  size_list.put_sizes(edit out, @sizes)
  size_list.put_sizes(edit out, @mentions)
  out
}

pub fn Catalog.read(edit input: Cursor) -> Catalog {
  claim every catalog: Catalog {
    if catalog.lists_any() and (old input.rest).starts_with(catalog.spelling()) {
      succeeds and result == catalog and old input.rest == catalog.spelling() + input.rest
    }
  }

  sizes = size_list.read_sizes(edit input)
  Catalog { sizes, mentions: size_list.read_sizes(edit input) }
}

pub spec fn Catalog.spelling(self) -> [u8] {
  if @lists_any() {
    size_list.sizes_bytes(@sizes) + size_list.sizes_bytes(@mentions)
  } else {
    []
  }
}

pub spec fn Catalog.lists_any(self) -> Bool {
  any size in @sizes { size > 0 }
}

pub spec fn Catalog.suits(self, part_count: Int, point_count: Int) -> Bool {
  @sizes.size == part_count and every at in @mentions { at < point_count }
}
