// The header of a batch in format 1, which holds all that its parts share.
//
//   precision   as header.stet has it
//   groups      a count, and for each group a count of tokens and each token's share, as varints
//   points      as header.stet has them
//   parts       the size in bytes of each part's row (size_list.stet)

import cursor { Cursor }
import leb128
import ./entropy { Weights, max_groups }
import ./header { Malformed }
import ./model { Model }
import ./size_list

pub data Header { model: Model, row_sizes: List<Size> }

pub fn Header.bytes(self) -> List<u8> {
  claim result == @spelling()

  var out = List<u8>()
  header.put_precision(edit out, @model.precision)
  put_groups(edit out, @model.weights)
  header.put_columns(edit out, @model.columns)
  size_list.put_sizes(edit out, @row_sizes)
  out
}

fn put_groups(edit out: List<u8>, groups: [Weights]) {
  claim out == old out + groups_bytes(groups)

  leb128.put(edit out, u64(groups.size))
  for i, weights in groups {
    invariant out == old out + leb128.encoding(groups.size) + groups[..i].flat_map(weights_bytes)

    put_weights(edit out, weights)
  }
}

fn put_weights(edit out: List<u8>, weights: Weights) {
  claim out == old out + weights_bytes(weights)

  leb128.put(edit out, u64(weights.shares.size))
  for i, share in weights.shares {
    invariant out
      == old out + leb128.encoding(weights.shares.size) + weights.shares[..i].flat_map(share_bytes)

    leb128.put(edit out, share)
  }
}

// Returns none unless the bytes are exactly one header. Lists grow only as their items are read,
// so a false count can't fill the memory.
pub fn Header.parse(bytes: [u8]) -> Header? {
  claim never panics
  claim if result is some(header) { header.model.is_sound() }
  claim every header: Header {
    if header.model.is_sound() and bytes == header.spelling() { result == header }
  }

  var input = cursor.new(bytes)
  header = read_header(edit input) catch _ { return none }
  if input.is_at_end() { header } else { none }
}

fn read_header(edit input: Cursor) -> Header {
  claim if succeeds { result.model.is_sound() }
  claim every header: Header {
    if header.model.is_sound() and old input.rest == header.spelling() {
      succeeds and result == header and input.rest.is_empty()
    }
  }

  precision = header.read_precision(edit input)
  weights = read_groups(edit input)
  columns = header.read_columns(edit input, weights.size)
  Header {
    model: Model { precision, columns, weights },
    row_sizes: size_list.read_sizes(edit input),
  }
}

fn read_groups(edit input: Cursor) -> List<Weights> {
  claim if succeeds { result.size <= max_groups }
  claim every groups: List<Weights> {
    if groups.size <= max_groups and (old input.rest).starts_with(groups_bytes(groups)) {
      succeeds and result == groups and old input.rest == groups_bytes(groups) + input.rest
    }
  }

  count = input.varint_size()
  if count > max_groups { fail Malformed {} }
  var found = List<Weights>()
  for i in 0..count {
    invariant every groups: List<Weights> {
      if (old input.rest).starts_with(groups_bytes(groups)) {
        count == groups.size
          and found == groups[..i]
          and old input.rest
            == leb128.encoding(count) + groups[..i].flat_map(weights_bytes) + input.rest
      }
    }

    found.push(read_weights(edit input))
  }

  found
}

fn read_weights(edit input: Cursor) -> Weights {
  claim every weights: Weights {
    if (old input.rest).starts_with(weights_bytes(weights)) {
      succeeds and result == weights and old input.rest == weights_bytes(weights) + input.rest
    }
  }

  count = input.varint_size()
  var shares = List<u16>()
  for i in 0..count {
    invariant every weights: Weights {
      if (old input.rest).starts_with(weights_bytes(weights)) {
        count == weights.shares.size
          and shares == weights.shares[..i]
          and old input.rest
            == leb128.encoding(count) + weights.shares[..i].flat_map(share_bytes) + input.rest
      }
    }

    shares.push(u16.of(input.varint()) else fail Malformed {})
  }

  Weights.of(shares) else fail Malformed {}
}

spec fn share_bytes(share: u16) -> [u8] { leb128.encoding(share) }

spec fn weights_bytes(weights: Weights) -> [u8] {
  leb128.encoding(weights.shares.size) + weights.shares.flat_map(share_bytes)
}

spec fn groups_bytes(groups: [Weights]) -> [u8] {
  leb128.encoding(groups.size) + groups.flat_map(weights_bytes)
}

pub spec fn Header.spelling(self) -> [u8] {
  opaque

  header.precision_bytes(@model.precision)
    + groups_bytes(@model.weights)
    + header.columns_bytes(@model.columns)
    + size_list.sizes_bytes(@row_sizes)
}
