// A list of sizes or positions, as a count and then each item, all in LEB128 varints. Headers list
// their rows' sizes this way, and it also serves for holes and their catalog.

import cursor { Cursor }
import leb128

pub fn put_sizes(edit out: List<u8>, sizes: [Size]) {
  claim out == old out + sizes_bytes(sizes)

  leb128.put(edit out, u64(sizes.size))
  for i, size in sizes {
    invariant out == old out + leb128.encoding(sizes.size) + sizes[..i].flat_map(size_bytes)

    leb128.put(edit out, u64(size))
  }
}

pub fn read_sizes(edit input: Cursor) -> List<Size> {
  claim every sizes: List<Size> {
    if (old input.rest).starts_with(sizes_bytes(sizes)) {
      succeeds and result == sizes and old input.rest == sizes_bytes(sizes) + input.rest
    }
  }

  count = input.varint_size()
  var found = List<Size>()
  for i in 0..count {
    invariant every sizes: List<Size> {
      if (old input.rest).starts_with(sizes_bytes(sizes)) {
        count == sizes.size
          and found == sizes[..i]
          and old input.rest
            == leb128.encoding(count) + sizes[..i].flat_map(size_bytes) + input.rest
      }
    }

    found.push(input.varint_size())
  }

  found
}

spec fn size_bytes(size: Size) -> [u8] { leb128.encoding(size) }

pub spec fn sizes_bytes(sizes: [Size]) -> [u8] {
  leb128.encoding(sizes.size) + sizes.flat_map(size_bytes)
}
