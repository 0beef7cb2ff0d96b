fn sample(number: Figure) -> Contents {
  Contents {
    number,
    coasting: 0x0807_0605_0403_0201,
    shutoff: [3; 3],
    curve: [4; 16],
    totals: [5; 13],
    sale: [6; 10],
  }
}

test "the layout, with a checksum from zlib" {
  bytes = encode(sample(0x0102)).bytes
  expect bytes.size == 358
  expect bytes[..18] == [2, 1, 0, 0, 0, 0, 0, 0, 1, 2, 3, 4, 5, 6, 7, 8, 3, 0]
  expect bytes[352..] == [1, 0x72, 0xda, 0xbc, 0x27, 2]
}

test "odd numbers go to the first slot, and even ones to the second" {
  expect [1, 2, 3, 256].map(number => encode(sample(number)).slot)
    == [:first, :second, :first, :second]
}

test "any contents read back" (contents: Contents) {
  expect decode(encode(contents).bytes) == contents
}

test "a record with any one byte changed is refused" {
  var bytes = encode(sample(1)).bytes
  at = each(0..size)
  for _ in 0..255 {
    bytes[at] = bytes[at] +% 1
    expect decode(bytes) is none
  }
}

test "a right checksum doesn't excuse another version, a negative figure or ends that differ" {
  var bytes = encode(sample(1)).bytes
  bytes[each(version_at, 7, 15, version_at - 1, 0)] = 0x80
  bytes.store_le32(checksum_at, crc.crc32(0, bytes[..checksum_at]))
  expect decode(bytes) is none
}
