test "a frame opens as it was written" (contents: List<u8>) {
  tag = each(Tag.all)
  bytes = write(tag, 0, (edit out) => out.extend(contents))
  (found, inside) = try open(bytes)
  expect found == tag and inside == contents
}

test "a frame with an unknown tag opens, but a checksum alone doesn't" {
  var bytes: List<u8> = [each(0, 4, 255)]
  bytes.put_le32(xxh.xxh32(bytes))
  expect (try open(bytes)).0 is none
  expect open(xxh.xxh32("").le_bytes()) is none
}
