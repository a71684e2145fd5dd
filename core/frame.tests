test "a frame opens as it was written" (contents: List<u8>) {
  tag = each(Tag.all)
  bytes = finish(start(tag, 0) + contents)
  (found, inside) = try open(bytes)
  expect found == tag and inside == contents
}

test "a frame with an unknown tag opens, but a checksum alone doesn't" {
  bytes = finish([each(0, 4, 255)])
  expect (try open(bytes)).0 is none
  expect open(finish([])) is none
}
