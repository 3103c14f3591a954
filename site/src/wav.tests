import codec

test "two frames have the standard header, and a sample that's too loud is clipped" {
  file = encode([0.0, 2.0], [-1.0, 0.5])
  expect codec.hex(file[..12]) == "524946462c00000057415645"
  expect codec.hex(file[12..36]) == "666d74201000000001000200007d000000f4010004001000"
  expect codec.hex(file[36..]) == "646174610800000000000180ff7fff3f"
}
