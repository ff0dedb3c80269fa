import codec

test "it writes the same bytes as Python's wave module" {
  header =
    "524946462a00000057415645666d74201000000001000100007d000000fa0000020010006461746106000000"
  expect codec.hex(encode([0.0, 1.0, -1.0])) == "{header}0000ff7f0180"
}
