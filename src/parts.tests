test "text has a UTF-16 byte order mark, or no control byte but a tab or the end of a line" {
  byte = u8(each(0..256))
  is_text = byte >= 32 or byte is 9 | 10 | 12 | 13
  expect inspect(['a', byte]).is_empty() == is_text
  expect inspect([0xff, 0xfe, byte, 0]).is_empty() and inspect([0xfe, 0xff, 0, byte]).is_empty()
}
