import ./samples
import ./xml_text

fn chunked(charset: Str, bytes: [u8]) -> Text? {
  var whole = ""
  if each_text(charset, bytes, text => whole.add(text)) { whole } else { none }
}

test "a long text is decoded as it would be in one piece, wherever a chunk ends" {
  (charset, unit) = each(
    ("koi8-r", concat([[0xe1, 0xff, 0xfe]])),
    ("shift_jis", concat([[0x93, 0x63, 0x83, 0x5c, 0xb1]])),
    ("gb18030", concat([[0x95, 0x34, 0xb2, 0x35]])),
    ("utf-16le", concat([[0x42, 0xd8, 0xb7, 0xdf, '\n', 0]])),
    ("iso-2022-jp", concat(["\u{1b}$BEDCfEDCf\u{1b}(B\n"])),
    ("utf-7", concat(["+BBAEPQQ9BDA "])),
  )

  bytes = concat(["..".repeat(each(0..3)), unit.repeat(2 * chunk_bytes / unit.size + 1)])
  expect chunked(charset, bytes) == decode(charset, bytes)
}

test "a text that can't be cut safely is unreadable" {
  run = "+{"BBAEPQQ9".repeat(chunk_bytes / 4)}"
  expect samples.told("From: a\nContent-Type: text/plain; charset=utf-7\n\n{run}")
    == ["part-1: unreadable"]
}

test "a name is found where two chunks meet" {
  (kind, gap) = each(("plain", "%20"), ("html", "<b >&nbsp;"))
  start =
    "From: a\nContent-Type: text/{kind}; charset=koi8-r\n\n{".".repeat(chunk_bytes - each(1..6))}"
  expect samples.told(concat([start, [0xe1], gap, [0xf3], ".".repeat(9)]), ["А С"])
    == ["part-1: А С"]
}

expect chunked("windows-1251", [0xff, 0xfe, 0xc0]) == "А"

test "a name is found across a tag that's longer than a chunk, or else its part is unreadable" {
  set_time_limit(120s)
  is_too_long = each(false, true)
  size = if is_too_long { xml_text.max_pending_bytes / 3 + chunk_bytes } else { 3 * chunk_bytes }
  start = "From: a\nContent-Type: text/html; charset=tis-620\n\n"
  mail = concat([start, [0xa2], "<a href='", List.filled(size, u8(0xa1)), "'>", [0xa4]])
  expect samples.told(mail, ["ข ค"], max_bytes: mail.size)
    == [if is_too_long { "part-1: unreadable" } else { "part-1: ข ค" }]
}
