// Files of each kind, and what's found in them, for tests.
import crc
import gzip
import ./encodings { Encoding }
import ./parts
import ./words

pub const note = "Ann Smith wrote this. ".repeat(5)

pub const jpeg: List<u8> = [0xff, 0xd8, 0xff, 0xe0, 0, 16, 'J', 'F', 'I', 'F', 0, 1, 1, 0xff, 0xd9]

pub const png: List<u8> = concat([[0x89], "PNG\r\n\u{1a}\n\0\0\0\rIHDR"])

// Returns none if the encoding lacks one of the characters.
pub fn bytes_of(text: Str, encoding: Encoding) -> List<u8>? {
  var bytes = List<u8>()
  for char in text.chars {
    code = Int(char)
    units: List<Int> = if code < 0x1_0000 {
      [code]
    } else {
      [0xd7c0 + code / 0x400, 0xdc00 + code % 0x400]
    }

    match encoding {
      :utf8 => bytes.extend("{char}")
      :latin1 => bytes.push(try u8.of(code))
      :utf16_le => for unit in units { bytes.put_le16(u16(unit)) }
      :utf16_be => for unit in units { bytes.put_be16(u16(unit)) }
    }
  }

  bytes
}

// Returns a text file, which in UTF-16 begins with a byte order mark.
pub fn encoded(text: Str, encoding: Encoding) -> List<u8> {
  mark = if encoding is :utf16_le | :utf16_be { "\u{feff}" } else { "" }
  bytes_of("{mark}{text}", encoding) else panic("the encoding lacks one of the characters")
}

pub fn gzipped(contents: [u8], times: Int = 1) -> List<u8> {
  var packed = copy contents
  for _ in 0..times { packed = gzip.compress(packed) }
  packed
}

// Returns a tar file with one entry.
pub fn tar(name: Str, contents: [u8]) -> List<u8> {
  before_sum = name.pad_end(100, '\0')
    + "0000644\0"
    + "0000000\0".repeat(2)
    + "{contents.size.to_radix(8, 11)}\0"
    + "00000000000\0"
  after_sum = "0".pad_end(101, '\0') + "ustar\u{0}00".pad_end(255, '\0')
  sum = (before_sum + " ".repeat(8) + after_sum).bytes.sum(byte => Int(byte))
  var bytes = concat([before_sum, sum.to_radix(8, 6), "\0 ", after_sum, contents])
  bytes.grow_to(bytes.size.round_up(512) + 1_024, 0)
  bytes
}

// An entry as a ZIP stores it.
pub data Zipped {
  name: List<u8>,
  packed: List<u8>,
  size: Int,
  checksum: u32,
  method: u16,
  flags: u16 = 0,
}

pub fn stored(name: [u8], contents: [u8]) -> Zipped {
  Zipped {
    name,
    packed: contents,
    size: contents.size,
    checksum: crc.crc32(0, contents),
    method: 0,
  }
}

pub fn deflated(name: [u8], contents: [u8]) -> Zipped {
  framed = gzipped(contents)
  Zipped { ..stored(name, contents), packed: framed[10..framed.size - 8], method: 8 }
}

// The fields that a local header shares with a central one.
fn shared_fields(entry: Zipped) -> List<u8> {
  var bytes = List<u8>()
  for field in [20, entry.flags, entry.method, 0, 0] { bytes.put_le16(field) }
  for field in [entry.checksum, u32(entry.packed.size), u32(entry.size)] { bytes.put_le32(field) }
  bytes.put_le32(u32(entry.name.size))
  bytes
}

pub fn local_entry(entry: Zipped) -> List<u8> {
  concat(["PK\u{3}\u{4}", shared_fields(entry), entry.name, entry.packed])
}

// Returns `body` with a directory that lists each entry at its offset.
pub fn with_directory(body: [u8], listed: [(Zipped, Int)]) -> List<u8> {
  var bytes = copy body
  for (entry, offset) in listed {
    bytes.extend(concat(["PK\u{1}\u{2}", [20, 0], shared_fields(entry), [0; 10]]))
    bytes.put_le32(u32(offset))
    bytes.extend(entry.name)
  }

  directory_size = bytes.size - body.size
  bytes.extend("PK\u{5}\u{6}")
  for field in [0, 0, listed.size, listed.size] { bytes.put_le16(u16(field)) }
  for field in [directory_size, body.size] { bytes.put_le32(u32(field)) }
  bytes + [0, 0]
}

pub fn zip(entries: [Zipped]) -> List<u8> {
  var body = List<u8>(), listed = List<(Zipped, Int)>()
  for entry in entries {
    listed.push((entry, body.size))
    body.extend(local_entry(entry))
  }

  with_directory(body, listed)
}

pub fn zip_of(names: [Str]) -> List<u8> { zip(names.map(name => stored(name, "<a/>"))) }

pub fn docx() -> List<u8> { zip_of(["[Content_Types].xml", "word/document.xml"]) }

pub fn word_paragraph(xml: Str) -> List<u8> {
  zip([deflated("word/document.xml", "<w:p>{xml}</w:p>")])
}

pub fn word_file() -> List<u8> {
  zip([
    deflated(
      "docProps/core.xml",
      "<cp:coreProperties><dc:creator>Ann Smith</dc:creator></cp:coreProperties>",
    ),
    deflated(
      "word/document.xml",
      "<w:p><w:t>An</w:t><w:t>n</w:t><w:tab/><w:t>Smith of R&amp;D</w:t></w:p>",
    ),
  ])
}

pub fn zlib(contents: [u8]) -> List<u8> {
  var low = 1, high = 0
  for byte in contents {
    low = (low + byte) % 65_521
    high = (high + low) % 65_521
  }

  concat([[0x78, 0x9c], deflated("", contents).packed, u32(high * 65_536 + low).be_bytes()])
}

pub fn stream(keys: Str, data: [u8]) -> List<u8> {
  concat(["1 0 obj\n<< {keys} /Length {data.size} >>\nstream\n", data, "\nendstream\nendobj\n"])
}

pub fn pdf(objects: [List<u8>]) -> List<u8> { concat(["%PDF-1.4\n", objects.join([]), "%%EOF\n"]) }

// Returns a line such as "a > b: Ann Smith" for each entry of `inside`, and then of `unsearched`.
pub fn told(
  contents: [u8],
  listed: [Text] = ["Ann Smith"],
  max_bytes: Size = 1 << 20,
) -> List<Text> {
  report = parts.inspect(contents, listed, words.warnings(contents, listed), max_bytes)
  var lines = List<Text>()
  report.each_inside(each => lines.push("{each.part.join(" > ")}: {each.words.join(", ")}"))
  report.each_unsearched(each => lines.push("{each.part.join(" > ")}: {each.reason.name}"))
  expect report.is_empty() == lines.is_empty()
  lines
}
