// Lists a PDF's Flate streams. It reads the file from start to end and not by its cross-references,
// so it also finds the streams that an edit has replaced.
import ./encodings
import ./packing { Entry, cut_name }

// PDF readers allow for something else before the header.
const max_header_offset = 1_024

// Text may just mention the header, so one that isn't at the start needs an object too.
pub fn is_pdf(contents: [u8]) -> Bool {
  contents.starts_with("%PDF-")
    or (contents.first_items(max_header_offset).contains("%PDF-") and contents.contains("endobj"))
}

// Returns what comes before the header, or none if it's only mentioned within a line.
pub fn before_header(contents: [u8]) -> [u8]? {
  start = contents.first_items(max_header_offset)
  var line = 0
  for at, byte in start {
    if byte is '\n' | '\r' { line = at + 1 }
    if not start[at..].starts_with("%PDF-") { continue }
    if encodings.without_byte_order_mark(start[line..at].trim()).is_empty() { return start[..at] }
  }

  none
}

pub fn list(contents: [u8], max_entries: Int) -> List<Entry> {
  claim never panics

  var entries = List<Entry>(), rest = contents, count = 0
  while entries.size < max_entries {
    invariant count + rest.size <= contents.size

    (dictionary, after) = next_stream(rest) else break
    packed = after[..stream_size(dictionary, after)]
    rest = after[packed.size..]
    count += 1
    if is_zlib(packed) {
      entries.push(Entry { name: cut_name("stream-{count}"), packing: :zlib, packed })
    }
  }

  entries
}

// Returns what comes before the next stream, which ends in its dictionary, and the rest from its
// data on.
fn next_stream(bytes: [u8]) -> ([u8], [u8])? {
  claim if result is some((_, rest)) { rest.size < bytes.size }

  var from = 0
  loop {
    at = from + (try bytes[from..].find_bytes("stream"))
    is_keyword = bytes[from..at].trim_end().ends_with(">>")
    from = at + "stream".size
    if not is_keyword { continue }
    line_end = bytes[bytes.skip(from, " ")..]
    data = line_end.strip_prefix("\r\n")
      else line_end.strip_prefix("\n")
      else line_end.strip_prefix("\r")
    return (bytes[..at], data else line_end)
  }
}

// The data may itself have the word that ends a stream, so its stated length is tried first.
fn stream_size(dictionary: [u8], data: [u8]) -> Size {
  stated_length(dictionary, data) else data.find_bytes("endstream") else data.size
}

fn stated_length(dictionary: [u8], data: [u8]) -> Size? {
  var rest = dictionary
  loop {
    rest = try rest.cut_bytes("/Length").1
    value = rest.trim_start()
    if value.size == rest.size { continue }  // This is another name, such as /Length1.
    length = value[..value.skip(0, digits)].to_int() else continue
    following = data.slice(length, data.size) else continue
    if following.first_items(16).trim_start().starts_with("endstream") { return Size.of(length) }
  }
}

const digits = ascii_set("0123456789")

// This goes by the data, since a dictionary may name its filter in another object.
fn is_zlib(data: [u8]) -> Bool {
  data.be16(0) is some(header) and (header & 0x8f20) == 0x0800 and header % 31 == 0
}
