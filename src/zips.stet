// Lists a ZIP's entries, in the order in which they're stored.
import ./packing { Entry, Name, Packing, Reason, cut_name }

const local_mark = "PK\u{3}\u{4}"
const descriptor_mark = "PK\u{7}\u{8}"
const central_mark = "PK\u{1}\u{2}"
const end_mark = "PK\u{5}\u{6}"
const zip64_locator_mark = "PK\u{6}\u{7}"

const end_size = 22
const zip64_locator_size = 20
const max_descriptor_size = 24

pub fn is_zip(contents: [u8]) -> Bool {
  contents.starts_with(local_mark) or contents.starts_with(end_mark)
}

// `flaw` is the ZIP's own, and the entries are those that were found despite it.
pub data Listing { entries: List<Entry> = [], flaw: Reason? = none }

pub fn list(contents: [u8], max_entries: Int) -> Listing {
  claim never panics

  var listing = Listing {}
  directory = read_directory(contents, max_entries) else {
    add_unlisted(edit listing, contents, max_entries)
    return listing
  }

  // An entry may only have the bytes up to the next, since a bomb makes many share the same ones.
  headers = directory.headers.sorted_by(header => header.offset)
  starts = headers.map(header => min(header.offset, directory.start)) + [directory.start]
  if directory.is_whole {
    add_unlisted(edit listing, contents[..starts[0]], max_entries)
  }

  for at, header in headers {
    (entry, rest) = read_entry(contents[starts[at]..starts[at + 1]], header)
    listing.entries.push(entry)
    if directory.is_whole { add_unlisted(edit listing, rest, max_entries) }
  }

  add_unlisted(edit listing, directory.trailing, max_entries)
  listing
}

// Whether the directory has one of these names, in any case, however many entries it lists.
pub fn has_entry(contents: [u8], names: [Str]) -> Bool {
  claim never panics

  (_, directory, _) = find_directory(contents) else return false
  var rest = directory
  while read_header(rest, is_central: true) is some(header) {
    if names.any(name => header.name.equals_no_case_ascii(name)) { return true }
    rest = rest[header.size..]
  }

  false
}

// Bytes that no directory accounts for may be another file, or entries that were deleted or whose
// directory was cut off. Those can still be found by their own headers.
fn add_unlisted(edit listing: Listing, bytes: [u8], max_entries: Int) {
  from bytes

  if bytes.any(byte => byte != 0) { listing.flaw = :unreadable }

  var rest = bytes
  while listing.entries.size < max_entries {
    rest = rest[(rest.find_bytes(local_mark) else break)..]
    header = read_header(rest, is_central: false) else {
      rest = rest[local_mark.size..]
      continue
    }

    rest = rest[header.size..]
    packed =
      rest.first_items(if header.has_descriptor { next_mark(rest) } else { header.packed_size })
    checksum: u32? = if header.has_descriptor { none } else { header.checksum }
    listing.entries.push(Entry { ..header.entry(packed), checksum })
    rest = rest[packed.size..]
  }
}

// Returns where the data ends of an entry whose size is only given after it.
fn next_mark(bytes: [u8]) -> Int {
  for at in 0..bytes.size {
    if [descriptor_mark, local_mark, central_mark].any(mark => bytes[at..].starts_with(mark)) {
      return at
    }
  }

  bytes.size
}

// Returns the entry with which `bytes` begin, and what follows it.
fn read_entry(bytes: [u8], listed: Header) -> (Entry, [u8]) {
  local = read_header(bytes, is_central: false) else {
    packing: Packing = if listed.is_encrypted { :encrypted } else { :unreadable }
    return (Entry { name: decode_name(listed.name), packing, packed: bytes }, [])
  }

  packed = bytes[local.size..].first_items(listed.packed_size)
  rest = bytes[local.size + packed.size..]
  is_descriptor = local.has_descriptor and rest.size <= max_descriptor_size
  (listed.entry(packed), if is_descriptor { [] } else { rest })
}

// It's whole unless it has more headers than were asked for. `trailing` follows its last record.
data Directory { start: Size, headers: List<Header>, is_whole: Bool, trailing: [u8] }

// Returns none if the directory is missing or damaged.
fn read_directory(contents: [u8], max_entries: Int) -> Directory? {
  (start, bytes, trailing) = try find_directory(contents)
  var rest = bytes, headers = List<Header>(), is_whole = true
  while not rest.is_empty() {
    header = try read_header(rest, is_central: true)
    if headers.size < max_entries { headers.push(header) } else { is_whole = false }
    rest = rest[header.size..]
  }

  Directory { start, headers, is_whole, trailing }
}

// Returns where the directory begins, its bytes, and what follows the ZIP's last record.
fn find_directory(contents: [u8]) -> (Int, [u8], [u8])? {
  (end, trailing) = try find_end(contents)
  var start = Int(try contents.le32(end + 16)), stop = end
  if contents[..end].last_items(zip64_locator_size).starts_with(zip64_locator_mark) {
    stop = try Size.of(try contents.le64(end - 12))
    start = try Size.of(try contents.le64(stop + 48))
  }

  (start, try contents.slice(start, stop), trailing)
}

// Returns where the record that ends a ZIP begins, and what follows its comment.
fn find_end(contents: [u8]) -> (Int, [u8])? {
  for at in reverse 0..contents.size {
    if not contents[at..].starts_with(end_mark) { continue }
    comment_size = contents.le16(at + 20) else continue
    return (at, contents.slice(at + end_size + Int(comment_size), contents.size) else continue)
  }

  none
}

// What's said of an entry, either just before its data or in the central directory. Only the latter
// has an `offset`. `size` is the header's own.
data Header {
  size: Size,
  name: [u8],
  is_encrypted: Bool,
  has_descriptor: Bool,
  method: u16,
  checksum: u32,
  packed_size: Size,
  offset: Size,
}

fn read_header(bytes: [u8], is_central: Bool) -> Header? {
  if not bytes.starts_with(if is_central { central_mark } else { local_mark }) { return none }
  (fields_at, name_at) = if is_central { (8, 46) } else { (6, 30) }
  fields = try bytes.slice(fields_at, name_at)
  extra_at = name_at + Int(try fields.le16(20))
  comment_at = extra_at + Int(try fields.le16(22))
  size = comment_at + Int(fields.le16(24) else 0)
  if size > bytes.size { return none }

  // These are the size, the packed size and the offset. ZIP64 keeps any that are all ones apart.
  var numbers = [try fields.le32(16), try fields.le32(12), fields.le32(34) else 0].map(n => u64(n))
  var wide: [u8] = []
  if numbers.has(0xffff_ffff) { wide = try zip64_field(bytes[extra_at..comment_at]) }
  for edit number in numbers {
    if number == 0xffff_ffff and wide.le64(0) is some(value) {
      number = value
      wide = wide[8..]
    }
  }

  flags = try fields.le16(0)
  Header {
    size,
    name: bytes[name_at..extra_at],
    is_encrypted: (flags & 1) != 0,
    has_descriptor: (flags & 8) != 0,
    method: try fields.le16(2),
    checksum: try fields.le32(8),
    packed_size: try Size.of(numbers[1]),
    offset: try Size.of(numbers[2]),
  }
}

// Real headers have a few. Thousands of damaged ones can overlap, each with 16,000.
const max_extra_fields = 256

// Returns none if there are too many fields to look through.
fn zip64_field(extra: [u8]) -> [u8]? {
  var rest = extra
  for _ in 0..max_extra_fields {
    size = rest.le16(2) else return rest[..0]
    field = rest[4..].first_items(size)
    if rest.le16(0) == 1 { return field }
    rest = rest[4 + field.size..]
  }

  none
}

fn Header.entry(self, packed: [u8]) -> Entry {
  packing: Packing = match @method {
    _ if @is_encrypted => :encrypted
    0 => :stored
    8 => if packed.is_empty() { :stored } else { :deflated }
    else => :unreadable
  }

  Entry { name: decode_name(@name), packing, packed, checksum: @checksum }
}

// The characters from 0x80 on.
const code_page_437 = (
  "ÇüéâäàåçêëèïîìÄÅÉæÆôöòûùÿÖÜ¢£¥₧ƒáíóúñÑªº¿⌐¬½¼¡«»░▒▓│┤╡╢╖╕╣║╗╝╜╛┐"
    + "└┴┬├─┼╞╟╚╔╩╦╠═╬╧╨╤╥╙╘╒╓╫╪┘┌█▄▌▐▀αßΓπΣσµτΦΘΩδ∞φε∩≡±≥≤⌠⌡÷≈°∙·√ⁿ²■\u{a0}"
).char_list()

// Many programs write UTF-8 without setting the flag that says so.
fn decode_name(bytes: [u8]) -> Name {
  if bytes.utf8() is some(name) { return cut_name(name) }
  var name = ""
  for byte in bytes {
    name.push_char(if byte < 0x80 { Char(byte) } else { code_page_437[byte - 0x80] })
  }

  cut_name(name)
}
