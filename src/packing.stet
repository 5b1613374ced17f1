// What a container holds, whatever its format, and how to unpack one of its entries.
import crc
import gzip
import system
import extra/mime

// Why a part couldn't be searched. If several apply, the source is told the first.
pub type Reason = pdf | encrypted | unreadable | limit | not_text

pub fn first_reason(earlier: Reason?, added: Reason) -> Reason {
  if earlier is some(reason) and Int(reason) < Int(added) { reason } else { added }
}

// `unknown` is an encoding of mail that isn't decoded, but may leave some words as they are.
pub type Packing =
  | stored
  | deflated
  | gzip
  | zlib
  | base64
  | quoted_printable
  | unknown
  | encrypted
  | unreadable

const max_name_bytes = 200

pub type Name = Text where it.size <= max_name_bytes

pub fn cut_name(full: Str) -> Name { full.first_bytes(max_name_bytes) }

// `packed` borrows from the container, and no two of its entries share a byte of it. So an upload's
// limits bound the bytes that are read, as well as those that are unpacked.
pub data Entry { name: Name, packing: Packing, packed: [u8], checksum: u32? = none }

// `bytes` has what came before any damage, or before the limit.
pub data Unpacked { bytes: List<u8> = [], flaw: Reason? = none, is_cut: Bool = false }

const chunk_bytes = 64 << 10

pub fn Entry.unpack(self, max_bytes: Size) -> Unpacked {
  claim result.bytes.size <= max_bytes

  var out = Unpacked {}
  match @packing {
    :stored => out.add(@packed, max_bytes)
    :deflated | :gzip | :zlib => inflate(self, edit out, max_bytes) catch _ {
      out.flaw = :unreadable
    }
    :base64 => if not decode(:base64, @packed, edit out, max_bytes) { out.flaw = :unreadable }

    // A stray `=` is common, and is kept as it's written, so it hides nothing.
    :quoted_printable => _ = decode(:quoted_printable, @packed, edit out, max_bytes)
    :unknown => {
      out.add(@packed, max_bytes)
      out.flaw = :unreadable
    }
    :encrypted => return Unpacked { flaw: :encrypted }
    :unreadable => return Unpacked { flaw: :unreadable }
  }

  if @checksum is some(expected) and not out.is_cut and crc.crc32(0, out.bytes) != expected {
    out.flaw = :unreadable
  }

  out
}

fn inflate(entry: Entry, edit out: Unpacked, max_bytes: Size) {
  require out.bytes.size <= max_bytes
  claim out.bytes.size <= max_bytes

  var decompressor = gzip.Decompressor.new(
    match entry.packing {
      :gzip => :gzip
      :zlib => :zlib
      else => :raw
    },
    system.no_limit,
  )

  for chunk in entry.packed.chunks(chunk_bytes) {
    decompressor.push(chunk)
    loop {
      bytes = decompressor.read(chunk_bytes)
      if bytes.is_empty() { break }
      out.add(bytes, max_bytes)
      if out.is_cut { return }
    }
  }

  decompressor.finish()
}

// Returns false if some of what it read was invalid.
fn decode(encoding: mime.Encoding, packed: [u8], edit out: Unpacked, max_bytes: Size) -> Bool {
  require out.bytes.size <= max_bytes
  claim out.bytes.size <= max_bytes

  var decoder = mime.Decoder.new(encoding), bytes = List<u8>()
  for chunk in packed.chunks(chunk_bytes) {
    decoder.push(chunk, edit bytes)
    out.add(bytes, max_bytes)
    if out.is_cut { return not decoder.had_errors }
    bytes.clear()
  }

  decoder.end_lossy(edit bytes)
  out.add(bytes, max_bytes)
  not decoder.had_errors
}

fn Unpacked.add(edit self, bytes: [u8], max_bytes: Size) {
  require @bytes.size <= max_bytes
  claim @bytes.size <= max_bytes

  room = max_bytes - @bytes.size
  @bytes.extend(bytes.first_items(room))
  if bytes.size > room { @is_cut = true }
}
