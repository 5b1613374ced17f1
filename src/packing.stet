// What a container holds, whatever its format, and how to unpack one of its entries.
import gzip
import system

// Why a part couldn't be searched. If several apply, the source is told the first.
pub type Reason = unreadable | limit | not_text

pub type Packing = gzip

// `packed` borrows from the container, and no two of its entries share a byte of it. So an upload's
// limits bound the bytes that are read, as well as those that are unpacked.
pub data Entry { name: Text, packing: Packing, packed: [u8] }

// `flaw` is the container's own, and the entries are those that were found despite it.
pub data Listing { entries: List<Entry> = [], flaw: Reason? = none }

// `bytes` has what came before any damage, or before the limit.
pub data Unpacked { bytes: List<u8> = [], is_damaged: Bool = false, is_cut: Bool = false }

const chunk_bytes = 64 << 10

pub fn Entry.unpack(self, max_bytes: Size) -> Unpacked {
  claim result.bytes.size <= max_bytes

  var out = Unpacked {}
  var decompressor = gzip.Decompressor.new(:gzip, system.no_limit)
  inflate(edit decompressor, @packed, edit out, max_bytes) catch _ { out.is_damaged = true }
  out
}

fn inflate(
  edit decompressor: gzip.Decompressor,
  packed: [u8],
  edit out: Unpacked,
  max_bytes: Size,
) {
  require out.bytes.size <= max_bytes
  claim out.bytes.size <= max_bytes

  for chunk in packed.chunks(chunk_bytes) {
    decompressor.push(chunk)
    loop {
      bytes = decompressor.read(chunk_bytes)
      if bytes.is_empty() { break }
      out.add(bytes, max_bytes)
      if out.is_cut { return }
    }
  }

  decompressor.finish()
}

fn Unpacked.add(edit self, bytes: [u8], max_bytes: Size) {
  require @bytes.size <= max_bytes
  claim @bytes.size <= max_bytes

  room = max_bytes - @bytes.size
  @bytes.extend(bytes.first_items(room))
  if bytes.size > room { @is_cut = true }
}
