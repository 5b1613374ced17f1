// Decodes a mail's text from the charset that it states. It goes through the decoder of headers, so
// the two know just the same charsets.
import codec
import extra/mime
import ./encodings

fn encoded_word(charset: Str, bytes: [u8]) -> Text { "=?{charset}?B?{codec.base64(bytes)}?=" }

fn decode(charset: Str, bytes: [u8]) -> Text {
  mime.decode_header_text(encoded_word(charset, bytes))
}

pub fn is_known(charset: Str) -> Bool {
  not charset.has('?') and decode(charset, "a") != encoded_word(charset, "a")
}

pub fn is_utf8_or_ascii(charset: Str) -> Bool {
  charset.equals_no_case_ascii("utf-8") or charset.equals_no_case_ascii("us-ascii")
}

// Text can take three times the memory of its bytes, so it's decoded a chunk at a time.
pub const chunk_bytes = 256 << 10

// Calls `f` with each chunk's text. Returns false if it had to cut where that garbles what follows.
pub fn each_text(charset: Str, bytes: [u8], f: fn(Str)) -> Bool {
  // The decoder would go by a byte order mark, but the search of the bytes does that already.
  var rest = encodings.without_byte_order_mark(bytes), is_whole = true
  while rest.size > chunk_bytes {
    safe = safe_cut(charset, rest)
    if safe is none { is_whole = false }
    cut = safe else chunk_bytes
    f(decode(charset, rest[..cut]))
    rest = rest[cut..]
  }

  f(decode(charset, rest))
  is_whole
}

const probe_bytes = 64

// A cut mustn't split a character, which has up to four bytes, or a run that an escape began. The
// decoder doesn't say where those are, so this tries whether a cut changes the text.
fn safe_cut(charset: Str, bytes: [u8]) -> Int? {
  chunk = bytes[..chunk_bytes]
  gaps = [u8('\n'), ' '].filter_map(gap => chunk.find_last(gap).map(at => at + 1))
  for cut in gaps + List.filled_by(4, back => chunk_bytes - back) {
    probed = bytes.first_items(cut + probe_bytes)
    apart = decode(charset, probed[..cut]) + decode(charset, probed[cut..])
    if apart == decode(charset, probed) { return cut }
  }

  none
}
