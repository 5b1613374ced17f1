// Lists a mail's bodies and attachments, decodes its headers, and judges whether anything in it may
// have been missed.
import extra/mime
import ./mail_reader { MailReader }
import ./packing { Entry, Packing, Reason, cut_name }
import ./zips

// A mailbox has a line that begins like this before each of its mails.
const envelope = "From "

pub fn is_mail(contents: [u8]) -> Bool {
  var is_first = true
  for line in (contents.strip_prefix("\u{feff}") else contents).split('\n') {
    if field_name(line) is some(name) {
      if name.equals_no_case_ascii("from") or name.equals_no_case_ascii("mime-version") {
        return true
      }
    } else if is_first {
      if not line.starts_with(envelope) { return false }
    } else if line.first() is not some(' ' | '\t') {
      return false
    }

    is_first = false
  }

  false
}

// No header begins with `<`, though an XML tag may have a colon.
const name_bytes = ascii_set_where(c => c is '!'..='~' and c is not ':' | '<')

fn field_name(line: [u8]) -> [u8]? {
  size = line.skip(0, name_bytes)
  if size > 0 and line[size..].trim_start().starts_with(":") { line[..size] } else { none }
}

// A body or an attachment, and how the mail says that its text is to be read.
pub data Body { entry: Entry, charset: Text?, is_html: Bool }

// `number` counts the mail's bodies from 1.
fn Body.new(headers: mime.Headers, packed: [u8], number: Int) -> Body {
  from packed

  name = cut_name(file_name(headers) else "part-{number}")
  Body {
    entry: Entry { name, packing: packing_of(headers), packed },
    charset: charset_of(headers),
    is_html: headers.content_type() == "text/html",
  }
}

// `flaw` is the mail's own, and the bodies are those that were found despite it.
pub data Mail { bodies: List<Body> = [], flaw: Reason? = none }

fn Mail.flag(edit self, reason: Reason) { @flaw = packing.first_reason(@flaw, reason) }

// Calls `search` with the decoded text of each header, those of the parts included.
pub fn list(contents: [u8], max_bodies: Int, search: fn(Str)) -> Mail {
  var mail = Mail {}, reader = MailReader(contents)
  while mail.bodies.size < max_bodies {
    section = reader.next() catch problem {
      mail.flag(if problem is :too_deep | :header_too_long { :limit } else { :unreadable })
      continue
    }

    match section {
      some(:headers(headers, is_multipart, skipped)) => {
        is_decoded = decode(headers, search)
        if not is_decoded
            or (is_multipart and is_encoded(headers))
            or shows_lost_part(skipped, :skipped) {
          mail.flag(:unreadable)
        }
      }
      some(:body(headers, bytes)) => mail.bodies.push(Body(headers, bytes, mail.bodies.size + 1))
      none => {
        if reader.is_truncated()
            or has_several_mails(contents)
            or shows_lost_part(reader.skipped_at_end(), :skipped) {
          mail.flag(:unreadable)
        }

        break
      }
    }
  }

  mail
}

// Only a body is decoded, and a multipart has none. So one that's itself encoded hides its parts.
fn is_encoded(headers: mime.Headers) -> Bool {
  headers.transfer_encoding() is :base64 | :quoted_printable
}

fn has_several_mails(contents: [u8]) -> Bool {
  contents.starts_with(envelope) and contents.contains("\n{envelope}")
}

// A lost part is one that no boundary led to, as when its mail's Content-Type was trimmed away.
// It's never decoded, but a reporter can read it. This takes the body's bytes once they're decoded.
pub fn Body.has_lost_part(self, decoded: [u8]) -> Bool {
  // An attached mail or ZIP has parts of its own, and a broken multipart is unreadable already.
  if @entry.packing is :unknown or zips.is_zip(decoded) or is_mail(decoded) { return false }
  shows_lost_part(decoded, :body)
}

// Where a lost part may be. Mail programs skip what's before a first boundary or after a last.
type Stretch = body | skipped

// A line that looks like one of the headers that say how to read a part.
type Clue = encoding | plain_encoding | content_type

// A body is text that someone wrote, and may just quote a header. So there, a header that needn't
// hide anything only counts straight after a boundary, where even a type may mean HTML or name a
// charset. Skipped text isn't opened as any part, so every encoding counts there. A type doesn't,
// which is a gap that README.md lists.
table is_lost_part(stretch: Stretch, clue: Clue, follows_boundary: Bool) -> Bool {
  _        | :encoding                        | _     => true
  :body    | :plain_encoding or :content_type | true  => true
  :body    | :plain_encoding or :content_type | false => false
  :skipped | :plain_encoding                  | _     => true
  :skipped | :content_type                    | _     => false
}

fn shows_lost_part(bytes: [u8], stretch: Stretch) -> Bool {
  var follows_boundary = false
  for line in bytes.split('\n') {
    follows_boundary = line.starts_with("--") or (follows_boundary and not line.trim().is_empty())
    if clue_in(line) is some(clue) and is_lost_part(stretch, clue, follows_boundary) { return true }
  }

  false
}

const plain_encodings: List<Text> = ["7bit", "8bit", "binary"]

inline fn clue_in(line: [u8]) -> Clue? {
  name = try field_name(line)
  if name.equals_no_case_ascii("content-type") { return :content_type }
  if not name.equals_no_case_ascii("content-transfer-encoding") { return none }
  value = (try line.cut(':').1).trim()
  if plain_encodings.any(plain => value.equals_no_case_ascii(plain)) {
    :plain_encoding
  } else {
    :encoding
  }
}

// Returns false if something is left encoded, as it is in a charset that isn't known.
fn decode(headers: mime.Headers, search: fn(Str)) -> Bool {
  var is_decoded = true
  for field in headers.fields() {
    text = mime.decode_header_text(field.unfolded_value())
    search(text)
    if text.contains("=?") and ["?B?", "?b?", "?Q?", "?q?"].any(mark => text.contains(mark)) {
      is_decoded = false
    }
  }

  for field in ["content-type", "content-disposition"] {
    for (name, value) in headers.params(field) {
      search(value)
      if name.has('*') { is_decoded = false }
    }
  }

  is_decoded
}

fn file_name(headers: mime.Headers) -> Text? {
  for (field, param) in [("content-disposition", "filename"), ("content-type", "name")] {
    if headers.param_lossy(field, param) is some(name) and not name.is_empty() { return name }
  }

  none
}

fn charset_of(headers: mime.Headers) -> Text? {
  if not headers.content_type().starts_with("text/") { return none }
  stated = try headers.param_lossy("content-type", "charset")
  if stated.is_blank() { none } else { stated.trim() }
}

fn packing_of(headers: mime.Headers) -> Packing {
  match headers.transfer_encoding() {
    :base64 => :base64
    :quoted_printable => :quoted_printable

    // A multipart is only read as one body if its boundaries can't be followed.
    :identity => if headers.content_type().starts_with("multipart/") { :unknown } else { :stored }
    :uuencode | :unknown => :unknown
  }
}
