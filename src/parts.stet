// Opens a file, and the parts inside it in turn. It says which have a source's words, and which
// couldn't be searched.
import json { Json }
import ./encodings
import ./finder { Finder }
import ./found { Found }
import ./mails
import ./packing { Entry, Name, Reason, Unpacked }
import ./pdfs
import ./words { Warning }
import ./xml_text
import ./zips

const max_levels = 4
const max_parts = 1_000
const max_unpacked_bytes = 64 << 20

// Listing one entry more than can be opened shows that there are too many.
const max_entries = max_parts + 1

// A `part` has the names that lead to it, outermost first. The file itself has none.
pub data Inside is Json { part: List<Text>, words: List<Text> }
pub data Unsearched is Json { part: List<Text>, reason: Reason }

// `container` is an index among the parts, and is none for the file itself.
type Part { container: Int?, name: Name, found: Found, reason: Reason? = none }

// The lists repeat each name and word, and can take 90 MB. So their entries are made one at a time.
// `has_run_out` says that there was more to unpack than `max_bytes`.
pub type Report { searched: List<Text>, parts: List<Part>, pub readonly has_run_out: Bool }

pub fn Report.is_empty(self) -> Bool {
  @parts.all(part => part.reason is none and not part.found.has(true))
}

pub fn Report.each_inside<E>(self, f: fn(Inside) fails E) fails E {
  for at, part in @parts {
    var found = List<Text>()
    for index, word in @searched {
      if part.found[index] { found.push(word) }
    }

    if not found.is_empty() { f(Inside { part: path_to(@parts, at), words: found }) }
  }
}

pub fn Report.each_unsearched<E>(self, f: fn(Unsearched) fails E) fails E {
  for at, part in @parts {
    if part.reason is some(reason) { f(Unsearched { part: path_to(@parts, at), reason }) }
  }
}

fn path_to(parts: [Part], last: Int) -> List<Text> {
  var path = List<Text>(), at = last
  while parts[at].container is some(container) {
    path.insert(0, parts[at].name)
    at = container
  }

  path
}

// `warnings` has the words that are in the file's own bytes, which aren't reported again.
pub fn inspect(
  contents: [u8],
  searched: [Text],
  warnings: [Warning],
  max_bytes: Size = max_unpacked_bytes,
) -> Report {
  // Rule 9: however the file is made, 1,000 parts at most are opened besides the file itself.
  claim result.parts.size <= 1 + 1_000

  finder = Finder(searched)
  file = Part { container: none, name: "", found: searched.map(_ => false) }
  var walk = Walk { finder, parts: [file], bytes_left: max_bytes }
  walk.open(0, contents)
  for index, word in searched {
    if warnings.any(warning => warning.word == word) { walk.parts[0].found[index] = false }
  }

  Report { searched, parts: walk.parts, has_run_out: walk.has_run_out }
}

// `parts` begins with the file itself, and has each container before what's in it. `has_run_out`
// says that a part didn't fit in `bytes_left`.
type Walk { finder: read Finder, parts: List<Part>, bytes_left: Size, has_run_out: Bool = false }

fn Walk.flag(edit self, at: Int, flaw: Reason?) {
  if flaw is some(reason) {
    @parts[at].reason = packing.first_reason(@parts[at].reason, reason)
  }
}

pub type Format = zip | gzip | mail | pdf

pub fn format_of(contents: [u8]) -> Format? {
  if zips.is_zip(contents) { return :zip }
  if contents.starts_with([0x1f, 0x8b]) { return :gzip }
  if mails.is_mail(contents) { return :mail }
  if pdfs.is_pdf(contents) { return :pdf }
  none
}

fn Walk.open(edit self, at: Int, contents: [u8], is_html: Bool = false) {
  claim @parts.size <= max(old @parts.size, 1 + 1_000)

  for document in xml_text.documents(contents, is_html) {
    @finder.find_in_document(document, edit @parts[at].found)
  }

  format = format_of(contents) else {
    if not encodings.is_text(contents) { @flag(at, :not_text) }
    return
  }

  if format is :pdf { @flag(at, :pdf) }
  if path_to(@parts, at).size == max_levels or @has_run_out { return @flag(at, :limit) }

  // allow(may-not-terminate): it stops at `max_levels`.
  match format {
    :zip => @open_zip(at, contents)
    :gzip => @open_gzip(at, contents)
    :mail => @open_mail(at, contents)
    :pdf => @open_pdf(at, contents)
  }
}

// Unpacks an entry as a new part, and searches its bytes. Returns the part's index and those bytes,
// or none if a limit has been reached.
fn Walk.add_part(edit self, container: Int, entry: Entry) -> (Int, Unpacked)? {
  claim @parts.size <= max(old @parts.size, 1 + 1_000)

  if @parts.size > max_parts or @has_run_out {
    @flag(container, :limit)
    return none
  }

  unpacked = entry.unpack(@bytes_left)
  @bytes_left -= unpacked.bytes.size
  if unpacked.is_cut {
    @has_run_out = true
    @flag(container, :limit)
  }

  @parts.push(Part { container, name: entry.name, found: @finder.find_in_bytes(unpacked.bytes) })
  (@parts.size - 1, unpacked)
}

fn Walk.open_zip(edit self, container: Int, contents: [u8]) {
  claim @parts.size <= max(old @parts.size, 1 + 1_000)

  listing = zips.list(contents, max_entries)
  @flag(container, listing.flaw)
  for entry in listing.entries {
    (at, unpacked) = @add_part(container, entry) else return
    @flag(at, unpacked.flaw)
    @open(at, unpacked.bytes)
  }
}

// A gzip has nothing but its part, so damage to that is its own.
fn Walk.open_gzip(edit self, container: Int, contents: [u8]) {
  claim @parts.size <= max(old @parts.size, 1 + 1_000)

  entry = Entry { name: "contents", packing: :gzip, packed: contents }
  (at, unpacked) = @add_part(container, entry) else return
  @flag(container, unpacked.flaw)
  @open(at, unpacked.bytes)
}

// Its streams are only searched as bytes, and their damage isn't reported.
fn Walk.open_pdf(edit self, container: Int, contents: [u8]) {
  claim @parts.size <= max(old @parts.size, 1 + 1_000)

  for entry in pdfs.list(contents, max_entries) {
    if @add_part(container, entry) is none { return }
  }
}

fn Walk.open_mail(edit self, container: Int, contents: [u8]) {
  claim @parts.size <= max(old @parts.size, 1 + 1_000)

  var headers = @finder.text_scan()
  mail = mails.list(contents, max_entries, header => {
    headers.start_text()
    headers.push_text(header)
  })

  headers.mark(edit @parts[container].found)
  @flag(container, mail.flaw)
  for body in mail.bodies {
    (at, unpacked) = @add_part(container, body.entry) else return
    @flag(at, unpacked.flaw)
    if body.has_lost_part(unpacked.bytes) { @flag(container, :unreadable) }
    if body.charset is some(charset) {
      is_decoded =
        @finder.find_in_charset(unpacked.bytes, charset, body.is_html, edit @parts[at].found)
      if not is_decoded { @flag(at, :unreadable) }
    }

    @open(at, unpacked.bytes, body.is_html)
  }
}
