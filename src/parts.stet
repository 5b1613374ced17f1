// Opens a file, and the parts inside it in turn. It says which have a source's words, and which
// couldn't be searched.
import json { Json }
import ./encodings
import ./finder { Finder }
import ./found { Found }
import ./mails
import ./packing { Entry, Listing, Name, Reason }
import ./pdfs
import ./words { Warning }
import ./xml_text
import ./zips

const max_levels = 4
const max_parts = 1_000
const max_unpacked_bytes = 64 << 20

// A `part` has the names that lead to it, outermost first. The file itself has none.
pub data Inside is Json { part: List<Text>, words: List<Text> }
pub data Unsearched is Json { part: List<Text>, reason: Reason }

// `container` is an index among the parts, and is none for the file itself.
type Part { container: Int?, name: Name, found: Found, reason: Reason? = none }

// The lists repeat each name and word, and can take 90 MB. So their entries are made one at a time.
// `has_run_out` says that there was more to unpack than `max_bytes`.
pub type Report { searched: List<Text>, parts: List<Part>, pub readonly has_run_out: Bool }

pub fn Report.is_empty(self) -> Bool {
  @parts.all(part => part.reason is none and not part.found.has(true))
}

pub fn Report.each_inside<E>(self, f: fn(Inside) fails E) fails E {
  for at, part in @parts {
    var found = List<Text>()
    for index, word in @searched {
      if part.found[index] { found.push(word) }
    }

    if not found.is_empty() { f(Inside { part: path_to(@parts, at), words: found }) }
  }
}

pub fn Report.each_unsearched<E>(self, f: fn(Unsearched) fails E) fails E {
  for at, part in @parts {
    if part.reason is some(reason) { f(Unsearched { part: path_to(@parts, at), reason }) }
  }
}

fn path_to(parts: [Part], last: Int) -> List<Text> {
  var path = List<Text>(), at = last
  while parts[at].container is some(container) {
    path.insert(0, parts[at].name)
    at = container
  }

  path
}

// `warnings` has the words that are in the file's own bytes, which aren't reported again.
pub fn inspect(
  contents: [u8],
  searched: [Text],
  warnings: [Warning],
  max_bytes: Size = max_unpacked_bytes,
) -> Report {
  // Rule 9: however the file is made, 1,000 parts at most are opened besides the file itself.
  claim result.parts.size <= 1 + 1_000

  finder = Finder(searched)
  file = Part { container: none, name: "", found: searched.map(_ => false) }
  var walk = Walk { finder, parts: [file], bytes_left: max_bytes }
  walk.open(0, contents, is_html: false)
  for index, word in searched {
    if warnings.any(warning => warning.word == word) { walk.parts[0].found[index] = false }
  }

  Report { searched, parts: walk.parts, has_run_out: walk.has_run_out }
}

// `parts` begins with the file itself, and has each container before what's in it. `has_run_out`
// says that a part didn't fit in `bytes_left`.
type Walk { finder: read Finder, parts: List<Part>, bytes_left: Size, has_run_out: Bool = false }

fn Walk.flag(edit self, at: Int, reason: Reason) {
  @parts[at].reason = packing.first_reason(@parts[at].reason, reason)
}

pub type Format = zip | gzip | mail | pdf

pub fn format_of(contents: [u8]) -> Format? {
  if zips.is_zip(contents) { return :zip }
  if contents.starts_with([0x1f, 0x8b]) { return :gzip }
  if mails.is_mail(contents) { return :mail }
  if pdfs.is_pdf(contents) { return :pdf }
  none
}

fn Walk.open(edit self, at: Int, contents: [u8], is_html: Bool) {
  claim @parts.size <= max(old @parts.size, 1 + 1_000)

  for document in xml_text.documents(contents, is_html) {
    @finder.find_in_document(document, edit @parts[at].found)
  }

  format = format_of(contents) else {
    if not encodings.is_text(contents) { @flag(at, :not_text) }
    return
  }

  if format is :pdf { @flag(at, :pdf) }
  if path_to(@parts, at).size == max_levels or @has_run_out { return @flag(at, :limit) }

  // One entry more than can be opened shows that there are too many.
  max_entries = max_parts + 1
  listing = match format {
    :zip => zips.list(contents, max_entries)
    :gzip => Listing { entries: [Entry { name: "contents", packing: :gzip, packed: contents }] }
    :mail => {
      var scan = @finder.text_scan()
      listed = mails.list(contents, max_entries, header => {
        scan.start_text()
        scan.push_text(header)
      })

      scan.mark(edit @parts[at].found)
      listed
    }
    :pdf => pdfs.list(contents, max_entries)
  }

  if listing.flaw is some(reason) { @flag(at, reason) }
  for entry in listing.entries {
    if @parts.size > max_parts or @has_run_out { return @flag(at, :limit) }

    // allow(may-not-terminate): it stops at `max_levels`.
    @open_entry(at, format, entry)
  }
}

fn Walk.open_entry(edit self, container: Int, format: Format, entry: Entry) {
  claim @parts.size <= max(old @parts.size + 1, 1 + 1_000)

  unpacked = entry.unpack(@bytes_left)
  @bytes_left -= unpacked.bytes.size
  if unpacked.is_cut {
    @has_run_out = true
    @flag(container, :limit)
  }

  at = @parts.size
  @parts.push(Part { container, name: entry.name, found: @finder.find_in_bytes(unpacked.bytes) })
  if format is :pdf { return }  // Its streams are only searched as bytes.

  // A gzip has nothing but its part, so damage to that is its own.
  if unpacked.flaw is some(reason) {
    @flag(if format is :gzip { container } else { at }, reason)
  }

  // An attached mail or ZIP has parts of its own, and a broken multipart has been flagged already.
  may_hide_parts =
    entry.packing is not :unknown and format_of(unpacked.bytes) is not some(:mail | :zip)
  if format is :mail and may_hide_parts and mails.has_lost_part(unpacked.bytes) {
    @flag(container, :unreadable)
  }

  if entry.charset is some(charset) {
    is_decoded =
      @finder.find_in_charset(unpacked.bytes, charset, entry.is_html, edit @parts[at].found)
    if not is_decoded { @flag(at, :unreadable) }
  }

  @open(at, unpacked.bytes, entry.is_html)
}
