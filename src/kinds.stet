// Tells what kind of file a document is, so that a reporter's computer can open it. This goes by
// the bytes alone, which reporters get anyway. Any part of a file's name might expose its source.
import ./encodings
import ./parts
import ./pdfs
import ./zips

// A known kind's name is its extension.
pub type Kind = unknown | pdf | docx | xlsx | zip | eml | jpg | png | txt

pub fn of(contents: [u8]) -> Kind {
  if contents.starts_with([0xff, 0xd8, 0xff]) { return :jpg }
  if contents.starts_with([0x89, 'P', 'N', 'G', '\r', '\n', 0x1a, '\n']) { return :png }

  match parts.format_of(contents) {
    some(:zip) => kind_of_zip(contents)
    some(:gzip) => :unknown
    some(:mail) => :eml

    // An archive that begins with a PDF, as a tar file may, isn't one itself.
    some(:pdf) if pdfs.before_header(contents) is some(before) and encodings.is_text(before) => :pdf
    some(:pdf) | none => if encodings.is_text(contents) { :txt } else { :unknown }
  }
}

fn kind_of_zip(contents: [u8]) -> Kind {
  if not zips.has_entry(contents, ["[Content_Types].xml"]) { return :zip }

  // Word on the web writes the second of these.
  if zips.has_entry(contents, ["word/document.xml", "word/document2.xml"]) { return :docx }
  if zips.has_entry(contents, ["xl/workbook.xml"]) { :xlsx } else { :zip }
}
