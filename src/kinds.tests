import ./samples { gzipped, jpeg, note, pdf, png, stream, zip_of }

expect of(pdf([])) == :pdf
expect of(jpeg) == :jpg
expect of(png) == :png
expect of(gzipped(note)) == :unknown
expect of([0, 1, 2, 3]) == :unknown

test "text is txt in any encoding, even if it's empty or would run in a browser" {
  for text in [note[..], "", "\u{feff}José", "a,b\r\n1,2\r\n", "<html><script>alert(1)</script>"] {
    expect of(text) == :txt
  }

  expect of(['J', 'o', 's', 0xe9]) == :txt and of([0xff, 0xfe, 'a', 0]) == :txt
}

test "a mail is told by its headers, whatever it holds" {
  expect of("From: a@example.org") == :eml
  expect of("From a@example.org\nReceived: by b\nFrom: a@example.org\n\nmemo") == :eml
  expect of(concat(["From: a@example.org\n\n", pdf([stream("", "memo")])])) == :eml
  expect of("From the desk of Ann\n\nmemo") == :txt and of("Subject: the vote\n\nmemo") == :txt
}

test "text may come before a PDF's header, but a file that only holds or mentions a PDF isn't one" {
  budget = pdf([stream("", jpeg)])
  expect of(concat(["\u{feff}\r\n", budget])) == :pdf
  expect of(concat(["budget.pdf", [0; 502], budget])) == :unknown
  expect of(jpeg + budget) == :jpg and of(png + budget) == :png
  expect of("A PDF begins with %PDF-1.4.") == :txt
}

const content_types = "[Content_Types].xml"

test "a Word or Excel file is a ZIP that has both its list of types and its main part" {
  expect of(zip_of([content_types, "word/document.xml", "word/embeddings/pay.xlsx"])) == :docx
  expect of(zip_of(["word/document2.xml", "[content_types].xml"])) == :docx
  expect of(zip_of(["xl/workbook.xml", content_types])) == :xlsx

  expect of(zip_of([])) == :zip
  expect of(zip_of(["word/document.xml", "xl/workbook.xml"])) == :zip
  expect of(zip_of([content_types, "ppt/presentation.xml"])) == :zip
  expect of(zip_of([content_types, "old/word/document.xml", "xl/workbook.xml.bak"])) == :zip
  expect of(samples.zip([samples.stored("memo.docx", samples.docx())])) == :zip
}

test "a Word file may have more entries than a search opens" {
  pictures = List.filled(1_500, "word/media/image.png")
  expect of(zip_of(pictures + ["word/document.xml", content_types])) == :docx
}

test "a Word file that's cut short anywhere is only a ZIP" {
  whole = samples.docx()
  for size in 4..whole.size { expect of(whole[..size]) == :zip }
}

type Lead = letter | mention | space | tab | line_feed | carriage_return
type Leads = List<Lead> where it.size <= 8

test "a file is a PDF just if its header begins a line, and otherwise has the next kind that fits" (
  leads: Leads,
) {
  before = leads.map(lead => ["a", "%PDF-", " ", "\t", "\n", "\r"][Int(lead)]).join("")
  text = "{before}%PDF-1.4\nendobj\n"
  is_pdf = text.replace("\r", "\n").lines().any(line => line.trim().starts_with("%PDF-"))
  expect of("{each("", "\u{feff}")}{text}") == if is_pdf { :pdf } else { :txt }
  expect of("{text}\0") == if is_pdf { :pdf } else { :unknown }
}
