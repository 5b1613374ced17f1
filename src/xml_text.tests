import ./encodings { Encoding }
import ./samples { encoded, gzipped, told }

test "character references are decoded, in text and in tags" {
  (written, listed) = each(
    ("<p>&#65;nn&nbsp;&#x53;mith</p>", "Ann Smith"),
    ("<p>Ann&#10; &#9;Smith</p>", "Ann Smith"),
    ("<p>Ann&#{"0".repeat(100)}32;Smith</p>", "Ann Smith"),
    (`<w:ins w:author="R&amp;D"/>`, "R&D"),
    (" \r\n<p>Zoë O&rsquo;Brien", "Zoë O'Brien"),
    ("<p>Zo&euml; <zoe@example.org>", "Zoë <zoe@example.org>"),
    ("<p>R&D &amp Co", "R&D & Co"),
  )

  expect told(encoded(written, each(Encoding.all)), [listed]) == [": {listed}"]
}

expect told("\u{feff} <p>Ann&#32;Smith") == [": Ann Smith"]
expect told(gzipped("<p>Ann&#32;Smith")) == ["contents: Ann Smith"]
expect told("<p>Ann&amp;#32;Smith") == []

test "only text that begins with a tag is decoded" {
  expect told("A <p>Ann&#32;Smith") == []
  expect told("<p>Ann&#32;Smith\u{0}") == [": not_text"]
}

test "a tag within a word is skipped, or stands for its space" {
  written = each(
    "<t>An</t><t>n</t><tab/><t>Smith</t>",
    "<p>A<b>nn</b> \n <i> Sm</i>ith",
    "<p>Ann<br>&#83;mi<!-- > <b> -->th",
    `<p>An<a title="a > b" alt = '<'>n Smith`,
    "<p>An<?mark?>n<![CDATA[ Smi]]>th",
    "<p><![CDATA[<b>Ann</b> Smith]]>",
    "<p><!-- <b>Ann</b> Smith -->",
    "<p><!-- <!-- <b>Ann</b> Smith",
    "<p>1 < 2 and a<b, said Ann<br>Smith",
    `<p><a title="Ann>An<b>n Smith <a href="x">`,
    "<p><a it's>An<é>n Smith's",
  )

  expect told(encoded(written, each(Encoding.all))) == [": Ann Smith"]
}

test "a space has to be in both the text and the word, unless a tag stands for it" {
  written = each(
    "<p>AnnSmith</p>",
    "<p>An</p> <p>n Smith</p>",
    "<p>Ann<b>a</b> Smith",
    "<p>Ann&lt;b&gt;Smith",
  )
  expect told(encoded(written, each(Encoding.all))) == []
}

const fragments: List<Text> = [
  "<",
  ">",
  "<a",
  "=",
  `"`,
  "'",
  " ",
  "&",
  "#",
  ";",
  "<!--",
  "-->",
  "]]>",
  "é",
]

test "no markup before a word hides it, wherever the file ends" (drawn: List<u8>) {
  before = drawn.map(n => copy fragments[n % fragments.size]).join("")
  contents = encoded("<p>{before} An<b>n Smith", each(Encoding.all))
  expect told(contents + each(List<u8>(), ['<'])) == [": Ann Smith"]
}

test "the pieces of a document have each of its characters once" (drawn: List<u8>) {
  text = drawn.map(n => copy fragments[n % fragments.size]).join("")
  contents = encoded("<p>{text}", each(Encoding.all)) + each(List<u8>(), ['<'])
  for document in documents(contents) {
    var whole = "", joined = "", at = 0
    document.each_char(char => whole.push_char(char))
    while document.piece_at(at) is some((piece, end)) {
      sections: List<Document> = match piece {
        :text(section) | :tag(section) => [section]
        :comment(opening, inner, closing) => [opening, inner, closing]
      }

      for section in sections { section.each_char(char => joined.push_char(char)) }
      at = end
    }

    expect joined == whole
  }
}

expect told("<p>a<!--&#65;-->b", ["a<!--A-->b"]) == [": a<!--A-->b"]

// Returns a document's text, with a mark for each tag and comment.
fn outline(document: Document) -> Text {
  var result = "", at = 0
  while document.piece_at(at) is some((piece, end)) {
    match piece {
      :text(text) => text.each_char(char => result.push_char(char))
      :tag(tag) => result.add("(tag of {tag.bytes.size})")
      :comment(_, inner, _) => result.add("(comment of {inner.bytes.size})")
    }

    at = end
  }

  result
}

type Markup = List<u8> where it.size <= 10

test "a document that comes in chunks is read as it is in one" (drawn: Markup, cut: u8) {
  markup = drawn.map(n => copy (fragments + ["&lt;", "<b>"])[n % (fragments.size + 2)]).join("")
  padding = ".".repeat(lookahead_bytes - cut % (markup.size + 1))
  var splitter = Splitter(is_html: true), read_so_far = ""
  for chunk in [markup + padding, `" >--> <b>`] {
    splitter.push(chunk, document => read_so_far.add(outline(document)))
  }

  whole = Document { bytes: "{markup}{padding}\" >--> <b>", encoding: :utf8 }
  expect (read_so_far + outline(splitter.rest())).replace(padding, "_")
    == outline(whole).replace(padding, "_")
}
