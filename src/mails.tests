import codec
import ./encodings
import ./samples { gzipped, jpeg, note, told }

const encoded_note = "Content-Transfer-Encoding: base64\n\n{codec.base64(note)}"

fn multipart(boundary: Str, parts: [Text]) -> Text {
  listed = parts.map(part => "--{boundary}\n{part}\n").join("")
  "Content-Type: multipart/mixed; boundary={boundary}\n\n{listed}--{boundary}--\n"
}

fn mail(parts: [Text]) -> Text { "From: a\n{multipart("b", parts)}" }

test "a mail begins with headers that include From or MIME-Version" {
  start = each(
    "FROM: a",
    "Subject: a\n b\nMime-Version: 1.0",
    "From a Mon 09:00\nFrom: a",
    "\u{feff}From: a",
  )
  expect told("{start}\n{encoded_note}") == ["part-1: Ann Smith"]
}

test "anything else isn't opened" {
  start =
    each("Subject: a", "From the desk", "Hello\nFrom: a", "Subject: a\n\nFrom: a", "<w:p>\nFrom: a")
  expect told("{start}\n{encoded_note}") == []
}

test "parts are counted through nested multiparts, whether or not they have names" {
  named = "Content-Type: text/plain; name=a.txt\n{encoded_note}"
  expect told(mail(["\nmemo", multipart("c", [named, encoded_note]), encoded_note]))
    == ["a.txt: Ann Smith", "part-3: Ann Smith", "part-4: Ann Smith"]
}

test "a word in an attachment's encoded name is reported for the mail" {
  name = each(`filename="=?utf-8?Q?Ann_Smith?="`, "filename*0*=utf-8''Ann%20Sm; filename*1=ith")
  photo =
    "Content-Disposition: inline; {name}\nContent-Transfer-Encoding: base64\n\n{codec.base64(jpeg)}"
  expect told(mail([photo])) == [": Ann Smith", "Ann Smith: not_text"]
}

expect told("From: =?utf-8?Q?Ann_Sm?=\n =?koi8-r?Q?ith?=\n\n") == [": Ann Smith"]
expect told("From: Ann\nTo: =?utf-8?Q?_Smith?=\n\n") == []

test "a body is treated as a file is" {
  html = "Content-Transfer-Encoding: quoted-printable\n\n<a href=x>An<b>=6E Smith"
  attached = "Content-Type: message/rfc822\n\nFrom: b\n{encoded_note}"
  expect told(mail([html, attached])) == ["part-1: Ann Smith", "part-2 > part-1: Ann Smith"]
}

test "a large body is decoded whole" {
  body = codec.base64("{"memo ".repeat(30_000 + each(0..3))}{note}")
  expect told(mail(["Content-Transfer-Encoding: base64\n\n{body}", encoded_note]))
    == ["part-1: Ann Smith", "part-2: Ann Smith"]
}

test "a part that can't be decoded is unreadable, and the others are searched" {
  bad = each(
    "Content-Transfer-Encoding: base64\n\nQW!!5",
    "Content-Transfer-Encoding: x-uuencode\n\nbegin 644 a\n#06YN\n`\nend",
    "Content-Transfer-Encoding: rot13\n\nNaa Fzvgu",
    "Content-Type: multipart/mixed\n\n--c\n{encoded_note}",
  )

  expect told(mail([bad, encoded_note])) == ["part-2: Ann Smith", "part-1: unreadable"]
}

test "a mail is unreadable if something in it may have been missed" {
  whole = mail([encoded_note])
  contents = each(
    whole.replace("--b--\n", ""),
    "{whole}--b\n{encoded_note}",
    mail([encoded_note, multipart("c", ["\nmemo"]).replace("=c", "=d")]),
    "Subject: =?x-made-up?B?QW5u?=\n{whole}",
    "Content-Disposition: inline; filename*=x-made-up''%41nn\n{whole}",
    "From a Mon 09:00\nFrom: a\n{multipart("b", [encoded_note])}\nFrom b Tue 09:00\nFrom: b\n\n",
  )

  expect told(contents) == ["part-1: Ann Smith", ": unreadable"]
}

test "a mail that has too much to open is limited" {
  memos = List.filled<Text>(999, "\nmemo")
  expect told(mail(memos + [encoded_note])) == ["part-1000: Ann Smith"]
  expect told(mail(memos + ["\nmemo", encoded_note])) == [": limit"]
  expect told(mail([encoded_note]), max_bytes: 10) == ["part-1: Ann Smith", ": limit"]
  expect told(gzipped(mail([encoded_note]), 4))
    == ["contents > contents > contents > contents: limit"]
  expect told("From: a\nSubject: {"a".repeat(1 << 20)}\n\nmemo") == [": limit"]
}

test "whichever of a mail's other lines are trimmed, its encoded part is searched or warned of" {
  (header, body) = each(
    ("Content-Transfer-Encoding: base64", codec.base64(note)),
    ("content-transfer-encoding:\n Quoted-Printable", "Ann=20Smith"),
  )

  before = [
    "MIME-Version: 1.0",
    "Content-Type: multipart/mixed; boundary=b",
    "",
    "--b",
    "Content-Type: multipart/mixed; boundary=c",
    "",
    "--c",
    "",
    "memo",
    "--c",
  ]

  for kept in 0..1 << (before.size + 1) {
    var lines: List<Str> = ["From: a"]
    for at, line in before {
      if ((kept >> at) & 1) == 1 { lines.push(line) }
    }

    end = if kept >> before.size == 1 { "--c--\n--b--\n" } else { "" }
    contents = "{lines.join("\n")}\n{header}\n\n{body}\n{end}"
    expect told(contents).any(line => line.ends_with("Ann Smith") or line.ends_with("unreadable"))
  }
}

test "a lost part counts even if only its type says how to read it, but a quoted header may not" {
  lost = each("Content-Type: text/html", "X: y\r\nContent-Transfer-Encoding: 8bit")
  expect told("From: a\n\n--b\r\n{lost}\r\n\r\nmemo") == [": unreadable"]
  expect told("From: a\n\n-- \nBo\r\n\r\n{lost}\r\n\r\nmemo") == []
}

test "outside a multipart's parts, any encoding shows a lost part, but a type alone doesn't" {
  (header, is_lost) = each(
    ("Content-Transfer-Encoding: base64", true),
    ("Content-Transfer-Encoding: 7bit", true),
    ("Content-Type: text/html", false),
  )

  stray = "{each("", "--c\n")}{header}\n\nmemo\n"
  whole = mail(["\nmemo"])
  contents = each(whole + stray, whole.replace("\n\n--b\n", "\n\n{stray}--b\n"))
  expect told(contents) == if is_lost { [": unreadable"] } else { [] }
}

test "the parts of an attached mail aren't lost, even in a ZIP" {
  attached = mail([encoded_note])
  expect told("From: a\n\n{attached}") == ["part-1 > part-1: Ann Smith"]
  expect told(concat(["From: a\n\n", samples.zip([samples.stored("a.eml", attached)])]))
    == ["part-1 > a.eml > part-1: Ann Smith"]
}

// Each has a charset, a name, and the base64 of that name as Python encodes it.
const names_in_charsets: List<(Text, Text, Text)> = [
  ("KOI8-R", "Анна", "4c7OwQ=="),
  ("windows-1251", "Анна", "wO3t4A=="),
  ("ibm866", "Анна", "gK2toA=="),
  ("iso-8859-2", "Łukasz", "o3VrYXN6"),
  ("iso-8859-7", "Νίκος", "zd/q7/I="),
  ("macintosh", "José", "Sm9zjg=="),
  ("tis-620", "สมชาย", "ysGq0sI="),
  ("shift_jis", "田中ソ", "k2OShoNc"),
  ("euc-jp", "田中", "xcTD5g=="),
  ("iso-2022-jp", "七尾", "GyRCPDdIeBsoQg=="),
  ("gb18030", "𠮷田", "lTSyNczv"),
  ("big5", "許功", "s1ylXA=="),
  ("euc-kr", "김민수", "sei5zrz2"),
  ("utf-7", "Анна", "K0JCQUVQUVE5QkRBLQ=="),
  ("utf-16le", "Анна", "EAQ9BD0EMAQ="),
  ("utf-8", "Анна", "0JDQvdC90LA="),
]

fn text_mail(content_type: Str, body: [u8]) -> Text {
  "From: a\nContent-Type: {content_type}\nContent-Transfer-Encoding: base64\n\n{codec.base64(body)}"
}

test "a name that's found in a header is found in a text in the same charset, however it's laid out" {
  (charset, name, base64) = each(names_in_charsets)
  expect told("From: =?{charset}?B?{base64}?=\n\n", [name]) == [": {name}"]

  (kind, before, gap) = each(
    ("plain", "", "\r\n> "),
    ("csv", "Hi,", "%20"),
    ("xml", "\n<a>", "<b/>"),
    ("HTML", "Hi,", "<br>&nbsp;"),
  )

  ascii = [before, gap].map(text => {
    if charset == "utf-16le" {
      samples.encoded(text, :utf16_le)[2..].list()
    } else {
      concat([text])
    }
  })

  written = codec.from_base64(base64) else panic("it's base64")
  body = concat([ascii[0], written, ascii[1], written])
  found = told(text_mail("text/{kind}; charset=\"{charset}\"", body), ["{name} {name}", "Bo"])
  var expected: List<Text> = ["part-1: {name} {name}"]
  if not encodings.is_text(body) { expected.push("part-1: not_text") }
  expect found == expected
}

test "a text in any other charset is unreadable, and its bytes are still searched" {
  charset = each("x-nonesuch", "utf-32", "cp037", `"utf-8?Q?a?= "`)
  expect told(text_mail("text/plain; charset={charset}", note))
    == ["part-1: Ann Smith", "part-1: unreadable"]
  expect told(text_mail("application/json; charset={charset}", note)) == ["part-1: Ann Smith"]
}

test "HTML is searched as that however it begins, and even if its charset is wrong" {
  html = "{each("Hi,", "\u{feff}Hi,", "\u{1a}", "Subject: a\n")}<br>Zoë&nbsp;<b>Smith</b>"
  charset = each("", `; charset=""`, "; charset=us-ascii", "; charset=koi8-r")
  expect told(text_mail("text/html{charset}", html), ["Zoë Smith"]).first() == "part-1: Zoë Smith"
  expect told(text_mail("text/plain{charset}", html), ["Zoë Smith"])
    .all(line => line == "part-1: not_text")
}
