import ./samples { deflated, gzipped, jpeg, note, pdf, stream, told, zip, zlib }

const flate = "/Filter /FlateDecode"

test "every stream is counted, and one that's damaged or isn't text isn't listed" {
  contents = pdf([
    stream("/Filter /DCTDecode", jpeg),
    stream(flate, zlib(jpeg)),
    stream(flate, zlib(note)[..5]),
    "1 0 obj (a stream\nof words) endobj\n",
    stream(flate, zlib(note)),
  ])

  expect told(contents) == ["stream-4: Ann Smith", ": pdf"]
}

test "a stream is opened no further" {
  expect told(pdf([stream(flate, zlib(gzipped(note)))])) == [": pdf"]
}

test "a stream is found however its lines end, and without its length" {
  start = "1 0 obj<</Length {each("9 0 R", "3", "99999999999999999999")}/Filter 8 0 R>>"
  object = concat([start, "stream{each("\n", "\r\n", "\r", " \n")}", zlib(note)])
  ending = each("\r\nendstream", "endstream", "")
  expect told(concat(["%PDF-1.7\n", object, ending])) == ["stream-1: Ann Smith", ": pdf"]
}

test "a PDF inside a stream doesn't change the count" {
  inner = pdf([stream("", "a"), stream("", "b")])
  expect told(pdf([stream("/Length1 1", inner), stream(flate, zlib(note))]))
    == ["stream-2: Ann Smith", ": pdf"]
}

test "a PDF is listed as one even if it's limited" {
  contents = pdf([stream(flate, zlib(note)), stream(flate, zlib(note))])
  expect told(contents, max_bytes: 10) == ["stream-1: Ann Smith", ": pdf"]
  expect told(gzipped(contents, 4)) == ["contents > contents > contents > contents: pdf"]
}

expect told(zip([deflated("a", pdf([stream(flate, zlib(note))]))]))
  == ["a > stream-1: Ann Smith", "a: pdf"]

expect told(concat(["junk\n", pdf([stream("", "a")])])) == [": pdf"]
expect told("A PDF begins with %PDF-1.7.") == []
