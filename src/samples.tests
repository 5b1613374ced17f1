// Files of each kind, and what's found in them, for tests.
import gzip
import ./parts

pub const note = "Ann Smith wrote this. ".repeat(5)

pub const jpeg: List<u8> = [0xff, 0xd8, 0xff, 0xe0, 0, 16, 'J', 'F', 'I', 'F', 0, 1, 1, 0xff, 0xd9]

pub fn gzipped(contents: [u8], times: Int = 1) -> List<u8> {
  var packed = copy contents
  for _ in 0..times { packed = gzip.compress(packed) }
  packed
}

// Returns a line such as "a > b: Ann Smith" for each entry of `inside`, and then of `unsearched`.
pub fn told(
  contents: [u8],
  words: [Text] = ["Ann Smith"],
  max_bytes: Size = 1 << 20,
) -> List<Text> {
  report = parts.inspect(contents, words, max_bytes)
  report.inside.map(each => "{each.part.join(" > ")}: {each.words.join(", ")}")
    + report.unsearched.map(each => "{each.part.join(" > ")}: {each.reason.name}")
}
