// Checks the form that a source uploads, and lists the words to search its file for.
import error
import multipart
import server/http
import ./layout
import ./words

const max_file_bytes = 32 << 20
const max_words = 50
const max_word_bytes = 200

// This has room for the words and the form's own lines.
pub const max_body_bytes = max_file_bytes + 65_536

// The library refuses a field that isn't UTF-8 with advice for programmers, and with no code by
// which to tell that refusal from its others.
pub fn read(form: http.Later<multipart.Form>) -> multipart.Form {
  form.read() catch problem {
    if not problem.public_message().contains("finish_as_bytes") { fail problem }
    fail error.with_field(error.bad_request("must be UTF-8"), error.field_of(problem))
  }
}

pub fn only_file(form: multipart.Form) -> read multipart.UploadedFile {
  if form.files.size != 1 or form.files[0].header.field_name != "file" {
    fail error.bad_request("Send one file, in the field called file.")
  }

  if form.files[0].content.size > max_file_bytes {
    fail error.new(413, "A file may have {max_file_bytes} bytes at most.")
  }

  form.files[0]
}

// The file's name is searched for too, since many formats keep a copy of it in their bytes.
pub fn words_to_search(fields: multipart.Fields, file_name: Str) -> List<Text> {
  claim if succeeds {
    every (_, value) in fields.all { result.has(words.trim(value)) }
      and (file_name.is_empty() or result.has(name_to_search(file_name)))
  }

  if fields.all.size > max_words { fail error.bad_request("List {max_words} words at most.") }

  var searched = List<Text>()
  for (name, value) in fields.all {
    // If a misspelled field were ignored, the source would take the lack of warnings for safety.
    if name != "word" { fail error.bad_request("The only fields are file and word.") }

    word = words.trim(value)
    if not (1 <= word.size <= max_word_bytes) {
      fail error.bad_request("A word has to have 1 to {max_word_bytes} bytes.")
    }

    if word.chars.any(char => layout.is_line_break(char)) {
      fail error.bad_request("A word can't have a line break. Send each in a field of its own.")
    }

    searched.push_unique(copy word)
  }

  if not file_name.is_empty() { searched.push_unique(copy name_to_search(file_name)) }
  searched
}

// Unlike a word, a file's name isn't refused for being blank.
fn name_to_search(file_name: Str) -> Str {
  trimmed = words.trim(file_name)
  if trimmed.is_empty() { file_name } else { trimmed }
}
