// The routes with which a source uploads a file, and lists, confirms or withdraws their
// submissions.
import error
import json { Json }
import multipart
import unicode
import server/attachments
import server/http { Created, Request, Response, SignedIn }
import server/verbs { Verbs }
import ./ids
import ./state { database, State, Submission }
import ./words { Warning }

const max_file_bytes = 32 << 20
const max_words = 50
const max_word_bytes = 200
const max_submissions_per_source = 100

// A round releases all that's held in one change, so this keeps that change small enough to save.
const max_held = 10_000

pub fn add_routes(edit router: http.Router<Text>) {
  // The body has room for the words and the form's own lines.
  router.with(http.Options { max_body: max_file_bytes + 65_536, time_limit: 2m }, group => {
    group.write("POST /submissions", upload)
  })

  router.read("GET /submissions", list)
  router.write("POST /submissions/:id/confirm", confirm)
  router.write("DELETE /submissions/:id", withdraw)
}

type Status = draft | held
data SubmissionView is Json { id: Text, status: Status, size: Int, has_warnings: Bool }

fn view(id: Str, submission: Submission) -> SubmissionView {
  status = if submission.confirmed_at is none { Status.draft } else { :held }
  SubmissionView {
    id,
    status,
    size: submission.file.blob.size,
    has_warnings: submission.has_warnings,
  }
}

data Receipt is Json { submission: SubmissionView, warnings: List<Warning>, caution: Literal }

const caution: Literal = "Only the file's raw bytes were searched. A word can still be hidden in a picture or in compressed data, as in most PDF, Word and ZIP files."

// The words and the file's name are used here and then forgotten, since they'd identify the source
// to anyone who got hold of the server's disk.
fn upload(caller: SignedIn<Text>, request: Request, form: multipart.Form) -> Created<Receipt> {
  file = only_file(form)
  searched = words_to_search(form.fields, file.header.client_file_name)
  warnings = request.compute(() => words.warnings(file.content, searched))

  // The store remembers a file's owner for as long as it has the file. So that's a throwaway name,
  // and not the source, who would otherwise stay linked to the document after its release.
  owner = ids.new()
  id = ids.new()
  folder = database.upload_folder()
  saved = attachments.create_many(
    caller,
    owner,
    folder,
    [file.content[..]],
    database,
    (state, tx, files) => {
      if state.submissions.count_under(tx.user_id) >= max_submissions_per_source {
        fail error.conflict("This token has too many unreleased submissions.", code: "over_quota")
      }

      submission = Submission { file: files[0], has_warnings: not warnings.is_empty() }
      state.submissions.insert((tx.user_id, id), submission)
      view(id, submission)
    },
  )

  Created(Receipt { submission: saved, warnings, caution })
}

fn only_file(form: multipart.Form) -> read multipart.UploadedFile {
  if form.files.size != 1 or form.files[0].header.field_name != "file" {
    fail error.bad_request("Send one file, in the field called file.")
  }

  if form.files[0].content.size > max_file_bytes {
    fail error.new(413, "A file may have {max_file_bytes} bytes at most.")
  }

  form.files[0]
}

// The file's name is searched for too, since many formats keep a copy of it in their bytes.
fn words_to_search(fields: multipart.Fields, file_name: Str) -> List<Text> {
  if fields.all.size > max_words { fail error.bad_request("List {max_words} words at most.") }

  var searched = List<Text>()
  for (name, value) in fields.all {
    // If a misspelled field were ignored, the source would take the lack of warnings for safety.
    if name != "word" { fail error.bad_request("The only fields are file and word.") }

    word = unicode.trim(value)
    if not (1 <= word.size <= max_word_bytes) {
      fail error.bad_request("A word has to have 1 to {max_word_bytes} bytes.")
    }

    searched.push_unique(copy word)
  }

  if not file_name.is_empty() { searched.push_unique(copy file_name) }
  searched
}

data SubmissionList is Json { submissions: List<SubmissionView> }

fn list(caller: SignedIn<Text>, request: Request) -> SubmissionList {
  database.read(request, state => {
    own = state.submissions.all().under(caller.id)
    SubmissionList { submissions: own.map(row => view(row.key().1, row.value())) }
  })
}

fn own_submission(state: State, source: Str, id: Str) -> Submission {
  state.submissions.get((source, id)) else fail error.new(
    404,
    "There's no such submission. If it was held, it may have been released.",
    code: "not_found",
  )
}

data Confirmation is Json { accepts_warnings: Bool = false }

fn confirm(
  caller: SignedIn<Text>,
  request: Request,
  id: Str,
  confirmation: Confirmation,
) -> Response {
  database.write(request, caller, (state, tx) => {
    var submission = own_submission(state, tx.user_id, id)
    if submission.confirmed_at is none {
      if submission.has_warnings and not confirmation.accepts_warnings {
        fail error.conflict(
          "This file has warnings. Withdraw it, or send accepts_warnings.",
          code: "has_warnings",
        )
      }

      if state.submissions.all_by(it => it.held).count() >= max_held {
        fail error.conflict("The box is full. Confirm this after the next round.", code: "box_full")
      }

      submission.confirmed_at = tx.now
      state.submissions.put((tx.user_id, id), submission)
    }

    http.json_of(200, view(id, submission))
  })
}

fn withdraw(caller: SignedIn<Text>, request: Request, id: Str) -> Response {
  database.write(request, caller, (state, tx) => {
    _ = own_submission(state, tx.user_id, id)
    state.submissions.remove((tx.user_id, id))
    http.empty(204)
  })
}
