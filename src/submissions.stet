// The routes with which a source uploads a file, and lists, confirms or withdraws their
// submissions. Each handler leaves the stored data to one `_own` function, and privacy.stet proves
// that those don't depend on other sources.
import error
import json { Json }
import multipart
import settings
import server/attachments
import server/http { Request, Response, SignedIn }
import server/verbs { Verbs }
import ./ids
import ./kinds
import ./layout
import ./parts { Report }
import ./promises
import ./release { Schedule, Terms }
import ./room
import ./state { database, FirstOpening, State, Submission }
import ./words { Warning }

const max_file_bytes = 32 << 20
const max_words = 50
const max_word_bytes = 200
pub const max_submissions_per_source = 100

pub fn add_routes(edit router: http.Router<Text>) {
  // The body has room for the words and the form's own lines. Keep long work in `request.compute`,
  // since this `cpu` would let it hold up a core.
  router.with(
    http.Options { max_body: max_file_bytes + 65_536, time_limit: 2m, cpu: 60s },
    group => { group.write_stream("POST /submissions", answer_upload) },
  )

  router.read("GET /submissions", list)
  router.write("POST /submissions/:id/confirm", confirm)
  router.write("DELETE /submissions/:id", withdraw)
}

pub type Status = draft | held

// Only a held submission has terms.
pub data SubmissionView is Json {
  id: Text,
  status: Status,
  size: Int,
  has_warnings: Bool,
  min_sources: Int? = none,
  long_wait_seconds: Int? = none,
}

fn draft_view(id: Str, draft: Submission) -> SubmissionView {
  SubmissionView {
    id,
    status: :draft,
    size: draft.file.blob.size,
    has_warnings: draft.has_warnings,
  }
}

fn view(
  id: Str,
  submission: Submission,
  first_opening: FirstOpening?,
  present: Terms,
) -> SubmissionView {
  if submission.confirmed_at is none { return draft_view(id, submission) }
  terms = submission.kept_promise(first_opening).own_terms(present)
  SubmissionView {
    ..draft_view(id, submission),
    status: :held,
    min_sources: terms.min_sources,
    long_wait_seconds: terms.long_wait.seconds(),
  }
}

data Receipt { submission: SubmissionView, warnings: List<Warning>, report: Report }

const caution = "The parts listed as unsearched weren't fully searched. A name can still be hidden in a picture or a PDF's fonts, as base64 in plain text, or by another encoding or spelling."

// A small file can make a huge reply, and a few that nobody read would take a round's memory. So
// it's written as the client reads it.
fn answer_upload(
  caller: SignedIn<Text>,
  edit out: http.Stream,
  request: Request,
  form: http.Later<multipart.Form>,
) {
  receipt = upload(caller, request, read_form(form))
  out.send_with(http.bytes(201, "application/json", []), to => {
    to.add(`{"submission":` + json.encode(receipt.submission))
    to.add(`,"warnings":` + json.encode(receipt.warnings))

    to.add(`,"inside":[`)
    var comma = ""
    receipt.report.each_inside(entry => to.add(replace(edit comma, ",") + json.encode(entry)))

    to.add(`],"unsearched":[`)
    comma = ""
    receipt.report.each_unsearched(entry => to.add(replace(edit comma, ",") + json.encode(entry)))
    to.add(`],"caution":` + json.quote(caution) + "}")
  })
}

// The library refuses a field that isn't UTF-8 with advice for programmers, and with no code by
// which to tell that refusal from its others.
fn read_form(form: http.Later<multipart.Form>) -> multipart.Form {
  form.read() catch problem {
    if not problem.public_message().contains("finish_as_bytes") { fail problem }
    fail error.with_field(error.bad_request("must be UTF-8"), error.field_of(problem))
  }
}

// The words and the file's name are used here and then forgotten, since they'd identify the source
// to anyone who got hold of the server's disk.
fn upload(caller: SignedIn<Text>, request: Request, form: multipart.Form) -> Receipt {
  // Rule 6: the reply tells of each place where a listed word's bytes are in the file.
  claim if succeeds {
    form.files.size == 1 and every (_, listed) in form.fields.all {
      every at: Int {
        if appears_at(form.files[0].content, words.trim(listed).bytes, at) {
          any warning in result.warnings {
            warning.word == words.trim(listed) and words.tells_of(warning, at)
          }
        }
      }
    }
  }

  // Rule 6: the draft is marked just if the reply has an entry in one of its lists.
  claim if succeeds {
    result.submission.has_warnings == not (result.warnings.is_empty() and result.report.is_empty())
  }

  // Rules 3 and 7: the kind comes from the bytes, so it says nothing of the file's name.
  claim before add_own(_, _, _, added) {
    form.files.size == 1 and added.kind == kinds.of(form.files[0].content)
  }

  file = only_file(form)
  searched = words_to_search(form.fields, file.header.client_file_name)
  room.check()
  warnings = request.compute(() => words.warnings(file.content, searched))
  report = inspect(request, file.content, searched, warnings)
  has_warnings = not (warnings.is_empty() and report.is_empty())
  kind = request.compute(() => kinds.of(file.content))
  prove kind == kinds.of(file.content)

  // The store remembers a file's owner for as long as it has the file. So that's a throwaway name,
  // and not the source, who would otherwise stay linked to the document after its release.
  owner = ids.new()
  id = ids.new()
  folder = database.upload_folder()
  saved = attachments.create_many(
    caller,
    owner,
    folder,
    [file.content[..]],
    database,
    (state, tx, files) => {
      first_round = settings.Given<Schedule>.get().next_round(tx.now)
      draft = Submission { file: files[0], kind, has_warnings, first_round }
      add_own(edit state, tx.user_id, id, draft)
    },
  )

  Receipt { submission: saved, warnings, report }
}

// How much a file unpacks to is only known by trying.
fn inspect(request: Request, contents: [u8], searched: [Text], warnings: [Warning]) -> Report {
  report = request.compute(
    () => parts.inspect(contents, searched, warnings, room.max_unpacked_without_turn)
  )
  if not report.has_run_out { return report }
  room.in_turn(() => request.compute(() => parts.inspect(contents, searched, warnings)))
}

pub fn add_own(edit state: State, source: Str, id: Str, draft: Submission) -> SubmissionView {
  if state.submissions.count_under(source) >= max_submissions_per_source {
    fail error.conflict("This token has too many unreleased submissions.", code: "over_quota")
  }

  state.submissions.insert((source, id), draft)
  draft_view(id, draft)
}

fn only_file(form: multipart.Form) -> read multipart.UploadedFile {
  if form.files.size != 1 or form.files[0].header.field_name != "file" {
    fail error.bad_request("Send one file, in the field called file.")
  }

  if form.files[0].content.size > max_file_bytes {
    fail error.new(413, "A file may have {max_file_bytes} bytes at most.")
  }

  form.files[0]
}

// The file's name is searched for too, since many formats keep a copy of it in their bytes.
fn words_to_search(fields: multipart.Fields, file_name: Str) -> List<Text> {
  claim if succeeds {
    every (_, value) in fields.all { result.has(words.trim(value)) }
      and (file_name.is_empty() or result.has(name_to_search(file_name)))
  }

  if fields.all.size > max_words { fail error.bad_request("List {max_words} words at most.") }

  var searched = List<Text>()
  for (name, value) in fields.all {
    // If a misspelled field were ignored, the source would take the lack of warnings for safety.
    if name != "word" { fail error.bad_request("The only fields are file and word.") }

    word = words.trim(value)
    if not (1 <= word.size <= max_word_bytes) {
      fail error.bad_request("A word has to have 1 to {max_word_bytes} bytes.")
    }

    if word.chars.any(char => layout.is_line_break(char)) {
      fail error.bad_request("A word can't have a line break. Send each in a field of its own.")
    }

    searched.push_unique(copy word)
  }

  if not file_name.is_empty() { searched.push_unique(copy name_to_search(file_name)) }
  searched
}

// Unlike a word, a file's name isn't refused for being blank.
fn name_to_search(file_name: Str) -> Str {
  trimmed = words.trim(file_name)
  if trimmed.is_empty() { file_name } else { trimmed }
}

pub data SubmissionList is Json { submissions: List<SubmissionView> }

fn list(caller: SignedIn<Text>, request: Request) -> SubmissionList {
  present = settings.Given<Schedule>.get().terms
  database.read(request, state => list_own(state, caller.id, present))
}

pub fn list_own(state: State, source: Str, present: Terms) -> SubmissionList {
  // It has just the source's own rows, in the order of their ids, so no other row affects it.
  claim every shown in result.submissions {
    state.submissions.row((source, shown.id)) is some(submission)
      and shown == view(shown.id, submission, state.first_opening, present)
  }

  claim every id: Text {
    if state.submissions.row((source, id)) is not none {
      any shown in result.submissions { shown.id == id }
    }
  }

  claim every at in 1..result.submissions.size {
    result.submissions[at - 1].id < result.submissions[at].id
  }

  own = state.submissions.all().under(source).to_list()
  SubmissionList {
    submissions: own.map(
      ((key, submission)) => view(key.1, submission, state.first_opening, present)
    ),
  }
}

fn own_submission(state: State, source: Str, id: Str) -> Submission {
  state.submissions.get((source, id)) else fail error.new(
    404,
    "There's no such submission. If it was held, it may have been released.",
    code: "not_found",
  )
}

data Confirmation is Json { accepts_warnings: Bool = false }

fn confirm(
  caller: SignedIn<Text>,
  request: Request,
  id: Str,
  confirmation: Confirmation,
) -> Response {
  database.write(request, caller, (state, tx) => {
    schedule = settings.Given<Schedule>.get()
    http.json_of(
      200,
      confirm_own(edit state, tx.user_id, id, confirmation.accepts_warnings, schedule, tx.now),
    )
  })
}

pub fn confirm_own(
  edit state: State,
  source: Str,
  id: Str,
  accepts_warnings: Bool,
  schedule: Schedule,
  now: Moment,
) -> SubmissionView {
  // A source can confirm their own draft whatever others have sent, but has to accept any warnings.
  claim if (old state).submissions.row((source, id)) is some(was) {
    succeeds == (was.confirmed_at is not none or accepts_warnings or not was.has_warnings)
  } else {
    fails
  }

  // Once they're told that it's held, it is, and their other submissions are as they were.
  claim if succeeds { promises.is_held(state, (source, id)) }
  claim state.submissions.differs_only_at(old state.submissions, (source, id))

  var submission = own_submission(state, source, id)
  if submission.confirmed_at is none {
    if submission.has_warnings and not accepts_warnings {
      fail error.conflict(
        "This file has warnings. Withdraw it, or send accepts_warnings.",
        code: "has_warnings",
      )
    }

    submission.confirmed_at = now
    submission.promise = schedule.promise()
    state.submissions.put((source, id), submission)
  }

  view(id, submission, state.first_opening, schedule.terms)
}

fn withdraw(caller: SignedIn<Text>, request: Request, id: Str) -> Response {
  database.write(request, caller, (state, tx) => {
    withdraw_own(edit state, tx.user_id, id)
    http.empty(204)
  })
}

pub fn withdraw_own(edit state: State, source: Str, id: Str) {
  // A source can always withdraw what hasn't been released, and loses nothing else by it.
  claim succeeds == ((old state).submissions.row((source, id)) is not none)
  claim state.submissions.row((source, id)) is none
  claim state.submissions.differs_only_at(old state.submissions, (source, id))

  _ = own_submission(state, source, id)
  state.submissions.remove((source, id))
}
