// The routes with which a source uploads a file, and lists, confirms or withdraws their
// submissions. Each handler leaves the stored data to one function of submission_rows.stet.
import json { Json }
import multipart
import settings
import server/attachments
import server/http { Request, Response, SignedIn }
import server/verbs { Verbs }
import ./ids
import ./kinds
import ./receipts { Receipt }
import ./release { Schedule }
import ./room
import ./search
import ./state { database, Submission }
import ./submission_rows { SubmissionList, add_own, confirm_own, list_own, withdraw_own }
import ./upload_form
import ./words

pub fn add_routes(edit router: http.Router<Text>) {
  // Keep long work in `request.compute`, since this `cpu` would let it hold up a core.
  router.with(
    http.Options { max_body: upload_form.max_body_bytes, time_limit: 2m, cpu: 60s },
    group => { group.write_stream("POST /submissions", answer_upload) },
  )

  router.read("GET /submissions", list)
  router.write("POST /submissions/:id/confirm", confirm)
  router.write("DELETE /submissions/:id", withdraw)
}

fn answer_upload(
  caller: SignedIn<Text>,
  edit out: http.Stream,
  request: Request,
  form: http.Later<multipart.Form>,
) {
  upload(caller, request, upload_form.read(form)).send(edit out)
}

// The words and the file's name are used here and then forgotten, since they'd identify the source
// to anyone who got hold of the server's disk.
fn upload(caller: SignedIn<Text>, request: Request, form: multipart.Form) -> Receipt {
  // Rule 6: the reply tells of each place where a listed word's bytes are in the file.
  claim if succeeds {
    form.files.size == 1 and every (_, listed) in form.fields.all {
      every at: Int {
        if appears_at(form.files[0].content, words.trim(listed).bytes, at) {
          any warning in result.findings.warnings {
            warning.word == words.trim(listed) and words.tells_of(warning, at)
          }
        }
      }
    }
  }

  // Rule 6: the draft is marked just if the reply has an entry in one of its lists.
  claim if succeeds {
    result.submission.has_warnings
      == not (result.findings.warnings.is_empty() and result.findings.report.is_empty())
  }

  // Rules 3 and 7: the kind comes from the bytes, so it says nothing of the file's name.
  claim before add_own(_, _, _, added) {
    form.files.size == 1 and added.kind == kinds.of(form.files[0].content)
  }

  file = upload_form.only_file(form)
  searched = upload_form.words_to_search(form.fields, file.header.client_file_name)
  room.check()
  findings = search.run(request, file.content, searched)
  has_warnings = not findings.is_empty()
  kind = request.compute(() => kinds.of(file.content))
  prove kind == kinds.of(file.content)

  // The store remembers a file's owner for as long as it has the file. So that's a throwaway name,
  // and not the source, who would otherwise stay linked to the document after its release.
  owner = ids.new()
  id = ids.new()
  folder = database.upload_folder()
  saved = attachments.create_many(
    caller,
    owner,
    folder,
    [file.content[..]],
    database,
    (state, tx, files) => {
      first_round = settings.Given<Schedule>.get().next_round(tx.now)
      draft = Submission { file: files[0], kind, has_warnings, first_round }
      add_own(edit state, tx.user_id, id, draft)
    },
  )

  Receipt { submission: saved, findings }
}

fn list(caller: SignedIn<Text>, request: Request) -> SubmissionList {
  present = settings.Given<Schedule>.get().terms
  database.read(request, state => list_own(state, caller.id, present))
}

data Confirmation is Json { accepts_warnings: Bool = false }

fn confirm(
  caller: SignedIn<Text>,
  request: Request,
  id: Str,
  confirmation: Confirmation,
) -> Response {
  database.write(request, caller, (state, tx) => {
    schedule = settings.Given<Schedule>.get()
    http.json_of(
      200,
      confirm_own(edit state, tx.user_id, id, confirmation.accepts_warnings, schedule, tx.now),
    )
  })
}

fn withdraw(caller: SignedIn<Text>, request: Request, id: Str) -> Response {
  database.write(request, caller, (state, tx) => {
    withdraw_own(edit state, tx.user_id, id)
    http.empty(204)
  })
}
