// The routes with which reporters read batches. Each handler passes the stored data to one
// function, and privacy.stet proves that those depend on no table but `batches`.
import error
import json { Json }
import time
import server/attachments
import server/auth
import server/config
import server/http { Request, Staff }
import server/verbs { Verbs }
import ./kinds { Kind }
import ./state { database, State }

pub const role = 1

pub fn add_routes(edit router: http.Router<Text>) {
  router.read("GET /batches", list)
  router.read("GET /batches/:id", show)
  router.stream("GET /batches/:id/:name", download)
}

// Returns none unless the caller is a reporter.
pub fn sign_in(request: http.SignInRequest, tokens: config.Tokens) -> auth.SignIn<Text>? {
  proof = try auth.verify_token(request.bearer(), tokens)
  auth.restrict_to_routes_of_kind("reporter", auth.by_proof(proof, role))
}

data Cursor is http.Query { from: Text = "" }
pub data Summary is Json { id: Text, released_on: time.Date, document_count: Int }
pub data BatchPage is Json { batches: List<Summary>, next: Text? }

fn list(_: Staff<Text>, request: Request, cursor: Cursor) -> BatchPage {
  database.read(request, state => batch_page(state, cursor.from))
}

pub fn batch_page(state: State, cursor: Str) -> BatchPage {
  newest_first = state.batches.all_by(it => it.released_on).reversed()
  page = newest_first.page(cursor, 100, (id, batch) => {
    some(Summary { id, released_on: batch.released_on, document_count: batch.documents.size })
  })

  BatchPage { batches: page.items, next: page.next }
}

pub data DocumentView is Json { name: Text, save_as: Text, size: Int }
pub data Contents is Json { id: Text, released_on: time.Date, documents: List<DocumentView> }

// A name is the end of a document's address, so it has no extension.
fn name_at(position: Int) -> Text { "document-{position + 1}" }

fn save_as(name: Str, kind: Kind) -> Text {
  if kind is :unknown { name } else { "{name}.{kind.name}" }
}

fn show(_: Staff<Text>, request: Request, id: Str) -> Contents {
  database.read(request, state => batch_contents(state, id))
}

pub fn batch_contents(state: State, id: Str) -> Contents {
  claim if succeeds {
    state.batches.row(id) is some(batch)
      and result.documents.size == batch.documents.size
      and every at, shown in result.documents {
        shown.name == name_at(at) and shown.save_as == save_as(shown.name, batch.documents[at].kind)
      }
  }

  batch = error.found(state.batches.get(id))
  documents = List.filled_by(batch.documents.size, position => {
    (name, document) = (name_at(position), batch.documents[position])
    DocumentView { name, save_as: save_as(name, document.kind), size: document.file.blob.size }
  })

  Contents { id, released_on: batch.released_on, documents }
}

pub data Download { file: attachments.File, save_as: Text }

pub fn find_download(state: State, id: Str, name: Str) -> Download {
  // Rules 5 and 10: it's the file that's listed under this name, with the listing's `save_as`.
  claim if succeeds {
    state.batches.row(id) is some(batch) and any at, document in batch.documents {
      name == name_at(at)
        and result.file == document.file
        and result.save_as == save_as(name, document.kind)
    }
  }

  number = error.found(name.strip_prefix("document-")?.to_int())
  if number < 1 or name_at(number - 1) != name { fail error.not_found() }
  document =
    error.found(state.batches.read(id, batch => error.found(copy batch.documents.get(number - 1))))
  Download { file: document.file, save_as: save_as(name, document.kind) }
}

fn download(_: Staff<Text>, edit out: http.Stream, request: Request, id: Str, name: Str) {
  found = database.read(request, state => find_download(state, id, name))
  attachments.send(
    request,
    database.upload_folder(),
    found.file,
    "application/octet-stream",
    found.save_as,
    edit out,
  )
}
