// The routes with which reporters read batches. They see no table but `batches`.
import error
import json { Json }
import time
import server/attachments
import server/auth
import server/config
import server/http { Request, Staff }
import server/verbs { Verbs }
import ./state { database }

pub const role = 1

pub fn add_routes(edit router: http.Router<Text>) {
  router.read("GET /batches", list)
  router.read("GET /batches/:id", show)
  router.stream("GET /batches/:id/:name", download)
}

// Returns none unless the caller is a reporter.
pub fn sign_in(request: http.SignInRequest, tokens: config.Tokens) -> auth.SignIn<Text>? {
  proof = try auth.verify_token(request.bearer(), tokens)
  auth.restrict_to_routes_of_kind("reporter", auth.by_proof(proof, role))
}

data Cursor is http.Query { from: Text = "" }
data Summary is Json { id: Text, released_on: time.Date, document_count: Int }
data BatchPage is Json { batches: List<Summary>, next: Text? }

fn list(_: Staff<Text>, request: Request, cursor: Cursor) -> BatchPage {
  database.read(request, state => {
    newest_first = state.batches.all_by(it => it.released_on).reversed()
    page = newest_first.page(cursor.from, 100, (id, batch) => {
      some(Summary { id, released_on: batch.released_on, document_count: batch.documents.size })
    })

    BatchPage { batches: page.items, next: page.next }
  })
}

data Document is Json { name: Text, size: Int }
data Contents is Json { id: Text, released_on: time.Date, documents: List<Document> }

// A name has no extension, since that would be part of the original one.
fn name_at(position: Int) -> Text { "document-{position + 1}" }

fn show(_: Staff<Text>, request: Request, id: Str) -> Contents {
  batch = error.found(database.read(request, state => state.batches.get(id)))
  var documents = List<Document>()
  for position, file in batch.documents {
    documents.push(Document { name: name_at(position), size: file.blob.size })
  }

  Contents { id, released_on: batch.released_on, documents }
}

fn download(_: Staff<Text>, edit out: http.Stream, request: Request, id: Str, name: Str) {
  number = error.found(name.strip_prefix("document-")?.to_int())
  if number < 1 or name_at(number - 1) != name { fail error.not_found() }
  file = database.read(request, state => {
    error.found(state.batches.read(id, batch => error.found(copy batch.documents.get(number - 1))))
  })

  attachments.send(
    request,
    database.upload_folder(),
    file,
    "application/octet-stream",
    name,
    edit out,
  )
}
