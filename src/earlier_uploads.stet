// Finds the kinds of the files that an earlier version took and hasn't released. If they went out
// with no extension, reporters would know that they came before the others in their batch.
import server/attachments { File }
import server/blobs
import server/rules
import ./kinds { Kind }
import ./state { database }

// Call this before any round. If it's stopped, the next start goes on from what it had saved.
pub fn save_kinds(rows_per_change: Size) {
  var cursor = ""
  loop {
    page = database.state().submissions.all().page(cursor, rows_per_change, (key, submission) => {
      if submission.kind is none { some((copy key, copy submission.file)) } else { none }
    })

    found = page.items.map(((key, file)) => (copy key, kind_of(file)))
    if not found.is_empty() {
      database.change(rules.no_caller(), (state, tx) => {
        tx.allow_when_full()
        for (key, kind) in found {
          _ = state.submissions.update(key, submission => {
            if submission.kind is none { submission.kind = kind }
          })
        }
      })
    }

    cursor = page.next else return
  }
}

// A file that's lost or damaged can't be downloaded either, and mustn't keep the server down. Any
// other failure may pass, so it ends this start and saves no wrong kind.
fn kind_of(file: File) -> Kind {
  var contents = List<u8>()
  (folder, blob) = (database.upload_folder(), file.blob)
  blobs.read(folder, blob, 0, blob.size, chunk => contents.extend(chunk)) catch failure {
    if failure.cause is :missing | :damaged { return :unknown }
    fail failure
  }

  kinds.of(contents)
}
