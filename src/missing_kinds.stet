// Finds the kinds of the unreleased files in data without kinds. If they went out with no
// extension, reporters would know that they came before the others in their batch.
import codec
import io
import sha256
import server/rules
import ./kinds { Kind }
import ./state { database }

// Call this before any round. If it's stopped, the next start does the rows that are left.
pub fn save_kinds(rows_per_change: Size) {
  var sizes = Set<Int>()
  for row in database.state().submissions.all() {
    submission = row.value()
    if submission.kind is none { sizes.add(submission.file.blob.size) }
  }

  if sizes.is_empty() { return }
  by_hash = kinds_by_hash(sizes)
  var cursor = ""
  loop {
    page = database.state().submissions.all().page(cursor, rows_per_change, (key, submission) => {
      // A file that's lost or damaged can't be downloaded, and mustn't keep the server down.
      kind = by_hash.get(submission.file.sha256) else Kind.unknown
      if submission.kind is none { some((copy key, kind)) } else { none }
    })

    database.change(rules.no_caller(), (state, tx) => {
      tx.allow_when_full()
      for (key, kind) in page.items {
        _ = state.submissions.update(key, submission => {
          if submission.kind is none { submission.kind = kind }
        })
      }
    })

    cursor = page.next else return
  }
}

// A `File` doesn't say which of the store's files it is, so this reads all that have these sizes.
fn kinds_by_hash(sizes: Set<Int>) -> Map<Text, Kind> {
  by_size_on_disk = Map.of(sizes.keys(), size => (size_on_disk(size), size))
  folder = io.Folder.open_to_read("{database.upload_folder().path}/blobs")
  var found = Map<Text, Kind>()
  for entry in folder.list() {
    if entry.stat.kind is :file and by_size_on_disk.get(entry.stat.size) is some(size) {
      stored = folder.read(entry.name)
      contents = stored.first_items(size)
      found[codec.hex(sha256.sha256(contents))] = kinds.of(contents)
    }
  }

  found
}

// In such data, a file has its bytes, then 4 more for each 64 KiB of them, and then 16.
fn size_on_disk(size: Int) -> Int { size + 4 * size.ceil_div(64 << 10) + 16 }

// These were measured on real files.
expect [0, 1, 65_536, 65_537, 32 << 20].map(size => size_on_disk(size))
  == [16, 21, 65_556, 65_561, 33_556_496]
