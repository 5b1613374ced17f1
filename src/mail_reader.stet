// Splits a mail into its headers and bodies. The library's reader takes chunks and gives no
// offsets, so this feeds it and keeps count, and a body can then borrow the mail's own bytes.
import extra/mime { Headers }

// `skipped` is what came between these headers and the section before: boundary lines, and any text
// outside a multipart's parts.
pub type Section =
  | headers(headers: Headers, is_multipart: Bool, skipped: [u8])
  | body(headers: Headers, bytes: [u8])

// `reader` has been given the bytes before `pushed`, and has read those before `at`. The ones from
// `taken` on are in no section yet.
pub type MailReader {
  contents: [u8],
  reader: mime.Reader,
  pushed: Int = 0,
  at: Int = 0,
  taken: Int = 0,
}

pub fn MailReader.new(contents: [u8]) -> MailReader {
  MailReader { contents, reader: mime.Reader.new(mime.Limits {}) }
}

// Returns none at the end of the mail. After a failure, the next call goes on with the rest.
pub fn MailReader.next(edit self) -> Section? {
  loop {
    event = try @next_event()
    before = @contents[@taken..@at]
    @at += @reader.event_bytes().size
    match event {
      :headers => {
        @taken = @at
        return :headers(@reader.headers(), @reader.is_multipart(), before)
      }
      :body_end => {
        @taken += before.size
        return :body(@reader.headers(), before)
      }
      :body | :other => {}
    }
  }
}

// These two are for when `next` has returned none.
pub fn MailReader.skipped_at_end(self) -> [u8] { @contents[@taken..] }

pub fn MailReader.is_truncated(self) -> Bool { @reader.is_truncated() }

const chunk_bytes = 64 << 10

fn MailReader.next_event(edit self) -> mime.Event? {
  loop {
    if @reader.next() is some(event) { return event }
    if @pushed == @contents.size { return none }
    chunk = @contents[@pushed..].first_items(chunk_bytes)
    @reader.push(chunk)
    @pushed += chunk.size
    if @pushed == @contents.size { @reader.end_input() }
  }
}
