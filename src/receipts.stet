// Writes the reply to an upload.
import json { Json }
import server/http
import ./search { Findings }
import ./submission_rows { SubmissionView }

pub data Receipt { submission: SubmissionView, findings: Findings }

const caution = "The parts listed as unsearched weren't fully searched. A name can still be hidden in a picture or a PDF's fonts, as base64 in plain text, or by another encoding or spelling."

// A small file can make a huge reply, and a few that nobody read would take a round's memory. So
// it's written an entry at a time, as the client reads it.
pub fn Receipt.send(self, edit out: http.Stream) {
  out.send_with(http.bytes(201, "application/json", []), to => {
    var encoder = json.Encoder.new()
    encoder.open_object()
    encoder.add_name("submission")
    send_value(edit encoder, @submission, edit to)
    encoder.add_name("warnings")
    send_value(edit encoder, @findings.warnings, edit to)

    encoder.add_name("inside")
    encoder.open_list()
    @findings.report.each_inside(entry => send_value(edit encoder, entry, edit to))
    encoder.close_list()

    encoder.add_name("unsearched")
    encoder.open_list()
    @findings.report.each_unsearched(entry => send_value(edit encoder, entry, edit to))
    encoder.close_list()

    encoder.add_name("caution")
    encoder.add_text(caution)
    encoder.close_object()
    to.add(encoder.finish())
  })
}

// Adds a value, and sends all that the encoder has so far.
fn send_value<T: Json>(edit encoder: json.Encoder, value: T, edit to: http.BodyWriter) {
  encoder.add_value(value, json.encode_to<T>)
  to.add(encoder.take_written())
}
