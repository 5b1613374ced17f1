// What the real server tells a source about a mail.
import codec
import server/scenarios
import ./replies { expect_told, send }
import ./samples { word_file }
import ./scenes { new_source, with_server }

with scenarios

test "a mail's encoded header, body and attachment are searched" {
  with_server(() => {
    ann = new_source("ann")
    mail = """
      From: =?UTF-8?B?QW5uIFNtaXRo?= <a@example.org>
      MIME-Version: 1.0
      Content-Type: multipart/mixed; boundary="b"

      --b
      Content-Transfer-Encoding: quoted-printable

      Regards, Ann Smi=
      th
      --b
      Content-Disposition: attachment; filename="memo.docx"
      Content-Transfer-Encoding: base64

      {codec.base64(word_file())}
      --b--
      """
    expect_told(
      ann,
      send(ann, mail.replace("\n", each("\n", "\r\n"))),
      inside: `[{"part":[],"words":["Ann Smith"]},{"part":["part-1"],"words":["Ann Smith"]},`
        + `{"part":["memo.docx","docProps/core.xml"],"words":["Ann Smith"]},`
        + `{"part":["memo.docx","word/document.xml"],"words":["Ann Smith"]}]`,
    )
  })
}

test "a mail is unreadable if no boundary leads to an encoded part, but a signature isn't one" {
  with_server(() => {
    ann = new_source("ann")
    stray = "--b\nContent-Transfer-Encoding: base64\n\nU2lnbmVkLCBBbm4gU21pdGg=\n--b--\n"
    for rest in [
      "MIME-Version: 1.0\n\n{stray}",
      "Content-Type: multipart/mixed; boundary=a\n\n--a\n\nhi\n{stray}--a--\n",
    ] {
      reply = send(ann, "From: a@example.org\n{rest}")
      expect_told(ann, reply, unsearched: `[{"part":[],"reason":"unreadable"}]`)
    }

    expect_told(ann, send(ann, "From: a@example.org\n\nhi\n-- \nBo\n"))
  })
}

test "a mail's body is searched in the charset that it states, and as HTML if it says so" {
  with_server(() => {
    ann = new_source("ann")
    start = "From: a@example.org\nContent-Type: text/"
    russian =
      "{start}plain; charset=koi8-r\nContent-Transfer-Encoding: base64\n\n4c7OwSDzzcnSzs/XwQ==\n"
    polish = "plain; charset=iso-8859-2\nContent-Transfer-Encoding: quoted-printable\n\n=A3ukasz\n"
    for (mail, word) in [
      (copy russian, "Анна Смирнова"),
      (start + polish, "Łukasz"),
      (start + "html\n\nHi,<br>Ann&nbsp;<b>Smith</b>\n", "Ann Smith"),
    ] {
      inside = `[{"part":["part-1"],"words":["` + word + `"]}]`
      expect_told(ann, send(ann, mail, [word]), inside: inside)
    }

    expect_told(ann, send(ann, russian))
    expect_told(
      ann,
      send(ann, russian.replace("koi8-r", "x-nonesuch")),
      unsearched: `[{"part":["part-1"],"reason":"unreadable"}]`,
    )
  })
}

fn nested_mail(depth: Int) -> Text {
  openings =
    List.filled_by(depth, n => "Content-Type: multipart/mixed; boundary=b{n}x\n\n--b{n}x\n")
  closings = List.filled_by(depth, n => "--b{n}x--\n").reversed()
  body = "Content-Transfer-Encoding: base64\n\nQW5uIFNtaXRo\n"
  "From: a@example.org\n{openings.join("")}{body}{closings.join("")}"
}

test "a mail's multiparts are opened to a depth of 100" {
  with_server(() => {
    ann = new_source("ann")
    expect_told(
      ann,
      send(ann, nested_mail(100)),
      inside: `[{"part":["part-1"],"words":["Ann Smith"]}]`,
    )
    expect_told(
      ann,
      send(ann, nested_mail(101)),
      unsearched: `[{"part":[],"reason":"limit"},{"part":["part-1"],"reason":"unreadable"}]`,
    )
  })
}
