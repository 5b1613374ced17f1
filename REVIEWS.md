# Reviews

## 2027-01-09, of 118fdf3
Four bugs were found, each on unusual input. In the first three a source is told that a file is clean when it has their name. Nothing was lost, released early or shown to the wrong caller.

**Tried on the built program:** about 200 sample files, both hand-made and from Python's mail tests and Go's ZIP tests; 19,800 damaged mails, ZIPs, PDFs and XML files; words across the edges of the search's windows; huge headers and file names; each kind of caller on the routes that read; another token's submission; the same file twice; 400 withdrawals racing the rounds; 130 uploads racing a token's quota; five kills among 7,000 confirmations; floods in 512 MiB, one during a round of 9,901; and the upgrade from 2970050, with files of 0 bytes to 32 MiB and with files that were linked, cut short or missing. A full disk wasn't tried, nor was Word, Excel or a mail program.

### Bugs, worst first
`\r` and `\n` are single bytes. "Clean" means three empty lists and `has_warnings` false, so that `{}` confirms the file.

1. **A mail whose lines end in a bare carriage return passes as clean, undecoded.**
   - Input: `From: a@example.org\rContent-Transfer-Encoding: base64\r\rU2lnbmVkLCBBbm4gU21pdGg=\r`, with the word `Ann Smith`. Older Mac programs end lines that way.
   - Right: `Ann Smith` in `part-1`, as it is with `\n`, or else `unreadable` (rule 13). Python's mail reader shows "Signed, Ann Smith".
   - Got: clean. The program does take it for a mail, and released it as `document-N.eml`.
2. **A header that can't be decoded in its stated charset passes as clean.**
   - Input: `From: =?UTF-8?Q?Jos=E9_N=FA=F1ez?= <a@example.org>\n\nhi`, with `José Núñez`. That's Latin-1 that a mail program has labelled UTF-8.
   - Right: the word in `[]`, as it is when the label is `ISO-8859-1`, or else `unreadable`, since the header is damaged (rule 13). A reporter can read the name.
   - Got: clean.
3. **A space at a word's edge isn't dropped if an invisible character is beyond it.**
   - Input: `Signed, Ann Smith.`, with the word `Ann Smith`, a space and U+200E, as a pasted name may be.
   - Right: a warning at 8, which either the space or the mark gets alone. NOTES.md says that spaces around a word are dropped, and that invisible characters make no difference.
   - Got: clean.
4. **Plain text that mentions `%PDF-` and `endobj` is released as a PDF.**
   - Input: `Report on budget.pdf\n PDF Header: %PDF-1.7\n obj 26\n endobj 26\n`, which is like the report of a tool that checks PDFs.
   - Right: `document-N.txt`, since it's plain text and has no PDF in it. The ticket is for reporters to be able to open what they download.
   - Got: `document-N.pdf`, which never changes. The source is told that it's a `pdf` too.

### For the owner to decide
Each of these was seen. They follow README.md, NOTES.md or a ticket, or fall in a gap that one of those names, but they could hurt someone.

- **A mail's body in another charset is clean, even though the mail names the charset.** `Анна Смирнова` in a `koi8-r` body and `Łukasz Wałęsa` in an `iso-8859-2` one got no warning, while headers in both are decoded. UTF-32 text, and `Müller` as a ZIP entry's name in code page 437, are clean too. Should these be searched, or listed as unsearched?
- **HTML is only decoded if it begins with `<`,** which README.md doesn't say. A `text/html` body of `Hi,<br>Ann&nbsp;Smith` is clean for `Ann Smith`.
- **Everyday layout hides a name.** These are all clean: `> Ann\r\n> Smith` in a quoted reply; a name that's folded across lines in a calendar invitation or in flowed mail; `Smith-Jones` with Word's non-breaking hyphen or U+2011; `C:/Users/Ann%20Smith/` in a Word file's link; and `Jos\u00e9` in JSON.
- **Not every accent is ignored.** `Walesa` doesn't find `Wałęsa`, nor `Soren` `Søren`, nor a plain Arabic or Hebrew name one with vowel marks. `Jose Nunez` doesn't find `José Núñez` in Latin-1.
- **Some mail is taken for text, so its base64 is clean:** one saved as UTF-16, one with a blank line or Apple's `.emlx` count before its headers, and an attached `message/rfc822` that begins with `>From ` or has no `From`. So is the base64 of a second mail that's joined to a first with no mailbox line.
- **Words in the address are ignored.** An upload to `/submissions?word=Ann` is searched for nothing, and gets 201 and clean, though the same slip in the form is refused.
- **A flood of small packed files shuts other sources out.** 200 connections kept sending a 3.8 KB gzip of 3.9 MB, which needs no turn. In 512 MiB, 108 of another source's 109 uploads of 600 KB of text then got 500 or 503. In 1 GiB, one burst of 200 got 111 500s. Rounds and withdrawals went on, and uploads worked again afterward. README.md warns only of delay, to files that unpack to over 4 MiB.
- **Some extensions mislead.** A typed memo that begins `From: The director` is `eml`, and so are YAML that begins `from:` and CSV that begins `From:,To:`. Word and Excel files with macros are `docx` and `xlsx`, under which Office is known to refuse them. Text with one escape, NUL or Ctrl-Z has no extension.
- **If the files are missing at the upgrade's first start, they never get extensions.** With an empty DATA/blobs, as when its disk isn't mounted yet, the server started with no warning. Once the files were back, all 20 went out whole but with no extension, which shows reporters that they came before the upgrade.
- **One person's tokens fill a batch,** and so can single out a real source. The owner has already accepted that.

## 2027-01-09, of 711a144
This is the same code as above, tried where that review didn't look. Five more bugs were found. In the first four a source is told that a file is clean when it has their name, and only the first is likely in an ordinary file. Nothing was lost or released below its terms.

**Tried on the built program:** 5,583 random spellings of 14 names, in five encodings, plain and in six wrappings; about 90 odd mails, with headers in 20 charsets; odd forms and confirmations; files made to be slow; an upload and a download that each took over two minutes; conditional and partial downloads; whether withdrawn and expired files leave the disk; waits of up to 999,999 days; restarts that change `RELEASE_EVERY` or miss a round; stored files that were cut short, altered, swapped or missing; a store that was cut short; linked folders; two servers on one folder; and a write that the disk refuses. A disk that's really full wasn't tried, nor was a change of the clock, Word or a mail program.

### Bugs, worst first
`\xe9` is a single byte too, and "clean" is as above. The word is `Ann Smith` unless another is given.

1. **In Latin-1 or Windows-1252, a name that has only some of its accents is missed.**
   - Input: `Signed, Jos\xe9 Garcia`, with the word `José García`. Or `Signed, Emile Lef\xe8vre` with `Émile Lefèvre`, as French often leaves the accent off a capital.
   - Right: a warning at 8. NOTES.md says that accents make no difference, so long as those in such text are in the listed word, and these are. The name is found with both accents or with neither, and with just one in UTF-8.
   - Got: clean. It's also missed in a mail's body, a ZIP, a gzip and a PDF's stream.
2. **A mail with a part that no boundary leads to can pass as clean.**
   - Input: `From: a@example.org\nMIME-Version: 1.0\n\n--b\nContent-Transfer-Encoding: base64\n\nU2lnbmVkLCBBbm4gU21pdGg=\n--b--\n`. That's a multipart mail that has lost its `Content-Type`, as it might when a source trims its headers.
   - Right: `unreadable`, as NOTES.md says of such a mail, and as it is if the header is there but names another boundary. The part says "Signed, Ann Smith".
   - Got: clean. So is a multipart mail with the boundary `a`, whose one body is `hi` and then that same `--b` part.
3. **A packed file or a picture outside a mail's boundaries passes as clean.**
   - Input: `From: a@example.org\nContent-Type: multipart/mixed; boundary=b\n\n--b\n\nhi\n--b--\n`, followed by a ZIP whose deflated `a.txt` is `Ann Smith wrote this. ` five times. Joining two files with `cat` makes that.
   - Right: the word, or an entry in `unsearched` (rule 13). The same ZIP after a mail that isn't multipart gets `not_text`, and after a gzip or a ZIP it gets `unreadable`.
   - Got: clean. So is a ZIP before the first boundary, or a JPEG's first bytes after the last.
4. **A header whose base64 is split in the middle of a group of four passes as clean.**
   - Input: `From: =?UTF-8?B?QW5uIF?= =?UTF-8?B?NtaXRo?= <a@example.org>\n\nhi`. Joined, the two pieces are `Ann Smith`.
   - Right: the word in `[]`, or else `unreadable`, since the header is damaged (rule 13). A split in the middle of a UTF-8 character is handled.
   - Got: clean.
5. **A ZIP that's made to be slow is refused with 500 after a minute.**
   - Input: a ZIP whose one deflated entry is `block * 520`, followed by `block * 240`. That's 33,223,410 bytes, which is within the limit. In Python:

         head = lambda n: b"PK\3\4" + bytes(14) + b"\xff" * 4 + bytes(4) + struct.pack("<HH", n * 30, 65532)
         block = b"".join(head(n) for n in range(2099, -1, -1)) + bytes(65520) + b"\1\0\x08\0" + b"\xff" * 8

   - Right: 201 and `unreadable`. README.md gives half a minute for a file that was made to be slow, and the ticket on packed files says that none is refused for what's in it.
   - Got: 500 after 60 seconds, both times, with a stack trace in the log and no draft. A 2.4 MB gzip of `block * 520` got its 201 after 43 seconds. Rounds and small uploads went on during four uploads of `block * 260`.

### For the owner to decide
Each of these was seen, and follows README.md or NOTES.md or falls in a gap that they name.

- **A name that Word shows whole is clean if hidden text lies within it.** That's so when the first name and the surname are two fields of a form or a mail merge, when a tracked deletion or an index mark is between them, and when a Japanese name has reading aids. Only tags are skipped, and these are text. The files were written by hand in Word's format. Real sources may well send such letters and forms.
- **Two words in one field are searched for as one.** `Ann Smith, Room 12` doesn't find `Ann Smith`, nor does the name in quotation marks. A word that's only U+200B isn't refused as blank. Each slip gives a clean reply.
- **More mail that's clean without being read:** a PGP-encrypted mail; a uuencoded or BinHex attachment in a body; a mail with a broken header line before its `From`; one with two `Content-Transfer-Encoding` or `Content-Type` headers, of which the second is the true one; a multipart that's itself quoted-printable; and a UTF-8 header that's labelled Latin-1.
- **Anything that follows a UTF-16 byte order mark is text,** so a ZIP that's joined to a UTF-16 note is clean.
- **A withdrawn file leaves its SHA-256 in the data folder,** though the file itself goes at once. Whoever seizes the disk can check whether a known document was sent. The store's manual says that this can last a day, and README.md warns only of held and released files.
- **A late round narrows when the next batch's files arrived.** With rounds every 20 seconds, a server that had missed one ran it at second 18, and the next batch had just what was confirmed in the two seconds after. With daily rounds, a start at 23:50 would place those arrivals within ten minutes, though README.md gives `RELEASE_EVERY`. Shortening that setting can also run a round at the start.
