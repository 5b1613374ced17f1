# Reviews

## 2027-01-09, of 118fdf3
Four bugs were found, each on unusual input. In the first three a source is told that a file is clean when it has their name. Nothing was lost, released early or shown to the wrong caller.

**Tried on the built program:** about 200 sample files, both hand-made and from Python's mail tests and Go's ZIP tests; 19,800 damaged mails, ZIPs, PDFs and XML files; words across the edges of the search's windows; huge headers and file names; each kind of caller on the routes that read; another token's submission; the same file twice; 400 withdrawals racing the rounds; 130 uploads racing a token's quota; five kills among 7,000 confirmations; floods in 512 MiB, one during a round of 9,901; and the upgrade from 2970050, with files of 0 bytes to 32 MiB and with files that were linked, cut short or missing. A full disk wasn't tried, nor was Word, Excel or a mail program.

### Bugs, worst first
`\r` and `\n` are single bytes. "Clean" means three empty lists and `has_warnings` false, so that `{}` confirms the file.

1. **A mail whose lines end in a bare carriage return passes as clean, undecoded.**
   - Input: `From: a@example.org\rContent-Transfer-Encoding: base64\r\rU2lnbmVkLCBBbm4gU21pdGg=\r`, with the word `Ann Smith`. Older Mac programs end lines that way.
   - Right: `Ann Smith` in `part-1`, as it is with `\n`, or else `unreadable` (rule 13). Python's mail reader shows "Signed, Ann Smith".
   - Got: clean. The program does take it for a mail, and released it as `document-N.eml`.
2. **A header that can't be decoded in its stated charset passes as clean.**
   - Input: `From: =?UTF-8?Q?Jos=E9_N=FA=F1ez?= <a@example.org>\n\nhi`, with `José Núñez`. That's Latin-1 that a mail program has labelled UTF-8.
   - Right: the word in `[]`, as it is when the label is `ISO-8859-1`, or else `unreadable`, since the header is damaged (rule 13). A reporter can read the name.
   - Got: clean.
3. **A space at a word's edge isn't dropped if an invisible character is beyond it.**
   - Input: `Signed, Ann Smith.`, with the word `Ann Smith`, a space and U+200E, as a pasted name may be.
   - Right: a warning at 8, which either the space or the mark gets alone. NOTES.md says that spaces around a word are dropped, and that invisible characters make no difference.
   - Got: clean.
4. **Plain text that mentions `%PDF-` and `endobj` is released as a PDF.**
   - Input: `Report on budget.pdf\n PDF Header: %PDF-1.7\n obj 26\n endobj 26\n`, which is like the report of a tool that checks PDFs.
   - Right: `document-N.txt`, since it's plain text and has no PDF in it. The ticket is for reporters to be able to open what they download.
   - Got: `document-N.pdf`, which never changes. The source is told that it's a `pdf` too.

### For the owner to decide
Each of these was seen. They follow README.md, NOTES.md or a ticket, or fall in a gap that one of those names, but they could hurt someone.

- **A mail's body in another charset is clean, even though the mail names the charset.** `Анна Смирнова` in a `koi8-r` body and `Łukasz Wałęsa` in an `iso-8859-2` one got no warning, while headers in both are decoded. UTF-32 text, and `Müller` as a ZIP entry's name in code page 437, are clean too. Should these be searched, or listed as unsearched?
- **HTML is only decoded if it begins with `<`,** which README.md doesn't say. A `text/html` body of `Hi,<br>Ann&nbsp;Smith` is clean for `Ann Smith`.
- **Everyday layout hides a name.** These are all clean: `> Ann\r\n> Smith` in a quoted reply; a name that's folded across lines in a calendar invitation or in flowed mail; `Smith-Jones` with Word's non-breaking hyphen or U+2011; `C:/Users/Ann%20Smith/` in a Word file's link; and `Jos\u00e9` in JSON.
- **Not every accent is ignored.** `Walesa` doesn't find `Wałęsa`, nor `Soren` `Søren`, nor a plain Arabic or Hebrew name one with vowel marks. `Jose Nunez` doesn't find `José Núñez` in Latin-1.
- **Some mail is taken for text, so its base64 is clean:** one saved as UTF-16, one with a blank line or Apple's `.emlx` count before its headers, and an attached `message/rfc822` that begins with `>From ` or has no `From`. So is the base64 of a second mail that's joined to a first with no mailbox line.
- **Words in the address are ignored.** An upload to `/submissions?word=Ann` is searched for nothing, and gets 201 and clean, though the same slip in the form is refused.
- **A flood of small packed files shuts other sources out.** 200 connections kept sending a 3.8 KB gzip of 3.9 MB, which needs no turn. In 512 MiB, 108 of another source's 109 uploads of 600 KB of text then got 500 or 503. In 1 GiB, one burst of 200 got 111 500s. Rounds and withdrawals went on, and uploads worked again afterward. README.md warns only of delay, to files that unpack to over 4 MiB.
- **Some extensions mislead.** A typed memo that begins `From: The director` is `eml`, and so are YAML that begins `from:` and CSV that begins `From:,To:`. Word and Excel files with macros are `docx` and `xlsx`, under which Office is known to refuse them. Text with one escape, NUL or Ctrl-Z has no extension.
- **If the files are missing at the upgrade's first start, they never get extensions.** With an empty DATA/blobs, as when its disk isn't mounted yet, the server started with no warning. Once the files were back, all 20 went out whole but with no extension, which shows reporters that they came before the upgrade.
- **One person's tokens fill a batch,** and so can single out a real source. The owner has already accepted that.
