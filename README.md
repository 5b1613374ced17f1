# Drop box

This is an HTTP drop box for a newsroom's confidential sources. A document's file name or the time that it arrived can expose who sent it, so reporters get neither.

A source uploads a file under an unnamed token, and lists words that would identify them. The server tells them where those words are in the file, and which of its parts it couldn't search. If the source then confirms the file, it's held. Once a day there's a *round*. If enough different tokens have contributed, the round gives reporters what's held as one shuffled batch, with neutral names and no date but the day of its release.

After the example, there are sections for [a source](#for-a-source), [a reporter](#for-a-reporter) and [an operator](#for-an-operator). The last two say [how a file is searched](#how-a-file-is-searched), and [what's proved and what's only tested](#whats-proved-and-whats-only-tested). A programmer should go on to AGENTS.md and NOTES.md.

## Try it
This needs `stet`, `curl` and `python3`. Run it in one shell, from the project's top.

**Its quick settings are unsafe for real sources.** With a round every 5 seconds, a reporter can tell when a file arrived, and a batch of two hides almost nobody. It also has no TLS.

Build the server, and start it in an empty folder:

```sh
stet build
PROGRAM=$PWD/tmp/main
cd "$(mktemp -d)"
RITA=$(python3 -c 'import secrets; print(secrets.token_hex(16))')
REPORTER_TOKENS=rita:$RITA MIN_SOURCES=2 RELEASE_EVERY=5s "$PROGRAM" > server.log 2>&1 &
SERVER=$!
URL=http://127.0.0.1:8080
call() { curl -s -w '\n' "$@"; }
field() { python3 -c "import json, sys; print(json.load(sys.stdin)$1)"; }
call --retry 10 --retry-connrefused $URL/terms
```

Ann takes a token and uploads a memo, with her name as a word to search for:

```sh
ANN=$(call -X POST $URL/tokens | field '["token"]')
echo 'Written by ANN SMITH' > memo.txt
call $URL/submissions --oauth2-bearer $ANN -F file=@memo.txt --form-string 'word=Ann Smith' | tee reply.json
```

The reply has `"warnings":[{"word":"Ann Smith","offsets":[11],"has_more":false}]`. She could withdraw the memo and take her name out, but she accepts the warning and confirms it:

```sh
ID=$(field '["submission"]["id"]' < reply.json)
call $URL/submissions/$ID/confirm --oauth2-bearer $ANN --json '{"accepts_warnings": true}'
```

Her memo is held until there's a second source. Bo's file gets no warnings, so he has none to accept:

```sh
BO=$(call -X POST $URL/tokens | field '["token"]')
echo 'The vote is on Monday.' > notes.txt
ID=$(call $URL/submissions --oauth2-bearer $BO -F file=@notes.txt | field '["submission"]["id"]')
call $URL/submissions/$ID/confirm --oauth2-bearer $BO --json '{}'
```

After the next round, Rita the reporter lists the batch and downloads its documents:

```sh
sleep 7
BATCH=$(call $URL/batches --oauth2-bearer $RITA | field '["batches"][0]["id"]')
call $URL/batches/$BATCH --oauth2-bearer $RITA
curl -s -OJ $URL/batches/$BATCH/document-1 --oauth2-bearer $RITA
curl -s -OJ $URL/batches/$BATCH/document-2 --oauth2-bearer $RITA
cat document-1.txt document-2.txt
kill $SERVER
```

That prints `Written by ANN SMITH` and `The vote is on Monday.`, in either order.

## For a source
The first two routes are open to anyone. For the others, send your token as a bearer token.

| Route | What it does |
|-|-|
| `GET /terms` | Shows the minimum, the long wait, the time between rounds and how long a draft lasts. |
| `POST /tokens` | Issues a token, which is shown only once. |
| `POST /submissions` | Searches a file, and saves it as a draft. |
| `POST /submissions/:id/confirm` | Holds a draft for release, and shows its terms. |
| `GET /submissions` | Lists your drafts and held submissions, but not released ones. |
| `DELETE /submissions/:id` | Withdraws an unreleased submission, and deletes its file. |
| `GET /source`, `PUT /source` | Shows or sets `allows_small_batch`, which begins as false. |

### Uploading and confirming
Send a form with one `file` of up to 32 MiB, and up to 50 `word` fields of up to 200 bytes each. The file's own name is searched for too. Words aren't kept, so to search for others, withdraw the file and upload it again. A token may have 100 unreleased submissions.

Put each word or name in a field of its own, just as it might be written. A form gets 400 if it has any other field, or a word that's blank, isn't UTF-8 or has a line break inside it.

The reply has three lists:
- `warnings` has each word that's in the file's own bytes, with its first 1,000 `offsets`, which count from 0. `has_more` says whether there are others.
- `inside` has a `part` and its `words` for each part in which words were found, such as an attachment or a ZIP's entry.
- `unsearched` has a `part` and a `reason` for each part that couldn't be fully searched.

A `part` is a list of names, outermost first and each cut to 200 bytes. The file itself is `[]`. A part gets the first of these reasons that applies:

| Reason | Meaning |
|-|-|
| `pdf` | It's a PDF, whose fonts and pictures can hide a name. |
| `encrypted` | It's an encrypted entry of a ZIP. |
| `unreadable` | It's damaged, or is packed or encoded in a way that can't be read. |
| `limit` | It's a container that wasn't wholly opened. |
| `not_text` | It's neither text nor a container, so only its bytes were searched. |

If all three lists are empty, the file is *clean*, and you confirm it by sending `{}`. Otherwise you have to send `{"accepts_warnings": true}`.

A short word gets chance warnings in packed bytes, such as those of a picture, a ZIP or a Word file. In one trial, `Ann` got a warning in 13 of 40 Word files of 20 KB each that didn't have it. So list a full name too, and look at `inside` to see which part has a word.

### When your file goes out
Your file goes out in the first round whose batch can have the minimum number of different tokens. All that you send under one token counts as one source.

If you set `allows_small_batch`, your file may also go out in a smaller batch, or alone, once it has had the long wait. That wait counts from the first round after you confirm. Your choice covers all of your held submissions, and counts as it stands at each round.

A submission keeps the minimum and the long wait that were in force when it was first confirmed. Its *own* minimum is the greater of that one and the present one, and so is its own long wait. Your list shows them as `min_sources` and `long_wait_seconds`. A round releases the largest set in which each submission either has its own minimum, or has had its own long wait and is from a source who allows small batches.

A draft is deleted once `keep_unused_seconds` have passed since the first round after you uploaded it. A token is forgotten by the same count, unless it still has a draft or a held submission, and it then gets 401. What you've confirmed never expires.

### What it can't hide
- **It can't hide what's in your file.** The bytes go out unchanged, with any dates and names inside. A name can be in any part that's listed as unsearched.
- **It can't hide anything from its operator.** The server's disk shows when each file arrived, and which token sent one that's still held or was released in the last day.
- **It can't at once forget a file that you withdraw.** The file is deleted, but its hash can stay on the disk for a day or so. Whoever has the disk then can check whether a known document was sent.
- **It can't hide who is connecting.** That depends on how you reach the server, and on how it's deployed.
- **It can't hide you from someone who pads a batch.** One person can take many tokens, and so single out a real source.
- **It can't hide your upload from someone who keeps the server full or busy.** They may notice when its last room is taken or freed, or when your large file takes a turn to be unpacked.

### When a clean file still has your name
A clean reply doesn't prove that your name isn't in the file. Each of these gets no warning.

These slips in listing a word aren't noticed:
- Two words in one field are searched for as one, so `Ann Smith, Room 12` doesn't find `Ann Smith`.
- Quotation marks around a word are searched for as part of it.
- A word in the address, as in `/submissions?word=Ann`, is ignored.

These ways of writing a name hide it:
- It has a spelling that you didn't list. Letters such as `ø` and `ł` aren't taken for `o` and `l`, and Hebrew and Arabic vowel marks aren't ignored.
- It's folded across lines in the middle of a word, as in a calendar invitation or in flowed mail.
- It's behind an escape other than `%20`, such as RTF's, JSON's `\u00e9`, or a URL's `+` or `%C3%A9`.
- It's in base64 in plain text or in a web page.
- It's in an encoding other than UTF-8, UTF-16, Latin-1 and Windows-1252 that no mail states. UTF-32 is one, and so is code page 437 in the name of a ZIP's entry.
- It's split by a tag or a character reference in HTML that doesn't begin with `<`, unless a mail calls that HTML.
- It's in a packed file that follows a UTF-16 byte order mark. Anything after such a mark is taken for text, even a ZIP.

These mails are taken for plain text, so nothing in them is decoded:
- The mail was saved as UTF-16, or has lost both its `From` and its `MIME-Version`.
- It has a blank line or Apple's `.emlx` count before its headers, or a broken line before its `From`.
- It's joined to the end of another mail, or is attached to one and doesn't begin as a mail does. A base64 body then makes the outer mail `unreadable`, but a name in an encoded header is missed.

A mail's contents aren't decoded in these cases either:
- The mail's lines end in a bare carriage return.
- A body is encrypted with PGP, or has a uuencoded or BinHex file in it.
- A part has two `Content-Transfer-Encoding` or `Content-Type` headers, and the second is the true one.
- A header is labelled with the wrong charset, or its base64 is split within a group of four characters.
- A packed file or a picture lies before the first boundary or after the last.
- A stray part lies there, and has a `Content-Type` but no `Content-Transfer-Encoding`.

[How a file is searched](#how-a-file-is-searched) has a few narrower limits.

## For a reporter
The operator gives you a token, which you send as a bearer token.

| Route | What it does |
|-|-|
| `GET /batches` | Lists batches, latest day first. For the next page, pass `next` as `?from=`. |
| `GET /batches/:id` | Lists a batch's documents, each with its `name`, `save_as` and `size`. |
| `GET /batches/:id/:name` | Downloads a document by its `name`, and offers `save_as` as the file name. |

The names are `document-1`, `document-2` and so on, in a random order. A document's `save_as` is its name with an extension, as in `document-3.pdf`. The extension comes from the file's bytes, and never from the name or the type that it was sent under. The first row that fits applies:

| Extension | Kind | How it's told |
|-|-|-|
| `jpg` | JPEG | It begins as a JPEG does. |
| `png` | PNG | It begins as a PNG does. |
| `docx` | Word | It's a ZIP with `[Content_Types].xml`, and `word/document.xml` or `word/document2.xml`. |
| `xlsx` | Excel | It's a ZIP with `[Content_Types].xml` and `xl/workbook.xml`. |
| `zip` | Any other ZIP, such as PowerPoint or OpenDocument | It begins as a ZIP does. |
| `eml` | Saved mail | It begins with headers that include `From` or `MIME-Version`. |
| `pdf` | PDF | It has `%PDF-` at the start of the file or of a line. |
| `txt` | Plain text, such as CSV, HTML or RTF | It has no control bytes but tabs and line or page breaks, or has a UTF-16 byte order mark. |

A PDF's `%PDF-` has to be in the first 1,024 bytes, with only text before it. It may follow a byte order mark or white space on its line. Unless it's the file's very first bytes, the file needs an `endobj` too.

Anything else has no extension, so its `save_as` is just its `name`. The same goes for a batch that was released before the server saved kinds.

An extension doesn't say that a file is undamaged or safe to open, and it can mislead:
- A memo that begins `From:` is `eml`, and so is YAML or CSV that begins that way.
- Word and Excel files with macros are `docx` and `xlsx`, and Office may refuse to open them under those.
- Text that quotes `%PDF-` at the start of a line can be `pdf`.
- Text with even one escape, NUL or Ctrl-Z character has no extension.

## For an operator
Run `stet build`, and start `tmp/main` with these settings in its environment. Only the first is required.

| Setting | Default | Meaning |
|-|-|-|
| `REPORTER_TOKENS` | | The reporters, as pairs of `name:token` with commas between them. |
| `MIN_SOURCES` | 5 | How many different tokens a batch needs, from 2 to 100. |
| `RELEASE_EVERY` | `24h` | The time between rounds, which by default are at midnight UTC. |
| `LONG_WAIT` | `30d` | The wait after which a source may allow a smaller batch. |
| `KEEP_UNUSED` | `30d` | How long a draft or an unused token lasts. |
| `HOST`, `PORT` | `127.0.0.1`, 8080 | Where it listens. |
| `DATA` | `data` | The folder in which it saves. |
| `STET_BEHIND_PROXY` | | Behind a proxy, set this to `https` or `http`. |

`RELEASE_EVERY` has to be at least a second, and gets a warning if it's under an hour. `LONG_WAIT` and `KEEP_UNUSED` can't be shorter than it, even at their defaults. The server exits with 2 if a setting is wrong, and names it.

### Keeping sources safe
- **Keep `RELEASE_EVERY` long,** since reporters can place a file's arrival that closely.
- **Keep the server up at the time of a round.** A round that was missed runs at the next start, and that narrows when the next batch's files arrived. After a start at 23:50, the midnight batch may have only what was confirmed in ten minutes. Shortening `RELEASE_EVERY` can also run a round at the start.
- **Change settings just after a round.** Otherwise one round's arrivals have different terms and may go out apart, which shows who confirmed before the change.
- **Keep the data folder and its backups from reporters,** on an encrypted disk.
- **Serve it over TLS or as an onion service,** behind a proxy that keeps no log.
- **Send its log to a plain file,** and not to a journal that adds times. It keeps no log of requests, and its lines have no times. It does log a server error, an upload that's cut off, a call that can't be read or is to the wrong kind of route, and an overload along with an alias of the busiest tokens.

### Memory, disk and floods
Give a real server 1 GB of memory or more. It refuses to start with less than 512 MiB, going by `STET_MEMORY` if that's set, and otherwise by the container or the machine. An upload of the largest size takes up to 210 MB with what it unpacks to. It takes a few seconds to search. One that was made to be slow takes up to 45 on a quick machine. On a slower one it can pass a minute, and then gets 500.

The server keeps room for a round and for unpacking. So new tokens and uploads get 507 once its data takes two thirds of its memory less 160 MiB, which is about 200,000 submissions in 512 MiB. They also get 507 once the disk has less free than twice the store's size. They work again when enough has expired, which each round sees to after its release.

A flood can still keep sources out:
- **Confirmed junk or a continuing flood can fill the server.** Anyone may have tokens, what's confirmed never expires, and nobody can delete a batch. A flood that has stopped keeps new uploads out until it expires.
- **A flood of files that unpack to over 4 MiB delays others like them.** They take turns, so that rounds keep their memory, and one that has waited 45 seconds gets 503. Its wait can also take a slow upload past a minute.
- **A flood of small packed files gets other sources 500 or 503.** Files that unpack to 4 MiB or less need no turn, so enough of them at once overload the server. Rounds and withdrawals go on, and uploads work again once it stops.

### Upgrading
Two older forms of data still open. Once either has been opened, the program that wrote it can't open it again. If that program had filled its memory, give this one a quarter more, or a large batch may wait until the flood expires.

**Data without kinds** is from before documents had extensions. The first start reads each draft and held file to find its kind, before it serves. That took 5 seconds for 235,000 small files, and takes longer for large ones. It needs about as much free disk as the store's size. Without that it exits, and the next start goes on from where it stopped.

Make sure that the files in `DATA/blobs` are there before that first start. A file that's missing or damaged then never gets an extension, and there's no warning. Its lack of one would show reporters that it came before the upgrade.

**Data without terms** is older still, from before a submission kept its terms and before anything expired. It has no kinds either. What it holds keeps the settings with which it's first opened, so start the server first with the settings that those sources were shown. Its drafts and tokens count toward their expiry from then.

## How a file is searched
A file is opened by its contents and never by its name, and each part is treated as the file is. Opening stops at 4 levels, and at 1,000 parts or 64 MiB unpacked in one upload.

| Kind | What's searched | A part's name |
|-|-|-|
| ZIP, including Word, Excel and OpenDocument | Each stored or deflated entry | The entry's name |
| gzip | What it unpacks to | `contents` |
| Mail | Its encoded headers, bodies and attachments | The file name, or `part-N` |
| PDF | Each Flate stream, as bytes | `stream-N` |
| XML or HTML, which is text that begins with `<` | Its text too, with character references decoded | |

Text that has `%PDF-` anywhere in its first 1,024 bytes, and has `endobj`, is searched and warned of as a PDF even if it's released as `txt`.

### Matching a word
A word matches inside longer ones, in UTF-8, UTF-16, Latin-1 and Windows-1252. White space and invisible characters at its edges are dropped first.

**Case, accents and invisible characters make no difference,** and `'`, `‘` and `’` match each other. There's an exception in Latin-1 and Windows-1252, so that `année` in UTF-8 has no `Anna`. There, a name's accents have to be listed just as they're written if the whole file or part is also valid UTF-8, or if the name has a `Â`, `Ã` or `â` that makes a UTF-8 character with what follows it.

**A space matches any run of white space,** as well as `%20` and the `>` marks that begin a quoted line. The marks may be indented, and in XML or HTML any tag may begin a line. But `Ann > Smith` has no `Ann Smith`, and other marks such as `Bo>` hide a name.

**A hyphen matches any of** `-`, U+2010, U+2011, U+2013 and Word's `<w:noBreakHyphen/>`. It doesn't match a space, an em dash or a minus sign.

**A tag within a word is skipped,** or stands for its space.

**Word's hidden text may lie within a name.** That means field codes (`w:instrText` and `w:delInstrText`), tracked deletions (`w:delText`) and reading aids (`w:rt`). The text is searched with all of those and with none, so a name inside one is found too. A name is missed if it's partly in a deletion and is also split by a field code. So is one that's split by other text, such as a moved passage, a text box or OpenDocument's notes.

### Mail
A body or an attachment is decoded from base64 or quoted-printable. A `text/` one is also searched in the charset that it states, and a `text/html` one is searched as HTML however it begins. Only a `Content-Type` can state a charset, and not a `<meta>` tag or an XML declaration.

The known charsets are those in which a mail's headers are decoded. They include ISO 8859, Windows' code pages, KOI8, UTF-7 and the usual Chinese, Japanese and Korean ones, but not UTF-32, EBCDIC or HZ. A text in an unknown charset is `unreadable`, though its bytes are still searched. A text with control bytes, as in ISO-2022-JP, is searched in its charset but is still `not_text`.

Outside UTF-8 and ASCII, a text is decoded in chunks so that it fits in memory. That has three limits:
- It may be `unreadable` if its charset shifts, as UTF-7 and ISO 2022 do, and it has a line of over 256 KiB.
- It's `unreadable` if it's XML or HTML with a tag or a comment of over 8 MiB.
- A name that's split by a tag may be missed if a quoted value in that tag has over 256 KiB and a `<` or `>`.

A mail is `unreadable` if it seems to have a part that no boundary leads to, even if it only quotes that part's headers. These lines are taken to show one:
- In a body or an attachment, a `Content-Transfer-Encoding` does, unless it's `7bit`, `8bit` or `binary`.
- There, any `Content-Transfer-Encoding` or `Content-Type` does if it's among the lines straight after one that begins `--`.
- Before a first boundary or after a last, any `Content-Transfer-Encoding` does.

Base64 that has lost its own headers is just text.

## What's proved and what's only tested
`stet prove --thorough` checks the proofs, and `stet test --thorough --scripts` runs the tests. The two scripts in slow/ are run by hand. The numbers below are those of the rules in NOTES.md.

The proofs take the store's word for what its tables and indexes do, and they say nothing of timing. Nor do they rule out that a call is refused because the server is full or busy, or that it panics, which saves nothing.

### Proved of every change to the stored data
These hold for any route or job, and are also checked as each change is saved.
- Each submission in a batch has its own minimum of different tokens there, or else has had its own long wait and is from a source who allows a small batch (1, 2).
- A confirmation saves the operator's settings of that moment, and they never change afterward. Nor do those that data without terms goes by (1).
- A batch's documents are just the confirmed files that were taken from their sources in the same change, once each, with the kinds that were saved for them. Besides them, it has only an id, the day of its release and the operator's terms. It never changes afterward (3, 4, 5, 10). That its id and its documents' order give nothing away is only tested.
- Only a source can add, confirm or withdraw their submissions, or change whether they allow small batches. A new token doesn't allow them (4).
- A submission begins as a draft with a kind, and only changes by being confirmed. One from data without kinds may also get the kind that it lacks (4).
- A held submission goes only into a batch or by its source's withdrawal, and a token is forgotten only if it has no submission left (5).
- A draft or a token expires no sooner than `KEEP_UNUSED` after the round that was due next when it was made. Working out that round's time is only tested. For a token, the rule holds because a round checks each one before forgetting it.

### Proved of a round
- Every held submission whose terms are met goes out, unless the box is flooded (5). That a flood is 20,000 submissions, and goes out in one round too, is only tested. That the store lists no submission twice is checked in each round.
- Which submissions go out doesn't depend on drafts, on what their tokens and ids are, or on when between two rounds each was confirmed (3). That's unless the box is flooded, or the settings changed in between. That the shuffle makes every order as likely as any other is only tested.

### Proved of the functions that make the replies
- What a reporter is sent, including a refusal, depends on nothing that's stored but the batches (3, 4).
- A download that isn't refused has the file that's listed under its name, and the listing's `save_as` (5, 10). That every listed document can be downloaded, and how `save_as` is spelled, are only tested.
- The kind that an upload saves depends on nothing but the file's bytes (3, 7). That it's the right kind is only tested.
- What a source is sent doesn't depend on another source's submissions or choice (4). But a source can see their own submission go when others complete a batch, and can be refused when others fill the server or keep it busy.
- A source can withdraw anything of theirs that hasn't been released. They can confirm any draft of theirs, but have to accept its warnings if it's marked as having any (5, 6).
- That each route gives these functions the real caller, and sends their answer with nothing private added in its body or headers, is only tested.

### Proved of the search for words (6)
- If a word is in the file's bytes just as it was listed, in UTF-8, an upload that succeeds gets a warning for the word with its edges trimmed. It gives that place, or else gives 1,000 earlier ones and says that there are more. That trimming drops just the white space and invisible characters is only tested.
- To find a word with other case, accents, spacing, layout, hyphens or encoding, the search makes simplified copies of the file and the word. It warns of each match between those in the same way. That the copies are right, and so that such a word is found, is only tested.
- A warning's places are in order, with none repeated and none where nothing matches.
- That a draft remembers having had warnings, and that the reply is written out as it was made, are only tested.

### Proved of the search inside a file (6, 9)
- The reply says `has_warnings` just if there's a warning, or the search of the parts reports something.
- The search of a part finds each trimmed word that's in its unpacked bytes just as it was listed, in UTF-8.
- That every part is opened and decoded, and is reported if it has a word or couldn't be searched, is only tested. So a reply with no warnings doesn't prove that a file is free of a word.
- No more than 1,000 parts are opened, and none unpacks to more than the room that it's given. That this room is 64 MiB in all, and that opening stops at four levels, are only tested.
- No bytes make the listing of a ZIP's entries or a PDF's streams panic. For mail, XML and the rest of the search, that's only tested.

### Only tested
- The settings are read, and callers are signed in, as this page says.
- Rounds run on time, and a document is released once with its bytes unchanged, despite crashes, a bad disk and races (5). The whole server is compared with a plain model, and searched for requests that break a rule.
- A source is shown the right terms. Data without terms opens, and keeps the terms with which it's first opened (1). test/old_data_without_terms is such data.
- In data without kinds, drafts and held files get their extensions despite crashes and a bad disk, and batches keep their names and bytes (3, 5, 10). test/old_data_without_kinds is such data.
- Reporters get the same replies, up to the shuffle and the random ids, from boxes that differ in file names, tokens, and the times and order of arrival. With the same random numbers and order they get the same bytes, including etags (3).
- While the server has room, nobody else can tell from any route that a source has an unreleased submission (4).
- While the server has room, taking a token gets the same reply whatever others have done (8). The compiler also refuses a rate limit on any route.
- No reply counts requests, even when memory is full or the disk fails (8).
- A part's words are the ones that would get a warning. A word is found across tags, layout or Word's hidden text just if some reading of them has it. A source is told of a word or a reason through any mix of containers (6). Each of these is compared with a plain model.
- A mail's text is read in its stated charset, wherever its chunks end. An encoded part is searched or warned of, whichever of the mail's other lines are trimmed (6).
- In the least memory, no round is stopped by files that unpack to a great deal, or by huge replies that nobody reads (9). test/bombs.py checks that, and slow/worst_uploads.py times the costliest files that we know of.
- Words, file names, parts' names and what's unpacked are never saved or logged (7), and the log has no time of a call.
- A round expires all that's due. Rounds go on, and uploads work again, after a flood has filled the disk or the least memory (9). The test of memory is slow/full_memory.py.
- Each batch is on just one page of the list, and the limits hold. test/largest.py runs the largest file and a flood through the built program, and test/save_as.py runs the files whose kind takes most work to tell.
