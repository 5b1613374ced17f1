# Drop box

An HTTP drop box for a newsroom's confidential sources. A source uploads a file under an unnamed token, is warned where their identifying words occur in it and which of its parts couldn't be searched, and confirms it. Once a day, if enough different tokens have contributed, reporters get everything that's held as one shuffled batch, with neutral names and no date but the day of its release.

## Running it

    stet build
    export REPORTER_TOKEN=$(python3 -c 'import secrets; print(secrets.token_hex(16))')
    REPORTER_TOKENS=rita:$REPORTER_TOKEN tmp/main &

| Setting | Default | Meaning |
|-|-|-|
| `REPORTER_TOKENS` | required | Pairs of `name:token`, separated by commas |
| `MIN_SOURCES` | 5 | The different tokens that a batch needs, from 2 to 100 |
| `LONG_WAIT` | `30d` | The wait after which a source may let the minimum be overridden. It counts from the first round after they confirm |
| `KEEP_UNUSED` | `30d` | How long a draft or an unused token lasts, counted from the first round after it was made |
| `RELEASE_EVERY` | `24h` | The time between rounds, which by default are at midnight UTC. Reporters can place an arrival this closely, so keep it long |
| `HOST`, `PORT`, `DATA` | `127.0.0.1`, 8080, `data` | Where it listens, and where it saves |

A submission keeps the minimum and the long wait that were in force when it was first confirmed. Its *own* minimum is the greater of that one and the present one, and so is its own long wait. A round releases the largest set in which each submission either has its own minimum of different tokens, or has had its own long wait and is from a source who allows small batches. What an earlier version held keeps the settings with which this one first opens the data, so start it first with the settings that those sources were shown. An earlier version can't open the data after that.

After its release, a round deletes each draft whose `KEEP_UNUSED` has passed. It then forgets each token whose own has passed, unless that still has a draft or a held submission, and the token gets 401 from then on. An earlier version's drafts and tokens count from when this one first opens the data.

If an earlier version saved no kinds, the first start reads each of its drafts and held files to find them, before it serves. That took 5 seconds for 235,000 small ones, and takes longer for large ones. It needs about as much free disk as the store's size. Without that it exits, and the next start goes on from where it stopped. An earlier version can't open the data after that either.

The server refuses to start with less than 512 MiB of memory, which is `STET_MEMORY` if that's set, and otherwise the container's or the machine's. It keeps room for a round and for unpacking, so new tokens and uploads get 507 once its data takes two thirds of that less 160 MiB, which is about 200,000 submissions at the least, or once the disk has less free than twice the store's size. They work again when enough has expired. An upload of the largest size, 32 MiB, takes up to 210 MB more with what it unpacks to. It takes a few seconds to search, or up to 45 if it was made to be slow. So give a real server 1 GB or more. If an earlier version had filled its memory, give this one a quarter more, or a large batch may wait until the flood expires.

Behind a proxy, set `STET_BEHIND_PROXY` to `https` or `http`.

A source gets a token, uploads a file, reads the warnings and confirms:

    field() { python3 -c "import json, sys; print(json.load(sys.stdin)$1)"; }
    TOKEN=$(curl -s -X POST 127.0.0.1:8080/tokens | field '["token"]')
    echo 'Written by ANN' > memo.txt
    ID=$(curl -s 127.0.0.1:8080/submissions --oauth2-bearer $TOKEN -F file=@memo.txt \
      --form-string word=Ann --form-string 'word=Room 12' | tee /dev/stderr | field '["submission"]["id"]')
    curl 127.0.0.1:8080/submissions/$ID/confirm --oauth2-bearer $TOKEN --json '{"accepts_warnings": true}'
    curl -X PUT 127.0.0.1:8080/source --oauth2-bearer $TOKEN --json '{"allows_small_batch": true}'

The upload's reply has `"warnings":[{"word":"Ann","offsets":[11],"has_more":false}]`, for the file's own bytes, and two more lists that are described below. A reporter lists the batches:

    curl 127.0.0.1:8080/batches --oauth2-bearer $REPORTER_TOKEN

| Who | Route | What it does |
|-|-|-|
| Anyone | `GET /terms` | Shows the minimum, the long wait, the time between rounds and `keep_unused_seconds` |
| Anyone | `POST /tokens` | Issues a token, which is shown only once |
| Source | `GET /source`, `PUT /source` | Shows or sets `allows_small_batch`, which begins as false |
| Source | `POST /submissions` | Takes a form with one `file` and up to 50 `word` fields, and saves a draft |
| Source | `GET /submissions` | Lists the token's drafts and held submissions, the latter with their own `min_sources` and `long_wait_seconds`. Released ones are gone from it |
| Source | `POST /submissions/:id/confirm` | Holds a draft for release, and shows its terms as the list does. Send `{}`, or `{"accepts_warnings": true}` if it had any |
| Source | `DELETE /submissions/:id` | Withdraws a submission that hasn't been released, and deletes its file |
| Reporter | `GET /batches` | Lists batches, latest day first. For the next page, pass `next` as `?from=` |
| Reporter | `GET /batches/:id` | Lists a batch's documents, which are `document-1`, `document-2` and so on. Each has its `name`, `save_as` and `size` |
| Reporter | `GET /batches/:id/:name` | Downloads a document by its `name`, and offers its `save_as` as the file name |

## Kinds of document
A document's `save_as` is its `name`, a dot and its extension, as in `document-3.pdf`. The extension comes from the file's bytes, and never from the name or the type that it was sent under. The first row that fits applies.

| Extension | Kind | It's told by |
|-|-|-|
| `jpg` | JPEG | Its first bytes |
| `png` | PNG | Its first bytes |
| `docx` | Word | A ZIP that lists `[Content_Types].xml`, and `word/document.xml` or `word/document2.xml` |
| `xlsx` | Excel | A ZIP that lists `[Content_Types].xml` and `xl/workbook.xml` |
| `zip` | Any other ZIP, including PowerPoint and OpenDocument | Its first bytes |
| `eml` | Saved mail | Headers at its start, one of which is `From` or `MIME-Version` |
| `pdf` | PDF | `%PDF-` at the start of the file or of a line, after any byte order mark or white space. Only text may come before it, and it has to be in the first 1,024 bytes. Unless it's the file's first bytes, `endobj` is needed too |
| `txt` | Plain text, including CSV, HTML and RTF | A UTF-16 byte order mark, or no control byte but tabs and line or page breaks |

Anything else has no extension, so its `save_as` is just its `name`. Nor has a document in a batch that an earlier version released. An extension doesn't say that a file is undamaged, or safe to open. Text that quotes `%PDF-` at the start of a line can still be `pdf`. Text that has it only within a line is `txt`, though with `endobj` it's still searched and warned of as a PDF.

## What's searched
A file is opened by its contents, never by its name, and each part is treated as the file is.

| Kind | What's searched | A part's name |
|-|-|-|
| ZIP, including Word, Excel and OpenDocument | Each stored or deflated entry | The entry's |
| gzip | What it unpacks to | `contents` |
| Mail | Its encoded headers, and each body and attachment, decoded from base64 or quoted-printable. A `text/` one is also searched in the charset that it states, and a `text/html` one as HTML however it begins | Its file name, or `part-N` |
| PDF | Each Flate stream, as bytes | `stream-N` |
| XML or HTML, which is text that begins with `<` | Its text too, with character references decoded. A tag within a word is skipped, or stands for its space | |

The known charsets are those in which a mail's headers are decoded. They include ISO 8859, Windows' code pages, KOI8, UTF-7 and the usual Chinese, Japanese and Korean ones, but not UTF-32, EBCDIC or HZ. Only a mail's `Content-Type` can state one, and not a `<meta>` tag or an XML declaration. A text with control bytes, as in ISO-2022-JP, is searched in its charset but is still `not_text`. Outside UTF-8 and ASCII, a text is decoded in chunks so that it fits in memory, which has three limits:
- It may be `unreadable` if its charset shifts, as UTF-7 and ISO 2022 do, and it has a line of over 256 KiB.
- It's `unreadable` if it's XML or HTML with a tag or a comment of over 8 MiB.
- A name that's split by a tag may be missed if a quoted value in that tag has over 256 KiB and a `<` or `>`.

A mail has a part that no boundary leads to if a body or an attachment has a `Content-Transfer-Encoding` line other than `7bit`, `8bit` or `binary`, or has any such line or a `Content-Type` among those straight after one that begins `--`. That's so even if it only quotes them. A file that has lost both `From` and `MIME-Version` isn't taken for a mail, and base64 that has lost its own headers is just text.

A word is found however these differ:

| What may differ | Where that stops |
|-|-|
| White space and invisible characters at the word's edges | A word with nothing else gets 400, as does one that isn't UTF-8 |
| Case and accents, in UTF-8, UTF-16, Latin-1 and Windows-1252 | Letters such as `ø` and `ł` aren't taken for `o` and `l`. In Latin-1 or Windows-1252, a name's accents have to be listed just as they're written if the whole file or part is also valid UTF-8, or if the name has a `Â`, `Ã` or `â` that makes a UTF-8 character with what follows it. So `année` in UTF-8 has no `Anna`. A word of three or four letters is often found by chance in a picture's or a ZIP's own bytes |
| Its spaces, which match any white space, `%20`, and the `>` marks that begin a line | The marks may be indented, and in XML or HTML any tag may begin a line. `Ann > Smith` has no `Ann Smith`. Other marks such as `Bo>`, and other escapes such as `+` or `%C3%A9`, still hide a name |
| Word's hidden text within it: field codes (`w:instrText`, `w:delInstrText`), tracked deletions (`w:delText`) and reading aids (`w:rt`) | The text is searched with all of those and with none, so a name within one is found too. One that's partly in a deletion and also split by a field code isn't. Nor is one that's split by other text, such as a moved passage, a text box, or OpenDocument's notes |
| Its hyphens: `-`, U+2010, U+2011, U+2013 and Word's `<w:noBreakHyphen/>` | A hyphen doesn't match a space, an em dash or a minus sign |

The reply's `inside` has `{"part", "words"}` for each part in which words were found, and `unsearched` has `{"part", "reason"}`. A `part` lists names, outermost first and each cut to 200 bytes, and the file itself is `[]`. An entry in either list counts as a warning, so confirming needs `accepts_warnings`. A part gets the first of these reasons that applies:

| Reason | Meaning |
|-|-|
| `pdf` | Any PDF, since its fonts and pictures can hide a name |
| `encrypted` | An encrypted ZIP entry |
| `unreadable` | It's damaged, or packed in another way. So is a mail's text in a charset that isn't known, though its bytes are still searched, and a mail with an encoded part that no boundary leads to |
| `limit` | A container that wasn't wholly opened. Opening stops at 4 levels, and at 1,000 parts or 64 MiB unpacked in one upload |
| `not_text` | Anything else that's neither opened nor text, such as a picture. Its bytes are still searched |

## What it can't hide
- **What's in the file.** Its bytes go out unchanged, with any dates and names inside. A name can be in any part that's listed as unsearched, such as a picture or a PDF. It can also be hidden with no warning at all: as base64 in plain text or in a web page, in an encoding other than UTF-8, UTF-16, Latin-1 and Windows-1252 that no mail states, behind escapes such as RTF's or a URL's (other than `%20`), or by a spelling that wasn't listed.
- **Anything from its operator.** The data folder shows when each file arrived, and which token sent one that's still held or was released in the last day. Keep it and its backups from reporters, on an encrypted disk.
- **Who is connecting.** Serve it over TLS or as an onion service, behind a proxy that keeps no log. It keeps no request log itself, but it does log a server error, an upload that's cut off, a call that can't be read or is to the wrong kind of route, and an overload along with an alias of the busiest tokens. Those lines have no times, so send them to a plain file, and not to a journal that adds its own.
- **A source from someone who pads a batch.** One person can take many tokens.
- **Others' uploads, from someone who keeps the server full or busy.** They may notice when its last room is taken or freed, or when someone else's large file takes a turn to be unpacked.

## Limits that remain
- **Confirmed junk or a continuing flood can fill the server.** Anyone may have tokens, what's confirmed never expires, and nobody deletes batches. A flood that has stopped keeps new uploads out until it expires.
- **A flood of files that unpack to over 4 MiB delays others like them.** They take turns, so that rounds keep their memory, and one that has waited 45 seconds gets 503. Its wait can also take a slow upload past a minute.
- **Settings are best changed just after a round.** Otherwise one round's arrivals have different terms, and may go out apart, which shows who confirmed before the change.

## What's checked
The numbers are those of the rules in NOTES.md. The proofs take the store's word for what its tables and indexes do. They say nothing of timing. Nor do they rule out that a call is refused because the server is full or busy, or that it panics, which saves nothing. Reading the settings and signing a caller in are only tested.

**Proved of every change to the stored data,** by any route or job, and also checked as each is saved:
- Each submission in a batch has its own minimum of different tokens there, or else has had its own long wait and is from a source who allows a small batch (1, 2).
- A confirmation saves the operator's settings of that moment, and they never change afterward. Nor do those of the first opening, which older rows go by (1).
- A batch's documents are just the confirmed files that were taken from their sources in the same change, once each, with the kinds that were saved for them. Besides them, it has only an id, the day of its release and the operator's terms. It never changes afterward (3, 4, 5, 10). That its id and its documents' order give nothing away is only tested.
- Only a source can add, confirm or withdraw their submissions, or change whether they allow small batches. A new token doesn't allow them (4).
- A submission begins as a draft with a kind, and only changes by being confirmed. An earlier version's may also get the kind that it lacks (4).
- A held submission goes only into a batch or by its source's withdrawal, and a token is forgotten only if it has no submission left (5).
- A draft or a token expires no sooner than `KEEP_UNUSED` after the round that was due next when it was made. Working out that round's time is only tested. For a token, the rule holds because a round checks each one before forgetting it.

**Proved of a round:**
- Every held submission whose terms are met goes out, unless the box is flooded (5). That a flood is 20,000 submissions, and goes out in one round too, is only tested. That the store lists no submission twice is checked in each round.
- Which submissions go out doesn't depend on drafts, on what their tokens and ids are, or on when between two rounds each was confirmed (3). That's unless the box is flooded, or the settings changed in between. That the shuffle makes every order as likely as any other is only tested.

**Proved of the functions that make the replies:**
- What a reporter is sent, including a refusal, depends on nothing that's stored but the batches (3, 4).
- A download that isn't refused has the file that's listed under its name, and the listing's `save_as` (5, 10). That every listed document can be downloaded, and how `save_as` is spelled, are only tested.
- The kind that an upload saves depends on nothing but the file's bytes (3, 7). That it's the right kind is only tested.
- What a source is sent doesn't depend on another source's submissions or choice (4). But a source can see their own submission go when others complete a batch, and can be refused when others fill the server or keep it busy.
- A source can withdraw anything of theirs that hasn't been released. They can confirm any draft of theirs, but have to accept its warnings if it's marked as having any (5, 6).
- That each route gives these functions the real caller, and sends their answer with nothing private added in its body or headers, is only tested.

**Proved of the search for words** (6):
- If a word is in the file's bytes just as it was listed, in UTF-8, an upload that succeeds gets a warning for the word with its edges trimmed. It gives that place, or else gives 1,000 earlier ones and says that there are more. That trimming drops just the white space and invisible characters is only tested.
- To find a word with other case, accents, spacing, layout, hyphens or encoding, the search makes simplified copies of the file and the word. It warns of each match between those in the same way. That the copies are right, and so that such a word is found, is only tested.
- A warning's places are in order, with none repeated and none where nothing matches.
- That a draft remembers having had warnings, and that the reply is written out as it was made, are only tested.

**Proved of the search inside a file** (6, 9):
- The reply says `has_warnings` just if there's a warning, or the search of the parts reports something.
- The search of a part finds each trimmed word that's in its unpacked bytes just as it was listed, in UTF-8.
- That every part is opened and decoded, and is reported if it has a word or couldn't be searched, is only tested. So a reply with no warnings doesn't prove that a file is free of a word. Some that REVIEWS.md lists are still missed: in a mail whose lines end in a bare carriage return, in a header that's mislabelled or split within its base64, and in a packed file outside a mail's boundaries.
- No more than 1,000 parts are opened, and none unpacks to more than the room that it's given. That this room is 64 MiB in all, and that opening stops at four levels, are only tested.
- No bytes make the listing of a ZIP's entries or a PDF's streams panic. For mail, XML and the rest of the search, that's only tested.

**Only tested:**
- That rounds run on time, and that a document is released once and its bytes are unchanged despite crashes, a bad disk and races (5). The whole server is compared with a plain model, and searched for requests that break a rule.
- That a source is shown the right terms, and that data from the version before opens and keeps its terms (1). test/old_data is such data.
- That an earlier version's drafts and held files get their extensions, despite crashes and a bad disk, and that its batches keep their names and bytes (3, 5, 10). test/old_data_without_kinds is such data.
- That reporters get the same replies, up to the shuffle and the random ids, from boxes that differ in file names, tokens, and the times and order of arrival. With the same random numbers and order they get the same bytes, including etags (3).
- That nobody else can tell from any route that a source has an unreleased submission, while the server has room (4).
- That taking a token gets the same reply whatever others have done, while the server has room (8). The compiler also refuses a rate limit on any route.
- That no reply counts requests, even when memory is full or the disk fails (8).
- That a part's words are the ones that would get a warning, that a word is found across tags, layout or Word's hidden text just if some reading of them has it, and that a source is told of a word or a reason through any mix of containers (6). Each is compared with a plain model.
- That a mail's text is read in its stated charset, wherever its chunks end, and that an encoded part is searched or warned of whichever of the mail's other lines are trimmed (6).
- That bombs and huge replies that nobody reads stop no round in the least memory (9), by test/bombs.py. slow/worst_uploads.py times the costliest files that we know of, and the gate doesn't run it.
- That words, file names, parts' names and what's unpacked are never saved or logged (7), and that the log has no time of a call.
- That a round expires all that's due, and that rounds go on and uploads work again after a flood has filled the disk or the least memory (9). The test of memory is slow/full_memory.py, which the gate doesn't run.
- That each batch is on just one page of the list, and that the limits hold. test/largest.py runs the largest file and a flood through the built program, and test/save_as.py the files whose kind takes most work to tell.
