# Notes

## Rules that must always hold
Comments in the code, README.md and AGENTS.md refer to these by number.

1. My document goes out in a batch below its own minimum only if I allowed that, and only after its own long wait. Neither is ever less than what I confirmed it under. A batch is below the operator's present minimum only if every source in it allowed that.
2. However many files I send under one token, I count as one source.
3. Reporters never get my file's name, the time that it arrived, its place in the order of arrival, or anything that ties it to my token.
4. Reporters get nothing that I haven't confirmed, or that I've withdrawn, and no other source can see or touch my submissions.
5. What I confirm isn't lost: it's released once, with its bytes unchanged, in the first round that the rules allow. Expiry never takes it, or the token with which I could withdraw it.
6. Before I can confirm, I'm told where a word that I listed is in my file's bytes, which of its parts have one, and which couldn't be searched.
7. The words that I list, the names of my file and of its parts, and what's unpacked from them are never saved or logged.
8. No reply carries a count of requests, and while the server has room, taking a token tells me nothing at all about other sources.
9. No packed file, however it's made, stops the server or its rounds. However many drafts and tokens have filled the server, rounds go on releasing and expiring, and uploads then work again unaided.
10. A document's `save_as` is the file name that its download offers, and it never changes.

## Other rules
These are the ones that neither SPEC.md nor README.md gives.

### Rounds and expiry
- A round releases one batch at most, unless 20,000 or more submissions are held. It then releases 10,000 at a time, chosen at random, until one batch can take the rest. What's confirmed or withdrawn in those seconds counts.
- Which round a wait counts from is fixed by `RELEASE_EVERY` as it was at the confirmation, so a later change moves it neither way. In data without terms, that's the setting with which it was first opened.
- Expiry goes by the present `KEEP_UNUSED`, and counts from the round that was due next when the draft or token was made, even if `RELEASE_EVERY` has changed since. Using a token doesn't restart its count.
- Expiry runs even if the round's release fails.

### Requests
- Idempotency keys are ignored, since they'd save addresses and replies. A repeated upload makes a second draft, and a repeated confirmation changes nothing.
- Confirming or withdrawing a submission that has been released gets 404, since its link to the token is gone.
- A request whose body is still arriving when its token is forgotten gets 503, and its retry gets 401.
- An upload whose client disconnects during its search saves no draft. Nor does one that gets 503 while it waits for a turn to be unpacked. There are two turns at a time, or one for each GiB of memory if that's more.
- While new tokens and uploads get 507 to keep room for a round, a source can still confirm, withdraw and change their choice.
- A 5xx has `x-request-id: none`, so it can't be matched to its line in the log.

### Words
- A word's edges are trimmed before it's measured or shown in a reply. The file's own name is trimmed too, unless that would leave nothing.
- A word that has a `>` or part of a `%20` is found as it's written, even where those could be layout.
- A warning's offset is that of a byte of the word's first character.
- In XML or HTML, a comment and CDATA's brackets count as tags, and what's inside them is searched too. White space between two tags is white space.

### Parts and kinds
- Parts are opened in the file's order, each with all that's in it before the next. Every ZIP entry, body, attachment and Flate stream counts toward the 1,000 parts, and toward the 64 MiB even if it wasn't compressed. What comes before a limit or any damage is still searched.
- A 7z, RAR, xz or tar file is `not_text`. `unreadable` is for such a packing inside a ZIP or a mail.
- A damaged gzip is itself `unreadable`, and what came before the damage is searched as `contents`.
- A ZIP is `unreadable` if it has bytes that its directory doesn't account for, and any entries there are searched too. One that doesn't begin the file isn't opened. A header counts as damaged if its ZIP64 sizes aren't in its first 256 extra fields. An entry's name is shown as UTF-8, or else as code page 437.
- A mail may begin with a mailbox's `From ` line. A word in any of its encoded headers, including an attachment's name, is reported for the mail itself. An attached mail is a part like any other. A text whose charset is empty states none.
- A mail is `unreadable` if it's cut short, has a header in an unknown charset, has a multipart that's itself base64 or quoted-printable, or is a mailbox of several. It's `limit` if a header has over 1 MiB, or its multiparts nest over 100 deep.
- A ZIP whose directory is lost is `zip`, even if it was a Word or Excel file. A mailbox is `eml`, and an empty file is `txt`.
