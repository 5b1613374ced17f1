# Notes

## Rules that must always hold
Comments in the code, README.md and AGENTS.md refer to these by number.

1. My document goes out in a batch below its own minimum only if I allowed that, and only after its own long wait. Neither is ever less than what I confirmed it under. A batch is below the operator's present minimum only if every source in it allowed that.
2. However many files I send under one token, I count as one source.
3. Reporters never get my file's name, the time that it arrived, its place in the order of arrival, or anything that ties it to my token.
4. Reporters get nothing that I haven't confirmed, or that I've withdrawn, and no other source can see or touch my submissions.
5. What I confirm isn't lost: it's released once, with its bytes unchanged, in the first round that the rules allow. Expiry never takes it, or the token with which I could withdraw it.
6. Before I can confirm, I'm told where a word that I listed is in my file's bytes, which of its parts have one, and which couldn't be searched.
7. The words that I list, the names of my file and of its parts, and what's unpacked from them are never saved or logged.
8. No reply carries a count of requests, and while the server has room, taking a token tells me nothing at all about other sources.
9. No packed file, however it's made, stops the server or its rounds. However many drafts and tokens have filled the server, rounds go on releasing and expiring, and uploads then work again unaided.
10. A document's `save_as` is the file name that its download offers, and it never changes.

## Other rules
- A round releases one batch at most, unless 20,000 or more submissions are held. It then releases 10,000 at a time, chosen at random, until one batch can take the rest. What's confirmed or withdrawn in those seconds counts. A round that was missed while the server was down runs when it starts.
- Each submission waits its own long wait, so a newer one stays behind even if its source allows small batches.
- A wait counts from the first round that's due after the confirmation, so that one round's arrivals finish waiting together. A source's choice covers all of their held submissions, and counts as it stands at the round.
- Which round a wait counts from is fixed by `RELEASE_EVERY` as it was at the confirmation, so a later change moves it neither way. For what an earlier version held, that's the setting with which this one first opened the data.
- A batch shows the day of its release, and a document has no date of its own. Nobody can delete a batch.
- A document's extension comes from its bytes alone, never from its name, so a PDF that's sent as `budget.txt` is `pdf`. What an earlier version took and hadn't released gets one too, or its lack would show reporters that it came first. A batch that an earlier version released has none.
- A ZIP whose directory is lost is `zip`, even if it was a Word or Excel file. A mailbox is `eml`, and an empty file is `txt`. An earlier version's file that's lost or damaged on the disk gets no extension.
- Words are listed with each upload, since they aren't kept. To search for others, withdraw the file and upload it again.
- The file's own name is searched for as if it were a listed word.
- A word matches inside longer ones, in UTF-8, Latin-1, Windows-1252 and UTF-16. Case, accents and invisible characters such as a soft hyphen make no difference. Any run of white space matches any other, and `'`, `‘` and `’` match each other. A word that has a `>` or part of a `%20` is found as it's written, even where those could be layout.
- White space and invisible characters around a word are dropped, before it's measured or shown in a reply, and a word with nothing else is blank. A word with a line break inside it is refused, since it may be two words.
- A warning lists a word's first 1,000 places. Each is the offset of a byte of its first character, counted from 0.
- Parts are opened in the file's order, each with all that's in it before the next. Every ZIP entry, body, attachment and Flate stream counts toward the 1,000 parts, and toward the 64 MiB even if it wasn't compressed. What comes before a limit or any damage is still searched.
- Uploads that unpack to over 4 MiB take turns, two at a time or one for each GiB of memory. One that has waited 45 seconds gets 503, and saves nothing. Someone who keeps the turns busy may notice another's large packed file arrive.
- An upload whose client disconnects during its search is dropped, and saves no draft.
- A 7z, RAR, xz or tar file is `not_text`. `unreadable` is for such a packing inside a ZIP or a mail.
- A damaged gzip is itself `unreadable`, and what came before the damage is searched as `contents`.
- A ZIP is `unreadable` if it has bytes that its directory doesn't account for, and any entries there are searched too. One that doesn't begin the file isn't opened. A header counts as damaged if its ZIP64 sizes aren't in its first 256 extra fields. An entry's name is read as UTF-8, or else as code page 437.
- A mail may begin with a mailbox's `From ` line. A word in any of its encoded headers, including an attachment's name, is reported for the mail itself. An attached mail is a part like any other.
- A mail is `unreadable` if it's cut short, has a header in an unknown charset, has a multipart that's itself base64 or quoted-printable, or has parts that no boundary leads to, as a mailbox of several does. It's `limit` if a header has over 1 MiB, or its multiparts nest over 100 deep.
- A mail's text whose charset is empty states none.
- In XML or HTML, a comment and CDATA's brackets count as tags, and what's inside them is searched too. White space between two tags is white space.
- A form with a blank word or an unknown field is refused, so that a slip can't pass for a clean file.
- A file may have 32 MiB, and a word 200 bytes. A token may have 100 unreleased submissions. There's no limit on new tokens.
- Idempotency keys are ignored, since they'd save addresses and replies. A repeated upload makes a second draft, and a repeated confirmation changes nothing.
- The room that's kept for rounds stops only new tokens and uploads, so a source can still confirm, withdraw and change their choice. Expiry runs even if the round's release fails.
- A 5xx has `x-request-id: none`, so it can't be matched to its line in the log.
- Confirming or withdrawing a submission that has been released gets 404, since its link to the token is gone.
- Expiry goes by the present `KEEP_UNUSED`, and counts from the round that was due next when the draft or token was made, even if `RELEASE_EVERY` has changed since. Using a token doesn't restart its count. A request whose body is still arriving when its token is forgotten gets 503, and its retry gets 401.
- `LONG_WAIT` and `KEEP_UNUSED`, even at their defaults, can't be shorter than `RELEASE_EVERY`, which is at least a second and gets a warning if it's under an hour.
