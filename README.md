# Drop box

An HTTP drop box for a newsroom's confidential sources. A source uploads a file under an unnamed token, is warned where their identifying words occur in it, and confirms it. Once a day, if enough different tokens have contributed, reporters get everything that's held as one shuffled batch, with neutral names and no date but the day of its release.

## Running it

    stet build
    export REPORTER_TOKEN=$(python3 -c 'import secrets; print(secrets.token_hex(16))')
    REPORTER_TOKENS=rita:$REPORTER_TOKEN tmp/main &

| Setting | Default | Meaning |
|-|-|-|
| `REPORTER_TOKENS` | required | Pairs of `name:token`, separated by commas |
| `MIN_SOURCES` | 5 | The different tokens that a batch needs, from 2 to 100 |
| `LONG_WAIT` | `30d` | The wait after which a source may let the minimum be overridden |
| `RELEASE_EVERY` | `24h` | The time between rounds, which by default are at midnight UTC. Reporters can place an arrival this closely, so keep it long |
| `HOST`, `PORT`, `DATA` | `127.0.0.1`, 8080, `data` | Where it listens, and where it saves |

An upload of the largest size, 32 MiB, takes about 100 MB of memory and a few seconds to search.

A source gets a token, uploads a file, reads the warnings and confirms:

    field() { python3 -c "import json, sys; print(json.load(sys.stdin)$1)"; }
    TOKEN=$(curl -s -X POST 127.0.0.1:8080/tokens | field '["token"]')
    echo 'Written by ANN' > memo.txt
    ID=$(curl -s 127.0.0.1:8080/submissions --oauth2-bearer $TOKEN -F file=@memo.txt \
      --form-string word=Ann --form-string 'word=Room 12' | tee /dev/stderr | field '["submission"]["id"]')
    curl 127.0.0.1:8080/submissions/$ID/confirm --oauth2-bearer $TOKEN --json '{"accepts_warnings": true}'
    curl -X PUT 127.0.0.1:8080/source --oauth2-bearer $TOKEN --json '{"allows_small_batch": true}'

The upload's reply has `"warnings":[{"word":"Ann","offsets":[11],"has_more":false}]`. A reporter lists the batches:

    curl 127.0.0.1:8080/batches --oauth2-bearer $REPORTER_TOKEN

| Who | Route | What it does |
|-|-|-|
| Anyone | `GET /terms` | Shows the minimum, the long wait and the time between rounds |
| Anyone | `POST /tokens` | Issues a token, which is shown only once |
| Source | `GET /source`, `PUT /source` | Shows or sets `allows_small_batch`, which begins as false |
| Source | `POST /submissions` | Takes a form with one `file` and up to 50 `word` fields, and saves a draft |
| Source | `GET /submissions` | Lists the token's drafts and held submissions. Released ones are gone from it |
| Source | `POST /submissions/:id/confirm` | Holds a draft for release. Send `{}`, or `{"accepts_warnings": true}` if it had any |
| Source | `DELETE /submissions/:id` | Withdraws a submission that hasn't been released, and deletes its file |
| Reporter | `GET /batches` | Lists batches, latest day first. For the next page, pass `next` as `?from=` |
| Reporter | `GET /batches/:id` | Lists a batch's documents, which are `document-1`, `document-2` and so on |
| Reporter | `GET /batches/:id/:name` | Downloads a document |

## What it can't hide
- **What's in the file.** Its bytes go out unchanged, with any dates and names inside. The search doesn't see into pictures or compressed data, which includes most PDF, Word and ZIP files.
- **Anything from its operator.** The data folder shows when each file arrived, and which token sent one that's still held or was released in the last day. Keep it and its backups from reporters, on an encrypted disk.
- **Who is connecting.** Serve it over TLS or as an onion service, behind a proxy that keeps no log. It keeps no request log itself, but it does log the time of a server error, and of an overload along with an alias of the busiest tokens.
- **A source from someone who pads a batch.** One person can take many tokens.

## What's checked
**Proved,** of the functions that choose and shuffle a batch and that search bytes:
- With enough different tokens, everything that's held is chosen. Otherwise, just what has waited the long wait and whose source allows a small batch. So nobody is in a batch below the minimum against their will, and one token can't fill a batch. Gathering what's held, and saving the batch, are checked and tested as below.
- Shuffling neither loses nor repeats a submission. That every order is as likely as any other is only tested.
- The search for a sequence of bytes reports only real places, and all of them unless it reaches its limit. Turning a word into those sequences, folding case and merging the places are only tested.

**Checked on every change** to the stored data, which is refused otherwise:
- A batch has exactly the confirmed files that were taken for it, meets the minimum or has everyone's consent and long wait, and never changes afterward.
- Only a source can add, confirm or withdraw their submissions, or change their choice.

**Only tested:** what reporters' replies show, who may read what, that words and file names are never saved or logged, and that a document is released once despite crashes, a bad disk and races. The whole server is compared with a plain model, and test/largest.py runs the largest file and a full box through the built program.
