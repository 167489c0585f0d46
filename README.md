# Masking Across the Seams

A TCP server that masks payment card numbers in transcripts that arrive as unordered pieces. It
writes each stretch of masked text as soon as the missing pieces can't change it, and keeps only the
undecided digits at the edges in memory. If a restart loses those, it asks for them again.

A card number is 13 to 19 digits that pass Luhn's check, with up to three spaces or dashes between
any two of them, and no digit right before or after. Each of its digits becomes `*`.

## Running it

    stet build
    TOKENS=ann:change-this-long-token tmp/main --listen 127.0.0.1:9000 --data data

`TOKENS` lists who may upload, as `name:token` pairs with commas between them. `--min-digits N`,
`--max-digits N` (1 to 19) and `--check luhn|any` change the rules for new uploads.

This sends a transcript from bash, with its second half first:

    piece() { printf 'PIECE chat %s %s %s\n%s' "$1" "${#2}" "$(printf %s "$2" | sha256sum | cut -c1-64)" "$2"; }
    exec 3<>/dev/tcp/127.0.0.1/9000
    {
      echo 'AUTH change-this-long-token'
      echo 'OPEN chat 33'
      piece 16 '11 1111-1111, thx'
      piece 0 'Use card 4111 11'
      echo 'FINISH chat'
    } >&3
    head -n 7 <&3
    cat data/transcripts/ann/chat.txt

The replies end with `MASKED 9 19` and `OK`, and the file reads `Use card **** **** ****-****, thx`.
The list is also saved beside it, as `chat.positions`. Until that exists, the text may have zero
bytes where nothing has been released.

The connection isn't encrypted, so reach it from other machines through a TLS or SSH tunnel. Turn off
swap and core dumps too, or the system could put the server's memory on disk.

## The protocol

A request is one line, and its reply ends with a line that's `OK` or `ERR reason`. Offsets and sizes
are in bytes. Requests may be pipelined, and several connections may work on one upload.

| Request | What it does | Lines before `OK` |
|-|-|-|
| `AUTH token` | Signs in. It has to come first. | |
| `OPEN name size` | Starts an upload, or resumes it. | `NEED offset size` for each span to send |
| `PIECE name offset size sha256` | Adds the `size` bytes that follow the line. The checksum is in hex. Pieces may overlap or repeat. | |
| `READ name offset size` | Reads masked text, up to the first byte that isn't released. | `TEXT n`, then n bytes and a newline |
| `FINISH name` | Lists the cards. If anything is missing, it sends the `NEED` lines and `ERR incomplete`. | `MASKED offset size` for each card |
| `DELETE name` | Removes an upload and its files. | |

A piece's `OK` doesn't cover its undecided edges, which a restart loses. So keep the transcript until
`FINISH` succeeds, and send whatever that asks for.

| Reason | Meaning |
|-|-|
| `denied`, `bad_request` | The token or the line is wrong. The server closes the connection. |
| `unknown_upload`, `other_size` | You have no such upload, or it has a different size. |
| `out_of_range` | The bytes go past the end of the transcript. |
| `checksum` | The piece was damaged. |
| `conflict` | The piece differs from what arrived earlier at the same place. |
| `incomplete` | Some of the transcript is still needed. |
| `too_many_uploads` | You have 10,000, and have to delete one. |
| `too_scattered` | The upload has 100,000 gaps and edges. Send its first `NEED` next. |
| `try_later` | The server is busy, or its disk is full or failing. Any request is safe to send again. |

A name is 1 to 100 of `a-z`, `0-9`, `-` and `_`. A transcript can have up to 16 GiB, and a piece or a
read up to 1 MiB. The first `OPEN` fills the whole file with zeros, so it takes a while for a large
transcript.

## What's proved

These are about the verdicts in src/cards.stet, for every text, every set of gaps and all rules:

- However the gaps are filled, a digit that's cleared isn't in a card number. This leaves out a
  number that includes a digit which was masked and then dropped from memory. That digits are only
  dropped once all their cards have been found is tested.
- However the gaps are filled, a digit that's marked as part of a card number is in one.
- Once nothing is missing, nothing is undecided.

It's also proved that a piece which is refused as a conflict leaves the text around it unchanged.

The rest is only tested:

- A digit is cleared as soon as it can be, which is compared with trying every way to fill the gaps.
- The verdicts reach the file, so that any order of pieces gives the same text and positions as a
  plain model, and no card's digits are ever written to disk or to the log.
- Uploads resume after kills, power cuts and disk faults, and clients can work at the same time.
- Checksums, sign-in, quotas, and that users can't reach each other's uploads.

test/load.py runs the built server. At 3 GiB, with a card on every line, a shuffled upload took about 30
seconds and 30 MB of memory.

## The code

- **cards** judges each byte of a text that has gaps. **cards_spec** defines a card for its proofs.
- **window** adds a piece to the stretch around it, and decides what's written and what's held.
- **state** tracks the unwritten spans in the store, and the held digits in a table that isn't saved.
- **files** reads and writes an upload's files.
- **uploads** carries out each request, **protocol** parses them, and **talk** handles a connection.
