# Reviews

## 2027-01-09, at 61fe7fd

No bug was found in the masking, the server or the lines that show a wrong byte. There are two in
`send --out`.

### Bugs

**1. Ctrl-C can leave a new COPY.positions beside the old COPY.**

- Input: `mon` is the line `Hi. Use card 4111 1111 1111-1111, thx`, and `tue` is the same without
  `Hi. `. Run `send --name mon --out safe.txt mon`. Then run `send --name tue --out safe.txt tue`, and
  send it SIGINT, SIGTERM or SIGHUP as soon as safe.txt.positions has been replaced.
- Right answer: both files are Monday's, or both are Tuesday's. README.md says that a `kill -9`, a power
  cut or a failing disk can mix them, and a command that fails should leave no partial result (rule 13).
- What it did: in 59 of 60 runs, safe.txt was still Monday's, with its card at 13, and
  safe.txt.positions was Tuesday's `MASKED 9 19`. Monday's list was gone, and the message (see bug 2)
  didn't say so. With SIGINT at a random moment of a repeated `send`, it happened in 29 of 500 runs on
  one line, and in 2 of 100 on 51 MB.

**2. With `--out`, `send` blames COPY's folder for failures that have nothing to do with it.** In both
cases below, FILE is 1,500,000 lines of `Use card 4111 1111 1111-1111, thx`, and the folder is fine.
The message was `cant_save: COPY or COPY.positions can't be saved (…). Check that --out is in a folder
that you may write and that has room, and run this again.`

- Input: rename FILE while its pieces are being sent, as a log rotation would. The right answer is
  `unreadable`, by README.md's table, and that's what it says without `--out`. It said `cant_save`,
  with `(missing)`.
- Input: send FILE a second time, and press Ctrl-C at a random moment. The right answer is
  `interrupted`, by the same table. It said `cant_save`, with `(canceled)`, in 19 of the 82 runs that
  the signal stopped. On smaller files, a signal just before the end also gave `output_lost`.

### For the owner to decide

Each of these was seen. All but the last two are gaps that README.md or NOTES.md already names.

- **Some cards stay readable, and `send` succeeds.** That's so for `4111111111111111123` (a card and its
  security code), `card%204111111111111111`, `4111.1111.1111.1111`, a card with a line break in it, and
  UTF-16 without a byte order mark. The lines that show a wrong byte print the first of those in full.
- **A reused id can put part of a card in COPY.** Send `4111111111111111 123`, and then the 19-digit
  card `4111111111111118 123` with the same name and id. It succeeds, and COPY is
  `**************** 123`.
- **A reused id can leave most of a card on the server's disk.** After a first piece `Hello, agent.`,
  sending the line `Use card 4111 1111 1111-1111, thx` fails with `differs`. The server's file has
  `Hello, agent. 1111 1111-1111, thx` until someone deletes it.
- **With other flags, `differs` can print a card.** With `--min-digits 12`, a `501800000009` that only
  FILE has is shown in full.
- **A token's holder can read held digits,** with ten one-byte pieces for each.
- **`FINISH` says `OK` for a text that has been overwritten with zeros.** Only `send` compares the bytes.
- **An unfinished upload whose file is cut looks like a busy server.** `send` tries until `--wait` is
  over, and then advises a longer one. Only deleting the upload helps.
- **If FILE has the token in it, so does COPY.** Rule 11 and README.md say that no file gets the token,
  but rule 10 says that COPY keeps every other byte. One of them needs an exception.
- **Two sends at once with the same `--out` can mix their results.** In 12 of 300 tries with different
  files, both succeeded, and COPY was from one and COPY.positions from the other.

### What was tried

- 450 random transcripts against a separate model, under three sets of rules. They had every kind of
  space and dash, and shuffled, overlapping pieces from two clients at once, with kills between rounds.
  The file and `READ` were checked after each piece.
- 500 pairs of texts against a model of the `differs` lines, with cards and the token near the wrong
  byte, and across the end of a read. Also a server that goes away before its line is read.
- A stranger, another user, numbers out of range, CRLF, and a pipelined upload that's then half closed.
- FILE and COPY as links, folders, pipes and each other, and with odd names and times. FILE empty, or
  cut, grown, replaced or removed while it's sent. Sending a COPY again. Signals at random moments.
- Three sends of one file through a kill, a delete during a send, and a link of 50 KB a second.
- 32 MiB each of the slowest texts (3 seconds at most), 16 million positions, and a card and a wrong
  byte at 4 GiB.

Not tried: 16 GiB, a full disk or memory, and power cuts.
