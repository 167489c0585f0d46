# Reviews

## 2027-01-09, at 61fe7fd

No bug was found in the masking, the server or the lines that show a wrong byte. There are two in
`send --out`.

### Bugs

**1. Ctrl-C can leave a new COPY.positions beside the old COPY.**

- Input: `mon` is the line `Hi. Use card 4111 1111 1111-1111, thx`, and `tue` is the same without
  `Hi. `. Run `send --name mon --out safe.txt mon`. Then run `send --name tue --out safe.txt tue`, and
  send it SIGINT, SIGTERM or SIGHUP as soon as safe.txt.positions has been replaced.
- Right answer: both files are Monday's, or both are Tuesday's. README.md says that a `kill -9`, a power
  cut or a failing disk can mix them, and a command that fails should leave no partial result (rule 13).
- What it did: in 59 of 60 runs, safe.txt was still Monday's, with its card at 13, and
  safe.txt.positions was Tuesday's `MASKED 9 19`. Monday's list was gone, and the message (see bug 2)
  didn't say so. With SIGINT at a random moment of a repeated `send`, it happened in 29 of 500 runs on
  one line, and in 2 of 100 on 51 MB.

**2. With `--out`, `send` blames COPY's folder for failures that have nothing to do with it.** In both
cases below, FILE is 1,500,000 lines of `Use card 4111 1111 1111-1111, thx`, and the folder is fine.
The message was `cant_save: COPY or COPY.positions can't be saved (…). Check that --out is in a folder
that you may write and that has room, and run this again.`

- Input: rename FILE while its pieces are being sent, as a log rotation would. The right answer is
  `unreadable`, by README.md's table, and that's what it says without `--out`. It said `cant_save`,
  with `(missing)`.
- Input: send FILE a second time, and press Ctrl-C at a random moment. The right answer is
  `interrupted`, by the same table. It said `cant_save`, with `(canceled)`, in 19 of the 82 runs that
  the signal stopped. On smaller files, a signal just before the end also gave `output_lost`.

### For the owner to decide

Each of these was seen. All but the last two are gaps that README.md or NOTES.md already names.

- **Some cards stay readable, and `send` succeeds.** That's so for `4111111111111111123` (a card and its
  security code), `card%204111111111111111`, `4111.1111.1111.1111`, a card with a line break in it, and
  UTF-16 without a byte order mark. The lines that show a wrong byte print the first of those in full.
- **A reused id can put part of a card in COPY.** Send `4111111111111111 123`, and then the 19-digit
  card `4111111111111118 123` with the same name and id. It succeeds, and COPY is
  `**************** 123`.
- **A reused id can leave most of a card on the server's disk.** After a first piece `Hello, agent.`,
  sending the line `Use card 4111 1111 1111-1111, thx` fails with `differs`. The server's file has
  `Hello, agent. 1111 1111-1111, thx` until someone deletes it.
- **With other flags, `differs` can print a card.** With `--min-digits 12`, a `501800000009` that only
  FILE has is shown in full.
- **A token's holder can read held digits,** with ten one-byte pieces for each.
- **`FINISH` says `OK` for a text that has been overwritten with zeros.** Only `send` compares the bytes.
- **An unfinished upload whose file is cut looks like a busy server.** `send` tries until `--wait` is
  over, and then advises a longer one. Only deleting the upload helps.
- **If FILE has the token in it, so does COPY.** Rule 11 and README.md say that no file gets the token,
  but rule 10 says that COPY keeps every other byte. One of them needs an exception.
- **Two sends at once with the same `--out` can mix their results.** In 12 of 300 tries with different
  files, both succeeded, and COPY was from one and COPY.positions from the other.

### What was tried

- 450 random transcripts against a separate model, under three sets of rules. They had every kind of
  space and dash, and shuffled, overlapping pieces from two clients at once, with kills between rounds.
  The file and `READ` were checked after each piece.
- 500 pairs of texts against a model of the `differs` lines, with cards and the token near the wrong
  byte, and across the end of a read. Also a server that goes away before its line is read.
- A stranger, another user, numbers out of range, CRLF, and a pipelined upload that's then half closed.
- FILE and COPY as links, folders, pipes and each other, and with odd names and times. FILE empty, or
  cut, grown, replaced or removed while it's sent. Sending a COPY again. Signals at random moments.
- Three sends of one file through a kill, a delete during a send, and a link of 50 KB a second.
- 32 MiB each of the slowest texts (3 seconds at most), 16 million positions, and a card and a wrong
  byte at 4 GiB.

Not tried: 16 GiB, a full disk or memory, and power cuts.

## 2027-01-09, second review, at 4810394

This one looked where the first didn't. It found two more bugs, which both lose data, but only in rare
setups. The code hasn't changed, so the first review's two are still open.

### Bugs

**1. `send` overwrites FILE if it's where the server keeps that upload's text.**

- Input: on the server's machine, put the line `Use card 4111 1111 1111-1111, thx` in
  data/transcripts/ann/own.txt, with no upload named `own`. As ann, run
  `send --name own data/transcripts/ann/own.txt`.
- Right answer: FILE stays as it was (rule 11), and `send` refuses, as it does when COPY would replace FILE.
- What it did: it printed `own: 34 bytes, 34 sent, 1 masked`, and FILE was then the masked text. The
  same happened with `--out`. With 1,500,000 such lines and Ctrl-C partway, it said `Run this again to
  carry on`, but 35 of FILE's 51 MB were zeros, and that text was gone for good. In one try the second
  run then said `other_transcript`. In another it uploaded the zeros, and succeeded.

**2. A `delete` that has already succeeded can remove the upload that's sent after it.**

- Input: send a file as `a`. Then run `delete --name a` and `send --name a FILE`, as the messages
  advise, through a proxy that stalls one connection. It holds back the first `DELETE` line until
  `send` has ended, about 16 seconds later, and passes everything else at once.
- Right answer: the new upload stays. It was sent after the only `delete` had ended, and README.md says
  that any request is safe to send again.
- What it did: `delete` succeeded after 16 seconds, and `send` printed `a: 34 bytes, 34 sent, 1 masked`.
  Once the held line arrived, the upload and its files were gone, and nobody was told.

### For the owner to decide

Each of these was seen, and isn't in the first review's list.

- **Cards stay readable in more kinds of export, and `send` succeeds.** That's so for a gzip file,
  UTF-32 that begins with 00 00 FE FF, and UTF-16 with its mark after a line of ASCII. It's also so for
  groups that are parted by a no-break space or an en dash in Windows-1252, by `\u00a0` in JSON, by
  `&nbsp;`, U+200B or U+3000, for full-width digits, and for a card right after `\u2014` in JSON.
- **Times and dates are masked as cards.** Of 1,000 lines that began with a time in milliseconds, such
  as `1799456400000`, 97 lost it. Of 784 ranges like `2027-01-03 - 2027-02-14`, 156 were masked whole.
- **An id of its own doesn't protect an upload from an earlier `send` that's still running.** While the
  piece of `Hello, agent.` (id `mon`) is on its way, delete the upload, and start sending the card's
  line under that name (id `tue`). The old piece goes into the new upload. The first `send` says
  `bad_reply`, and the second `conflict`. Run again, it says `differs`, and leaves
  `Hello, agent. 1111 1111-1111, thx` on the server. README.md says that only `OPEN` checks the id.
- **Older records make `FINISH` say `OK` for a text that never arrived.** Finish `chat` (id `mon`), and
  back up the `state.*` files. Delete it, open it with the same size (id `tue`), and send `Hello`.
  Restore the backup, as the server advises when its records are damaged. `OPEN` with `mon` and `FINISH`
  then say `OK`, and the file is `Hello` and zeros. Cutting state.1 short after a kill can do that too.
- **A `send` can bring back a deleted upload.** If it's deleted just after the last read, `send` says
  `differs` where `unknown_upload` would fit, and `list` shows the upload again, with nothing sent.
- **data/transcripts, or a user's folder, can't be a link to another place.** The server starts, but
  `send` only gets `try_later` until it gives up. The log says `access is denied`. `--data` may be a link.
- **A token that's too long for a line is accepted at the start,** but can never sign in. One of 507
  bytes works, and one of 600 gets `bad_request`.

### What was tried

- 16 GiB with 268 million cards, by `send` with the usual `--wait`. It took 6 minutes, the count was
  right, and `LIST` was answered within 0.1 seconds throughout.
- A full or failing disk, by making the built program's writes, syncs, renames and reads fail one at a
  time, and on the server also from some point on. No card reached the server's file, and a second
  `send` always gave the right text and list. The copies were only mixed as README.md allows.
- 100 sends at once, also with the server limited to 128 open files, and 30 at once of one upload.
- An upload at the limit of `too_scattered`, finished by one piece, also after a restart, and by `send`.
- The server's records cut, zeroed or changed at 41 places, after a kill and after a shutdown. A second
  server on the same folder. Odd names and tokens in `TOKENS`.
- A tunnel that buffers, at 15 and 30 KB a second. `nohup`, closed or full output, odd values of
  `TMPDIR`, FILE as /dev/stdin, names that aren't UTF-8, and text that looks like the protocol.

Not tried: full memory, a disk that's really full, and power cuts.
