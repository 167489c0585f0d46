# Masking Across the Seams

A TCP server that masks payment card numbers in transcripts that arrive as unordered pieces. It
writes each stretch of masked text as soon as the missing pieces can't change it, and keeps only the
undecided digits at the edges in memory. If a restart loses those, it asks for them again.

A card number is 13 to 19 digits that pass Luhn's check, with up to three spaces or dashes between
any two of them, and no digit right before or after. Each of its digits becomes `*`. Besides ASCII's
space and dash, these count, in UTF-8 and in any mix: U+00A0, U+2007, U+2009, U+202F, U+2010 to
U+2015, and U+2212. Anything else ends a number, such as a tab, a dot, a line break or an incomplete
character.

## Sending a transcript

`stet build` makes the program, tmp/main. Its commands sign in with the token in the variable `TOKEN`:

    tmp/main send --to HOST:PORT --name NAME [--id ID] [--out COPY] FILE
    tmp/main list --to HOST:PORT
    tmp/main delete --to HOST:PORT --name NAME

**`send`** uploads FILE, reads all of the masked text back, and compares it with FILE as it is then.
The digits in the listed positions have to be `*`, and every other byte the same. It then prints a line
such as `chat: 33 bytes, 33 sent, 1 masked`, which gives the size, the bytes that the server accepted
in this run, and the number of positions.

- Running it again carries on where it stopped. It never deletes an upload, and fails with
  `unknown_upload` if its own is deleted meanwhile.
- The id is FILE's modification time in seconds since 1970, unless `--id` gives one. A name or an id is
  1 to 100 of `a-z`, `0-9`, `-` and `_`.
- `--out` saves the `MASKED` lines as COPY.positions, and then the masked text as COPY. Each replaces
  any earlier file whole, and only once the check has passed.
- A signal leaves both files old or both new. One that comes just as they're replaced is ignored, and
  `send` finishes.
- Masking leaves every other byte alone, so if FILE has the token in it, so do COPY and the server's text.

**`list`** prints `UPLOAD name size needed id` for each of your uploads, where `needed` is how many
bytes the server still wants. **`delete`** removes an upload if there is one, and prints nothing.

`send` and `delete` keep to the upload that the first answer they receive is about. Nothing that they send
for it can touch a later one, however late it arrives. They need a server that has tags (below), and get
`bad_request` from an older one.

If the server can't be reached, drops the connection, is silent or is busy, a command keeps trying. It
gives up after `--wait SECONDS` (300 by default, 1 to 86,400) in which no piece was accepted and no text
was read back. The server can take minutes to open or finish a very large transcript, so raise it if
`send` gives up on one.

A command that fails prints nothing on standard output, and exits with 1, or with 2 for a wrong command
line. Its message says what to do next, and has one of the server's reasons (below) or one of these:

| Reason | Meaning |
|-|-|
| `no_token` | `TOKEN` is empty, or has a line break. |
| `unreadable`, `too_large`, `utf16` | FILE can't be read or isn't a regular file, is over 16 GiB, or begins with FF FE or FE FF. |
| `same_file` | Saving COPY or COPY.positions would replace FILE, or FILE is where the server keeps this upload. |
| `differs` | The server's text isn't FILE's, as when an id is reused or FILE changes. Don't pass it on. |
| `gave_up` | There was no progress for `--wait`. The message has the last trouble. |
| `bad_reply` | A reply made no sense. |
| `cant_save`, `temp_file`, `output_lost` | The copies, the temporary file or standard output can't be written. |
| `interrupted` | A signal such as Ctrl-C stopped it. It then ends by that signal. |

If `differs` comes from a wrong byte, three more lines show the first one:

    seams: differs: The server's text isn't FILE's, so don't pass it on. Once nothing is writing FILE, delete the upload and send it again, or use another name.
    at byte 46, line 2
    file:   09:15 customer: my parcel is lost?09:16 agent: so sorry about
    server: 09:15 customer: my parcel is late?09:16 agent: so sorry about

- Bytes count from 0, and FILE's lines from 1. Each text runs from 30 bytes before that one to 30 after
  it. The server's ends early if the server goes away.
- Each byte that isn't printable ASCII is shown as `?`.
- **Cards and the token are shown as `*`,** on both lines, whichever side has them. So are the digits in
  the listed positions. If the lines look the same, the wrong byte is one of those. The server's text
  may then have a readable card.
- That's every card by the rules that the upload was opened with, and every card by the usual ones.
  Other numbers are shown.

With no wrong byte to show, as when FILE has grown or was only touched, the message is one line.

## Running the server

    TOKENS=ann:change-this-long-token tmp/main --listen 127.0.0.1:9000 --data data

`TOKENS` lists who may upload, as `name:token` pairs with commas between them. The server won't
start if a name has a slash or is `.` or `..`. `--min-digits N`, `--max-digits N` (1 to 19) and
`--check luhn|any` change the rules for new uploads.

This sends a transcript by hand from bash, with its second half first:

    piece() { printf 'PIECE chat %s %s %s\n%s' "$1" "${#2}" "$(printf %s "$2" | sha256sum | cut -c1-64)" "$2"; }
    exec 3<>/dev/tcp/127.0.0.1/9000
    {
      echo 'AUTH change-this-long-token'
      echo 'OPEN chat 33 2027-01-08'
      piece 16 '11 1111-1111, thx'
      piece 0 'Use card 4111 11'
      echo 'FINISH chat'
    } >&3
    head -n 7 <&3
    cat data/transcripts/ann/chat.txt

The replies end with `MASKED 9 19` and `OK`, and the file reads `Use card **** **** ****-****, thx`.
The list is also saved beside it, as `chat.positions`. Until that exists, the text may have zero
bytes where nothing has been released. Only pass a file on once `FINISH` has said `OK`.

The connection isn't encrypted, so reach it from other machines through a TLS or SSH tunnel. Turn off
swap and core dumps too, or the system could put the server's memory on disk.

## The protocol

A request is one line, and its reply ends with a line that's `OK` or `ERR reason`. Offsets and sizes
are in bytes. Requests may be pipelined, and several connections may work on one upload.

| Request | What it does | Lines before `OK` |
|-|-|-|
| `AUTH token` | Signs in. It has to come first. | |
| `OPEN name size id` | Starts an upload, or resumes it. The id may be left out. | `NEED offset size` for each span to send |
| `BEGIN name size id file…` | Does what `OPEN` does, and gives the upload's tag and the rules that it was opened with. Each `file` is the `device:inode` numbers of one that mustn't change, and there may be none. | `TAG tag`, `RULES min max check separators`, then the `NEED` lines |
| `TAG name` | Gives the upload's tag, or 0 if there's no upload. | `TAG tag` |
| `PIECE name offset size sha256` | Adds the `size` bytes that follow the line. The checksum is in hex. Pieces may overlap or repeat. | |
| `READ name offset size` | Reads masked text, up to the first byte that isn't released. | `TEXT n`, then n bytes and a newline |
| `FINISH name` | Lists the cards. If anything is missing, it sends the `NEED` lines and `ERR incomplete`. | `MASKED offset size` for each card |
| `DELETE name` | Removes an upload and its files. | |
| `LIST` | Lists your uploads, in byte order of their names. `needed` is how many bytes `OPEN` would ask for now. | `UPLOAD name size needed id` for each, with no id if it has none |

The usual rules are `RULES 13 19 luhn wide`. An older upload may have `ascii` in place of `wide`, if only
ASCII's space and dash count in it.

A piece's `OK` doesn't cover its undecided edges, which a restart loses. So keep the transcript until
`FINISH` succeeds, and send whatever that asks for.

**Give each transcript an id of its own,** such as its export's date. Without one, another text with
the same name and size resumes the first, and gets its result or a mix of the two. An upload keeps
its id for life. Only `OPEN` and `BEGIN` check it, so wait for that `OK` before you send pieces or
`FINISH`.
**Don't use a checksum of the text as the id.** The id is saved, and someone who has it and the
masked file could try digits until they match.

**Use the upload's tag,** or a request that's late or sent again can reach a later upload of that name.
A tag is a number that the server gives each upload for life, and a later one gets another, even with
the same name, size and id. `OPEN`, `PIECE`, `READ`, `FINISH` and `DELETE` take `name@tag` in place of
the name, and then only act on that upload. Once it's gone, `DELETE` says `OK`, and the others say
`unknown_upload`. `OPEN` with a tag never starts an upload.

- To send, start with `BEGIN`, and put its tag in every later request, as in `FINISH chat@5731`. After
  a lost connection, resume by `OPEN` with that tag, and not by another `BEGIN`.
- To delete, ask `TAG` once, and send `DELETE` with that tag as often as it takes, even if it's 0.

| Reason | Meaning |
|-|-|
| `denied`, `bad_request` | The token or the line is wrong. The server closes the connection. |
| `unknown_upload`, `other_size` | You have no such upload, or it has a different size. |
| `other_transcript` | The upload has that size, but a different id. Having no id differs from every id. |
| `out_of_range` | The bytes go past the end of the transcript. |
| `checksum` | The piece was damaged. |
| `conflict` | The piece differs from what the server still has at that place. Any digit matches a mask. |
| `incomplete` | Some of the transcript is still needed. |
| `damaged` | The upload's `.txt` or `.marks` file is missing or has the wrong length. Delete the upload and send it again. |
| `utf16` | The transcript begins with the bytes FF FE or FE FF. **Its file isn't masked.** Delete it, convert it to UTF-8 and send it again. |
| `same_file` | A file that `BEGIN` named is this upload's `.txt`, `.marks`, `.positions` or `.draft`. Nothing was changed. |
| `too_many_uploads` | You have 10,000, and have to delete one. |
| `too_scattered` | The upload has at least 100,000 gaps and edges. Send its first `NEED` next. |
| `try_later` | The server is busy, or its disk is full or failing. Send the request again. |

`FINISH` checks for `incomplete`, then `damaged`, then `utf16`. With the last two it sends no other
line, saves no list, and leaves an earlier list as it was.

A name or an id is 1 to 100 of `a-z`, `0-9`, `-` and `_`. A transcript can have up to 16 GiB, and a
piece or a read up to 1 MiB. The first `OPEN` fills the whole file with zeros, so it takes a while for
a large transcript.

## Limits

- The operator gives the length and check digit rules, by flags. An uploader can't change them.
- A card can't touch another digit, since most long order numbers would otherwise be masked by chance.
  So one that runs straight into its security code stays readable, and so does one in a URL, as in
  `card%204111111111111111`.
- An upload that was opened when only ASCII's space and dash counted keeps that rule. Delete it and
  send it again to have the others count.
- UTF-16 that doesn't begin with FF FE or FE FF goes unnoticed. Its cards stay readable, and `FINISH`
  says `OK`.
- `FINISH` only checks the lengths of an upload's files. It doesn't notice if something else has
  changed their bytes.
- A token's holder is trusted with the cards in their own uploads. `conflict` says whether a guess at
  a held digit is right, so they can read a card that's still undecided.
- Users have no quota of disk or memory. Each `OPEN` can take 18 GiB of disk, and each of a user's
  10,000 uploads 5 MB or more of memory if it's scattered. When either runs out, other users' uploads
  fail too.
- `send` trusts the list of positions. It doesn't notice a card that the server left readable, or a
  reused id if the two files only differ in masked digits.
- `send` finds a reused id or a changed FILE after the upload. By then the server may hold a mix of
  two texts, with a card readable where they meet, so delete an upload that `differs`.
- The server tells that FILE is one of the upload's own files by its device and inode numbers, when
  `send` begins. That sees through links, but not through a network mount of the server's folder, so never
  send from one. By rare chance a FILE on another machine has the same numbers and is refused, and a
  copy of it won't be.
- Keep nothing of your own in the server's folder. A `delete` or another client's `OPEN` removes
  whatever has the name of one of that upload's files.
- A command that's still waiting for its first answer is like one that's started later, and takes
  whichever upload has the name by then.
- A `BEGIN` that arrives after its upload was deleted can start an empty one, if the name is free. It
  doesn't change an upload that's there.
- `send` keeps a list of more than 16,384 positions in a file with no name, in `TMPDIR` or /tmp. It
  takes 16 bytes for each.
- A `kill -9`, a crash such as SIGABRT, or a power cut can leave a hidden draft beside COPY, which the
  next `--out` with that name removes. That, or a failing disk, can also leave a new COPY.positions
  beside the old COPY. A draft can also stay after a second Ctrl-C, or a signal other than SIGINT, SIGTERM
  and SIGHUP.

## What's proved

**About masking.** These hold for every transcript and any length and check digit rules. The pieces
may come in any order and end anywhere, even inside a space or a dash. The server may restart, and a
save may fail partway.

- At every point, each byte of the file is zero or its final value. That's `*` for a digit of a card,
  and the byte that was sent for anything else. This holds for every way that the missing pieces could
  turn out, so no digit of a possible card is in the file.
- `READ` only gives bytes that are final.
- A piece of the transcript is never refused as a conflict, and judging it can't panic. A piece that
  is refused as a conflict changes no text.
- The server asks for every byte that never came, and for none that it has taken since the last restart.
- Only digits wait in memory, each within 181 bytes of a missing byte. So once nothing is missing, all
  of the transcript is written.
- The finished file is the same whatever the pieces were. So are the marks, which record the bytes that
  are within a card. Turning the marks into the list of positions is only tested.

These suppose that the client sends the same bytes each time. Even if it doesn't, judging a piece
never takes the mask off a digit that's marked.

They're proved of the server's own code for judging pieces, with the upload kept in plain lists
(`upload` in src/whole_upload.stet). That the real files and tables hold what those lists do is only
tested.

**About the server's steps:**

- A piece is only used if it matches its checksum.
- A request only names uploads of the user who signed in on its connection. That users' files are
  kept apart is only tested.
- A piece's text is synced before its marks are written, and both are synced before the server records
  the piece. Adding a piece writes no other file but the server's records.
- `OPEN` and `BEGIN` only resume an upload that has the size and the id that they were given.
- With a tag, `PIECE` only writes text, and `FINISH` only saves a list, after finding an upload with that
  tag. `DELETE` removes no upload or file if it finds another, and `OPEN` creates no files. It's only
  tested that the upload can't be replaced in between, and that the right tag is sent and passed on.
- `BEGIN` only creates an upload's files after its check for FILE has passed. What that check finds is
  only tested.
- `FINISH` only saves a list of positions after its checks for missing text, damage and UTF-16 have
  passed. What those checks find is only tested.

**About `send`:**

- It only succeeds, or saves COPY.positions, once every byte of FILE has passed the comparison. That
  COPY waits for this too is only tested, as is what goes into both files.
- A stretch of text passes exactly if it's FILE's with just the digits in the given positions masked.
  Getting the text from the server and finding each stretch's positions are only tested.
- The byte that the comparison gives as wrong has failed it, and every byte before it has passed.
- A `file:` or `server:` line has no digit at a place where that side's text has a card, by the upload's
  rules or the usual ones. That holds even if the card is only partly shown, or the text ends early. It's
  only tested that each place shows its own byte, and that the offset and the line number are printed
  correctly.
- It writes no file except to save the copies or to store positions. It only saves the copies after
  its check that they aren't FILE has passed. What that check finds is only tested.

**What all of these leave out.** That the right rules are used is only tested: the server's flags for an
upload, and for those two lines, the ones that `BEGIN` gave and the usual 13 to 19 digits with Luhn's
check. The proofs trust the library's unproved code, such as the store's. They suppose that memory and
time don't run out, and that the request or command isn't interrupted.

## What's only tested

- A digit is cleared as soon as it can be, which is compared with trying every way to fill the gaps.
- After each piece and restart, the real text, marks and `NEED` lines are `upload`'s. The finished file
  and the list of positions are a plain model's, on texts that have line breaks, zero bytes, and wide
  spaces and dashes, both whole and cut.
- No trace of a card reaches the store or the log. Two uploads whose cards differ in every digit give
  the same writes and log, byte for byte, through refusals, disk faults and a restart.
- No reply to one user depends on what another does, while the disk and the memory that they share
  have room. How long a reply takes isn't compared.
- Uploads resume after kills, power cuts and disk faults. That includes a write whose sync failed and
  that's lost later, which the proofs leave out. Clients can work at the same time.
- A `DELETE` that succeeds leaves no file, whatever failed before it. Nor does an `OPEN` that's
  stopped by a shutdown or a full disk before the upload is saved.
- An upload keeps its id through pieces and restarts. One that an earlier build saved has none, and
  keeps its old spaces and dashes.
- `FINISH` notices a file that's missing, cut or too long, and a transcript that begins as UTF-16.
- Parsing requests, checking tokens and users' names, and refusing a piece that conflicts.
- `LIST`'s lines and their order.
- The commands, against the real server and one that refuses, stalls, drops the connection or talks
  nonsense at each request. That covers resuming, giving up, several sends at once, and a FILE that
  changes.
- No request of `send` or `delete` touches a later upload, whichever one is late, and whether the command
  waits, connects again or has ended. That two uploads never get one tag is left to chance, at 1 in 2^62.
- A FILE in the server's folder stays as it was, through each kind of link.
- With signals before each file operation, both copies are old or both are new. The reason is right after
  Ctrl-C at each of those points, and if FILE goes away. test/copies.py sends real signals.
- What's shown around a wrong byte, wherever reads end and if the server goes away. That includes hiding
  the token, the listed positions and the other side's cards, and showing all other numbers.
- Each copy is the old one or the new, through kills, power cuts and disk faults. No card's digit or
  token is in what `send` writes or says, and it deletes no upload. But if FILE has the token in it, so
  does COPY.
- Both quotas, by requests. test/quotas.py takes the built server to their real sizes, and
  test/edges.py fills and deletes an upload that holds over a million digits. slow/memory.py
  deletes uploads that have filled the server's memory.

test/load.py runs the built server. At 3 GiB, with a card on every line, a shuffled upload took 30 to 110
seconds, by how busy the machine was, and 30 MB of memory.

test/send.py runs the built `send` on 2,000,000 cards, kills the server twice, and checks its memory.
It then has it find a wrong byte at their end.
By hand, 1 GiB with a card on every line took 77 seconds, and 16 GiB with one card took 10 minutes and
14 MB of memory.

## The code

- **cards** judges each byte of a text that has gaps. **cards_spec** defines a card for its proofs.
- **window** adds a piece to the stretch around it, and decides what's written and what's held.
  **window_spec** says what a window has to hold, and **whole_upload** proves what an upload comes to.
  The files that end in **_lemmas** have the longer steps of the proofs.
- **state** tracks the unwritten spans in the store, and the held digits in a table that isn't saved.
- **files** reads and writes an upload's files.
- **uploads** carries out each request, **protocol** parses them, and **talk** handles a connection.
- **commands** reads a command's options, and **send** carries out that one. **client** makes each
  request, over a **link** that connects again after trouble. **failure** has the messages.
- **check** compares the masked text with the **transcript**, by the **positions** that `FINISH` gave,
  and **copies** saves the result, while **signals** keeps it from being stopped halfway. **difference**
  shows the text around a wrong byte.
