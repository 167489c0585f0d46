# Masking Across the Seams

Customers sometimes type card numbers into a support chat. Shift leads upload those transcripts for
review, and this program masks the cards on the way in. An operator runs it as a TCP server, and each
shift lead runs its `send` command to upload a transcript and get a masked copy back.

A transcript arrives in pieces, in any order, so a card may straddle several. The server writes each
stretch of masked text as soon as the missing pieces can't change it. Digits that might still belong to
a card stay in memory, and if a restart loses them, the server asks for them again.

A card number is 13 to 19 digits that pass Luhn's check, with up to three spaces or dashes between any
two of them, and no digit right before or after. Each of its digits becomes `*`, and every other byte is
left alone. Besides ASCII's space and dash, these count, in UTF-8 and in any mix: U+00A0, U+2007, U+2009,
U+202F, U+2010 to U+2015, and U+2212. Some cards stay readable, so read the [limits](#limits) before you
pass a transcript on.

## Try it

Run this in bash, from the project's folder. It builds the program, starts a server, and sends a file.

```bash
stet build
mkdir -p tmp/demo && cd tmp/demo
export TOKEN=change-this-long-token
TOKENS=ann:$TOKEN ../main --listen 127.0.0.1:9000 --data data > server.log 2>&1 &

echo 'Use card 4111 1111 1111-1111, thx' > chat.log
../main send --to 127.0.0.1:9000 --name chat --out safe.txt chat.log
cat safe.txt safe.txt.positions
```

The last two commands print a summary, the masked text, and the card's offset and size in bytes:

```text
chat: 34 bytes, 34 sent, 1 masked
Use card **** **** ****-****, thx
MASKED 9 19
```

The server has its own copies, which are chat.txt and chat.positions in data/transcripts/ann. When you're
done, stop it with `kill $!`.

## The commands

    tmp/main --listen HOST:PORT --data FOLDER [--min-digits N] [--max-digits N] [--check luhn|any]
    tmp/main send --to HOST:PORT --name NAME [--id ID] [--out COPY] [--wait SECONDS] FILE
    tmp/main list --to HOST:PORT [--wait SECONDS]
    tmp/main delete --to HOST:PORT --name NAME [--wait SECONDS]

**The server** reads who may upload from the variable `TOKENS`, as `name:token` pairs with commas between
them. It won't start if a name has a slash or is `.` or `..`. Its last three flags change what counts as
a card, with lengths from 1 to 19. An upload keeps the rules that it was opened with. The other commands
sign in with the token in the variable `TOKEN`.

**`send`** uploads FILE, reads all of the masked text back, and compares it with FILE as it is then. The
digits in the listed positions have to be `*`, and every other byte the same. Its summary gives the size,
the bytes that the server accepted in this run, and the number of positions.

- Running it again carries on where it stopped. If its upload is deleted while it runs, it fails with
  `unknown_upload`.
- The id tells this transcript from another with the same name and size. It's FILE's modification time in
  seconds since 1970, unless `--id` gives one. A name or an id is 1 to 100 of `a-z`, `0-9`, `-` and `_`.
- Once the comparison has passed, `--out` saves the positions as COPY.positions and the masked text as
  COPY. Each replaces any earlier file whole.

**`list`** prints `UPLOAD name size needed id` for each of your uploads, in byte order of their names.
`needed` is how many bytes the server still wants, and the id is left out if there's none.

**`delete`** removes an upload if there is one, and prints nothing.

If the server can't be reached, drops the connection, is silent or is busy, a command keeps trying. It
gives up after `--wait` seconds (300 by default, 1 to 86,400) in which no piece was accepted and no text
was read back. Raise that for a very large transcript, which can take minutes to open or finish.

### When a command fails

It prints nothing on standard output, and exits with 1, or with 2 for a wrong command line. Its message
says what to do next, and gives one of [the server's reasons](#the-servers-reasons) or one of these:

| Reason | Meaning |
|-|-|
| `no_token` | `TOKEN` is empty, or has a line break. |
| `unreadable`, `too_large` | FILE can't be read or isn't a regular file, or it's over 16 GiB. |
| `same_file` | Saving COPY or COPY.positions would replace FILE. |
| `differs` | The server's text isn't FILE's, as when an id is reused or FILE changes. Don't pass it on. |
| `gave_up` | There was no progress for `--wait`. The message has the last trouble. |
| `bad_reply` | A reply made no sense. |
| `cant_save`, `temp_file`, `output_lost` | The copies, the temporary file or standard output can't be written. |
| `interrupted` | A signal such as Ctrl-C stopped it. It then ends by that signal. |

If `differs` comes from a wrong byte, three more lines show the first one, with 30 bytes on each side:

    at byte 46, line 2
    file:   09:15 customer: my parcel is lost?09:16 agent: so sorry about
    server: 09:15 customer: my parcel is late?09:16 agent: so sorry about

Bytes count from 0 and lines from 1, and a byte that isn't printable ASCII is shown as `?`. Both lines
show `*` for the token, for the digits in the listed positions, and for any card by the upload's rules or
the usual ones. If the lines look the same, the wrong byte is one of those, and the server's text may have
a readable card.

## The protocol

You only need this to write a client of your own. A request is one line, and its reply ends with a line
that's `OK` or `ERR reason`. Offsets and sizes are in bytes. Requests may be pipelined, and several
connections may work on one upload.

| Request | What it does | Lines before `OK` |
|-|-|-|
| `AUTH token` | Signs in. It has to come first. | |
| `OPEN name size id` | Starts an upload, or resumes it. The id may be left out. | `NEED offset size` for each span to send |
| `BEGIN name size id file…` | Does what `OPEN` does, and gives the upload's tag and rules. Each `file`, if there are any, is the `device:inode` of one that mustn't change. | `TAG tag`, `RULES min max check separators`, and the `NEED` lines |
| `TAG name` | Gives the upload's tag, or 0 if there's no upload. | `TAG tag` |
| `PIECE name offset size sha256` | Adds the `size` bytes that follow the line. The checksum is in hex. Pieces may overlap or repeat. | |
| `READ name offset size` | Reads masked text, up to the first byte that isn't released. | `TEXT n`, then n bytes and a line feed |
| `FINISH name` | Lists the cards, and saves that list. If anything is missing, it sends the `NEED` lines and `ERR incomplete`. | `MASKED offset size` for each card |
| `DELETE name` | Removes an upload and its files. | |
| `LIST` | Lists your uploads. | the lines that `list` prints |

The usual rules are `RULES 13 19 luhn wide`. A client has to do three things:

- **Keep the transcript until `FINISH` says `OK`,** and send whatever that asks for. A piece's `OK` doesn't
  cover its undecided edges, and the server's file has zero bytes where nothing has been released.
- **Give each transcript an id of its own,** or another text with the same name and size resumes the
  first. Only `OPEN` and `BEGIN` check the id, so wait for their `OK` before you go on. Don't use a
  checksum of the text, since someone who had that and the masked file could try digits until they matched.
- **Use the upload's tag,** or a late request can reach a later upload of that name. A tag is a number
  that the server gives each upload for life. `OPEN`, `PIECE`, `READ`, `FINISH` and `DELETE` take
  `name@tag` in place of the name, and then only act on that upload. Once it's gone, `DELETE` says `OK`,
  and the others say `unknown_upload`. So send `BEGIN` once, and resume by `OPEN` with its tag. To delete,
  ask `TAG` once, and send `DELETE` with that tag as often as it takes, even if it's 0.

With the server from [Try it](#try-it) still running, this sends a transcript with its second half first.
Each request waits for the reply to the one before, and the last reply is `MASKED 9 19` and `OK`.

```bash
ask() {
  printf '%s\n%s' "$1" "$2" >&3
  while read -r line <&3; do echo "$line"; [[ $line == OK || $line == ERR* ]] && break; done
  [[ $line == OK ]]
}
piece() { ask "PIECE note@$tag $1 ${#2} $(printf %s "$2" | sha256sum | cut -c1-64)" "$2"; }

exec 3<>/dev/tcp/127.0.0.1/9000
ask "AUTH $TOKEN" &&
  reply=$(ask 'BEGIN note 33 2027-01-08') && read -r _ tag <<< "$reply" &&
  piece 16 '11 1111-1111, thx' && piece 0 'Use card 4111 11' &&
  ask "FINISH note@$tag"
```

### The server's reasons

| Reason | Meaning |
|-|-|
| `denied`, `bad_request` | The token or the line is wrong. The server closes the connection. |
| `unknown_upload`, `other_size` | You have no such upload, or it has a different size. |
| `other_transcript` | The upload has that size, but a different id. Having no id differs from every id. |
| `out_of_range` | The bytes go past the end of the transcript. |
| `checksum` | The piece was damaged. |
| `conflict` | The piece differs from what the server still has at that place. Any digit matches a mask. |
| `incomplete` | Some of the transcript is still needed. |
| `damaged` | The upload's .txt or .marks file is missing or has the wrong length. Delete the upload and send it again. |
| `utf16` | The transcript begins with FF FE or FE FF, and **what was uploaded of it isn't masked.** Delete that, and send it in UTF-8. |
| `same_file` | FILE, or another file that `BEGIN` named, is this upload's .txt, .marks, .positions or .draft. Nothing was changed. |
| `too_many_uploads` | You have 10,000, and have to delete one. |
| `too_scattered` | The upload has at least 100,000 gaps and edges. Send its first `NEED` next. |
| `try_later` | The server is busy, or its disk is full or failing. Send the request again. |

## Limits

### If you pass a transcript on

**Cards stay readable in these cases, and `send` still succeeds:**

- The file is compressed, or it's UTF-16 or UTF-32 that doesn't begin with FF FE or FE FF.
- The card is written in full-width digits.
- Something other than the listed spaces and dashes parts its digits. That includes a tab, a dot, a line
  break, Windows-1252's no-break space, and a JSON or HTML escape such as `\u00a0` or `&nbsp;`.
- It touches another digit, as when it runs into its security code, or in `card%204111111111111111`.
  Most long order numbers would otherwise be masked.
- Its upload was opened by an older build, and its spaces or dashes aren't ASCII's. `RULES` then says
  `ascii` in place of `wide`. Delete the upload and send it again.

Other numbers are masked by chance, such as a tenth of times in milliseconds, and some ranges of dates.
Only cards are masked, so if FILE has your token in it, so do COPY and the server's text.

### If you run `send` or `delete`

- `send` trusts the list of positions. It doesn't notice a card that the server left readable, or a reused
  id if the two files only differ in masked digits.
- It finds a reused id or a changed FILE after the upload. By then the server may hold a mix of two texts,
  with a card readable where they meet, so delete an upload that `differs`.
- Two sends at once to one `--out` can leave COPY with the other's positions. A `kill -9`, a crash, a power
  cut or a failing disk can leave a new COPY.positions beside the old COPY.
- A crash, a power cut, a second Ctrl-C, or a signal other than SIGINT, SIGTERM and SIGHUP can leave a
  hidden draft beside COPY. The next `--out` with that name removes it.
- Never send from a network mount of the server's folder, since `same_file` can't see through one. By rare
  chance it can also refuse a FILE on another machine, and sending a copy gets round that.
- A list of more than 16,384 positions takes 16 bytes for each, in a nameless file in `TMPDIR` or /tmp.
- A command keeps to the upload that its first answer is about. Until that comes, it takes whichever upload
  has the name by then.

### If you run the server

- The connection isn't encrypted, so have other machines reach it through a TLS or SSH tunnel. Turn off
  swap and core dumps too, or the system could put the server's memory on disk.
- A token's holder is trusted with the cards in their own uploads. `conflict` says whether a guess at a
  held digit is right, so they can read a card that's still undecided.
- A token over 507 bytes can't sign in.
- Users have no quota of disk or memory. Each upload can take 18 GiB of disk, and 5 MB or more of memory if
  it's scattered. When either runs out, other users' uploads fail too.
- data/transcripts can't be a link, and nor can a user's folder in it. Keep nothing of your own there,
  since opening or deleting an upload removes whatever has the name of one of its files.
- Restoring older records beside newer files can make `FINISH` say `OK` for text that never arrived. `send`
  notices.
- Upgrade the server before the commands, which get `bad_request` from one that has no tags.

### If you write a client

- A transcript can have up to 16 GiB, and a piece or a read up to 1 MiB.
- `FINISH` only checks the lengths of an upload's files. It doesn't notice if something else has changed
  their bytes.
- A `BEGIN` that arrives after its upload was deleted can start an empty one, if the name is free. It
  doesn't change an upload that's there.

## What's proved

**Masking.** These hold for every transcript and any rules. The pieces may come in any order and end
anywhere, the server may restart, and a save may fail partway.

- Each byte of the file is always zero or its final value, however the missing pieces turn out. So no digit
  of a possible card is in the file, and `READ` only gives bytes that are final.
- A piece of the transcript is never refused as a conflict, and judging it can't panic. A piece that is
  refused as a conflict changes no text.
- The server asks for every byte that never came, and for none that it has taken since the last restart.
- Only digits wait in memory, each within 181 bytes of a missing byte. So once nothing is missing, all of
  the transcript is written.
- The finished file is the same whatever the pieces were, and so are the marks that record where its cards
  are. Turning the marks into positions is only tested.

These suppose that the client sends the same bytes each time. Even if it doesn't, judging a piece never
takes the mask off a digit that's marked. They're proved of the server's own code for judging pieces, with
the upload kept in plain lists. That the real files and tables hold the same is only tested.

**The server's steps.**

- A piece is only used if it matches its checksum. Its text is synced before its marks are written, and
  both before the server records it. Adding it writes no other file but the server's records.
- A request only names uploads of the user who signed in on its connection. That users' files are kept
  apart is only tested.
- `OPEN` and `BEGIN` only resume an upload that has the size and the id that they were given.
- With a tag, `PIECE` only writes text, and `FINISH` only saves a list, after finding an upload with that
  tag. `DELETE` removes no upload or file if it finds another, and `OPEN` creates no files. It's only tested
  that the upload can't be replaced in between, and that the right tag is sent and passed on.
- `BEGIN` only creates an upload's files after its check for FILE has passed. `FINISH` only saves a list
  after its checks for missing text, damage and UTF-16 have passed. What those checks find is only tested.

**`send`.**

- It only succeeds, or saves COPY.positions, once every byte of FILE has passed the comparison. That COPY
  waits for this too is only tested, as is what goes into both files.
- A stretch of text passes exactly if it's FILE's with just the digits in the given positions masked.
  Getting the text from the server and finding each stretch's positions are only tested.
- The byte that the comparison gives as wrong has failed it, and every byte before it has passed.
- A `file:` or `server:` line has no digit where that side's text has a card, by the upload's rules or the
  usual ones, even if only part of the card is shown. The rest of those lines is only tested.
- It writes no file except to save the copies or to store positions. It only saves the copies after its
  check that they aren't FILE has passed. What that check finds is only tested.

That the right rules are used is only tested, both for an upload and for those two lines. The proofs trust
the library's unproved code, such as the store's. They suppose that memory and time don't run out, and that
the request or command isn't interrupted.

## What's only tested

Everything else is only tested. These are the main things that the tests check:

- A digit is cleared as soon as it can be, and the finished file and its positions match a plain model's.
- Two uploads whose cards differ in every digit give the same writes and log, byte for byte.
- No reply to one user depends on what another does, while the disk and memory have room. How long a reply
  takes isn't compared.
- Uploads resume after kills, power cuts and disk faults, and so do those that an earlier build saved.
  Clients can work at the same time, and a `DELETE` that succeeds leaves no file.
- The commands cope with a server that refuses, stalls, drops the connection or talks nonsense.
- No late request of a command touches a later upload. That two uploads never get one tag is left to
  chance, at 1 in 2^62.
- `send` never changes FILE, and writes or prints no card's digit. It only writes the token if FILE has it.
- Each copy is the old one or the new through kills, power cuts and disk faults, and a signal that can be
  caught leaves both old or both new.
- The built program reaches both quotas, and sends 2,000,000 cards through two kills of the server in under
  32 MB of memory. In one run by hand, 16 GiB with 268 million cards took 6 minutes.

To run the proofs and the tests, use `stet prove --thorough` and `stet test --thorough --scripts`.
[AGENTS.md](AGENTS.md) has a map of the code, and [NOTES.md](NOTES.md) has the finer rules.
