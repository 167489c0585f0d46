# Notes

## Rules that must always hold
1. The masked file and the list of positions are the same whatever the sizes and order of the pieces.
2. Every card number is masked, with any of README.md's spaces and dashes, even if a piece ends inside
   one. The file keeps its length, and every other byte is left alone.
3. A digit that might still belong to a card number is never written to disk. Text is released as soon
   as the missing pieces can't change it, and only undecided edges stay in memory.
4. After a crash the server asks again for exactly what it lost. `FINISH` never says `OK` while any of
   the transcript is missing, or when its text or its marks are missing or cut.
5. A damaged piece changes nothing.
6. Nobody can read or change another person's upload.
7. One upload is never taken for another. `OPEN` and `BEGIN` never resume one that has a different id.
   Nothing that a command sent for a deleted upload changes or removes a later one, even one with the
   same name, size and id.
8. `send` only succeeds, and COPY only appears, when the server's text is FILE with just the digits in
   the listed positions masked. The place that `differs` names is the first one where that fails.
9. `send` never changes FILE, and never deletes an upload.
10. `send` never puts a card's digit or the token in a file or a message, whatever the server's flags.
    But if FILE has the token in it, so does COPY, by rule 8.
11. `send`'s memory doesn't grow with FILE's size or the number of cards.
12. A command that fails prints nothing on standard output, and leaves no partial file. A signal that
    can be caught never leaves COPY and COPY.positions from different transcripts.

## Other rules
- Every stretch of digit groups that passes the rules is masked, so a group beside a card is masked
  too if it passes along with some of the card's groups.
- A position runs from a card's first digit to its last. Cards that overlap are listed as one.
- A digit is masked once a whole card around it has arrived, with the byte on each side, even if every
  way to fill a small gap would make some card. It's still held, and so asked for after a restart, while
  a second card could include it.
- An upload that was opened before there were ids has none. One from before there were tags has the
  tag 1, which no later one gets.
- An upload stays until its owner deletes it, finished or not. It takes its full size on disk, and an
  eighth more, from when it's opened, since its files are filled with zeros.
- If the server dies during a first `OPEN` or a `DELETE`, or can't tell whether it saved one, files
  may stay with no upload. The next `OPEN` or `DELETE` of that name removes them.
- A piece or a read gets `try_later` where an upload's file is missing or cut. So an upload that's
  damaged before it's complete may stay `incomplete` until it's deleted.
- `FINISH` checks for `incomplete`, then `damaged`, then `utf16`. With the last two it sends no other
  line, saves no list, and leaves an earlier list as it was.
- An upload is too scattered at 100,000 edges, or at 100,000 stretches that aren't written. An edge is
  a run of held digits, and gaps and edges that touch make one stretch.
- A FILE that's one of the upload's own files when `send` begins is refused, through any link, even if the
  upload is finished, and before its size or id is compared. Any other file in the server's folder can be
  sent.
- `send` refuses UTF-16 itself: before it connects, before `BEGIN`, and before it starts or resumes its
  pieces.
- A request's line may end with CR LF. Its first word has to be in capitals, and a checksum may be.
- A connection that's silent for a minute is closed, and so is one whose request takes five minutes
  to arrive. Its uploads can be resumed.
- `send`'s count of bytes sent leaves out a piece whose `OK` never arrived, even if the server kept it.
- A FILE that changes while it's being compared fails with `differs`, even if it was only touched or
  renamed. One that has gone before then is `unreadable`. With no wrong byte to show, the message is one
  line.
- A command connects again once the server has been silent for half of `--wait`, but at least 3 and at
  most 15 seconds. `BEGIN`, `OPEN` and `FINISH` get a second more for each 64 MiB, and each silence in a
  row doubles the time.
- A message only quotes FILE or the server around a wrong byte, so a refusal that README.md doesn't list
  counts as `bad_reply`.
- Around a wrong byte, a place where one side has a card or the token is hidden on both, since the other
  side may be the same but for one byte.
- Once it has found a wrong byte, `send` only tries for 5 seconds without progress, or `--wait` if that's
  less, to read the rest of the server's line. Any failure to read either side ends its line early, and
  the reason is still `differs`. Such a line hides the digits at its end that could begin a card, and
  four or more bytes there that begin the token.
- A signal that comes just as the copies are replaced is ignored, and `send` finishes.
- If COPY or COPY.positions is a link, the file that it leads to is replaced. Like the server's files,
  a new one can only be read by its owner.
