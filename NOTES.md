# Notes

## Open questions
- Should the server remember deleted uploads? It doesn't, so a `BEGIN` that arrives after the delete can
  start an empty upload under a free name, which a `send` with another id then has to delete. It never
  changes a later upload, so rule 15 holds.

## Rules that must always hold
1. The masked file and the list of positions are the same whatever the sizes and order of the pieces.
2. A digit that might still belong to a card number is never written to disk.
3. Every card number is masked. The file keeps its length, and every other byte is left alone. That
   holds with any of README.md's spaces and dashes, even if a piece ends inside one.
4. Text is released as soon as the missing pieces can't change it, and only undecided edges stay in
   memory.
5. After a crash the server asks again for exactly what it lost, and it never calls a transcript
   finished while any of it is missing.
6. A damaged piece changes nothing.
7. Nobody can read or change another person's upload.
8. `OPEN` and `BEGIN` never resume an upload that has a different id.
9. `FINISH` never says `OK` when the text or its marks are missing or cut.
10. `send` only succeeds, and COPY only appears, when the server's text is FILE with just the digits in
    the listed positions masked.
11. `send` never changes FILE, and never puts a card's digit or the token in a file or a message,
    whatever the server's flags. But if FILE has the token in it, so does COPY, by rule 10.
12. `send` never deletes an upload, and its memory doesn't grow with FILE's size or the number of cards.
13. A command that fails prints nothing on standard output, and leaves no partial file.
14. The place that `differs` names is the first one where the comparison fails. Showing it never changes
    whether `send` succeeds, what it then prints and saves, or the reason for which it fails.
15. Nothing that a command sent for a deleted upload changes or removes a later one, even one with the
    same name, size and id.
16. A signal that can be caught never leaves COPY and COPY.positions from different transcripts.

## Other rules
- Every stretch of digit groups that passes the rules is masked, so a group beside a card is masked
  too if it passes along with some of the card's groups.
- A position runs from a card's first digit to its last. Cards that overlap are listed as one.
- A digit is masked once a whole card around it has arrived, with the byte on each side. It waits for
  that even in the rare case where every way to fill a small gap would make some card.
- A masked digit is also held, and so asked for after a restart, while a second card could include it.
- An upload keeps the rules that it was opened with, even if the server restarts with other flags.
- An upload that was opened before there were ids has none. One from before there were tags has the
  tag 1, which no later one gets.
- An upload stays until its owner deletes it, finished or not. It takes its full size on disk, and an
  eighth more, from when it's opened.
- If the server dies during a first `OPEN` or a `DELETE`, or can't tell whether it saved one, files
  may stay with no upload. The next `OPEN` or `DELETE` of that name removes them.
- A piece or a read gets `try_later` where an upload's file is missing or cut. So an upload that's
  damaged before it's complete may stay `incomplete` until it's deleted.
- An upload is too scattered at 100,000 edges, or at 100,000 stretches that aren't written. An edge is
  a run of held digits, and gaps and edges that touch make one stretch.
- A FILE that's one of the upload's own files is refused even if the upload is finished, and before its
  size or id is compared. Any other file in the server's folder can be sent.
- Deleting an upload that doesn't exist succeeds.
- A connection that's silent for a minute is closed, and so is one whose request takes five minutes
  to arrive. Its uploads can be resumed.
- SENT leaves out a piece whose `OK` never arrived, even if the server kept it.
- A FILE that changes while it's being compared fails with `differs`, even if it was only touched or
  renamed. One that has gone before then is `unreadable`.
- A command connects again once the server has been silent for half of `--wait`, but at least 3 and at
  most 15 seconds. `BEGIN`, `OPEN` and `FINISH` get a second more for each 64 MiB, and each silence in a
  row doubles the time.
- A message only quotes FILE or the server around a wrong byte, so a refusal that README.md doesn't list
  counts as `bad_reply`.
- Around a wrong byte, a place where one side has a card or the token is hidden on both, since the other
  side may be the same but for one byte.
- Once it has found a wrong byte, `send` only tries for 5 seconds without progress, or `--wait` if that's
  less, to read the rest of the server's line. Any failure ends that line early. So does FILE's line if
  the rest of FILE can't be read.
- A line that ends early hides the digits at its end that could begin a card, and four or more bytes
  there that begin the token.
- If COPY or COPY.positions is a link, the file that it leads to is replaced. Like the server's files,
  a new one can only be read by its owner.
