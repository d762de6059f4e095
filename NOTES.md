# Notes

## Rules that must always hold
1. A message that the relay rewrites is still legal under my description. Every length in it counts
   exactly what the description says, and every item is aligned as it says. Nothing follows a field
   marked `last` in its block, and such a field never follows an `at-end` item.
2. A rewritten message has the same known values as the one that was sent. Those include the header
   fields of a known field or message, apart from their reserved bits.
3. My program is blamed for a variation only if it received it and failed, and the same exchange
   succeeded without it. It's never blamed for a goodbye that it has also sent in a plain run of
   that exchange, for its peer's changing the exchange, or for the relay's own size limit.
4. A variation is only called ok if it was sent and the exchange succeeded, and its receiver didn't
   go on to send more of some message than it had in any plain run. Nothing that arrived before the
   other side connected makes it ok. Nor does a pass in one exchange if my program failed it in
   another, and the report names a variation that it failed until that has a verdict.
5. What the relay can't parse reaches the other side byte for byte, and in order.
6. A run has one variation at most, so a finding has one cause.
7. A variation that has a verdict isn't tried again.
8. No planned variation is lost: it gets a verdict, or the report says that it has none.
9. Both ends of every unknown range are tried, wherever such a field fits.

## Other rules
- A connection that closes while it waits is dropped: at once if it sent nothing, and otherwise
  after one timeout, in case it has only closed its sending side. If it's paired before then and
  hadn't sent its whole part of the exchange, its bytes are passed on, but the run isn't varied and
  doesn't count.
- Each step of the exchange restarts the timeout, and nothing else does. When it runs out, the relay
  passes on what it holds and closes both connections, even if the exchange is already over. What it
  hasn't read by then, as when the receiver has stopped reading, isn't passed on.
- At SIGTERM the relay passes on all that has arrived from the pair, whole or not, and gives them
  about three seconds to read it. The run only counts if it was already decided. A varied run that
  hasn't failed isn't decided until its receiver has hung up.
- A message is held until it's whole even in a plain run. But after a failure or the last step,
  bytes pass through as they come.
- An expected message whose body can't be parsed still counts as its step, unless the step requires
  a number of its body. It isn't varied, and the report says why. Its header fields count as usual.
  All its other bytes, apart from the alignment bytes that follow it, count as its value. Nothing
  counts if the whole message is marked `varies`.
- A `whole` length in the stream is unreadable as soon as it's plain that it's less than its header,
  even if the rest of the header hasn't come.
- Before the last step, a message that the exchange doesn't expect fails the run, unless the
  description lets it be ignored. That goes for a side that has said its own part, too.
- After the last step, messages of any size or number are counted. The reason for a failure there
  names the first that was one too many when it arrived.
- What plain runs send after the last step is remembered for every exchange, in case it comes back.
- A step with over 1 MiB of body fails a plain run, as does an ignorable message, and a step with
  over 10,000 fields counts as unparsable. All of them pass through. A message's own header and
  alignment bytes aren't part of its body, and header fields aren't among the 10,000.
- After a rewrite, an ignorable message of over 1 MiB is too large for the relay just as a step is,
  and so is a step with over 10,000 fields that differs from the usual one. A body of over 1 MiB is
  judged by its length alone, before it has come.
- Each side's messages have to come in the exchange's order, but the two sides may overlap.
- A sender that gives up while its rewritten message is unanswered isn't at fault. The receiver is.
  It gives up by hanging up, or by sending a message that isn't its next step. Only a step that the
  exchange lists after the rewritten one answers it. A receiver that hangs up before it has answered
  is at fault whoever's turn it is.
- A step that a sender sends ahead of the answer also has other values if it lacks a number that the
  exchange requires, or can no longer be parsed.
- What a variation's receiver sent while its pair waited in line doesn't answer it either. Up to
  8 MiB of that is read before anything from the other side. A message whose header is then cut
  short is taken for its next step.
- Only fields that the plain exchange contains are varied. Where a field repeats, a change to
  the field itself is made to the first, and one inside it to the first that it fits. The repeats
  of one field always keep their order.
- If no block on the way to a change is aligned, a repeat is chosen by its own length and
  `max-size`. A change that then outgrows a limit further out is left out, unless it's the end of
  an unknown range.
- Added fields have up to 20,000 bytes. A variation that would outgrow a length, a `max-size` or the
  relay's 10,000 fields is left out.
- The ends of an unknown range are its lowest and highest tags that are unknown there and aren't
  already in that block of the message. Each gets a 3-byte field, or a bare tag in a list of codes,
  which goes first unless it's `at-end`. It's left out if another variation gives the same bytes.
- A recalculated length is as short as it can be, but never shrinks where long numbers are allowed.
- A `whole` length is only too long if its own value would fit in fewer bytes. So a varint 4040 is
  legal where 3f would have done, and it stays until something that it counts changes size.
- An item is resized if its header and value together change size, even by a multiple of `align`.
- A variation of a message's own header fields or alignment bytes is reported under "the stream".
- An added unknown field never repeats a tag in its block. Added padding replaces the sender's in a
  `fields` block, but follows it in a record, where the two together have to fit any `max-size`.
- In the stream, the sender's own padding and other ignorable messages pass through, and aren't
  checked, nor are their alignment bytes.
- For the report's warning about chance, any run that counts and had no rewrite is a plain one, and
  one that's just another exchange hasn't failed. Runs after the campaign has finished are counted
  too, but don't get the report printed again.
- If the plain exchange changes, the relay waits for it to repeat and plans again. Verdicts stay.
  A variation that isn't in the new plan is set aside until its exchange comes back. The report
  lists it, with its latest failure if it had one.
- Sending too much is a failure that keeps a variation from being ok in another exchange, even if a
  plain run later excuses it.
- The report's line about a changed exchange appears for any change once two plain runs have agreed,
  even if no rewrite has been sent yet. A change after the campaign has finished only gets the
  report printed again if it adds a verdict or sets a variation aside.
- Findings are kept in memory, and the relay goes on relaying plain runs once it has finished.
  Restart it to test a mended implementation.
- The two sides' ports accept bytes that look like HTTP, TLS or STUN, since a draft may.
- Headers and other blocks share one set of names, and a block has one `align` line at most.
- A variation that adds an `at-end` item goes to a repeat of the block that lacks its `last` field,
  if there is one. A message that has both in one block can't be parsed.
- A field or a block may be named `last`. Below a `record last` or `fields last`, the word means
  that block wherever a TYPE can stand, so an empty end marker there is `9 end bytes 0 last`.
- Checksums and signatures aren't recalculated, so grant no freedom in what one covers.
