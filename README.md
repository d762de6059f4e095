# Legal but Unusual Messages

A TCP test relay for a draft binary protocol. You describe the draft's messages and the freedoms
that it grants. Two implementations dial in and repeat a test exchange. In each run the relay
rewrites one message into a legal form that it hasn't tried yet, and at the end it reports which
forms each side failed to tolerate.

## Try it
examples/ has a small draft, and two implementations of it that take some shortcuts.

    stet build
    tmp/main --draft examples/beacon.draft --client 127.0.0.1:7001 --server 127.0.0.1:7002 &
    sleep 1
    python3 examples/beacon.py server 7002 &
    python3 examples/beacon.py client 7001 &
    sleep 2; kill %1

The report is printed when every variation has a verdict, or else when the relay gets SIGTERM. It
has entries like these:

    The server: 10 failed, 0 unclear, 51 tolerated
      FAILED  step 1, hello.options: `name` moved last
                the server unexpectedly sent `alert`
                original  0100160103e9c22ea8000e0103616e6e02040002000103013c
                rewritten 0100160103e9c22ea8000e02040002000103013c0103616e6e
      ok      step 1, hello.options: 3-byte unknown field first

With `--report HOST:PORT`, anyone who connects there is sent the report so far. `--timeout` is how
long a side may take over each message (5s by default). It ends a pair even if that's still sending,
so it also cuts off a slow stream that the relay can't parse. The remedy is a longer `--timeout`.
Nobody has to sign in, so listen only where you trust the callers.

To test your own implementations, have each connect to its port, do the exchange once, close the
connection and dial again. They send nothing but the draft's own bytes. If one may crash, run it in
a loop that restarts it.

## Describing a draft
A description is a list of blocks, each with indented lines, and `#` starts a comment. A block can
only use those above it. [examples/beacon.draft](examples/beacon.draft) is a whole one.

| Block | Each line |
|-|-|
| `record NAME`: fields in a fixed order | `NAME TYPE`, or `NAME TYPE length FORMAT` if its length comes before it |
| `fields NAME tag FORMAT length FORMAT`: tagged fields, which may be missing or repeat | `TAG NAME TYPE`, or `TAG NAME` for one with no value |
| `fields NAME tag FORMAT`: a list of codes, such as cipher suites | `TAG NAME` |
| `messages tag FORMAT length FORMAT`: the stream itself | as in `fields` |
| `header NAME`: any other header for `fields` or `messages` | see [below](#headers-and-alignment) |
| `exchange`: the test, which comes after `messages` | `client MESSAGE` or `server MESSAGE`, and any numbers that it must have, as in `status=0` |

- A FORMAT is `u8`, `u16`, `u24`, `u32`, `u64`, `u16le`, `u32le`, `u64le`, `varint` (QUIC's) or
  `leb128`. Write `length FORMAT tag FORMAT` if the length is sent first. It counts just the value.
- A TYPE is a FORMAT, `bytes`, `bytes SIZE` or a block. In a record, `bytes` or a block needs a
  `length` unless nothing can follow it.
- End a field's line with `varies` if it differs between runs, as a nonce does.
- In `fields`, add `last` after any `varies` if the field [has to come last](#end-markers).
- `max-size BYTES` limits a block, or in `messages`, each message with its header. A block has one
  such line at most.

| Freedom | What the relay tries |
|-|-|
| `allow any-order` | Reversing the tagged fields, and moving each one first and last |
| `allow unknown LOW..HIGH` | Adding a field with such a tag: first, in the middle, last, empty, large, with the highest tag, many at once, and with the lowest and highest free tag of each range |
| `allow padding TAG` | Adding a field of zeros, in the same places and sizes |
| `allow filler TAG` | Adding that tag by itself, with no length, once and many times |
| `allow unknown` or `allow padding`, in a record | Adding other bytes, or zeros, after the last field |
| `allow long-numbers` | Writing the block's own varint and leb128 tags, lengths and values in more bytes |
| `allow any-alignment`, with `align` | Setting all the block's own alignment bytes to a5 |
| `FORMAT reserved MASK`, as a TYPE | Setting each of those bits, and all of them |

Add `at-end` to `unknown`, `padding` or `filler` if no known field may follow it. Two ranges of
unknown tags can only overlap if they agree on that. In `messages`, those three freedoms add a
message before the real one.

### Headers and alignment
A STUN message has more in its header than a tag and a length, and its attributes are aligned:

    header Message
      tag u16
      length u16
      cookie u32 added 0x2112a442
      id bytes 12 varies

    fields Attributes tag u16 length u16
      6 user bytes
      0x24 priority u32
      align 4
      allow any-order
      allow any-alignment
      allow unknown 0x8000..0xffff

    messages header Message
      1 request Attributes
      0x101 success

    exchange
      client request cookie=0x2112a442
      server success

A `header` block lists a header's parts in the order that they're sent. `fields NAME header HEADER`
and `messages header HEADER` use it in place of `tag … length …`.

| Line | Meaning |
|-|-|
| `tag FORMAT`, once | The tag |
| `length FORMAT`, once | The length of the value. With `whole` after it, as for RADIUS, BGP or Diameter, it counts the entire header too, itself included |
| `NAME TYPE`, then perhaps `added VALUE`, then perhaps `varies` | A header field. TYPE is `bytes SIZE` or a format of fixed width, which may have `reserved` bits |

- The header fields of a known field or message are known values, with paths like `request.cookie`.
  So none may share its name with another, or with a field of a value that it heads. A rewrite only
  ever changes their reserved bits. A message's are read even if its body can't be parsed.
- In a field or message that the relay adds, each holds its `added` value, or else zeros. For
  `bytes`, VALUE is 0x and two hex digits a byte.
- A `whole` length that's less than its header can't be parsed.

`align N`, in `fields` or `messages`, follows each item with the fewest bytes that bring its size,
with its header, to a multiple of N. N is 2, 4 or 8. So the user "ann" is `0006 0003 616e6e 00`.
- An item's own length never counts its alignment bytes. Enclosing lengths and `max-size` do, and a
  message isn't whole until they've arrived. They're never known values.
- They have to be zeros, or the message can't be parsed, unless the block has `allow any-alignment`.
  In other variations the sender's stay with their item, and an added or resized item gets zeros.

A block that has a `header` or `align` can't `allow filler`.

### End markers
One field of a `fields` block may be marked `last`, even in a list of codes. A message can't be, and
nor can a field of a record or a header.

    fields Options tag u8 length u8
      1 name bytes
      2 mode u8
      9 end last
      allow any-order
      allow unknown 0x80..0xff

The field may be missing, and then the mark changes nothing. Where it's present:
- Nothing else in its block may follow it, not even a repeat of it, or the message can't be parsed.
  Its own alignment bytes may, and so may whatever comes after the block.
- It's never moved. The other items are reordered and added as if it weren't there, and it comes
  after them all. So "3-byte unknown field last" turns `010161 0900` into `010161 8003a5a5a5 0900`.
- Its own reserved bits, long numbers, alignment bytes and contents are varied as usual.
- It's still a known field, so it can't follow an `at-end` item, and none is added to its block.

## How it judges
A run succeeds when every message of the exchange has arrived. Variations begin once two plain runs
have succeeded with the same known values.
- **ok:** the exchange succeeded with the variation, every answer was the usual one, and its
  receiver didn't go on to send too much. Nor had its receiver failed it in any other exchange.
- **FAILED:** the side that received the variation hung up, went silent, answered differently or
  sent too much. It did so three times, and a plain run succeeded before the first, after it, and
  after the last.
- **unclear:** anything else, with the reason, and with its receiver's latest failure if it had one.

From the last step until the pair ends, the relay counts each side's further messages by name. The
variation's receiver has sent too much if it sends one of them more often than in any plain run of
that exchange, up to the verdict. So a second answer is a failure, and a usual goodbye isn't. Only
whole messages that the description names count, whatever their bodies hold. Ignorable ones are
skipped, and counting stops at anything else. Sending fewer is no failure, and nor is anything
that's sent there by the other side or in a plain run.

If the sender of a rewritten message sends its next step with other values before the answer has
come, the run is another exchange, and counts against nobody. A plain run comes next, and the
variation is tried again later. Nor does a varied run count against anyone if a step is too large
for the relay, which parses up to 1 MiB and 10,000 fields, unless it also breaks the `max-size` in
`messages`. A variation whose runs are spoiled three times is unclear.

A program that fails at random can be blamed, since three failures may fall that way by chance. So
if a plain run has failed since the first that succeeded, the report's second line warns of it:

    1 of 9 plain runs failed, so a FAILED entry may be chance.

A variation that has failed but has no verdict yet is named too, with its latest failure. That shows
which one it was if a side stays broken.

If the plain exchange changes after variations have begun, as when a client falls back to an older
form, a line near the top names the field of the latest change. The report also lists the variations
that were left without a verdict.

    The plain exchange changed at `ping.version` after variations had begun.

A message is only varied if its receiver sends something later in the exchange. So end the exchange
with an acknowledgment, which its sender only sends once it has read everything.

A message that reached the relay before the other side connected, even in part, never answers a
rewrite. It still counts as its step, and a variation that nothing else could answer is unclear. But
the relay can't tell when an answer crosses the rewrite on the wire. So if a side sends a step
without waiting, as with a greeting, a variation may be ok though it was never read. The remedy is a
later step, which that side only sends once it has read the varied message.

## Known limits
- Fault goes by whose turn it is. So a server can be FAILED when its client chokes on an echo of the
  variation, or only unclear when it answers and then hangs up.
- An answer that changes at random, and isn't marked `varies`, can be blamed on a variation.
- A variation can be ok though it brings an error text or another body after the last step, or
  though it breaks only the next run.
- A `varies` block is planned from one run, so only the fields that it had then are varied.
  Variations that don't fit are left out without a word, and no variation shortens a number that
  the sender wrote in a long form.
- Closed connections that are waiting in line can make a real hang unclear.
- The report's "original" and "rewritten" lines show only the first 48 bytes, so they can look the
  same.
- An exchange that never repeats, and has a goodbye after its last step, makes the relay ever slower
  and larger.

## What's proved and what's tested
**Rewrites.** Each one is checked before it's sent, by decoding it again.
- Proved: a run can't skip that check, and bytes only pass it if they're legal and have the same
  known values as the original. [legal.stet](src/legal.stet) and [meaning.stet](src/meaning.stet)
  define those two things, without the code. So every length in a rewrite counts just what it
  should, every item is aligned, nothing follows a `last` field in its block, and a known field's
  header fields only change in their reserved bits. Numbers are read and written as their formats
  say, and encoding a decoded message gives its bytes back.
- Only tested: that a description's text is read as it says, that a message can be read in just one
  way, that every legal message is accepted, and that a change gives a rewrite that passes the
  check. Those are tested on random drafts, against a reader that shares no code with the relay.
  Also only tested: what an added header holds, which alignment bytes are kept, and that the items
  before a `last` field are varied as if it weren't there.

**Bytes.** The relay holds a message until it's whole, and then queues it for the other side.
- Proved: what it queues or still holds is exactly what it took in, in order, apart from one rewrite
  at most in each run. Nothing that's on its way to an open connection is dropped, reordered or
  given to another. When a side hangs up, or the relay stops reading from it, all that's held from
  it is queued before the other side is told that nothing will follow.
- Proved: each piece that's read from a socket is handed on once, and each queue is written whole
  and in order, until a write fails. But nothing is taken in once the pair's time has run out.
- Only tested: that the reading and writing are joined up to the right queues, that they keep going,
  and that the writing finishes in a shutdown or for a side that pauses.

**Verdicts.** These proofs start from the relay's record of each run: its messages, whether it
failed, and whose fault that was. That the record is right is only tested, unless it's listed here.
- Proved: a side is FAILED only if it was sent the variation in three runs that are recorded as its
  fault, and a plain run succeeded before the first, after it, and after the last. Those six runs
  had the same known values, but a failed run is only compared on the messages that came before its
  fault. So it isn't proved that the side really failed, or that the whole exchange was the same.
  [Known limits](#known-limits) has cases in which a correct server is blamed.
- Proved: a variation is only ok if a run that was sent it got through every step, with the same
  known values as a plain run that succeeded. Its receiver also has to have answered, by sending a
  later step of the exchange that the relay took in after the rewrite. It's only tested that this
  is never a step which had arrived before the pair began.
- Proved: each failure of a variation is remembered with its exchange, and the variation isn't then
  called ok in another. Exchanges are told apart by a digest of their values, which is only tested.
- Proved: a receiver that hangs up before it answers is recorded as at fault, unless the run has
  already failed. That nothing later in the run changes this is only tested.
- Proved: whatever a side's step of up to 1 MiB holds, it can't put the other side at fault, unless
  that one has hung up. A run that's recorded as another exchange or as too large for the relay is
  never one of the three failures, and after another exchange the next run is plain.
- Proved, of messages after the last step: a variation is only ok if its receiver sent no more of
  each than in some plain run of that exchange. If it's FAILED for too many of one, no such plain run
  up to the verdict had as many. That covers only the last of the three failures. Counting the
  messages, keeping each exchange's counts apart, and blaming a side that sends too many are only
  tested.
- Proved: no planned variation is lost. It's waiting its turn, has a verdict, or is set aside
  because the exchange changed. The campaign isn't finished until all of the latest plan have a
  verdict. A verdict is final, and its variation isn't tried again.
- Checked as each run is recorded, which the proofs above rely on: that a varied run belongs to the
  current exchange and variation, and that it has failed if its receiver sent too much.
- Only tested: where each message in the stream ends, following the exchange's steps and their
  values, that a run isn't counted if a shutdown cuts it short or a side gave up before it began,
  and that a campaign comes to an end.

In those proofs, "sent" means queued for the receiver. The relay can't see whether it was read.

Also only tested: which variations are found, pairing, time limits and the report.

## The code
number, description and syntax read a draft. message and values decode a message and say what it
means, and legal and meaning say what they should give, for the claims. change and variation rewrite
it. run follows one exchange, further counts what comes after it, campaign reaches verdicts, and
report words them. None of those touches the network: relay, talk, background and publish do that.
model.tests has the random drafts and their reader.
