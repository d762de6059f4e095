# Legal but Unusual Messages

A draft protocol often grants freedoms that nobody uses yet, such as fields in any order, padding,
or unknown fields that a receiver has to ignore. An early implementation may choke on those, and
nobody finds out until an extension needs them.

This program finds out now. It's a TCP relay that sits between a client and a server. You describe
the draft's messages and its freedoms, and the two programs repeat a short test exchange through the
relay. Each time, the relay rewrites one message into a legal form that it hasn't tried yet. At the
end it reports which forms each side failed to tolerate.

## Try it
examples/ has a small draft, and a client and a server for it that take some shortcuts. Run this
from the top of the project, with Stet and Python 3 installed:

    stet build
    tmp/main --draft examples/beacon.draft --client 127.0.0.1:7001 --server 127.0.0.1:7002 &
    relay=$!
    sleep 1
    python3 examples/beacon.py server 7002 &
    python3 examples/beacon.py client 7001 &
    sleep 2; kill $relay

The relay prints its report when it has a verdict on every form, or else when it gets SIGTERM. The
report has entries like these, in which the four random bytes of the nonce will differ:

    The server: 10 failed, 0 unclear, 51 tolerated
      FAILED  step 1, hello.options: `name` moved last
                the server unexpectedly sent `alert`
                original  0100160103e9c22ea8000e0103616e6e02040002000103013c
                rewritten 0100160103e9c22ea8000e02040002000103013c0103616e6e
      ok      step 1, hello.options: 3-byte unknown field first

So this server breaks if `name` is the last option of a `hello`, though the draft allows any order.

## Testing your own programs
[Describe your draft](#describing-a-draft), and start the relay as above. Both programs dial in to
the relay, even the server. Have each connect to its port, do the exchange once, close the
connection and dial again. They send nothing but the draft's own bytes. If one may crash, run it in
a loop that restarts it.

| Option | Meaning |
|-|-|
| `--draft FILE` | The description of the draft |
| `--client HOST:PORT`, `--server HOST:PORT` | Where each side dials in |
| `--report HOST:PORT` | Optional. Anyone who connects there is sent the report so far |
| `--timeout TIME` | How long a side may take over each message, which is 5s by default |

The timeout closes both connections even if a side is still sending, so it also cuts off a slow
stream that the relay can't parse. The remedy is a longer `--timeout`. Nobody has to sign in, so
listen only where you trust the callers.

The exit code is 2 for a bad option or description, and 1 if the relay can't listen on a port.

## Words used here
- The **exchange** is the list of messages that the two sides send in the test. Each is a **step**.
- A **run** is one try at the exchange, by one **pair** of connections. One pair talks at a time,
  and other connections wait in line. All of the runs together are a **campaign**.
- A **variation** is one legal change to one step, such as "`name` moved last". The message that it
  gives is a **rewrite**, and the side that's sent that is its **receiver**.
- A **varied run** has one rewrite. A **plain run** has none, and shows what the sides usually do.
- An **ignorable** field or message is an unknown one, padding or a filler that the draft allows.
- A message's **known values** are what the fields that your description names hold. They leave out
  what a receiver has to ignore: ignorable fields, reserved bits, alignment bytes, the width of a
  number, and the order of different fields where any order is allowed.
- Two runs are **the same exchange** if their messages have the same known values, apart from the
  fields that are marked `varies`.

## Describing a draft
A description is a list of blocks, each with indented lines, and `#` starts a comment. A block can
only use those above it. [examples/beacon.draft](examples/beacon.draft) is a whole one.

| Block | Each line |
|-|-|
| `record NAME`: fields in a fixed order | `NAME TYPE`, or `NAME TYPE length FORMAT` if its length comes before it |
| `fields NAME tag FORMAT length FORMAT`: tagged fields, which may be missing or repeat | `TAG NAME TYPE`, or `TAG NAME` for one with no value |
| `fields NAME tag FORMAT`: a list of codes, such as cipher suites | `TAG NAME` |
| `messages tag FORMAT length FORMAT`: the stream itself | as in `fields` |
| `header NAME`: any other header for `fields` or `messages` | see [below](#headers-and-alignment) |
| `exchange`: the test, which comes after `messages` | `client MESSAGE` or `server MESSAGE`, and any numbers that it must have, as in `status=0` |

- A FORMAT is `u8`, `u16`, `u24`, `u32`, `u64`, `u16le`, `u32le`, `u64le`, `varint` (QUIC's) or
  `leb128`. Write `length FORMAT tag FORMAT` if the length is sent first. It counts just the value.
- A TYPE is a FORMAT, `bytes`, `bytes SIZE` or a block. In a record, `bytes` or a block needs a
  `length` unless nothing can follow it.
- End a field's line with `varies` if it differs between runs, as a nonce does.
- In `fields`, add `last` after any `varies` if the field [has to come last](#end-markers).
- `max-size BYTES` limits a block, or in `messages`, each message with its header. A block has one
  such line at most.

| Freedom | What the relay tries |
|-|-|
| `allow any-order` | Reversing the tagged fields, and moving each one first and last |
| `allow unknown LOW..HIGH` | Adding a field with such a tag: first, in the middle, last, empty, large, with the highest tag, many at once, and with the lowest and highest free tag of each range |
| `allow padding TAG` | Adding a field of zeros, in the same places and sizes |
| `allow filler TAG` | Adding that tag by itself, with no length, once and many times |
| `allow unknown` or `allow padding`, in a record | Adding other bytes, or zeros, after the last field |
| `allow long-numbers` | Writing the block's own varint and leb128 tags, lengths and values in more bytes |
| `allow any-alignment`, with `align` | Setting all the block's own alignment bytes to a5 |
| `FORMAT reserved MASK`, as a TYPE | Setting each of those bits, and all of them |

Add `at-end` to `unknown`, `padding` or `filler` if no known field may follow it. Two ranges of
unknown tags can only overlap if they agree on that. In `messages`, those three freedoms add a
message before the real one.

### Headers and alignment
A STUN message has more in its header than a tag and a length, and its attributes are aligned:

    header Message
      tag u16
      length u16
      cookie u32 added 0x2112a442
      id bytes 12 varies

    fields Attributes tag u16 length u16
      6 user bytes
      0x24 priority u32
      align 4
      allow any-order
      allow any-alignment
      allow unknown 0x8000..0xffff

    messages header Message
      1 request Attributes
      0x101 success

    exchange
      client request cookie=0x2112a442
      server success

A `header` block lists a header's parts in the order that they're sent. `fields NAME header HEADER`
and `messages header HEADER` use it in place of `tag … length …`.

| Line | Meaning |
|-|-|
| `tag FORMAT`, once | The tag |
| `length FORMAT`, once | The length of the value. With `whole` after it, as for RADIUS, BGP or Diameter, it counts the entire header too, itself included |
| `NAME TYPE`, then perhaps `added VALUE`, then perhaps `varies` | A header field. TYPE is `bytes SIZE` or a format of fixed width, which may have `reserved` bits |

- The header fields of a known field or message are known values, with paths like `request.cookie`.
  So none may share its name with another, or with a field of a value that it heads. A rewrite only
  ever changes their reserved bits. A message's are read even if its body can't be parsed.
- In a field or message that the relay adds, each holds its `added` value, or else zeros. For
  `bytes`, VALUE is 0x and two hex digits a byte.
- A `whole` length that's less than its header can't be parsed.

`align N`, in `fields` or `messages`, follows each item with the fewest bytes that bring its size,
with its header, to a multiple of N. N is 2, 4 or 8. So the user "ann" is `0006 0003 616e6e 00`.
- An item's own length never counts its alignment bytes. Enclosing lengths and `max-size` do, and a
  message isn't whole until they've arrived. They're never known values.
- They have to be zeros, or the message can't be parsed, unless the block has `allow any-alignment`.
  In other variations the sender's stay with their item, and an added or resized item gets zeros.

A block that has a `header` or `align` can't `allow filler`.

### End markers
One field of a `fields` block may be marked `last`, even in a list of codes. A message can't be, and
nor can a field of a record or a header.

    fields Options tag u8 length u8
      1 name bytes
      2 mode u8
      9 end last
      allow any-order
      allow unknown 0x80..0xff

The field may be missing, and then the mark changes nothing. Where it's present:
- Nothing else in its block may follow it, not even a repeat of it, or the message can't be parsed.
  Its own alignment bytes may, and so may whatever comes after the block.
- It's never moved. The other items are reordered and added as if it weren't there, and it comes
  after them all. So "3-byte unknown field last" turns `010161 0900` into `010161 8003a5a5a5 0900`.
- Its own reserved bits, long numbers, alignment bytes and contents are varied as usual.
- It's still a known field, so it can't follow an `at-end` item, and none is added to its block.

## How it judges
A run succeeds when every message of the exchange has arrived. Variations begin once two plain runs
of the same exchange have succeeded. Each variation then gets one of three verdicts.
- **ok:** The exchange succeeded with the variation, every answer was the usual one, and its
  receiver didn't go on to send too much. Nor had its receiver failed it in any other exchange.
- **FAILED:** The receiver hung up, went silent, answered differently or sent too much. It did so
  three times, and a plain run succeeded before the first, after it, and after the last.
- **unclear:** This is anything else. The report gives the reason, and the receiver's latest failure
  if it had one.

### Spoiled attempts
An attempt at a variation is **spoiled** when something happens that leaves it showing nothing about
the receiver. The variation is then tried afresh later, and it's unclear once it has been spoiled
three times. An attempt is spoiled in these cases:
- The side that sent the original message fails, and not the receiver.
- A plain run fails during the attempt, or is another exchange.
- A plain run during the attempt sends as much after the last step as a failed run did.
- The rewrite can't be made in that run, or would come too late to be answered.
- The sender of the rewritten message sends its next step with other values before the answer has
  come. That run is another exchange, and counts against nobody. A plain run comes next.
- A step of the varied run is too large for the relay, which parses up to 1 MiB and 10,000 fields.
  That counts against nobody either, unless the step also breaks the `max-size` in `messages`.

### Sending too much
From the last step until the pair ends, the relay counts each side's further messages by name. The
variation's receiver has sent too much if it sends one of them more often than in any plain run of
that exchange, up to the verdict. So a second answer is a failure, and a usual goodbye isn't.

Only whole messages that the description names count, whatever their bodies hold. Ignorable ones are
skipped, and counting stops at anything else. Sending fewer is no failure, and nor is anything
that's sent there by the other side or in a plain run.

### Warnings in the report
A program that fails at random can be blamed, since three failures may fall that way by chance. So
if a plain run has failed since the first that succeeded, the report's second line warns of it:

    1 of 9 plain runs failed, so a FAILED entry may be chance.

A variation that has failed but has no verdict yet is named too, with its latest failure. That shows
which one it was if a side stays broken.

If the plain exchange changes after variations have begun, as when a client falls back to an older
form, a line near the top names the field of the latest change. The report also lists the variations
that were left without a verdict.

    The plain exchange changed at `ping.version` after variations had begun.

### Choosing an exchange
A message is only varied if its receiver sends something later in the exchange. So end the exchange
with an acknowledgment, which its sender only sends once it has read everything.

A message that reached the relay before the other side connected, even in part, never answers a
rewrite. It still counts as its step, and a variation that nothing else could answer is unclear. But
the relay can't tell when an answer crosses the rewrite on the wire. So if a side sends a step
without waiting, as with a greeting, a variation may be ok though it was never read. The remedy is a
later step, which that side only sends once it has read the varied message.

## Known limits
- Fault goes by whose turn it is. So a server can be FAILED when its client chokes on an echo of the
  variation, or only unclear when it answers and then hangs up.
- An answer that changes at random, and isn't marked `varies`, can be blamed on a variation.
- A variation can be ok though it brings an error text or another body after the last step, or
  though it breaks only the next run.
- A `varies` block is planned from one run, so only the fields that it had then are varied.
  Variations that don't fit are left out without a word, and no variation shortens a number that
  the sender wrote in a long form.
- Closed connections that are waiting in line can make a real hang unclear.
- The report's "original" and "rewritten" lines show only the first 48 bytes, so they can look the
  same.
- An exchange that never repeats, and has a goodbye after its last step, makes the relay ever slower
  and larger.

## What's proved and what's tested
A rule that's proved holds for every input, and `stet prove` checks it. A rule that's only tested
has been tried on chosen or random inputs, by `stet test --scripts`. In short, it's proved that
rewrites are legal, that the relay's queues lose no bytes, and that each verdict follows from the
relay's record of the runs. That the record is right is mostly only tested.

Anything that isn't called proved below is only tested. That includes which variations are found,
how connections are paired, the time limits and the report.

### Rewrites
Each rewrite is checked before it's sent, by decoding it again. It's proved that:
- A run can't skip that check.
- Bytes only pass it if they're legal and have the same known values as the original. So every
  length counts just what it should, every item is aligned, nothing follows a `last` field in its
  block, and a known field's header fields only change in their reserved bits.
- Numbers are read and written as their formats say, and encoding a decoded message gives its bytes
  back.

[legal.stet](src/legal.stet) and [meaning.stet](src/meaning.stet) define "legal" and "known values"
for those proofs, without the code. It's only tested that:
- A description's text is read as it says, a message can be read in just one way, every legal
  message is accepted, and a change gives a rewrite that passes the check. Those tests use random
  drafts, and a reader that shares no code with the relay.
- An added header holds the right values, and the right alignment bytes are kept.
- The items before a `last` field are varied as if it weren't there.

### Passing bytes on
The relay holds a message until it's whole, and then queues it for the other side. It's proved that:
- What it queues or still holds is exactly what it took in, in order, apart from one rewrite at most
  in each run.
- Nothing that's on its way to an open connection is dropped, reordered or given to another.
- When a side hangs up, or the relay stops reading from it, all that's held from it is queued before
  the other side is told that nothing will follow.
- Each piece that's read from a socket is handed on once, though nothing is taken in once the pair's
  time has run out. Each queue is written whole and in order, until a write fails.

It's only tested that the reading and writing are joined up to the right queues, that they keep
going, and that the writing finishes in a shutdown or for a side that pauses.

### Verdicts
These proofs start from the relay's record of each run: its messages, whether it failed, and whose
fault that was. In them, "sent" means queued for the receiver, since the relay can't see whether a
message was read. Two things that they rely on are checked as each run is recorded: that a varied
run belongs to the current exchange and variation, and that it has failed if its receiver sent too
much.

| It's proved that | But |
|-|-|
| A side is FAILED only if it was sent the variation in three runs that are recorded as its fault. A plain run succeeded before the first, after it and after the last, and all six had the same known values. | A failed run is only compared on the messages before its fault. It isn't proved that the whole exchange was the same, or that the side really failed, and [a correct server can be blamed](#known-limits). |
| If a side is FAILED for sending too many of a message after the last step, no plain run of that exchange up to the verdict had as many. | That covers only the last of the three failures. Blaming a side that sends too many is only tested. |
| A variation is only ok if a run that was sent it got through every step, with the same known values as a plain run that succeeded. Its receiver answered, with a later step that the relay took in after the rewrite. | It's only tested that this answer is never a step which had arrived before the pair began. |
| A variation is only ok if, after the last step, its receiver sent no more of each message than in some plain run of that exchange. | Counting the messages, and keeping each exchange's counts apart, are only tested. |
| Each failure of a variation is remembered with its exchange, and the variation isn't then called ok in another. | Exchanges are told apart by a digest of their values, which is only tested. |
| A receiver that hangs up before it answers is recorded as at fault, unless the run has already failed. | It's only tested that nothing later in the run changes this. |
| No planned variation is lost. It's waiting its turn, has a verdict, or is set aside because the exchange changed. The campaign isn't finished until all of the latest plan have a verdict. | It's only tested that a campaign comes to an end. |

It's also proved that:
- Whatever a side's step of up to 1 MiB holds, it can't put the other side at fault, unless that one
  has hung up.
- A run that's recorded as another exchange, or as too large for the relay, is never one of the
  three failures. After another exchange, the next run is plain.
- A verdict is final, and its variation isn't tried again.

The rest of the record is only tested. That includes where each message in the stream ends,
following the exchange's steps and their values, and that a run isn't counted if a shutdown cuts it
short or a side gave up before it began.

## The code
These are the modules in src/. Only those in the last row touch the network.

| Modules | Their job |
|-|-|
| number, description, syntax | They read a draft's description. |
| message, values | They decode a message, and find its known values. |
| change, variation | They list a message's variations, and rewrite it. |
| run, reading, blame, further | run follows one exchange. reading says what's wrong with a message, blame decides whose fault a failure is, and further counts what comes after the last step. |
| outcome, campaign, report | outcome is the record of a run. campaign reaches verdicts from those, and report words them. |
| legal, meaning, evidence | They say what the code should give, for the claims alone. |
| main, relay, talk, background, publish | They pair the connections, move their bytes, keep time and give out the report. |

A module's tests are beside it, and model.tests has the random drafts and their reader. The tests in
src/scenes/ run the whole relay on a simulated network, and the scripts in test/ run the built
program on real sockets. [NOTES.md](NOTES.md) has the rules that must always hold, and the finer
ones that this page leaves out.
