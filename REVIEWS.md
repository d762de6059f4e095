# Reviews
The bugs below are mended, apart from the minor one about a record's padding. So are the first
review's point 3 and the second's points 1 and 4, and NOTES.md has the rule on `last` and `at-end`.

## 2027-01-08, after end markers
I ran the built relay against small clients and servers on real sockets.
- End markers: in a list of codes, in nested and repeated blocks, and with fillers, alignment and
  `at-end`. I found no bug in them.
- Sides that reset, hang, pipeline, echo, answer at random or pause for 70 s, and six of each at once.
- Odd descriptions (BOM, CR LF, tabs, repeated lines, the largest sizes and ranges), a port in use,
  extreme timeouts, and SIGTERM during planning.
- Messages of 1 MiB, 10,000 fields or 1,000 codes. Each campaign took 12 s at most.

### Bugs
**1. A correct server is FAILED, with no warning, when the client changes a message that it sends
ahead of the answer.**

    messages tag u8 length u16
      1 ping u8 reserved 0x80
      2 pong
      3 get u8
      4 got
    exchange
      client ping
      server pong
      client get
      server got

In each run the client sends `01000100 030001NN` in one write, and then reads both answers. NN is
00, 00, 01, 00, 01, 01, 00 in seven runs. The server answers every message at once, and the client
gets `pong` and `got` all seven times.
- Right answer: no FAILED entry. The server never failed, and the client never gave up. The varied
  runs were another exchange, with `get` = 1, which never ran without the variation (SPEC.md, and
  rule 3 in NOTES.md). The report should say that `get` changed.
- What it did: "Finished after 7 runs", and "FAILED step 1, the stream: reserved bits 0x80 of `ping`
  set: the server didn't send `pong` in time". Nothing mentions `get` or chance.
- It doesn't need that order to be staged. With the ticket's `ping`, and NN = 01 at random in 40% of
  runs, 6 of 12 campaigns blamed the server, for up to 5 of 17 variations, and none warned. All 12
  also had "unclear" entries.

**2. Minor: a second `max-size` silently replaces the first.** `ping` is `01000101`, and holds:

    record B
      a u8
      allow padding
      max-size 2
      max-size 1000

- Right answer: keep to both limits (rule 1), or refuse the line, as with a second `align` or `last`.
- What it did: it sent bodies of 4 and 201 bytes.

### For the owner to decide
README.md or NOTES.md allows each of these, but each could mislead. I saw them all with the ticket's
`Options` and `ping`, unless it says otherwise.
1. **The server is blamed when the client chokes.** The exchange is `client ping`, `server pong`,
   `server done`, and `pong` echoes the options. The client hangs up on an unknown one, and the
   server stops when it sees that. The server gets 7 FAILED and the client none. Should it be
   "unclear" when the sender hung up first?
2. **An answer that changes at random is blamed with no warning.** If `pong` holds a flag that's set
   in 40% of runs and isn't marked `varies`, 4 of 10 campaigns had FAILED entries. Should plain runs
   that differ get the warning about chance too?
3. **A variation that breaks a server for good isn't named,** if the server still dials in. After one
   unknown field it hung up on every run. The report said that 551 of 553 plain runs failed, with 12
   variations to go, but not which came just before. Should it?
4. **An error after the last step can be "ok".** A server that follows `pong` with a line of panic
   text on each unknown field gets 17 tolerated. So does one whose usual `alert` "bye" becomes
   `alert` "fatal". Should bytes that can't be parsed, or another body, count against it?
5. **A real hang can come out "unclear".** The client gives up and dials again while the server
   hangs, and its closed connections stay in line and count as plain runs. A server that doesn't
   answer a closed connection fails those, so its hang is reported as "without the variation, the
   server hung up".
6. **With `last` and `at-end` together, variations vanish without a word** (the open question in
   NOTES.md). With `allow unknown 0x80..0xff at-end`, no unknown field is tried, and the report is
   all "ok". With 0x80..0x8f anywhere and 0xf0..0xff `at-end`, "many unknown fields" is dropped,
   though 16 would fit. Fillers after the marker, as in DHCP, make the message unparsable. Should
   the report list what was left out, or the description be refused?
7. **"The description allows it no other form" can be untrue.** It's said of a block with
   `allow long-numbers` whose sender already writes its varint length in 8 bytes. The shorter forms
   are legal, and are never tried.

## 2027-01-09, a second look
I ran the built relay on real sockets, and looked where the review above didn't.
- Sides that remember: a client that falls back, and servers that stay broken or fail one run late.
  Also sides that talk at once, shuffle their fields, send a byte at a time, or close their sending
  side while they wait in line with up to 1 MiB.
- 2,500 mutated descriptions. Each was refused with a line, or else passed junk through intact.
- A draft through a link or a pipe, SIGINT, callers that talk to the report port, 170,000 runs in a
  row, and 299 failures of a 1 MB message (95 s, 640 MB).

I saw no panic and no lost bytes in a pair. `Options` and its bytes are the ticket's, without `end`.

### Bugs
**1. A failure vanishes from the report, and its variation is "ok", if it changes the exchange and
the new exchange has the same variation.**

    record Ping
      version u8
      options Options
    messages tag u8 length u16
      1 ping Ping
      2 pong
    exchange
      client ping
      server pong

`ping` is `01000a 02 010161 020107 030102`. The server hangs up on any unknown option in version 2,
and answers everything in version 1. After a hang-up, the client falls back to version 1 for good.
- Right answer: the report shows that the server hung up on "3-byte unknown field first" in run 8,
  as "unclear" or unconfirmed. SPEC.md has it report what each side failed to tolerate, and
  README.md gives a fallback as a case that's reported. With no fallback, this server has 7 FAILED.
- What it did, three times of three: "Finished after 22 runs", and "The server: 0 failed, 0 unclear,
  17 tolerated", with that variation "ok". Nothing mentions the hang-up, the fallback or chance,
  though version 2 never once worked with an unknown option.
- A server can do it alone. With `1 ping Options` and `2 pong u8`, it answers 00 until its first
  unknown option, and 01 (an error) to everything from then on. That too gets 17 tolerated.

**2. A correct server is FAILED when a rewrite takes its echo over the relay's own 1 MiB limit.**

    record B
      d bytes length u32
      allow padding
    messages tag u8 length u32
      1 put B
      2 echo B
    exchange
      client put
      server echo

`put` has a body of 1,040,000 bytes with no padding, and the server sends back the body that it gets.
- Right answer: no FAILED entry (rule 3 in NOTES.md). Each echo is legal, has the usual known values
  and reaches the client. NOTES.md lets a step that large fail the run, but the excess is the
  relay's own padding, and the limit isn't the draft's.
- What it did: "FAILED step 1, put: 20000-byte padding at the end: the server unexpectedly sent a
  message that's too large for the relay to parse". With a body of exactly 1 MiB, all 5 are FAILED.

**3. Minor: in a record, added padding doesn't replace the sender's.** `ping` holds a record with the
lines `a u8` and `allow padding`, and is `010005 07 00000000`.
- Right answer: bodies of 2 and 4 bytes for "1-byte" and "3-byte padding at the end". NOTES.md says
  that "added padding replaces the sender's", and excepts only the stream.
- What it did: it sent bodies of 6 and 8 bytes. With `max-size 5` as well, it tried nothing, and said
  "the description allows it no other form".

### For the owner to decide
README.md or NOTES.md allows each of these, but each could mislead or hurt.
1. **An answer that was sent before the rewrite can make it "ok".** The exchange is `client hello`,
   `server hi`, and each side sends as soon as it dials. The server resets on every variation. If it
   dials first, it gets 17 tolerated, though `hi` left before the client had even connected. If it
   dials second, it gets 17 unclear. Should bytes that came while a side waited count as an answer?
2. **A `varies` block is planned from one run alone.** With `1 ping Options varies`, the client sends
   just `name` in its first run, and all three fields ever after. No order is ever tried, and a
   server that needs them in order gets 10 tolerated and no warning, where it otherwise has 5 FAILED.
3. **A variation that breaks the next run is "ok", and another takes the doubt.** The server answers
   a body of over 200 bytes, and then drops its next connection. Both 200-byte variations are "ok",
   and the innocent "unknown field with the highest tag" is "unclear" for good.
4. **A client that falls back for just one retry turns every FAILED into "unclear".** With bug 1's
   server, all 7 say that `ping.version` changed and suggest `varies`. None mentions the hang-ups.
5. **"original" and "rewritten" can be the same line.** Only 48 bytes are shown, so a reordering after
   a 48-byte nonce can't be seen or replayed. Should the report show the part that differs?
6. **A client that closes its sending side is dropped if it waits longer than `--timeout`,** as when
   the server is slow to restart. Its whole `ping` is never passed on, and it just sees a close.
7. **An ignorable message of over 1 MiB fails the run,** so a client that always sends one is never
   tested. The report does say why.
8. **A counter that isn't marked `varies` slows the relay without end, if a side says goodbye.** In
   80 s it went from 1,300 runs a second to about 250, and grew to 22 MB. With no goodbye it stayed
   at over 5,000 and 3 MB.
