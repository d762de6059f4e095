# Reviews

## 2027-01-08, after end markers
I ran the built relay against small clients and servers on real sockets.
- End markers: in a list of codes, in nested and repeated blocks, and with fillers, alignment and
  `at-end`. I found no bug in them.
- Sides that reset, hang, pipeline, echo, answer at random or pause for 70 s, and six of each at once.
- Odd descriptions (BOM, CR LF, tabs, repeated lines, the largest sizes and ranges), a port in use,
  extreme timeouts, and SIGTERM during planning.
- Messages of 1 MiB, 10,000 fields or 1,000 codes. Each campaign took 12 s at most.

### Bugs
**1. A correct server is FAILED, with no warning, when the client changes a message that it sends
ahead of the answer.**

    messages tag u8 length u16
      1 ping u8 reserved 0x80
      2 pong
      3 get u8
      4 got
    exchange
      client ping
      server pong
      client get
      server got

In each run the client sends `01000100 030001NN` in one write, and then reads both answers. NN is
00, 00, 01, 00, 01, 01, 00 in seven runs. The server answers every message at once, and the client
gets `pong` and `got` all seven times.
- Right answer: no FAILED entry. The server never failed, and the client never gave up. The varied
  runs were another exchange, with `get` = 1, which never ran without the variation (SPEC.md, and
  rule 3 in NOTES.md). The report should say that `get` changed.
- What it did: "Finished after 7 runs", and "FAILED step 1, the stream: reserved bits 0x80 of `ping`
  set: the server didn't send `pong` in time". Nothing mentions `get` or chance.
- It doesn't need that order to be staged. With the ticket's `ping`, and NN = 01 at random in 40% of
  runs, 6 of 12 campaigns blamed the server, for up to 5 of 17 variations, and none warned. All 12
  also had "unclear" entries.

**2. Minor: a second `max-size` silently replaces the first.** `ping` is `01000101`, and holds:

    record B
      a u8
      allow padding
      max-size 2
      max-size 1000

- Right answer: keep to both limits (rule 1), or refuse the line, as with a second `align` or `last`.
- What it did: it sent bodies of 4 and 201 bytes.

### For the owner to decide
README.md or NOTES.md allows each of these, but each could mislead. I saw them all with the ticket's
`Options` and `ping`, unless it says otherwise.
1. **The server is blamed when the client chokes.** The exchange is `client ping`, `server pong`,
   `server done`, and `pong` echoes the options. The client hangs up on an unknown one, and the
   server stops when it sees that. The server gets 7 FAILED and the client none. Should it be
   "unclear" when the sender hung up first?
2. **An answer that changes at random is blamed with no warning.** If `pong` holds a flag that's set
   in 40% of runs and isn't marked `varies`, 4 of 10 campaigns had FAILED entries. Should plain runs
   that differ get the warning about chance too?
3. **A variation that breaks a server for good isn't named,** if the server still dials in. After one
   unknown field it hung up on every run. The report said that 551 of 553 plain runs failed, with 12
   variations to go, but not which came just before. Should it?
4. **An error after the last step can be "ok".** A server that follows `pong` with a line of panic
   text on each unknown field gets 17 tolerated. So does one whose usual `alert` "bye" becomes
   `alert` "fatal". Should bytes that can't be parsed, or another body, count against it?
5. **A real hang can come out "unclear".** The client gives up and dials again while the server
   hangs, and its closed connections stay in line and count as plain runs. A server that doesn't
   answer a closed connection fails those, so its hang is reported as "without the variation, the
   server hung up".
6. **With `last` and `at-end` together, variations vanish without a word** (the open question in
   NOTES.md). With `allow unknown 0x80..0xff at-end`, no unknown field is tried, and the report is
   all "ok". With 0x80..0x8f anywhere and 0xf0..0xff `at-end`, "many unknown fields" is dropped,
   though 16 would fit. Fillers after the marker, as in DHCP, make the message unparsable. Should
   the report list what was left out, or the description be refused?
7. **"The description allows it no other form" can be untrue.** It's said of a block with
   `allow long-numbers` whose sender already writes its varint length in 8 bytes. The shorter forms
   are legal, and are never tried.
