import ./report { describe_failure }
import ./samples {
  beacon, draft_of, framed_ping, frames_text, hello, hex, reading, thanks, welcome,
}
import ./values { Value }

const padded_reading = hex("03 0005  00000125 00")
const pad_reading = Variation { step: 2, path: ["reading"], change: :append(:padding, 1) }
const reverse_hello = Variation { step: 0, path: ["hello", "options"], change: :reverse_order }
const alert = hex("05 0002 6e6f")

fn plain_run() -> Run { Run(Frozen.of(beacon()), none) }

// Everything that's due to the other side after `sender` has sent `bytes`.
fn Run.pass(edit self, sender: Side, bytes: [u8]) -> List<u8> {
  @receive(sender, bytes) + @release(sender)
}

// Plays the sides in turn, starting with the client.
fn Run.play(edit self, messages: [List<u8>]) {
  for i, bytes in messages {
    _ = @pass(if i % 2 == 0 { :client } else { :server }, bytes)
  }
}

fn Run.fault(edit self) -> Text { @finish().failure.map(describe_failure) else "no fault" }

fn varied_run(variation: Variation) -> Run {
  var control = plain_run()
  control.play([hello, welcome, reading, thanks])
  baseline = control.finish().heard.filter_map(heard => heard)
  Run(Frozen.of(beacon()), Trial { variation, baseline, usual: nothing_further })
}

fn with_byte(bytes: [u8], at: Size, byte: u8) -> List<u8> {
  concat([bytes[..at], [byte], bytes[at + 1..]])
}

test "a message is held until it's whole, and the last one decides the run" {
  var run = plain_run()
  expect run.pass(:client, hello[..5]) == [] and run.pass(:client, hello[5..]) == hello
  expect run.pass(:server, concat([hex("f0 0001 ff"), welcome]))
    == concat([hex("f0 0001 ff"), welcome])
  expect run.pass(:client, reading) == reading and not run.is_decided()
  expect run.pass(:server, concat([thanks, "bye"])) == concat([thanks, "bye"])
  expect run.is_decided() and run.fault() == "no fault"
}

test "only the planned message is rewritten, whatever the nonces are" {
  var run = varied_run(pad_reading)
  other_hello = with_byte(hello, 5, 0)
  expect run.pass(:client, other_hello) == other_hello
  expect run.pass(:server, welcome) == welcome
  expect run.pass(:client, reading) == padded_reading
  expect run.pass(:server, thanks) == thanks
  outcome = run.finish()
  expect outcome.failure is none and outcome.rewrite?.receiver == :server
}

test "another exchange isn't varied" {
  var run = varied_run(pad_reading)
  run.play([with_byte(hello, 24, 30), welcome])
  expect run.pass(:client, reading) == reading
  expect run.finish().rewrite is none
}

test "a message isn't varied if its receiver has nothing left to say" {
  var run = varied_run(pad_reading)
  run.play([hello, concat([welcome, thanks])])
  expect run.pass(:client, reading) == reading
}

test "a message isn't varied if its receiver has hung up" {
  var run = varied_run(pad_reading)
  run.play([hello, welcome])
  run.hang_up(:server)
  expect run.pass(:client, reading) == reading and run.finish().rewrite is none
}

test "a change that would fit any message is only made at its own step" {
  var run = varied_run(Variation { step: 2, path: [], change: :add_highest_unknown })
  expect run.pass(:client, hello) == hello and run.pass(:server, welcome) == welcome
  expect run.pass(:client, reading) == hex("ff 0003 a5a5a5") + reading
}

test "the ways to fail a variation" {
  (answer, fault) = each(
    (List<u8>(), "didn't send `welcome` in time"),
    (alert, "unexpectedly sent `alert`"),
    (hex("77"), "didn't send `welcome` in time"),
    (hex("77 0000"), "unexpectedly sent a message with tag 119"),
    (with_byte(welcome, 3, 1), "didn't send the expected `welcome.status`"),
    (with_byte(welcome, 16, 30), "answered differently, at `welcome.options.interval`"),
    (with_byte(welcome, 9, 8), "sent an illegal `welcome` (in Welcome, `options` is cut short)"),
  )
  var run = varied_run(reverse_hello)
  run.play([hello, answer])
  expect run.fault() == "the server {fault}"
}

test "a sender that gives up waiting isn't the one at fault" {
  var run = varied_run(reverse_hello)
  run.play([hello])
  if each(true, false) { run.hang_up(:client) } else { _ = run.pass(:client, alert) }
  expect run.fault() == "the server didn't send `welcome` in time"
}

test "a sender that quits after a good answer is at fault" {
  var run = varied_run(reverse_hello)
  run.play([hello, welcome])
  run.hang_up(:client)
  expect run.is_decided() and run.fault() == "the client hung up without sending `reading`"
}

test "a sender that complains after a good answer, or before the answer is due, is at fault" {
  var answered = varied_run(reverse_hello)
  answered.play([hello, welcome, concat([reading, alert])])
  expect answered.fault() == "the client unexpectedly sent `alert`"

  var early = run_with_filler([:client, :client, :server], 0)
  expect early.pass(:client, [1, 2]) == [0, 1, 2]
  expect early.fault() == "the client unexpectedly sent `alert`"
}

// A run in which every message is the byte 1, and a filler is put before the one at `step`. The
// byte 2 is an alert.
fn run_with_filler(senders: [Side], step: Size) -> Run {
  steps = senders.map(sender => " {sender.name} m").join("\n")
  draft = Frozen.of(draft_of("messages tag u8\n 1 m\n 2 alert\n allow filler 0\nexchange\n{steps}"))
  var control = Run(draft, none)
  for sender in senders { _ = control.pass(sender, [1]) }
  Run(draft, Trial {
    variation: Variation { step, path: [], change: :add(:filler, :first, 0) },
    baseline: control.finish().heard.filter_map(heard => heard),
    usual: nothing_further,
  })
}

test "a receiver that hangs up on a rewrite is at fault, even if the sender had more to say" {
  var run = run_with_filler([:client, :client, :server], 0)
  expect run.pass(:client, [1]) == [0, 1]
  run.hang_up(:server)
  run.hang_up(:client)
  expect run.fault() == "the server hung up without sending `m`"
}

test "a greeting that crosses a rewrite doesn't answer it" {
  var run = run_with_filler([:server, :client, :server], 1)
  expect run.pass(:client, [1]) == [0, 1] and run.pass(:server, [1]) == [1]
  _ = run.pass(:client, [2])
  expect run.fault() == "the server didn't send `m` in time"
}

type Reaction = hang_up | alert | silence
type Senders = List<Side> where it.size <= 3

fn Run.react(edit self, side: Side, reaction: Reaction) {
  match reaction {
    :hang_up => @hang_up(side)
    :alert => _ = @pass(side, [2])
    :silence => {}
  }
}

test "in any exchange, a receiver that never answers is at fault, whatever the sender does next" (
  sender: Side,
  earlier: Senders,
  later: Senders,
  crossing: u8,
  sent: u8,
  reactions: (Reaction, Reaction),
) {
  receiver = sender.other()
  var run = run_with_filler(earlier + [sender] + later + [receiver], earlier.size)

  // Some of the receiver's earlier messages only arrive after the rewrite.
  greetings = earlier.count(side => side == receiver)
  late = crossing % (greetings + 1)
  _ = run.pass(receiver, List.filled(greetings - late, u8(1)))
  _ = run.pass(sender, List.filled(earlier.size - greetings + 1, u8(1)))
  _ = run.pass(receiver, List.filled(late, u8(1)))

  // The sender only stops short of the answer's turn if it sees the receiver fail.
  due = later.find(receiver) else later.size
  count = if reactions.0 is :silence { due } else { sent % (due + 1) }
  _ = run.pass(sender, List.filled(count, u8(1)))
  run.react(receiver, reactions.0)
  run.react(sender, reactions.1)
  outcome = run.finish()
  expect outcome.rewrite?.receiver == receiver and outcome.fault()?.side == receiver
}

test "a side may hang up once it has said its part" {
  var run = plain_run()
  run.play([hello, welcome, reading])
  run.hang_up(:client)
  _ = run.pass(:server, thanks)
  expect run.fault() == "no fault"
}

test "a message that can't be parsed passes through, and still counts as its step" {
  var run = plain_run()
  odd = with_byte(hello, 11, 0x7f)
  expect run.pass(:client, odd) == odd
  run.play([[], welcome, reading, thanks])
  outcome = run.finish()
  expect outcome.failure is none
  expect outcome.heard[0]?.illegal?.problem == "in Options, tag 127 isn't described"
}

// The values of a run in which the client sends a `token`, which is legal if it has one byte.
fn token_values(body: [u8], varies: Bool) -> List<Value>? {
  field = "1 token u8 {if varies { "varies" } else { "" }}"
  draft = draft_of("messages tag u8 length u8\n {field}\nexchange\n client token\n server token")
  var run = Run(Frozen.of(draft), none)
  _ = run.pass(:client, concat([[1, u8(body.size)], body]))
  run.finish().heard[0]?.values
}

test "a message that's marked `varies` may differ even if it can't be parsed" {
  expect token_values([1, 2], varies: true) == token_values([3, 4], varies: true)
}

type Token = List<u8> where it.size <= 2

test "two messages are the same if they're equal, or vary and are equally legal" (
  a: Token,
  b: Token,
  varies: Bool,
) {
  is_same = if varies { (a.size == 1) == (b.size == 1) } else { a == b }
  expect (token_values(a, varies) == token_values(b, varies)) == is_same
}

test "a message that's too large to hold passes through at once" {
  draft = draft_of("messages tag u8 length leb128\n 1 m bytes\nexchange\n client m\n server m")
  start = hex(each("01 818040 aa", "01 ffffffffffffffffff01 aa", "01 ffffffffffffffffff7f"))
  var run = Run(Frozen.of(draft), none)
  expect run.pass(:client, start) == start and run.is_decided()
}

test "in a plain run, a message that's too large to hold is its sender's fault" {
  draft = draft_of("messages tag u8 length u32\n 1 m bytes\nexchange\n client m\n server m")
  var run = Run(Frozen.of(draft), none)
  run.play([hex("01 00000000"), hex("01 00100001")])
  expect run.fault()
    == "the server unexpectedly sent a message that's too large for the relay to parse"
}

test "after the last step, a message counts even if it was begun before, or is very large" {
  draft = draft_of("messages tag u8 length u32\n 1 m bytes\nexchange\n client m\n server m")
  var run = Run(Frozen.of(draft), none)
  run.play([hex("01 00000000  01 00"), hex("01 00000000")])
  expect run.release(:client) == hex("01 00")
  expect run.pass(:client, hex("200000")) == hex("200000")
  for _ in 0..2 {
    expect run.pass(:client, List.filled(1 << 20, u8(0))).size == 1 << 20
  }

  outcome = run.finish()
  expect outcome.failure is none and outcome.further.client.of("m") == 1
}

type Piece = hello | welcome | reading | thanks | junk(List<u8>)

test "whatever is sent, and however it's split, all of it arrives but for the rewrite" (
  pieces: [(Side, Piece, u8)],
) {
  var run = varied_run(pad_reading)
  var sent = PerSide<List<u8>> { client: [], server: [] }, passed = copy sent
  for (side, piece, cut) in pieces {
    bytes = match piece {
      :hello => hello
      :welcome => welcome
      :reading => reading
      :thanks => thanks
      :junk(junk) => junk
    }

    at = cut % (bytes.size + 1)
    sent.of(side).extend(bytes)
    passed.of(side).append(run.pass(side, bytes[..at]) + run.pass(side, bytes[at..]))
  }

  rewrite = run.finish().rewrite
  for side in Side.all { passed.of(side).append(run.release(side)) }
  expect passed.server == sent.server
  if rewrite is none {
    expect passed.client == sent.client
  } else {
    expect passed.client.replace(padded_reading, reading) == sent.client
  }
}

test "a whole length that's less than its header is unreadable, even if no more comes" {
  header = "header H\n length u8 whole\n tag u16"
  draft = draft_of("{header}\nmessages header H\n 1 m\nexchange\n client m\n server m")
  bytes = hex(each("02", "02 00", "00 0001 61"))
  var run = Run(Frozen.of(draft), none)
  expect run.pass(:client, bytes) == bytes
  expect run.fault() == "the client unexpectedly sent an unreadable tag or length"
}

test "a required header field is checked even if the body can't be parsed" {
  wrong_channel = "the client didn't send the expected `ping.channel`"
  illegal = "the client sent an illegal `ping` (in Pairs, tag 2 isn't described)"
  (conditions, ping, fault) = each(
    ("channel=7", "07 01", "no fault"),
    ("channel=7", "07 02", "no fault"),
    ("channel=7", "08 01", wrong_channel),
    ("channel=7", "08 02", wrong_channel),
    ("channel=7 name.flags=0x40", "07 01", "no fault"),
    ("channel=7 name.flags=0x40", "07 02", illegal),
    ("name.flags=0", "07 01", "the client didn't send the expected `ping.name.flags`"),
  )
  draft =
    frames_text.replace("channel=7", conditions).replace("u8\nf", "u8 {each("", "varies")}\nf")
  var run = Run(Frozen.of(draft_of(draft)), none)
  run.play([hex("ffff 000a 01 {ping} 40 04 61"), hex("ffff 0006 02 07")])
  expect run.fault() == fault
}

test "an answer that's never parsed differs in its header fields as any other does" {
  (channel, answer, fault) = each(
    ("u8", "07 aa", "no fault"),
    ("u8", "08 aa", "the server answered differently, at `pong.channel`"),
    ("u8 varies", "08 aa", "no fault"),
    ("u8 reserved 0x80", "87 aa", "no fault"),
    (
      "u8 varies",
      "07 bb",
      "the server sent an illegal `pong` (in messages, `pong` has the wrong size)",
    ),
  )
  draft = Frozen.of(draft_of(frames_text.replace("channel u8", "channel {channel}")))
  var control = Run(draft, none)
  control.play([framed_ping, hex("ffff 0007 02 07 aa")])
  var run = Run(draft, Trial {
    variation: Variation { step: 0, path: [], change: :add_highest_unknown },
    baseline: control.finish().heard.filter_map(heard => heard),
    usual: nothing_further,
  })

  run.play([framed_ping, hex("ffff 0007 02 {answer}")])
  expect run.outcome.rewrite is not none and run.fault() == fault
}

fn aligned_run() -> Run {
  stream = "messages tag u8 length leb128\n 1 m bytes\n align 4\n allow unknown 9"
  Run(Frozen.of(draft_of("{stream}\nexchange\n client m\n server m")), none)
}

test "a message isn't whole until its alignment bytes have come, even one that's ignorable" {
  var run = aligned_run()
  expect run.pass(:client, hex("09 00 07")) == []
  expect run.pass(:client, hex("07  01 01 61")) == hex("09 00 0707") and run.steps_done() == 0
  expect run.pass(:client, hex("00")) == hex("01 01 61 00") and run.steps_done() == 1
}

test "after the last step, a message only counts once its alignment bytes have come, zeros or not" {
  (tail, count) = each(
    ("01 00 00", 0),
    ("01 00 0707", 1),
    ("09 01 01 01  01 02 0101  01 01 61 00  01 01 61", 2),
    ("01 ffffffffffffffffff01 00000000", 0),
  )
  var run = aligned_run()
  run.play([hex("01 00 0000"), hex("01 00 0000")])
  for piece in hex(tail).chunks(each(1, 3, 100)) { expect run.pass(:server, piece) == piece }
  expect run.finish().further.server.of("m") == count
}

test "a message whose alignment bytes aren't zeros isn't parsed, and they aren't its value" {
  heard = ["61 07", "61 08", "62 07", "61 00"].map(ending => {
    var run = aligned_run()
    bytes = hex("01 01 {ending}")
    expect run.pass(:client, bytes) == bytes
    run.finish().heard[0] else panic("it counts as its step")
  })

  expect heard[0].illegal?.problem == "in messages, the alignment bytes of tag 1 aren't all zeros"
  expect heard.map(each => each.values == heard[0].values) == [true, true, false, false]
}
