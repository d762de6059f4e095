import random
import ./model
import ./samples { beacon, draft_around, draft_of, framed_ping, frames_text, hello, hex, thanks }

fn is_same_as_hello(bytes: Str) -> Bool { is_faithful(beacon().messages, hello, hex(bytes)) }

fn steady(bytes: [u8]) -> List<Value> { steady_values(message.decode(beacon().messages, bytes)) }

test "the known values of a message" {
  values = known_values(message.decode(beacon().messages, hello))
  expect values.map(value => (value.path, value.content)) == [
    ("hello", :group),
    ("hello.version", :number(1)),
    ("hello.flags", :number(3)),
    ("hello.nonce", :bytes(hex("aabbccdd"))),
    ("hello.options", :group),
    ("hello.options.name", :bytes(hex("616e6e"))),
    ("hello.options.units", :group),
    ("hello.options.units.kelvin", :bytes([])),
    ("hello.options.units.celsius", :bytes([])),
    ("hello.options.interval", :number(60)),
  ]
}

test "no freedom changes the known values" {
  options = "03 4002 403c  00 02 0000  02 06 0002 0a0a 0001  01 03 616e6e  80 00"
  expect is_same_as_hello("f0 0000  01 0022  01 c3 aabbccdd 0018 {options} ffff")
}

test "a change that no freedom allows alters the known values, or is illegal" {
  expect is_same_as_hello("01 0016  01 03 aabbccdd 000e  01 03 616e6e  02 04 0002 0001  03 01 3c")
  for changed in [
    "01 0016  01 23 aabbccdd 000e  01 03 616e6e  02 04 0002 0001  03 01 3c",  // a known flag
    "01 0016  01 03 aabbccde 000e  01 03 616e6e  02 04 0002 0001  03 01 3c",  // the nonce
    "01 0016  01 03 aabbccdd 000e  01 03 616e6e  02 04 0001 0002  03 01 3c",  // the units' order
    "01 0013  01 03 aabbccdd 000b  01 03 616e6e  02 04 0002 0001",            // a field is lost
    "01 0016  01 03 aabbccdd 000b  01 03 616e6e  02 04 0002 0001  03 01 3c",  // or left outside
    "01 0018  01 03 aabbccdd 0010  01 03 616e6e  02 04 0002 0001  03 01 3c  7f 00",
  ] {
    expect not is_same_as_hello(changed)
  }

  expect not is_faithful(beacon().messages, hello, concat([hello, thanks]))
  expect not is_faithful(beacon().messages, [9], [9])
}

test "a repeated field keeps its order, even where the fields may come in any" {
  draft = draft_around("fields M tag u8 length u8\n 1 a u8\n 2 b u8\n allow any-order")
  original = hex("01 09  010105 020106 010107")
  expect is_faithful(draft.messages, original, hex("01 09  020106 010105 010107"))
  expect not is_faithful(draft.messages, original, hex("01 09  010107 020106 010105"))
}

test "runs may differ in a field that varies, and in no other" {
  var other = hello
  other[5] = 0
  expect first_difference(steady(hello), steady(other)) is none
  other[24] = 1
  expect first_difference(steady(hello), steady(other)) == "hello.options.interval"
  expect first_difference(steady(hello)[..3], steady(hello)) == "hello.nonce"
  expect first_difference(steady(hello), steady(hello)[..3]) == "hello.nonce"
}

type Comparison = illegal | same_values | other_values

// Damages a random message of a random draft in 20 ways, and checks each against the model's
// reader.
fn compare_with_model(seed: u64) -> List<Comparison> {
  var rng = random.new(seed), found = List<Comparison>()
  stream = model.random_stream(edit rng)
  messages = draft_of(stream.draft()).messages
  original = stream.random_message(edit rng)
  expected = stream.meaning(original)
  expect is_faithful(messages, original, original) == (expected is not none)

  for _ in 0..20 {
    var damaged = copy original
    at = rng.below(damaged.size)
    match rng.below(4) {
      0 => damaged[at] ^= u8(1) << rng.below(8)
      1 => damaged[at] +%= 1
      2 => damaged.insert(at, [u8(0), 0x40, 0x80][rng.below(3)])
      else => damaged = original + stream.random_message(edit rng)
    }

    actual = stream.meaning(damaged)
    expect is_faithful(messages, damaged, damaged) == (actual is not none)
    expect is_faithful(messages, original, damaged) == (actual is not none and actual == expected)
    found.push(
      if actual is none {
        :illegal
      } else if actual == expected {
        :same_values
      } else {
        :other_values
      }
    )
  }

  found
}

test "under any draft, an independent reader agrees on what's legal and what's the same" (
  seed: u64,
) {
  _ = compare_with_model(seed)
}

test "the comparison with the independent reader often meets each kind of message" {
  var found = List<Comparison>()
  for seed in 0..200 { found.append(compare_with_model(u64(seed))) }
  for kind in Comparison.all { expect found.count(each => each == kind) > 200 }
}

type Name = u8 where it <= 1
type Short = List<(Name, Content)> where it.size <= 2

test "values have the same digest just if they're the same" (a: Short, b: Short) {
  [first, second] = [a, b].map(list => {
    list.map(((name, content)) => Value { path: "f{name}", content })
  }) else panic("there are two")

  expect (digest(first) == digest(second)) == (a == b)
}

test "a known field's header fields are known values, apart from their reserved bits" {
  bytes = hex("0000 0006 f0 09  ffff 000d 01 07  01 43 04 61  80 55 03")
  values = known_values(message.decode(draft_of(frames_text).messages, bytes))
  expect values.map(value => (value.path, value.content)) == [
    ("ping", :group),
    ("ping.marker", :bytes(hex("ffff"))),
    ("ping.channel", :number(7)),
    ("ping.name", :bytes(hex("61"))),
    ("ping.name.flags", :number(0x40)),
  ]
}

test "runs may differ in a header field if it varies, or what it heads does" {
  (line, difference) = each(
    ("channel u8", "ping.name.flags"),
    ("reserved 0x03", "ping.channel"),
    ("name bytes", "ping.channel"),
    ("ping Pairs", ""),
  )
  messages = draft_of(frames_text.replace(line, "{line} varies")).messages
  other = hex("ffff 000a 01 08  01 80 04 61")
  values = [framed_ping, other].map(bytes => steady_values(message.decode(messages, bytes)))
  expect (first_difference(values[0], values[1]) else "") == difference
  expect not is_faithful(messages, framed_ping, other)
}
