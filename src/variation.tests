import ./samples { beacon, draft_around, hello, hex, reading, thanks }

fn planned(messages: Frozen<Block>, original: [u8]) -> List<Text> {
  plan(messages, 0, original).map(variation => "{variation}")
}

test "the variations of a short message" {
  expect planned(beacon().messages, reading) == [
    "the stream: 3-byte unknown message first",
    "the stream: empty unknown message first",
    "the stream: 200-byte unknown message first",
    "the stream: 1000-byte unknown message first",
    "the stream: 20000-byte unknown message first",
    "the stream: unknown message with the highest tag",
    "the stream: many unknown messages",
    "reading: 1-byte padding at the end",
    "reading: 3-byte padding at the end",
    "reading: 200-byte padding at the end",
    "reading: 1000-byte padding at the end",
    "reading: 20000-byte padding at the end",
  ]
}

test "a change three blocks deep mends every length around it" {
  variation = Variation {
    step: 0,
    path: ["hello", "options", "units"],
    change: :add_many(:unknown),
  }

  units = List.filled_by(32, i => "0a{i.hex(2)}").join("") + "0002 0001"
  expect rewrite(beacon().messages, hello, variation)
    == hex("01 0057  01 03 aabbccdd 004f  01 03 616e6e  02 4044 {units}  03 01 3c")
}

test "variations that give the same bytes are planned once" {
  draft = draft_around("fields M tag u8\n 1 a\n 2 b\n allow any-order")
  expect planned(draft.messages, hex("01 02  01 02")) == ["m: fields in reverse order"]
  expect planned(draft.messages, hex("01 01  01")) == []
}

test "a variation that outgrows a length or a max-size isn't planned" {
  record = "record M\n a u8\n allow padding"
  expect planned(draft_around(record).messages, hex("01 01 07")).last()
    == "m: 200-byte padding at the end"
  expect planned(draft_around("{record}\n max-size 3").messages, hex("01 01 07"))
    == ["m: 1-byte padding at the end"]
}

test "a message that can't be parsed has no variations" {
  expect planned(beacon().messages, hex("03 0001 00")) == []
  variation = Variation { step: 0, path: [], change: :add_highest_unknown }
  expect rewrite(beacon().messages, hex("03 0001 00"), variation) is none
  expect rewrite(beacon().messages, thanks, variation) == hex("ff 0003 a5a5a5  04 0000")
}

// The check in `rewrite` would hide a faulty change by dropping it, so this looks before the check.
test "every proposal is faithful, even for a message that's already unusual" (picks: [u8; 3]) {
  messages = beacon().messages
  var original = hello
  for pick in picks {
    all = suggestions(message.decode(messages, original), 0, [])
    proposal = propose(messages, original, all[pick % all.size]) else continue
    expect is_faithful(messages, original, proposal)
    original = proposal
  }
}

test "every planned variation of a hello can be made, and has its own name" {
  messages = beacon().messages
  variations = plan(messages, 0, hello)
  expect variations.size == 7 + 8 + 29 + 5  // the stream, the record, its options, their units
  expect Set.of(planned(messages, hello)).size == variations.size
  expect variations.all(variation => rewrite(messages, hello, variation) is not none)
}
