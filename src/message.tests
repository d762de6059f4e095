import ./samples { beacon, draft_around, draft_of, hello, hex, reading, thanks, welcome }

// What's wrong with `body` as the contents of the block `M`.
fn problem(blocks: Str, body: Str) -> Text {
  bytes = hex(body)
  _ = decode(draft_around(blocks).messages, concat([[1, u8(bytes.size)], bytes])) catch e {
    return e.problem
  }

  "legal"
}

test "a message is encoded as it was written" {
  legal = hex("f0 0001 99  01 0014  01 c3 aabbccdd 000a  00 01 00  03 4002 403c  80 00  ffff")
  for bytes in [hello, welcome, reading, thanks, legal] {
    expect decode(beacon().messages, bytes).encode() == bytes
  }
}

test "every length around an edit is worked out again" {
  var root = decode(beacon().messages, hello)
  :group(record) = edit root.items[0].body else panic("no record")
  :group(options) = edit record.items[3].body else panic("no options")
  options.items[0].body = :bytes(List.filled(64, u8('a')))
  expect root.encode()
    == hex("01 0054  01 03 aabbccdd 004c  01 4040 {"61".repeat(64)}  02 04 0002 0001  03 01 3c")
}

test "a length that can't count its contents isn't written" {
  var root = decode(draft_around("record M\n a bytes").messages, hex("01 00"))
  root.items[0].body = :bytes(List.filled(256, u8(0)))
  expect root.encode() is none
}

test "a length may come before its tag" {
  draft = draft_of("messages length u16le tag u8\n 7 m bytes\nexchange\n client m\n server m")
  expect decode(draft.messages, hex("0200 07 abcd")).encode() == hex("0200 07 abcd")
}

test "a record has only the freedoms that it's given" {
  record = "record M\n a varint\n b bytes length u8"
  expect problem(record, "05 01 ff") == "legal"
  expect problem(record, "05 02 ff") == "in M, `b` is cut short"
  expect problem(record, "05") == "in M, a number is unreadable"
  expect problem(record, "4005 00") == "in M, a number takes more bytes than it needs"
  expect problem("{record}\n allow long-numbers", "4005 00") == "legal"
  expect problem(record, "05 00 00") == "in M, there are bytes after its last field"
  expect problem("{record}\n allow padding", "05 00 00") == "legal"
  expect problem("{record}\n allow padding", "05 00 01")
    == "in M, there are bytes after its last field"
  expect problem("{record}\n allow unknown", "05 00 01") == "legal"
  expect problem("{record}\n max-size 3", "05 01 ff") == "legal"
  expect problem("{record}\n max-size 3", "05 02 ffff") == "in M, it's over 3 bytes"
}

test "tagged fields have only the freedoms that they're given" {
  fields = "fields M tag u8 length u8\n 1 a u16\n 2 b bytes 1"
  expect problem(fields, "01 02 0005  02 01 ff") == "legal"
  expect problem(fields, "01 03 000500") == "in M, `a` has the wrong size"
  expect problem(fields, "02 00") == "in M, `b` has the wrong size"
  expect problem(fields, "02 02 ff") == "in M, tag 2 is cut short"
  expect problem(fields, "02") == "in M, a tag or a length is unreadable"
  expect problem(fields, "09 00") == "in M, tag 9 isn't described"
  expect problem("{fields}\n allow unknown 8..9", "09 01 ff  02 01 ff") == "legal"
  expect problem("{fields}\n allow unknown 8..9 at-end", "02 01 ff  09 00") == "legal"
  expect problem("{fields}\n allow unknown 8..9 at-end", "09 00  02 01 ff")
    == "in M, `b` follows what has to be at the end"
  expect problem("{fields}\n allow padding 0", "00 02 0000") == "legal"
  expect problem("{fields}\n allow padding 0", "00 02 0001") == "in M, its padding isn't all zeros"
  expect problem("{fields}\n allow filler 0", "00  02 01 ff  00") == "legal"
}

test "a tag, a length and a value each have to be short, unless the block allows long numbers" {
  (format, long_one) = each(("varint", "4001"), ("leb128", "8100"))
  fields = "fields M tag {format} length {format}\n 1 a {format}"
  body = each("{long_one} 01 01", "01 {long_one} 01", "01 02 {long_one}")
  expect problem(fields, "01 01 01") == "legal"
  expect problem(fields, body) == "in M, a number takes more bytes than it needs"
  expect problem("{fields}\n allow long-numbers", body) == "legal"
}

test "a message with too many fields isn't parsed" {
  draft = draft_of("messages tag u8\n 0 m\nexchange\n client m\n server m")
  expect decode(draft.messages, List.filled(max_items, u8(0))).items.size == max_items
  expect decode(draft.messages, List.filled(max_items + 1, u8(0))) fails Illegal { .. }
}

test "a damaged message is refused, or is encoded as it was written" (damage: [(u8, u8)]) {
  var bytes = concat([hello, welcome])
  for (at, byte) in damage { bytes[at % bytes.size] = byte }
  root = decode(beacon().messages, bytes) catch _ { return }
  expect root.encode() == bytes
}

test "a whole length counts its header, and can't be less" {
  fields = "header H\n length u8 whole\n tag leb128\nfields M header H\n 1 a bytes\n 128 b"
  expect problem(fields, "03 01 ff  02 01  03 8001") == "legal"
  expect problem(fields, "03 01") == "in M, tag 1 is cut short"
  expect problem(fields, each("01 01", "00 01", "02 8001"))
    == "in M, a tag or a length is unreadable"
}

fn whole_stream(format: Str) -> Frozen<Block> {
  header = "header H\n tag u8\n length {format} whole"
  draft_of("{header}\nmessages header H\n 1 m bytes\nexchange\n client m\n server m").messages
}

test "a whole length is as short as it can be, with its own width counted" {
  (format, size, length) = each(
    ("varint", 61, "3f"),
    ("varint", 62, "4041"),
    ("varint", 16_380, "7fff"),
    ("varint", 16_381, "80004002"),
    ("leb128", 125, "7f"),
    ("leb128", 126, "8101"),
    ("u8", 253, "ff"),
    ("u8", 254, ""),
  )
  var root = decode(whole_stream(format), hex("01 02"))
  root.items[0].body = :bytes(List.filled(size, u8(0)))
  expect root.encode() == if length == "" { none } else { hex("01 {length} {"00".repeat(size)}") }
}

test "a whole length that's right in two widths keeps the sender's" {
  bytes = hex("01 {each("3f", "4040")} {"00".repeat(61)}")
  expect decode(whole_stream("varint"), bytes).encode() == bytes
}

test "every item is followed by the fewest zeros that align it, and a max-size counts them" {
  fields = "fields M tag u8 length u8\n 1 a bytes\n align 4"
  expect problem(fields, "01 00 0000  01 02 ffff  01 03 ffffff 000000") == "legal"
  expect problem(fields, "01 01 ff") == "in M, tag 1 is cut short"
  expect problem(fields, "01 02 ffff 00000000") == "in M, tag 0 isn't described"
  expect problem(fields, "01 00 0001") == "in M, the alignment bytes of tag 1 aren't all zeros"
  expect problem("{fields}\n max-size 3", "01 01 ff 00") == "in M, it's over 3 bytes"
  expect problem("fields M tag u8\n 1 a\n align 2", "01 00  01 00") == "legal"

  draft = draft_of("messages tag u8\n 1 m\n align 4\n max-size 3\nexchange\n client m\n server m")
  expect decode(draft.messages, hex("01 000000")) fails Illegal {
    has_too_many_fields: false,
    problem: "in messages, tag 1 is over 3 bytes",
  }
}

test "a last field may be missing, but nothing in its block may follow it" {
  fields = "fields M tag u8 length u8\n 9 end last\n 1 a"
    + "\n allow unknown 8\n allow padding 7\n allow filler 0"
  expect problem(fields, "0100 0800 0700 00") == "legal"
  expect problem(fields, "0100 0800 0700 00 0900") == "legal"
  expect problem(fields, "0900 {each("0100", "0800", "0700", "00", "0900")}")
    == "in M, something follows `end`, which has to be last"
}

test "a last field may be followed by its own alignment bytes, and by what comes after its block" {
  codes = "fields C tag u8\n 9 end last\n align 2"
  expect problem("{codes}\nrecord M\n c C length u8\n allow padding", "02 0900 00") == "legal"
  expect problem("{codes}\nfields M tag u8 length u8\n 1 c C", "01 02 0900  01 02 0900") == "legal"
}

test "like any known field, a last field can't follow what has to be at the end" {
  expect problem("fields M tag u8\n 9 end last\n allow unknown 8 at-end", "08 09")
    == "in M, `end` follows what has to be at the end"
}
