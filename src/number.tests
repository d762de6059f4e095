import codec

fn written(format: Str, value: u64, min_width: Int = 1) -> Text? {
  var out = List<u8>()
  (try (try format_named(format)).number(value, min_width)).write(edit out)
  codec.hex(out)
}

test "fixed widths" {
  expect written("u24", 0x010203) == "010203"
  expect written("u32le", 0x010203) == "03020100"
  expect written("u64", u64.max_value()) == "ffffffffffffffff"
  expect written("u8", 255) == "ff" and written("u8", 256) is none
  expect written("u16", 1, min_width: 3) is none
}

test "the samples in RFC 9000, appendix A.1" {
  expect written("varint", 151_288_809_941_952_652) == "c2197c5eff14e88c"
  expect written("varint", 494_878_333) == "9d7f3e7d"
  expect written("varint", 15_293) == "7bbd"
  expect written("varint", 37) == "25" and written("varint", 37, min_width: 2) == "4025"
  expect written("varint", 1 << 62) is none
}

test "leb128" {
  expect written("leb128", 150) == "9601"
  expect written("leb128", 1, min_width: 3) == "818000"
  expect written("leb128", u64.max_value()) == "ffffffffffffffffff01"
  expect Format.leb128.read(concat([List.filled(9, u8(0xff)), [2]])) fails :too_large
  expect Format.leb128.read(List.filled(10, u8(0x80))) fails :too_large
}

test "a number keeps its width until its value needs more" {
  long = Format.quic.read([0x40, 0x25])
  expect not long.is_shortest()
  expect long.with_value(1)?.width == 2 and long.with_value(16_384)?.width == 4
}

test "what's written reads back, and no shorter part of it does" (
  format: Format,
  value: u64,
  min_width: Width,
  rest: [u8],
) {
  number = format.number(value, min_width) else return
  var out = List<u8>()
  number.write(edit out)
  expect format.read(concat([out, rest])) == number
  expect format.read(out[..out.size - 1]) fails :cut_short
}

test "what's read is written back as the same bytes" (format: Format, bytes: [u8]) {
  number = format.read(bytes) catch _ { return }
  var out = List<u8>()
  number.write(edit out)
  expect out == bytes[..number.width]
}
