// Random drafts, messages of them, and a slow reader, all written from README.md. A draft only
// reaches the relay as text, and this shares no code or types with it.
import codec
import random { Rng }

pub data Shape {
  name: Text,
  tag: Text? = none,  // A record has none.
  length: Text? = none,
  is_length_first: Bool = false,
  has_header_block: Bool = false,
  is_whole: Bool = false,
  header_slots: List<HeaderSlot> = [],
  slots: List<Slot> = [],
  extras: List<Extra> = [],
  any_order: Bool = false,
  long_numbers: Bool = false,
  max_size: Int? = none,
  align: Int = 1,
  any_alignment: Bool = false,
}

pub data Slot { name: Text, tag: Int, value: Kind, length: Text? = none, is_last: Bool = false }

// A header field, which comes after none, one or both of the tag and the length.
pub data HeaderSlot { slot: Slot, follows: Int, has_added: Bool }

pub type Kind = number(format: Text, reserved: Int) | bytes(size: Int?) | block(Frozen<Shape>)

// An `allow unknown`, `padding` or `filler`. Those of a record have no tags.
pub data Extra { word: Text, low: Int = 0, high: Int = 0, at_end: Bool = false }

// The varying widths come up most, since they have the most rules.
const formats: List<Text> =
  "u8 u16 u24 u32 u64 u16le u32le u64le varint varint varint leb128 leb128 leb128".words()
    .map(word => Text(word))

fn one_in(edit rng: Rng, n: Int) -> Bool { rng.below(n) == 0 }

fn any_format(edit rng: Rng) -> Text { formats[rng.below(formats.size)] }

// The stream, whose first message is the one that the exchange uses.
pub fn random_stream(edit rng: Rng) -> Shape {
  var stream = random_list(edit rng, "messages", 2, any_format(edit rng))
  stream.slots[0].value = :block(Frozen.of(random_block(edit rng, "M", 2)))
  stream.any_order = false
  for edit extra in stream.extras { extra.at_end = false }
  stream
}

fn random_block(edit rng: Rng, name: Str, depth: Int) -> Shape {
  if one_in(edit rng, 3) { return random_record(edit rng, name, depth) }
  random_list(edit rng, name, depth, if one_in(edit rng, 5) { none } else { any_format(edit rng) })
}

fn random_shape(edit rng: Rng, name: Str) -> Shape {
  max_size: Int? = if one_in(edit rng, 8) { 20 + rng.below(300) } else { none }
  Shape { name, long_numbers: one_in(edit rng, 2), max_size }
}

fn random_record(edit rng: Rng, name: Str, depth: Int) -> Shape {
  var shape = random_shape(edit rng, name)
  for word in ["padding", "unknown"] {
    if one_in(edit rng, 2) { shape.extras.push(Extra { word }) }
  }

  count = 1 + rng.below(3)
  for i in 0..count {
    value = random_kind(edit rng, "{name}_{i}", depth)
    can_be_followed = i < count - 1 or not shape.extras.is_empty()
    has_length = (can_be_followed and value is :bytes(none) | :block(_)) or one_in(edit rng, 4)
    length: Text? = if has_length { any_format(edit rng) } else { none }
    shape.slots.push(Slot { name: "f{i}", tag: 0, value, length })
  }

  shape
}

fn random_list(edit rng: Rng, name: Str, depth: Int, length: Text?) -> Shape {
  var shape = random_shape(edit rng, name)
  shape.tag = any_format(edit rng)
  shape.length = length
  shape.is_length_first = length is not none and one_in(edit rng, 4)
  shape.any_order = one_in(edit rng, 2)
  if length is not none and one_in(edit rng, 3) {
    shape.has_header_block = true
    shape.is_whole = one_in(edit rng, 2)
    for i in 0..rng.below(4) {
      shape.header_slots.push(random_header_slot(edit rng, "h{i}"))
    }
  }

  if one_in(edit rng, 3) { shape.align = [2, 4, 8][rng.below(3)] }
  shape.any_alignment = shape.align > 1 and one_in(edit rng, 2)
  may_have_filler = not shape.is_length_first and not shape.has_header_block and shape.align == 1

  // These straddle the tags at which a varint and a leb128 take a second byte.
  base = [0, 61, 125][rng.below(3)]
  for i in 0..1 + rng.below(3) {
    value: Kind = if length is none {
      :bytes(0)
    } else {
      random_kind(edit rng, "{name}_{i}", depth)
    }

    shape.slots.push(Slot { name: "f{i}", tag: base + 1 + i, value })
  }

  if name != "messages" and one_in(edit rng, 3) {
    shape.slots[rng.below(shape.slots.size)].is_last = true
  }

  for (word, low, high) in [("padding", 0, 0), ("filler", 4, 4), ("unknown", rng.below(6), 9)] {
    if one_in(edit rng, 2) or (word == "filler" and not may_have_filler) { continue }
    shape.extras.push(Extra {
      word,
      low: base + low,
      high: base + high,
      at_end: one_in(edit rng, 4),
    })
  }

  shape
}

fn random_header_slot(edit rng: Rng, name: Str) -> HeaderSlot {
  value: Kind = if one_in(edit rng, 3) {
    :bytes(rng.below(3))
  } else {
    :number(formats[rng.below(8)], [0, 0x03, 0xc0][rng.below(3)])
  }

  HeaderSlot {
    slot: Slot { name, tag: 0, value },
    follows: rng.below(3),
    has_added: one_in(edit rng, 2),
  }
}

fn random_kind(edit rng: Rng, name: Str, depth: Int) -> Kind {
  match rng.below(if depth > 0 { 6 } else { 4 }) {
    0 | 1 => :number(any_format(edit rng), [0, 0x03, 0xc0][rng.below(3)])
    2 => :bytes(none)
    3 => :bytes(rng.below(3))
    else => :block(Frozen.of(random_block(edit rng, name, depth - 1)))
  }
}

pub fn Shape.draft(self) -> Text { "{@text()}exchange\n client f0\n server f0\n" }

fn Shape.text(self) -> Text {
  var above = @header_text(), lines = [@heading()] + List<Text>()
  for slot in @slots {
    if slot.value is :block(inner) { above.add(inner.text()) }
    kind = slot.value.words()
    lines.push(
      if @tag is none {
        "{slot.name} {kind}{slot.length.map(format => " length {format}") else ""}"
      } else {
        "{slot.tag} {slot.name} {if @length is none { "" } else { kind }}"
          + (if slot.is_last { " last" } else { "" })
      }
    )
  }

  for extra in @extras {
    tags = if @tag is none { "" } else { "{extra.low}..{extra.high}" }
    lines.push("allow {extra.word} {tags} {if extra.at_end { "at-end" } else { "" }}")
  }

  if @any_alignment { lines.push("allow any-alignment") }
  if @align > 1 { lines.push("align {@align}") }
  if @any_order { lines.push("allow any-order") }
  if @long_numbers { lines.push("allow long-numbers") }
  if @max_size is some(limit) { lines.push("max-size {limit}") }
  "{above}{lines.join("\n  ")}\n"
}

fn Kind.words(self) -> Text {
  match self {
    :number(format, reserved) => if reserved == 0 { format } else { "{format} reserved {reserved}" }
    :bytes(size) => if size is some(count) { "bytes {count}" } else { "bytes" }
    :block(inner) => inner.name
  }
}

fn Kind.fixed_size(self) -> Int {
  match self {
    :number(format, _) => fewest_bytes(format, 0)
    :bytes(some(size)) => size
    :bytes(none) | :block(_) => panic("it has no fixed size")
  }
}

fn Shape.heading(self) -> Text {
  tag = @tag else return "record {@name}"
  start = if @name == "messages" { @name } else { "fields {@name}" }
  if @has_header_block { return "{start} header {@name}_header" }
  length = @length else return "{start} tag {tag}"
  if @is_length_first {
    "{start} length {length} tag {tag}"
  } else {
    "{start} tag {tag} length {length}"
  }
}

// The header's parts, in the order that they're sent.
type Part = tag(format: Text) | length(format: Text) | field(HeaderSlot)

fn Shape.parts(self) -> List<Part> {
  var parts: List<Part> = [:tag(@tag else panic("a record"))]
  if @length is some(format) {
    parts.insert(if @is_length_first { 0 } else { 1 }, :length(format))
  }

  for at in reverse 0..3 {
    for each in @header_slots {
      if each.follows == at { parts.insert(at, :field(each)) }
    }
  }

  parts
}

fn Shape.header_text(self) -> Text {
  if not @has_header_block { return "" }
  lines = @parts().map(part => match part {
    :tag(format) => "tag {format}"
    :length(format) => "length {format} {if @is_whole { "whole" } else { "" }}"
    :field(HeaderSlot { slot, has_added, .. }) => {
      added: Text = if slot.value is :bytes(some(size)) { "0x{"ee".repeat(size)}" } else { "12" }
      "{slot.name} {slot.value.words()} {if has_added { "added {added}" } else { "" }}"
    }
  })

  "header {@name}_header\n  {lines.join("\n  ")}\n"
}

// A message that's usually legal, and often uses some freedoms already. It may be too large, or
// have a field after one that has to be at the end or last.
pub fn Shape.random_message(self, edit rng: Rng) -> List<u8> {
  body = random_value(edit rng, @slots[0].value, @long_numbers)
  @tagged(edit rng, @slots[0].tag, body)
}

fn Shape.random_contents(self, edit rng: Rng) -> List<u8> {
  var out = List<u8>()
  if @tag is none {
    for slot in @slots {
      body = random_value(edit rng, slot.value, @long_numbers)
      if slot.length is some(format) {
        out.append(spell(edit rng, format, body.size, @long_numbers))
      }

      out.append(body)
    }
  } else {
    for _ in 0..rng.below(5) {
      slot = @slots[rng.below(@slots.size)]
      if slot.is_last and not one_in(edit rng, 10) { continue }
      body = random_value(edit rng, slot.value, @long_numbers)
      out.append(@tagged(edit rng, slot.tag, body))
    }
  }

  for extra in @extras {
    if one_in(edit rng, 2) { continue }
    has_value = @tag is none or (@length is not none and extra.word != "filler")
    size = if has_value { [0, 2, 70, 130][rng.below(4)] } else { 0 }
    body = List.filled(size, if extra.word == "padding" { u8(0) } else { u8(7) })
    if @tag is none { return out + body }
    field = @tagged(edit rng, extra.high, body)
    out = if extra.at_end or one_in(edit rng, 2) { out + field } else { field + out }
  }

  if @slots.first_where(each => each.is_last) is some(marker) and not one_in(edit rng, 4) {
    body = random_value(edit rng, marker.value, @long_numbers)
    out.append(@tagged(edit rng, marker.tag, body))
  }

  out
}

fn Shape.tagged(self, edit rng: Rng, tag: Int, body: [u8]) -> List<u8> {
  name = spell(edit rng, @tag else panic("a record"), tag, @long_numbers)
  if @extra_for(tag)?.word == "filler" { return name }

  // It tries again until a whole length has counted its own width.
  var head = List<u8>()
  loop {
    counted = head.size
    head = []
    for part in @parts() {
      head.append(match part {
        :tag(_) => name
        :field(each) => random_value(edit rng, each.slot.value, false)
        :length(format) => {
          spell(edit rng, format, body.size + (if @is_whole { counted } else { 0 }), @long_numbers)
        }
      })
    }

    if not @is_whole or head.size == counted { break }
  }

  var out = head + body
  while out.size % @align != 0 {
    out.push(if @any_alignment { u8(rng.below(3)) } else { 0 })
  }

  out
}

fn random_value(edit rng: Rng, kind: Kind, may_be_long: Bool) -> List<u8> {
  match kind {
    :number(format, _) => {
      value = rng.below([4, 256, 70_000][rng.below(3)])
      spell(edit rng, format, value, may_be_long)
    }
    :bytes(size) => {
      var out = List<u8>()
      for _ in 0..(size else rng.below(4)) { out.push(u8(rng.below(3))) }
      out
    }
    :block(inner) => inner.random_contents(edit rng)
  }
}

// A fixed width drops what doesn't fit.
fn spell(edit rng: Rng, format: Str, value: Int, may_be_long: Bool) -> List<u8> {
  is_long = may_be_long and one_in(edit rng, 4)
  match format {
    "leb128" => {
      width = fewest_bytes(format, i128(value)) + Int(is_long)
      List.filled_by(
        width,
        i => u8(value / 128.pow(i) % 128 + (if i + 1 < width { 128 } else { 0 })),
      )
    }
    "varint" => {
      width = fewest_bytes(format, i128(value)) * (if is_long { 2 } else { 1 })
      var out = low_bytes(value, width).reversed()
      out[0] += u8(64 * ([1, 2, 4, 8].find(width) else panic("too wide")))
      out
    }
    else => {
      out = low_bytes(value, fewest_bytes(format, 0))
      if format.ends_with("le") { out } else { out.reversed() }
    }
  }
}

fn low_bytes(value: Int, count: Int) -> List<u8> {
  List.filled_by(count, i => u8(value / 256.pow(i) % 256))
}

fn fewest_bytes(format: Str, value: i128) -> Int {
  match format {
    "leb128" => if value < 128 { 1 } else { 1 + fewest_bytes(format, value / 128) }
    "varint" => if value < 64 {
      1
    } else if value < 16_384 {
      2
    } else if value < 1 << 30 {
      4
    } else {
      8
    }
    else => (format[1..].trim_suffix("le").to_int() else panic("no such format")) / 8
  }
}

// The known values as text, or none if the bytes aren't legal.
pub fn Shape.meaning(self, bytes: [u8], has_limits: Bool = true) -> Text? {
  if has_limits and @name != "messages" and @is_too_large(bytes.size) { return none }
  if @tag is not none { return @list_meaning(bytes, has_limits) }

  var at = 0, parts = List<Text>()
  for slot in @slots {
    size = if slot.length is some(format) {
      try @number_at(format, bytes, edit at)
    } else if slot.value is :number(format, _) {
      var end = at
      _ = try @number_at(format, bytes, edit end)
      i128(end - at)
    } else if slot.value is :bytes(some(count)) {
      i128(count)
    } else {
      i128(bytes.size - at)
    }

    parts.push(try @slot_meaning(slot, try take_bytes(bytes, edit at, size), has_limits))
  }

  is_padding = bytes[at..].all(byte => byte == 0)
  if at < bytes.size and not @extras.any(extra => is_padding or extra.word == "unknown") {
    return none
  }

  parts.join(" ")
}

fn Shape.is_too_large(self, size: Int) -> Bool { size > (@max_size else size) }

fn Shape.list_meaning(self, bytes: [u8], has_limits: Bool) -> Text? {
  var at = 0, parts = List<(Int, Text)>(), has_ended = false
  while at < bytes.size {
    start = at
    var tag = -1, size: i128 = 0, header = ""
    for part in @parts() {
      if @extra_for(tag)?.word == "filler" { break }
      match part {
        :tag(format) => tag = try Int.of(try @number_at(format, bytes, edit at))
        :length(format) => size = try @number_at(format, bytes, edit at)
        :field(HeaderSlot { slot, .. }) => {
          sent = try take_bytes(bytes, edit at, i128(slot.value.fixed_size()))
          header.add(try @slot_meaning(slot, sent, has_limits))
        }
      }
    }

    if @is_whole { size -= at - start }
    extra = @extra_for(tag)
    value = try take_bytes(bytes, edit at, size)
    while (at - start) % @align != 0 {
      if (try take_bytes(bytes, edit at, 1)) != [0] and not @any_alignment { return none }
    }

    if has_limits and @name == "messages" and @is_too_large(at - start) { return none }
    if extra is some(ignored) {
      if ignored.word == "padding" and value.any(byte => byte != 0) { return none }
      has_ended = has_ended or ignored.at_end
    } else {
      if has_ended { return none }
      slot = try @slots.first_where(each => each.tag == tag)
      if slot.is_last and at < bytes.size { return none }
      parts.push((tag, "[{header}]{try @slot_meaning(slot, value, has_limits)}"))
    }
  }

  if @any_order { parts.sort_by(part => part.0) }
  parts.map(part => copy part.1).join(" ")
}

// `unknown` is last in the list, so the others win.
fn Shape.extra_for(self, tag: Int) -> Extra? {
  if @slots.any(slot => slot.tag == tag) { return none }
  @extras.first_where(extra => extra.low <= tag <= extra.high)
}

fn Shape.slot_meaning(self, slot: Slot, bytes: [u8], has_limits: Bool) -> Text? {
  value = match slot.value {
    :number(format, reserved) => {
      var at = 0
      number = u64(try @number_at(format, bytes, edit at))
      if at < bytes.size { return none }
      "{number | u64(reserved)}"
    }
    :bytes(size) => if (size else bytes.size) == bytes.size {
      codec.hex(bytes)
    } else {
      return none
    }
    :block(inner) => try inner.meaning(bytes, has_limits)
  }

  "{slot.name}({value})"
}

fn Shape.number_at(self, format: Str, bytes: [u8], edit at: Int) -> i128? {
  width = match format {
    "leb128" => 1 + try bytes[at..].first_items(10).find_where(byte => byte < 128)
    "varint" => [1, 2, 4, 8][(try bytes.get(at)) / 64]
    else => fewest_bytes(format, 0)
  }

  var digits = copy try take_bytes(bytes, edit at, i128(width))
  if format == "varint" { digits[0] %= 64 }
  if format == "leb128" or format.ends_with("le") { digits.reverse() }

  base: i128 = if format == "leb128" { 128 } else { 256 }
  var value: i128 = 0
  for digit in digits { value = value * base + digit % base }
  if value > u64.max_value() { return none }
  if @long_numbers or width == fewest_bytes(format, value) { value } else { none }
}

fn take_bytes(bytes: [u8], edit at: Int, size: i128) -> List<u8>? {
  if size < 0 or size > bytes.size - at { return none }
  at += Int(size)
  copy bytes[at - Int(size)..at]
}
