// A message as a tree that keeps every detail of how it was written, so that encoding it again
// changes only what was edited, and the lengths around that.
import ./description { Block, Content, Field, Header, HeaderField, HeaderValue, Ignorable }
import ./legal
import ./number { Format, Number, ReadError }

// The tree takes far more memory than the bytes do, so a message with more isn't parsed.
pub const max_items = 10_000

pub data Group { block: Frozen<Block>, items: List<Item> }

// An item's `length` only says how to write it. Its value is worked out again by `encode`.
pub data Item {
  role: Role,
  tag: Number? = none,
  length: Number? = none,
  header_values: List<HeaderValue> = [],
  body: Body,
  alignment: List<u8> = [],  // the sender's, which `encode` only keeps if the size is the same
}

pub type Role = known(field_index: Size) | ignorable(Ignorable)

pub type Body = number(Number) | bytes(List<u8>) | group(Group)

pub fn Group.field(self, item: Item) -> read Field? {
  :known(index) = item.role else return none
  @block.fields[index]
}

// The position of the first item that's the named field.
pub fn Group.find(self, name: Str) -> Size? {
  @items.find_where(item => @field(item) is some(field) and field.name == name)
}

pub fn Group.find_all(self, name: Str) -> List<Size> {
  var positions = List<Size>()
  for position, item in @items {
    if @field(item) is some(field) and field.name == name { positions.push(position) }
  }

  positions
}

// Why some bytes aren't legal under the description. If they have too many fields, they may be
// legal, but the relay can't tell.
pub data Illegal { problem: Text, has_too_many_fields: Bool = false }

// The header that a tagged field begins with. `values` has one for each of its header fields.
pub data Head {
  tag: Number,
  length: Number?,
  values: List<HeaderValue>,
  size: Size,
  body_size: u64,
  alignment_size: Size,  // of what follows the body
}

// Fails with a number.ReadError.
pub fn read_head(block: Block, bytes: [u8]) -> Head {
  claim if succeeds {
    bytes.starts_with(legal.head_bytes(block, result.tag, result.length, result.values))
      and result.size == legal.head_bytes(block, result.tag, result.length, result.values).size
  }

  claim if succeeds and block.header is some(header) {
    is_bare = block.ignorable(result.tag.value)?.kind == :filler and not header.is_length_first
    result.tag.format == header.tag
      and result.length?.format == (if is_bare { none } else { header.length })
      and legal.are_of_types(result.values, header.fields)
  }

  claim if succeeds {
    result.alignment_size < block.alignment
      and (result.size + result.body_size + result.alignment_size) % block.alignment == 0
  }

  claim if succeeds {
    if result.length is some(length) {
      length.value == result.body_size + (if block.has_whole_lengths() { result.size } else { 0 })
    } else {
      result.body_size == 0
    }
  }

  header = block.header else panic("a record has no tags")
  var at: Size = 0, length: Number? = none, between = List<HeaderValue>()
  before = read_values(header.fields[..header.first_at], bytes, edit at)
  if header.is_length_first {
    length = read_length(header, header.tag.widths()[0], bytes, edit at)
    between = read_values(header.fields[header.first_at..header.second_at], bytes, edit at)
  }

  tag = read_at(header.tag, bytes, edit at)
  if not header.is_length_first {
    between = read_values(header.fields[header.first_at..header.second_at], bytes, edit at)
    if block.ignorable(tag.value)?.kind != :filler {
      length = read_length(header, tag.width, bytes, edit at)
    }
  }

  after = read_values(header.fields[header.second_at..], bytes, edit at)
  values = before + between + after
  counted = u64(if header.is_whole { at } else { 0 })
  body_size = (length?.value else counted).checked_sub(counted) else fail ReadError.too_small
  alignment_size = block.alignment_after(at + Int(body_size % 8))
  Head { tag, length, values, size: at, body_size, alignment_size }
}

// A length that's too small is refused at once, since the rest of its header may never come.
fn read_length(header: Header, min_tag_width: Size, bytes: [u8], edit at: Size) -> Number? {
  claim if succeeds {
    has_read(bytes, old at, at, legal.number_bytes(result)) and result?.format == header.length
  }

  length = read_at(try header.length, bytes, edit at)
  if header.is_whole
      and length.value
        < min_tag_width + length.width + header.fields.sum(each => i128(each.size())) {
    fail ReadError.too_small
  }

  length
}

fn read_at(format: Format, bytes: [u8], edit at: Size) -> Number {
  claim if succeeds {
    has_read(bytes, old at, at, result.bytes()) and result.format == format
  }

  number = format.read(bytes[at..])
  at += number.width
  number
}

// Whether `part` is what lies between the two positions.
spec fn has_read(bytes: [u8], from: Int, to: Int, part: [u8]) -> Bool {
  if 0 <= from <= bytes.size {
    from <= to <= bytes.size and bytes[..to] == bytes[..from] + part
  }
}

fn read_values(fields: [HeaderField], bytes: [u8], edit at: Size) -> List<HeaderValue> {
  claim if succeeds {
    has_read(bytes, old at, at, legal.values_bytes(result)) and legal.are_of_types(result, fields)
  }

  var values = List<HeaderValue>()
  for field in fields {
    value: HeaderValue = match field.content {
      :number(format, _) => :number(format.read(bytes[at..]))
      :bytes(size) => :bytes(copy (bytes.slice(at, at + size) else fail ReadError.cut_short))
    }

    at += value.size()
    values.push(value)
  }

  values
}

// Reads all of `bytes` as a block. It fails unless they're legal.
pub fn decode(block: Frozen<Block>, bytes: [u8]) -> Group fails Illegal {
  claim if succeeds { legal.is_reading(result, block, bytes) }

  var item_count = 0
  decode_group(block, bytes, edit item_count)
}

fn decode_group(block: Frozen<Block>, bytes: [u8], edit item_count: Int) -> Group fails Illegal {
  claim if succeeds { legal.is_reading(result, block, bytes) }

  if block.max_size is some(limit) and bytes.size > limit {
    fail illegal(block, "it's over {limit} bytes")
  }

  items = if block.header is none {
    decode_record(block, bytes, edit item_count)
  } else {
    decode_tagged(block, bytes, edit item_count)
  }

  if not block.freedoms.long_numbers and items.any(has_long_number) {
    fail illegal(block, "a number takes more bytes than it needs")
  }

  Group { block, items }
}

fn has_long_number(item: Item) -> Bool {
  claim result == not legal.has_shortest_numbers(item)

  item.tag?.is_shortest() == false
    or item.length?.is_shortest() == false
    or (item.body is :number(value) and not value.is_shortest())
}

spec fn are_read(block: Block, items: [Item], bytes: [u8]) -> Bool {
  (every item in items { legal.has_legal_value(block, item) })
    and items.flat_map(item => legal.item_bytes(block, item)) == bytes
}

fn decode_record(block: Block, bytes: [u8], edit item_count: Int) -> List<Item> fails Illegal {
  proved require block.header is none
  claim if succeeds {
    legal.is_legal_record(block, result) and are_read(block, result, bytes)
  }

  var items = List<Item>(), rest = bytes
  for index, field in block.fields {
    invariant items.flat_map(item => legal.item_bytes(block, item)) + rest == bytes

    count_item(block, edit item_count)
    length: Number? = if field.length is some(format) {
      read_number(block, format, rest)
    } else {
      none
    }

    rest = rest[(length?.width else 0)..]
    size = if length is some(given) { given.value } else { u64(own_size(block, field, rest)) }
    if size > rest.size { fail illegal(block, "`{field.name}` is cut short") }
    body = decode_body(block, field, rest[..Int(size)], edit item_count)
    items.push(Item { role: :known(index), length, body })
    rest = rest[Int(size)..]
  }

  if rest.is_empty() { return items }
  kind: Ignorable = if block.freedoms.has_trailing_padding and is_all_zeros(rest) {
    :padding
  } else if block.freedoms.has_trailing_unknown {
    :unknown
  } else {
    fail illegal(block, "there are bytes after its last field")
  }

  items.push(Item { role: :ignorable(kind), body: :bytes(copy rest) })
  items
}

// The size of a record's field that has no length before it.
fn own_size(block: Block, field: Field, rest: [u8]) -> Size fails Illegal {
  match field.content {
    :number(format, _) => read_number(block, format, rest).width
    :bytes(size) => size else rest.size
    :block(_) => rest.size
  }
}

fn decode_tagged(block: Block, bytes: [u8], edit item_count: Int) -> List<Item> fails Illegal {
  claim if succeeds and block.header is some(header) {
    legal.is_legal_list(block, header, result) and are_read(block, result, bytes)
  }

  var items = List<Item>(), rest = bytes, is_at_end = false
  while not rest.is_empty() {
    invariant is_at_end or every item in items { legal.may_precede_known(block, item) }
    invariant rest.is_empty() or every item in items { not legal.is_marked_last(block, item) }

    invariant every item in items {
      legal.has_legal_value(block, item)
        and (if block.header is some(header) { legal.is_tagged_field(block, header, item) })
    }

    // The items so far are exactly the bytes that have been read.
    invariant items.flat_map(item => legal.item_bytes(block, item)) + rest == bytes

    count_item(block, edit item_count)
    head = read_head(block, rest) catch _ { fail illegal(block, "a tag or a length is unreadable") }
    Head { tag, length, values: header_values, .. } = head
    rest = rest[head.size..]
    if head.body_size > rest.size - head.alignment_size {
      fail illegal(block, "tag {tag.value} is cut short")
    }

    value = rest[..Int(head.body_size)]
    alignment = copy rest[value.size..][..head.alignment_size]
    rest = rest[value.size + alignment.size..]
    if block.max_item_size is some(limit) and head.size + value.size + alignment.size > limit {
      fail illegal(block, "tag {tag.value} is over {limit} bytes")
    }

    if not block.freedoms.any_alignment and not is_all_zeros(alignment) {
      fail illegal(block, "the alignment bytes of tag {tag.value} aren't all zeros")
    }

    if block.fields.find_where(field => field.tag == tag.value) is some(index) {
      field = block.fields[index]
      if is_at_end {
        fail illegal(block, "`{field.name}` follows what has to be at the end")
      }

      if field.is_last and not rest.is_empty() {
        fail illegal(block, "something follows `{field.name}`, which has to be last")
      }

      body = decode_body(block, field, value, edit item_count)
      items.push(Item { role: :known(index), tag, length, header_values, body, alignment })
    } else {
      rule = block.ignorable(tag.value) else fail illegal(block, "tag {tag.value} isn't described")
      if rule.kind is :padding and not is_all_zeros(value) {
        fail illegal(block, "its padding isn't all zeros")
      }

      is_at_end = is_at_end or rule.is_only_at_end
      items.push(Item {
        role: :ignorable(rule.kind),
        tag,
        length,
        header_values,
        body: :bytes(copy value),
        alignment,
      })
    }
  }

  items
}

fn decode_body(block: Block, field: Field, bytes: [u8], edit item_count: Int) -> Body
    fails Illegal {
  claim if succeeds {
    legal.is_of_type(result, field.content) and legal.body_bytes(result) == bytes
  }

  match field.content {
    :number(format, _) => {
      value = read_number(block, format, bytes)
      if value.width != bytes.size { fail illegal(block, "`{field.name}` has the wrong size") }
      :number(value)
    }
    :bytes(size) => {
      if size is not none and size != bytes.size {
        fail illegal(block, "`{field.name}` has the wrong size")
      }

      :bytes(copy bytes)
    }
    :block(inner) => :group(decode_group(inner, bytes, edit item_count))
  }
}

fn read_number(block: Block, format: Format, bytes: [u8]) -> Number fails Illegal {
  format.read(bytes) catch _ { fail illegal(block, "a number is unreadable") }
}

fn count_item(block: Block, edit item_count: Int) fails Illegal {
  item_count += 1
  if item_count > max_items {
    error = illegal(block, "the message has over {max_items} fields")
    fail Illegal { ..error, has_too_many_fields: true }
  }
}

fn is_all_zeros(bytes: [u8]) -> Bool { bytes.all(byte => byte == 0) }

fn illegal(block: Block, problem: Str) -> Illegal {
  Illegal { problem: "in {block.name}, {problem}" }
}

// Returns none if something has outgrown the length that has to count it.
pub fn Group.encode(self) -> List<u8>? {
  claim if legal.is_legal(self) { result == legal.group_bytes(self) }

  var out = List<u8>()
  for at, item in @items {
    invariant if legal.is_legal(self) {
      out == @items[..at].flat_map(each => legal.item_bytes(@block, each))
    }

    body = try item.body.encode()
    length: Number? = if item.length is some(was) {
      try item.length_for(@block, was, body.size)
    } else {
      none
    }

    prove if legal.is_legal(self) { length == item.length }  // This keeps the proof quick.
    start = out.size
    write_head(@block, item.tag, length, item.header_values, edit out)
    out.append(body)
    alignment_size = @block.alignment_after(out.size - start)
    if length == item.length and alignment_size == item.alignment.size {
      out.extend(item.alignment)
    } else {
      out.grow_by(alignment_size, 0)
    }
  }

  out
}

fn write_head(
  block: Block,
  tag: Number?,
  length: Number?,
  values: [HeaderValue],
  edit out: List<u8>,
) {
  claim out == old out + legal.head_bytes(block, tag, length, values)

  (first, second) = if block.header?.is_length_first == true {
    (length, tag)
  } else {
    (tag, length)
  }

  (first_at, second_at) = (block.header?.first_at else 0, block.header?.second_at else 0)
  write_values(values[..first_at], edit out)
  if first is some(number) { number.write(edit out) }
  write_values(values[first_at..second_at], edit out)
  if second is some(number) { number.write(edit out) }
  write_values(values[second_at..], edit out)
}

fn write_values(values: [HeaderValue], edit out: List<u8>) {
  claim out == old out + legal.values_bytes(values)

  for value in values {
    match value {
      :number(number) => number.write(edit out)
      :bytes(bytes) => out.extend(bytes)
    }
  }
}

// What the item's length `was` becomes for a body of this size, or none if it can't count that far.
fn Item.length_for(self, block: Block, was: Number, body_size: Size) -> Number? {
  // A length that's still right is kept.
  claim if (block.freedoms.long_numbers or was.has_fewest_bytes())
      and @length == was
      and body_size == legal.body_bytes(@body).size
      and was.value == legal.counted_size(block, self) {
    result == was
  }

  // A length whose contents have shrunk may only keep its width if it's allowed to be long.
  min_width = if block.freedoms.long_numbers { was.width } else { 1 }
  if not block.has_whole_lengths() { return was.format.number(u64(body_size), min_width) }

  // Since it counts itself, it may be right in two widths. The sender's choice stands.
  others = @head_size_without_length() + body_size
  if was.value == others + was.width { return was }
  for width in was.format.widths() {
    length = try was.format.number(u64(others + width), min_width)
    if length.width == width { return length }
  }

  none
}

// The size of what `encode` would return.
pub fn Group.encoded_size(self) -> Size? {
  var size: Size = 0
  for item in @items { size += try item.encoded_size(@block) }

  size
}

pub fn Item.encoded_size(self, block: Block) -> Size? {
  @size_for(block, match @body {
    :number(value) => value.width
    :bytes(bytes) => bytes.size
    :group(group) => try group.encoded_size()
  })
}

// The item's size with a body of this size, and its alignment bytes, if its length can count that.
pub fn Item.size_for(self, block: Block, body_size: Size) -> Size? {
  var size = @head_size_without_length() + body_size
  if @length is some(was) { size += (try @length_for(block, was, body_size)).width }
  size + block.alignment_after(size)
}

fn Item.head_size_without_length(self) -> Size {
  claim result == legal.number_bytes(@tag).size + legal.values_bytes(@header_values).size

  var size: Size = @tag?.width else 0
  for value in @header_values { size += value.size() }

  size
}

fn Body.encode(self) -> List<u8>? {
  claim if self is not :group(_) or (self is :group(group) and legal.is_legal(group)) {
    result == legal.body_bytes(self)
  }

  match self {
    :number(value) => {
      var out = List<u8>()
      value.write(edit out)
      out
    }
    :bytes(bytes) => bytes
    :group(group) => group.encode()
  }
}
