// What it means for a message to be legal under a description, as README.md has it. This is only
// for claims. It says which trees are legal and what their bytes are, and calls none of the
// decoder.
import ./description { Block, Content, Field, Header, HeaderField, HeaderValue, Ignorable }
import ./message { Body, Group, Item }
import ./number { Format, Number }

// Whether `group` is a legal `block`, and `bytes` is how it's written.
pub spec fn is_reading(group: Group, block: Frozen<Block>, bytes: [u8]) -> Bool {
  group.block == block and is_legal(group) and group_bytes(group) == bytes
}

pub spec fn group_bytes(group: Group) -> [u8] {
  group.items.flat_map(item => item_bytes(group.block, item))
}

pub spec fn item_bytes(block: Block, item: Item) -> [u8] {
  unaligned_bytes(block, item) + item.alignment
}

pub spec fn unaligned_bytes(block: Block, item: Item) -> [u8] {
  head_bytes(block, item.tag, item.length, item.header_values) + body_bytes(item.body)
}

pub spec fn head_bytes(block: Block, tag: Number?, length: Number?, values: [HeaderValue]) -> [u8] {
  header = block.header else return number_bytes(tag) + number_bytes(length) + values_bytes(values)
  (first_at, second_at) = (min(header.first_at, values.size), min(header.second_at, values.size))
  values_bytes(values[..first_at])
    + number_bytes(if header.is_length_first { length } else { tag })
    + values_bytes(values[first_at..second_at])
    + number_bytes(if header.is_length_first { tag } else { length })
    + values_bytes(values[second_at..])
}

pub spec fn values_bytes(values: [HeaderValue]) -> [u8] {
  values.flat_map(value => value_bytes(value))
}

pub spec fn value_bytes(value: HeaderValue) -> [u8] {
  match value {
    :number(number) => number.bytes()
    :bytes(bytes) => bytes
  }
}

pub spec fn number_bytes(number: Number?) -> [u8] {
  if number is some(present) { present.bytes() } else { [] }
}

pub spec fn body_bytes(body: Body) -> [u8] {
  match body {
    :number(number) => number.bytes()
    :bytes(bytes) => bytes
    :group(group) => group_bytes(group)
  }
}

pub spec fn is_legal(group: Group) -> Bool {
  block = group.block
  (if block.max_size is some(limit) { group_bytes(group).size <= limit })
    and (block.freedoms.long_numbers or every item in group.items { has_shortest_numbers(item) })
    and (every item in group.items { has_legal_value(block, item) })
    and if block.header is some(header) {
      is_legal_list(block, header, group.items)
    } else {
      is_legal_record(block, group.items)
    }
}

pub spec fn has_shortest_numbers(item: Item) -> Bool {
  (if item.tag is some(tag) { tag.has_fewest_bytes() })
    and (if item.length is some(length) { length.has_fewest_bytes() })
    and (if item.body is :number(number) { number.has_fewest_bytes() })
}

// What the item's length has to be, if it has one.
pub spec fn counted_size(block: Block, item: Item) -> Int {
  is_whole = block.header is some(header) and header.is_whole
  body_bytes(item.body).size
    + (if is_whole {
      head_bytes(block, item.tag, item.length, item.header_values).size
    } else {
      0
    })
}

// Whether the value is of its field's type, and any length is exact.
pub spec fn has_legal_value(block: Block, item: Item) -> Bool {
  (if item.length is some(length) { length.value == counted_size(block, item) })
    and match item.role {
      :known(index) =>
        index < block.fields.size and is_of_type(item.body, block.fields[index].content)
      :ignorable(kind) => {
        item.body is :bytes(bytes)
          and (if kind is :padding {
            every byte in bytes { byte == 0 }
          })
      }
    }
}

pub spec fn is_of_type(body: Body, content: Content) -> Bool {
  match body {
    :number(number) => content is :number(format, _) and number.format == format
    :bytes(bytes) => content is :bytes(size) and (size is none or size == bytes.size)
    :group(group) => content is :block(block) and group.block == block and is_legal(group)
  }
}

pub spec fn are_of_types(values: [HeaderValue], fields: [HeaderField]) -> Bool {
  values.size == fields.size and every i in 0..values.size {
    match values[i] {
      :number(number) => fields[i].content is :number(format, _) and number.format == format
      :bytes(bytes) => fields[i].content is :bytes(size) and size == bytes.size
    }
  }
}

// A record has each of its fields in order, and then perhaps bytes that it's allowed to end with.
pub spec fn is_legal_record(block: Block, items: [Item]) -> Bool {
  count = block.fields.size
  count <= items.size <= count + 1
    and (every item in items { item.header_values.is_empty() and item.alignment.is_empty() })
    and (every i in 0..count { is_record_field(items[i], i, block.fields[i]) })
    and (if items.size > count { is_trailer(block, items[count]) })
}

pub spec fn is_record_field(item: Item, index: Int, field: Field) -> Bool {
  item.role is :known(known)
    and known == index
    and item.tag is none
    and item.length?.format == field.length
}

pub spec fn is_trailer(block: Block, item: Item) -> Bool {
  item.tag is none and item.length is none and match item.role {
    :ignorable(:padding) => block.freedoms.has_trailing_padding
    :ignorable(:unknown) => block.freedoms.has_trailing_unknown
    :ignorable(:filler) | :known(_) => false
  }
}

// A block of tagged fields has nothing after a field that's marked `last`, and no known field after
// one that has to be at the end.
pub spec fn is_legal_list(block: Block, header: Header, items: [Item]) -> Bool {
  (every item in items { is_tagged_field(block, header, item) })
    and (every i in 0..items.size - 1 { not is_marked_last(block, items[i]) })
    and every j in 0..items.size {
      if items[j].role is :known(_) {
        every i in 0..j { may_precede_known(block, items[i]) }
      }
    }
}

pub spec fn is_marked_last(block: Block, item: Item) -> Bool {
  item.role is :known(index) and index < block.fields.size and block.fields[index].is_last
}

pub spec fn is_tagged_field(block: Block, header: Header, item: Item) -> Bool {
  // syntax.stet refuses a filler where the length comes first.
  is_bare = item.role is :ignorable(:filler) and not header.is_length_first
  item.tag is some(tag)
    and tag.format == header.tag
    and item.length?.format == (if is_bare { none } else { header.length })
    and are_of_types(item.header_values, header.fields)
    and is_aligned(block, item)
    and (item.length is not none or body_bytes(item.body).is_empty())
    and (if block.max_item_size is some(limit) { item_bytes(block, item).size <= limit })
    and match item.role {
      :known(index) => index < block.fields.size and block.fields[index].tag == tag.value
      :ignorable(kind) => is_ignorable(block, kind, tag.value)
    }
}

// The item is followed by the fewest bytes that make its size a multiple of the block's alignment.
pub spec fn is_aligned(block: Block, item: Item) -> Bool {
  item.alignment.size < block.alignment
    and item_bytes(block, item).size % block.alignment == 0
    and (block.freedoms.any_alignment or every byte in item.alignment { byte == 0 })
}

// A range of unknown tags leaves out those of known fields, padding and fillers.
pub spec fn is_ignorable(block: Block, kind: Ignorable, tag: u64) -> Bool {
  rules = block.freedoms.ignorable_tags
  (every field in block.fields { field.tag != tag })
    and (any rule in rules { rule.kind == kind and rule.low <= tag <= rule.high })
    and (if kind is :unknown {
      every rule in rules { rule.kind is :unknown or not (rule.low <= tag <= rule.high) }
    })
}

// syntax.stet refuses two rules of one kind that disagree on where a tag may go.
pub spec fn may_precede_known(block: Block, item: Item) -> Bool {
  :ignorable(kind) = item.role else return true
  item.tag is some(tag) and any rule in block.freedoms.ignorable_tags {
    rule.kind == kind and rule.low <= tag.value <= rule.high and not rule.is_only_at_end
  }
}
