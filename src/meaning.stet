// What a message's known values are. This is only for claims, and calls nothing in values.stet.
import ./description { Block, Field, HeaderField, HeaderValue }
import ./legal { is_reading }
import ./message { Group, Item }
import ./values { Content }

pub spec data Known { path: [u8], content: Content }

// Whether both are legal, and have the same known values, as NOTES.md requires of a rewrite.
pub spec fn is_legal_and_equivalent(block: Frozen<Block>, original: [u8], rewritten: [u8]) -> Bool {
  opaque

  any before: Group {
    is_reading(before, block, original) and any after: Group {
      is_reading(after, block, rewritten)
        and group_values(before, "", false) == group_values(after, "", false)
    }
  }
}

pub spec fn group_values(group: Group, prefix: [u8], hides_varying: Bool) -> [Known] {
  parts = group.items.map(item => item_values(group.block, item, prefix, hides_varying))
  known_order(group).flat_map(position => parts.get(position) else [])
}

// The positions of the known fields. If their order means nothing, they're put in the
// description's, but the repeats of a field keep theirs.
pub spec fn known_order(group: Group) -> [Int] {
  positions = range_list(0, group.items.size)
  if group.block.freedoms.any_order {
    range_list(0, group.block.fields.size)
      .flat_map(index => positions.filter(position => field_at(group, position) == index))
  } else {
    positions.filter(position => field_at(group, position) is not none)
  }
}

pub spec fn field_at(group: Group, position: Int) -> Int? {
  if (try group.items.get(position)).role is :known(index) { Int(index) } else { none }
}

// All of a known field counts, apart from a number's reserved bits and how wide it's written.
pub spec fn item_values(block: Block, item: Item, prefix: [u8], hides_varying: Bool) -> [Known] {
  :known(index) = item.role else return []
  field = block.fields.get(index) else return []
  path = prefix + field.name.bytes
  if hides_varying and field.varies { return [Known { path, content: :varies }] }
  fields: [HeaderField] = if block.header is some(header) { header.fields } else { [] }
  headed = header_values(fields, item.header_values, path, hides_varying)
  match item.body {
    :number(number) => {
      reserved: u64 = if field.content is :number(_, bits) { bits } else { 0 }
      [Known { path, content: :number(number.value & ~reserved) }] + headed
    }
    :bytes(bytes) => [Known { path, content: :bytes(bytes) }] + headed
    :group(inner) =>
      [Known { path, content: :group }] + headed + group_values(inner, path + ".", hides_varying)
  }
}

// So does each field of its header.
pub spec fn header_values(
  fields: [HeaderField],
  values: [HeaderValue],
  path: [u8],
  hides_varying: Bool,
) -> [Known] {
  range_list(0, min(fields.size, values.size))
    .map(i => header_value(fields[i], values[i], path, hides_varying))
}

pub spec fn header_value(
  field: HeaderField,
  value: HeaderValue,
  headed: [u8],
  hides_varying: Bool,
) -> Known {
  path = headed + "." + field.name.bytes
  if hides_varying and field.varies { return Known { path, content: :varies } }
  reserved: u64 = if field.content is :number(_, bits) { bits } else { 0 }
  match value {
    :number(number) => Known { path, content: :number(number.value & ~reserved) }
    :bytes(bytes) => Known { path, content: :bytes(bytes) }
  }
}
