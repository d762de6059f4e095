// What a message means: its known values, without anything that the draft lets a receiver ignore.
import sha256 { Sha256 }
import ./description { Block, HeaderValue }
import ./meaning {
  Known, field_at, group_values, header_values, is_legal_and_equivalent, item_values, known_order,
}
import ./message { Group }

// A path is the names from the message down to the field, as in "hello.options.name".
pub data Value { path: Text, content: Content }

// A field's header fields come right after it, and then its own fields if it's a group.
pub type Content = number(u64) | bytes(List<u8>) | group | varies

spec fn as_known(values: [Value]) -> [Known] {
  values.map(value => Known { path: value.path.bytes, content: value.content })
}

pub fn known_values(root: Group) -> List<Value> {
  claim as_known(result) == group_values(root, "", false)

  var values = List<Value>()
  collect(root, "", edit values, hides_varying: false)
  values
}

// The known values that have to match for two runs to count as the same exchange.
pub fn steady_values(root: Group) -> List<Value> {
  claim as_known(result) == group_values(root, "", true)

  var values = List<Value>()
  collect(root, "", edit values, hides_varying: true)
  values
}

fn collect(group: Group, prefix: Str, edit values: List<Value>, hides_varying: Bool) {
  claim as_known(values) == as_known(old values) + group_values(group, prefix, hides_varying)

  spec parts = group.items.map(item => item_values(group.block, item, prefix, hides_varying))
  positions = known_positions(group)
  for at, position in positions {
    invariant as_known(values)
      == as_known(old values) + positions[..at].flat_map(each => parts.get(each) else [])

    item = group.items[position]
    field = group.field(item) else panic("the item is known")
    path = "{prefix}{field.name}"
    if hides_varying and field.varies {
      values.push(Value { path, content: :varies })
      continue
    }

    content: Content = match item.body {
      :number(number) => :number(number.value & ~field.reserved_bits())
      :bytes(bytes) => :bytes(bytes)
      :group(_) => :group
    }

    values.push(Value { path, content })
    values.append(of_header(group.block, item.header_values, path, hides_varying))
    if item.body is :group(inner) { collect(inner, "{path}.", edit values, hides_varying) }
  }
}

// The known values in the header of the field or message at `path`.
pub fn of_header(block: Block, sent: [HeaderValue], path: Str, hides_varying: Bool) -> List<Value> {
  claim as_known(result) == header_values(block.header_fields(), sent, path, hides_varying)

  var values = List<Value>()
  for i, field in block.header_fields() {
    invariant i <= sent.size
      and as_known(values) == header_values(block.header_fields(), sent, path, hides_varying)[..i]

    content: Content = match sent[i] {
      _ if hides_varying and field.varies => :varies
      :number(number) => :number(number.value & ~field.reserved_bits())
      :bytes(bytes) => :bytes(bytes)
    }

    values.push(Value { path: "{path}.{field.name}", content })
  }

  values
}

// Even where the order of the fields means nothing, that of one field's repeats may.
fn known_positions(group: Group) -> List<Int> {
  claim result == known_order(group)

  // No known field is left out, so none could be changed or dropped unnoticed.
  claim every position, item in group.items {
    if item.role is :known(_) { result.has(position) }
  }

  if not group.block.freedoms.any_order {
    var positions = List<Int>()
    for position, item in group.items {
      invariant positions
        == range_list(0, position).filter(each => field_at(group, each) is not none)

      if item.role is :known(_) { positions.push(position) }
    }

    return positions
  }

  var by_field = List.filled(group.block.fields.size, List<Int>())
  for position, item in group.items {
    invariant by_field.size == group.block.fields.size
    invariant every index, found in by_field {
      found == range_list(0, position).filter(each => field_at(group, each) == index)
    }

    invariant every done in 0..position {
      if group.items[done].role is :known(index) {
        index < by_field.size and by_field[index].has(done)
      }
    }

    if item.role is :known(index) { by_field[index].push(position) }
  }

  by_field.flat_map(found => found)
}

// The path of the first value that's missing, extra or different, if there is one.
pub fn first_difference(expected: [Value], actual: [Value]) -> Text? {
  claim (result is none) == (expected == actual)

  for i, value in expected {
    if actual.get(i) != value { return value.path }
  }

  actual.get(expected.size)?.path
}

// Stands for the values where they're too large to keep.
pub fn digest(values: [Value]) -> [u8; 32] {
  var hash = Sha256()
  for value in values {
    if value.content is :bytes(bytes) {
      hash.add("{value.path} {bytes.size} bytes\n")
      hash.add(bytes)
    } else {
      hash.add("{value.path} {value.content}\n")
    }
  }

  hash.digest()
}

// Whether both are legal, and have the same known values.
pub fn is_faithful(messages: Frozen<Block>, original: [u8], rewritten: [u8]) -> Bool {
  claim if result { is_legal_and_equivalent(messages, original, rewritten) }

  before = message.decode(messages, original) catch _ { return false }
  after = message.decode(messages, rewritten) catch _ { return false }
  known_values(before) == known_values(after)
}
