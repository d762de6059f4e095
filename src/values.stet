// What a message means: its known values, without anything that the draft lets a receiver ignore.
import ./description { Block }
import ./message { Group }

// A path is the names from the message down to the field, as in "hello.options.name".
pub data Value { path: Text, content: Content }

// A group's fields come right after it.
pub type Content = number(u64) | bytes(List<u8>) | group | varies

pub fn known_values(root: Group) -> List<Value> {
  var values = List<Value>()
  collect(root, "", edit values, hides_varying: false)
  values
}

// The known values that have to match for two runs to count as the same exchange.
pub fn steady_values(root: Group) -> List<Value> {
  var values = List<Value>()
  collect(root, "", edit values, hides_varying: true)
  values
}

fn collect(group: Group, prefix: Str, edit values: List<Value>, hides_varying: Bool) {
  var known = List<(Size, Size)>()
  for position, item in group.items {
    if item.role is :known(field_index) { known.push((field_index, position)) }
  }

  // Even where the order of the fields means nothing, that of one field's repeats may.
  if group.block.freedoms.any_order { known.sort() }

  for (field_index, position) in known {
    field = group.block.fields[field_index]
    path = "{prefix}{field.name}"
    if hides_varying and field.varies {
      values.push(Value { path, content: :varies })
      continue
    }

    match group.items[position].body {
      :number(number) => {
        values.push(Value { path, content: :number(number.value & ~field.reserved_bits()) })
      }
      :bytes(bytes) => values.push(Value { path, content: :bytes(bytes) })
      :group(inner) => {
        values.push(Value { path, content: :group })
        collect(inner, "{path}.", edit values, hides_varying)
      }
    }
  }
}

// The path of the first value that's missing, extra or different, if there is one.
pub fn first_difference(expected: [Value], actual: [Value]) -> Text? {
  claim (result is none) == (expected == actual)

  for i, value in expected {
    if actual.get(i) != value { return value.path }
  }

  actual.get(expected.size)?.path
}

// Whether both are legal, and have the same known values.
pub fn is_faithful(messages: Frozen<Block>, original: [u8], rewritten: [u8]) -> Bool {
  before = message.decode(messages, original) catch _ { return false }
  after = message.decode(messages, rewritten) catch _ { return false }
  known_values(before) == known_values(after)
}
