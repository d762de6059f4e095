// Reads what a side sends as the steps of the exchange. It says what's wrong with a message, but
// not whose fault that is.
import ./description { Block, Condition, Step }
import ./message { Illegal }
import ./outcome { Heard, Stray }
import ./values { Value, first_difference }

pub const max_message_size = 1 << 20

// What's wrong with the message that a side sent where its next step was due.
pub type Misstep =
  | stray(Stray)
  | oversized(is_over_max_size: Bool)  // Its body is over `max_message_size`.
  | illegal(message: Text, why: Illegal)
  | wrong_value(path: Text)
  | differed(path: Text)

// A whole message, which is its sender's next step unless it's ignorable.
pub data Frame { size: Size, is_step: Bool }

// The message that `input` begins with, or none if it isn't whole yet. This fails as soon as the
// header shows a misstep. `is_expected` is given a message's name.
pub fn read_frame(messages: Block, input: [u8], is_expected: fn(Str) -> Bool) -> Frame?
    fails Misstep {
  head = message.read_head(messages, input) catch error {
    if error is :cut_short { return none }
    fail Misstep.stray(:unreadable)
  }

  tag = head.tag.value
  is_step = messages.ignorable(tag) is none
  if is_step {
    field = messages.field_tagged(tag) else fail Misstep.stray(:undescribed(tag))
    if not is_expected(field.name) { fail Misstep.stray(:named(field.name)) }
  }

  size = i128(head.body_size) + head.size + head.alignment_size
  if head.body_size > max_message_size {
    fail Misstep.oversized(messages.max_item_size is some(limit) and size > limit)
  }

  if size <= input.size { Frame { size: Size(size), is_step } } else { none }
}

// `bytes` is a whole message with the step's tag.
pub fn read_step(messages: Frozen<Block>, step: Step, bytes: [u8]) -> Heard fails Misstep {
  root = message.decode(messages, bytes) catch illegal {
    return read_unparsable_step(messages, step, bytes, illegal)
  }

  check_conditions(step.conditions, values.known_values(root))
  Heard { bytes: copy bytes, values: values.steady_values(root) }
}

fn read_unparsable_step(messages: Block, step: Step, bytes: [u8], illegal: Illegal) -> Heard
    fails Misstep {
  path = step.message
  head = message.read_head(messages, bytes) catch _ { panic("the message is whole") }
  known = values.of_header(messages, head.values, path, hides_varying: false)
  readable = step.conditions.filter(condition => known.any(value => value.path == condition.path))
  check_conditions(readable, known)
  if readable != step.conditions { fail Misstep.illegal(path, illegal) }

  // Even if it varies, it mustn't pass for a legal message, whose content would be `:varies`.
  if messages.field_named(path)?.varies == true {
    return Heard { bytes: copy bytes, values: [Value { path, content: :bytes([]) }], illegal }
  }

  var unparsed = List<u8>()
  head.tag.write(edit unparsed)
  if head.length is some(length) { length.write(edit unparsed) }
  unparsed.extend(bytes[head.size..][..Int(head.body_size)])
  steady = values.of_header(messages, head.values, path, hides_varying: true)
  Heard { bytes: copy bytes, values: [Value { path, content: :bytes(unparsed) }] + steady, illegal }
}

fn check_conditions(conditions: [Condition], known: [Value]) fails Misstep {
  for condition in conditions {
    if not known.has(Value { path: condition.path, content: :number(condition.value) }) {
      fail Misstep.wrong_value(condition.path)
    }
  }
}

// How a step differs from what it is in the plain exchange, if it does.
pub fn compare_step(step: Step, plain: Heard, heard: Heard) -> Misstep? {
  path = try first_difference(plain.values, heard.values)
  if heard.illegal is some(why) and path == step.message {
    :illegal(step.message, why)
  } else {
    :differed(path)
  }
}
