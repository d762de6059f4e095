// Counts the messages that a side sends after the exchange's last step. They pass through as they
// come, so this keeps none of their bodies, and there's no limit on their size or number.
import ./description { Block }
import ./message

// How many there were of each message, by name.
pub data Counts { by_name: Map<Text, Size> = Map() }

pub fn Counts.of(self, name: Str) -> Size { @by_name.get(name) else 0 }

pub fn Counts.is_within(self, limits: Counts) -> Bool {
  claim if result {
    every name: Text { @of(name) <= limits.of(name) }
  }

  @by_name.all((name, count) => count <= limits.of(name))
}

pub fn Counts.raise_to(edit self, other: Counts) {
  claim every name: Text { @of(name) == max((old self).of(name), other.of(name)) }

  for name, count in other.by_name { @by_name[name] = max(@of(name), count) }
}

// A message whose header has arrived. An ignorable one has no name.
data Unfinished { name: Text?, bytes_to_come: i128 }

pub type Counter {
  usual: Counts,
  pub readonly counts: Counts = Counts {},
  pub readonly first_surplus: Text? = none,  // The first message that was one more than usual.
  partial_head: List<u8> = [],
  unfinished: Unfinished? = none,
  has_stopped: Bool = false,
}

pub fn Counter.new(take usual: Counts) -> Counter { Counter { usual } }

// Takes in the side's next bytes.
pub fn Counter.receive(edit self, messages: Block, bytes: [u8]) {
  if @has_stopped { return }
  input = replace(edit @partial_head, []) + bytes
  var rest = input[..]
  loop {
    if @unfinished.take() is some(Unfinished { name, bytes_to_come }) {
      if bytes_to_come > rest.size {
        @unfinished = Unfinished { name, bytes_to_come: bytes_to_come - rest.size }
        return
      }

      rest = rest[Int(bytes_to_come)..]
      if name is some(known) { @count(known) }
    }

    head = message.read_head(messages, rest) catch error {
      if error is :cut_short { @partial_head = copy rest } else { @has_stopped = true }
      return
    }

    name = messages.field_tagged(head.tag.value)?.name
    if name is none and messages.ignorable(head.tag.value) is none {
      @has_stopped = true
      return
    }

    @unfinished = Unfinished { name, bytes_to_come: i128(head.body_size) + head.alignment_size }
    rest = rest[head.size..]
  }
}

fn Counter.count(edit self, name: Str) {
  @counts.by_name.get_or_insert(name, 0) += 1
  if @first_surplus is none and @counts.of(name) > @usual.of(name) { @first_surplus = name }
}
