// What a committee says about its draft: the fields of its messages, the freedoms that it grants,
// and the test exchange. syntax.stet reads one from a file.
import ./legal
import ./number { Format, Number }
import ./side { Side }

pub data Description { messages: Frozen<Block>, steps: List<Step> }

// Whether the step's receiver sends anything later. If not, the relay can't see how it coped.
pub fn Description.is_answered(self, step: Size) -> Bool {
  @steps[step..].any(later => later.sender != @steps[step].sender)
}

// One message of the test exchange.
pub data Step { sender: Side, message: Text, conditions: List<Condition> = [] }

// The number at `path`, such as "welcome.status", has to have this value.
pub data Condition { path: Text, value: u64 }

// A run of fields. The stream of messages is one too, and each type of message is a field of it.
pub data Block {
  name: Text,
  header: Header?,  // A record has none, since its fields are known by their positions.
  fields: List<Field> = [],
  freedoms: Freedoms = Freedoms {},
  max_size: Size? = none,
  max_item_size: Size? = none,  // The stream limits each message, with its header, instead.
  alignment: Alignment = 1,
} where header is not none or alignment == 1

// Each item is followed by the bytes that bring its size to a multiple of this.
pub type Alignment = Int where it is 1 | 2 | 4 | 8

// How many alignment bytes follow an item of this size.
pub fn Block.alignment_after(self, size: Size) -> Size { (-size).floor_mod(@alignment) }

// What comes before each value in a block of tagged fields. With no length, there are no values.
pub data Header {
  tag: Format,
  length: Format?,
  is_length_first: Bool = false,
  name: Text? = none,      // It has one if it's described by a `header` block.
  is_whole: Bool = false,  // The length counts the header as well as the value.

  // The tag and the length are sent at `first_at` and `second_at` among these.
  fields: List<HeaderField> = [],
  first_at: Size = 0,
  second_at: Size = 0,
} where first_at <= second_at <= fields.size

// `added` is what it holds in an item that the relay adds, if that isn't zeros.
pub data HeaderField { name: Text, content: FixedContent, added: HeaderValue?, varies: Bool }

pub type FixedContent = number(format: Format, reserved_bits: u64) | bytes(size: Size)
pub type HeaderValue = number(Number) | bytes(List<u8>)

pub fn HeaderField.size(self) -> Size {
  match @content {
    :number(format, _) => format.widths()[0]
    :bytes(size) => size
  }
}

pub fn HeaderField.reserved_bits(self) -> u64 {
  if @content is :number(_, bits) { bits } else { 0 }
}

pub fn HeaderField.added_value(self) -> HeaderValue {
  @added else match @content {
    :number(format, _) => :number(format.zero())
    :bytes(size) => :bytes(List.filled(size, u8(0)))
  }
}

pub fn HeaderValue.size(self) -> Size {
  match self {
    :number(number) => number.width
    :bytes(bytes) => bytes.size
  }
}

pub data Field {
  name: Text,
  tag: u64? = none,
  content: Content,
  length: Format? = none,  // In a record, the length that comes before the content.
  varies: Bool = false,    // It may differ from one run to the next, as a nonce does.
  is_last: Bool = false,   // Nothing may follow it in its block, as with an end marker.
}

pub type Content =
  | number(format: Format, reserved_bits: u64)
  | bytes(size: Size?)
  | block(Frozen<Block>)

pub data Freedoms {
  any_order: Bool = false,
  long_numbers: Bool = false,   // The block's own numbers may take more bytes than they need.
  any_alignment: Bool = false,  // The block's own alignment bytes needn't be zeros.
  ignorable_tags: List<IgnorableTags> = [],
  has_trailing_padding: Bool = false,  // A record may end with zeros.
  has_trailing_unknown: Bool = false,  // A record may end with any bytes.
}

pub fn Freedoms.allows_trailing(self, kind: Ignorable) -> Bool {
  match kind {
    :unknown => @has_trailing_unknown
    :padding => @has_trailing_padding
    :filler => false
  }
}

// Padding is a field whose value is all zeros, and a filler is a tag with no length or value.
pub type Ignorable = unknown | padding | filler

pub data IgnorableTags { kind: Ignorable, low: u64, high: u64, is_only_at_end: Bool = false }

pub fn IgnorableTags.has(self, tag: u64) -> Bool { @low <= tag <= @high }

pub fn Block.has_whole_lengths(self) -> Bool { @header is some(header) and header.is_whole }

pub fn Block.header_fields(self) -> [HeaderField] {
  if @header is some(header) { header.fields } else { [] }
}

pub fn Block.field_named(self, name: Str) -> read Field? {
  @fields.first_where(field => field.name == name)
}

pub fn Block.field_tagged(self, tag: u64) -> read Field? {
  @fields.first_where(field => field.tag == tag)
}

// The rule that lets a receiver ignore this tag. A range of unknown tags may span tags that have a
// meaning, and those keep it.
pub fn Block.ignorable(self, tag: u64) -> IgnorableTags? {
  claim if result is some(rule) {
    @freedoms.ignorable_tags.has(rule)
      and rule.has(tag)
      and legal.is_ignorable(self, rule.kind, tag)
  }

  if @field_tagged(tag) is not none { return none }
  @freedoms.ignorable_tags.filter(rule => rule.has(tag)).min_by(rule => rule.kind is :unknown)
}

// Whether the field runs to the end of what holds it.
pub fn Field.takes_the_rest(self) -> Bool {
  @length is none and @content is :bytes(none) | :block(_)
}

pub fn Field.reserved_bits(self) -> u64 {
  if @content is :number(_, bits) { bits } else { 0 }
}
