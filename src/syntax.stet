// Reads a description. README.md has the syntax.
import codec
import ./description {
  Alignment, Block, Condition, Content, Description, Field, FixedContent, Freedoms, Header,
  HeaderField, HeaderValue, Ignorable, IgnorableTags, Step,
}
import ./number { Format, format_named }
import ./side { Side }

pub data SyntaxError { line: Int, problem: Text }

pub SyntaxError is Shown {
  fn text(self) -> Text { "line {@line}: {@problem}" }
}

data Line { number: Int, words: List<Text> }

// A line at the margin, and the indented ones below it.
data Section { title: Line, body: List<Line> = [] }

fn Line.error(self, problem: Str) -> SyntaxError { SyntaxError { line: @number, problem } }

// The words of a line after its first. Those that are optional come last, and are cut off in turn.
data Tail { words: [Text] }

fn Line.tail(self) -> Tail { Tail { words: @words[1..] } }

// Cuts off a final `flag`, such as `varies`, if that leaves at least `keep` words.
fn Tail.cut_flag(edit self, flag: Str, keep: Size = 0) -> Bool {
  if @words.size <= keep or @words.last() != flag { return false }
  @words = @words[..@words.size - 1]
  true
}

// Cuts off a final `key` and its value, such as `length u8`, if there's a word before them.
fn Tail.cut_option(edit self, key: Str) -> Text? {
  [_, found, value] = @words.last_items(3) else return none
  if found != key { return none }
  @words = @words[..@words.size - 2]
  value
}

// The blocks so far, without the stream. A block can only hold earlier ones, so none can hold
// itself.
type Blocks = Map<Text, Frozen<Block>>
type Headers = Map<Text, Header>

// The stream is the block that `messages` begins.
type BlockKind = record | fields | stream

const name_characters = ascii_set_where(c => c is 'a'..='z' | 'A'..='Z' | '0'..='9' | '_' | '-')
const misplaced_last = "only a field of a `fields` block can be `last`"

pub fn parse(text: Str) -> Description {
  var names = Set<Text>(), blocks: Blocks = Map(), headers: Headers = Map()
  var stream: Frozen<Block>? = none, steps: List<Step>? = none
  for section in split_sections(text) {
    title = section.title
    if title.words == ["exchange"] {
      messages = stream else fail title.error("`messages` has to come first")
      if steps is not none { fail title.error("there's already an exchange") }
      steps = parse_exchange(section, messages)
    } else if title.words is ["header", name] {
      add_name(edit names, title, name)
      headers[name] = parse_header_section(section, parse_block_name(title, name))
    } else {
      (kind, empty) = parse_block_title(title, headers)
      block = Frozen.of(parse_block_body(empty, kind, section.body, blocks))
      add_name(edit names, title, block.name)
      if kind is :stream { stream = block } else { blocks[block.name] = block }
    }
  }

  Description {
    steps: steps
      else fail SyntaxError { line: text.lines().size + 1, problem: "expected `exchange`" },
    messages: stream else panic("an exchange comes after the messages"),
  }
}

fn add_name(edit names: Set<Text>, line: Line, name: Str) {
  if not names.add(name) { fail line.error("`{name}` is already described") }
}

fn split_sections(text: Str) -> List<Section> {
  var sections = List<Section>()
  for index, source in text.lines() {
    line = Line { number: index + 1, words: source.cut('#').0.words().map(word => Text(word)) }
    if line.words.is_empty() { continue }
    if source[0].is_space() {
      edit section = sections.last() else fail line.error("the first line can't be indented")
      section.body.push(line)
    } else {
      sections.push(Section { title: line })
    }
  }

  sections
}

// Returns a block with nothing in it yet.
fn parse_block_title(line: Line, headers: Headers) -> (BlockKind, Block) {
  match line.words {
    ["record", name] => (:record, Block { name: parse_block_name(line, name), header: none })
    ["fields", name, ..] => (
      :fields,
      Block {
        name: parse_block_name(line, name),
        header: parse_framing(line, line.words[2..], headers),
      },
    )
    ["messages", ..] => {
      (:stream, Block { name: "messages", header: parse_framing(line, line.words[1..], headers) })
    }
    else => fail line.error(
      "expected `header NAME`, `record NAME`, `fields NAME …`, `messages …` or `exchange`"
    )
  }
}

fn parse_block_body(take empty: Block, kind: BlockKind, body: [Line], blocks: Blocks) -> Block {
  var block = empty

  // `align` is read first, since it decides what may be allowed. In a record, it's a field's name.
  for line in body {
    if line.words[0] == "align" and kind is not :record { align(edit block, line) }
  }

  for line in body {
    match line.words {
      ["align", ..] if kind is not :record => {}
      ["allow", ..] => allow(edit block, line)
      ["max-size", size] => limit_size(edit block, kind, line, size)
      else => block.fields.push(parse_field(line, kind, block.header, blocks))
    }

    if contradiction(block, kind) is some(problem) { fail line.error(problem) }
  }

  block
}

// The end of a title, which says what comes before each of the block's values.
fn parse_framing(line: Line, words: [Text], headers: Headers) -> Header {
  match words {
    ["header", name] => headers.get(name) else fail line.error("there's no header `{name}` above")
    ["tag", tag] => Header { tag: parse_format(line, tag), length: none }
    ["tag", tag, "length", length] | ["length", length, "tag", tag] => Header {
      tag: parse_format(line, tag),
      length: parse_format(line, length),
      is_length_first: words[0] == "length",
    }
    else => fail line.error(
      "expected `tag FORMAT length FORMAT`, in the order that they're sent, or `header NAME`"
    )
  }
}

fn parse_header_section(section: Section, name: Str) -> Header {
  var tag: Format? = none, length: Format? = none, is_whole = false
  var fields = List<HeaderField>(), tag_at: Size = 0, length_at: Size = 0, is_length_first = false
  for line in section.body {
    match line.words {
      ["tag", format] => {
        if tag is not none { fail line.error("there's already a `tag`") }
        tag = parse_format(line, format)
        tag_at = fields.size
      }
      ["length", format] | ["length", format, "whole"] => {
        if length is not none { fail line.error("there's already a `length`") }
        length = parse_format(line, format)
        length_at = fields.size
        is_length_first = tag is none
        is_whole = line.words.size == 3
      }
      ["tag" | "length", ..] => {
        fail line.error("expected `tag FORMAT`, `length FORMAT` or `length FORMAT whole`")
      }
      else => {
        field = parse_header_field(line)
        if fields.any(other => other.name == field.name) {
          fail line.error("there's already a `{field.name}`")
        }

        fields.push(field)
      }
    }
  }

  if length is none { fail section.title.error("`{name}` needs a `length`") }
  Header {
    tag: tag else fail section.title.error("`{name}` needs a `tag`"),
    length,
    is_length_first,
    name,
    is_whole,
    fields,
    first_at: min(tag_at, length_at),
    second_at: max(tag_at, length_at),
  }
}

fn parse_header_field(line: Line) -> HeaderField {
  name = parse_name(line, line.words[0])
  var tail = line.tail()
  if tail.cut_flag("last") { fail line.error(misplaced_last) }
  varies = tail.cut_flag("varies")
  added = tail.cut_option("added")
  content = parse_fixed_content(line, tail.words)
  HeaderField { name, content, added: added.map(word => parse_added(line, word, content)), varies }
}

fn parse_fixed_content(line: Line, words: [Text]) -> FixedContent {
  if words is ["bytes", size] { return :bytes(parse_size(line, size)) }
  if format_named(words.first() else "")?.widths().size == 1
      and parse_content(line, words, Map()) is :number(format, reserved_bits) {
    return :number(format, reserved_bits)
  }

  fail line.error("a header field is `bytes SIZE` or a format of fixed width")
}

fn parse_added(line: Line, word: Str, content: FixedContent) -> HeaderValue {
  match content {
    :number(format, reserved_bits) => {
      value = parse_unreserved(line, word, format, reserved_bits)
      :number(format.number(value) else panic("the value fits its format"))
    }
    :bytes(size) => {
      if word.strip_prefix("0x") is some(digits)
          and codec.from_hex(digits) is some(bytes)
          and bytes.size == size {
        return :bytes(bytes)
      }

      fail line.error("expected 0x and {2 * size} hex digits")
    }
  }
}

fn parse_field(line: Line, kind: BlockKind, header: Header?, blocks: Blocks) -> Field {
  var tail = line.tail()
  is_last = tail.cut_flag("last", keep: words_before_last_mark(header, blocks))
  if is_last and kind is not :fields { fail line.error(misplaced_last) }
  varies = tail.cut_flag("varies")
  field = if header is some(tagged) {
    parse_tagged_field(line, tail.words, tagged, blocks)
  } else {
    parse_record_field(line, edit tail, blocks)
  }

  Field { ..field, varies, is_last }
}

// How many words of a field's tail come before `last` can be the mark. Until then it's the name of
// a tagged field, or the TYPE if there's a block of that name.
fn words_before_last_mark(header: Header?, blocks: Blocks) -> Size {
  has_tag = header is not none
  can_have_type = not has_tag or header?.length is not none
  Int(has_tag) + Int(can_have_type and blocks.has("last"))
}

// `words` are those after the tag.
fn parse_tagged_field(line: Line, words: [Text], header: Header, blocks: Blocks) -> Field {
  [name, ..] = words else fail line.error("expected a tag and a name")
  has_type = words.size > 1
  if has_type and header.length is none {
    fail line.error("a field can only have a value if its block has a `length`")
  }

  Field {
    name: parse_name(line, name),
    tag: parse_value(line, line.words[0], header.tag),
    content: if has_type { parse_content(line, words[1..], blocks) } else { :bytes(0) },
  }
}

fn parse_record_field(line: Line, edit tail: Tail, blocks: Blocks) -> Field {
  length = tail.cut_option("length")
  Field {
    name: parse_name(line, line.words[0]),
    content: parse_content(line, tail.words, blocks),
    length: length.map(word => parse_format(line, word)),
  }
}

fn parse_content(line: Line, words: [Text], blocks: Blocks) -> Content {
  match words {
    ["bytes"] => :bytes(none)
    ["bytes", size] => :bytes(parse_size(line, size))
    [name] if format_named(name) is some(format) => :number(format, 0)
    [name] if blocks.get(name) is some(block) => :block(block)
    [name] => fail line.error("`{name}` isn't a number format, `bytes` or a block above this one")
    [name, "reserved", mask] => {
      format = parse_format(line, name)
      :number(format, parse_value(line, mask, format))
    }
    else => fail line.error("expected a number format, `bytes` or a block")
  }
}

fn limit_size(edit block: Block, kind: BlockKind, line: Line, size: Str) {
  edit limit = if kind is :stream { block.max_item_size } else { block.max_size }
  if limit is not none { fail line.error("there's already a `max-size`") }
  limit = parse_size(line, size)
}

fn align(edit block: Block, line: Line) {
  if block.alignment > 1 { fail line.error("there's already an `align`") }
  if line.words is [_, word]
      and Alignment.of(parse_size(line, word)) is some(alignment)
      and alignment > 1 {
    block.alignment = alignment
  } else {
    fail line.error("expected `align 2`, `align 4` or `align 8`")
  }
}

fn allow(edit block: Block, line: Line) {
  var tail = line.tail()
  is_only_at_end = tail.cut_flag("at-end")
  match (tail.words, block.header) {
    (["long-numbers"], _) if not is_only_at_end => block.freedoms.long_numbers = true
    (["any-order"], some(_)) if not is_only_at_end => block.freedoms.any_order = true
    (["any-alignment"], some(_)) if not is_only_at_end => {
      if block.alignment == 1 { fail line.error("`any-alignment` needs an `align` line") }
      block.freedoms.any_alignment = true
    }
    (["padding"], none) => block.freedoms.has_trailing_padding = true
    (["unknown"], none) => block.freedoms.has_trailing_unknown = true
    ([word, tags], some(header)) if Ignorable.from_name(word) is some(kind) => {
      (first, last) = tags.cut_text("..")
      low = parse_value(line, first, header.tag)
      high = parse_value(line, last else first, header.tag)
      if low > high { fail line.error("the range is empty") }
      if kind is not :unknown and low != high { fail line.error("{kind.name} has just one tag") }
      if kind is :filler and (header.name is not none or block.alignment > 1) {
        fail line.error("a block with a `header` or `align` can't have a filler")
      }

      if kind is :filler and header.is_length_first {
        fail line.error("a filler needs the tag first")
      }

      block.freedoms.ignorable_tags.push(IgnorableTags { kind, low, high, is_only_at_end })
    }
    (_, none) => fail line.error("a record can allow `unknown`, `padding` or `long-numbers`")
    (_, some(_)) => fail line.error(
      "expected `any-order`, `any-alignment`, `unknown TAGS`, `padding TAG`, `filler TAG` or "
        + "`long-numbers`"
    )
  }
}

// Says why a message couldn't be read in just one way by the block as it stands. It's asked after
// each line, so only the latest field and the latest rule are compared with the rest.
fn contradiction(block: Block, kind: BlockKind) -> Text? {
  freedoms = block.freedoms
  if block.fields.last() is some(field) and field_conflict(block, field) is some(problem) {
    return problem
  }

  if freedoms.ignorable_tags.last() is some(rule) and rule_conflict(block, rule) is some(problem) {
    return problem
  }

  if kind is :stream { stream_conflict(freedoms) } else { none }
}

fn stream_conflict(freedoms: Freedoms) -> Text? {
  if freedoms.any_order { return "the order of the messages is the exchange's" }
  if freedoms.ignorable_tags.any(rule => rule.is_only_at_end) { return "the stream has no end" }
  none
}

fn field_conflict(block: Block, latest: Field) -> Text? {
  earlier = block.fields[..block.fields.size - 1]
  for field in earlier {
    if field.name == latest.name { return "there's already a `{field.name}`" }
    if latest.tag is not none and field.tag == latest.tag { return "`{field.name}` has that tag" }
    if latest.is_last and field.is_last { return "`{field.name}` is already `last`" }
  }

  if latest.content is :block(inner) {
    for field in block.header_fields() {
      if inner.field_named(field.name) is not none {
        return "`{field.name}` is both a header field and a field of `{inner.name}`"
      }
    }
  }

  freedoms = block.freedoms
  if latest.tag is some(tag) {
    is_taken = freedoms.ignorable_tags.any(rule => rule.kind is not :unknown and rule.has(tag))
    return if is_taken { "tag {tag} has two meanings" } else { none }
  }

  has_trailer = freedoms.has_trailing_padding or freedoms.has_trailing_unknown
  followed = if has_trailer { block.fields[..] } else { earlier }
  open_ended = try followed.first_where(field => field.takes_the_rest())
  "`{open_ended.name}` needs a `length`, since something can follow it"
}

fn rule_conflict(block: Block, latest: IgnorableTags) -> Text? {
  rules = block.freedoms.ignorable_tags
  if latest.kind is not :unknown {
    is_taken = block.field_tagged(latest.low) is not none
      or rules.count(rule => rule.kind is not :unknown and rule.has(latest.low)) > 1
    return if is_taken { "tag {latest.low} has two meanings" } else { none }
  }

  for rule in rules {
    tag = max(rule.low, latest.low)
    if rule.kind is :unknown
        and rule.is_only_at_end != latest.is_only_at_end
        and rule.has(tag)
        and latest.has(tag) {
      return "tag {tag} is allowed both with and without `at-end`"
    }
  }

  none
}

fn parse_exchange(section: Section, messages: Block) -> List<Step> {
  steps = section.body.map(line => parse_step(line, messages))
  if not Side.all.all(side => steps.any(step => step.sender == side)) {
    fail section.title.error("the client and the server each have to send something")
  }

  steps
}

fn parse_step(line: Line, messages: Block) -> Step {
  [side, message, ..] = line.words else fail line.error("expected a side and a message")
  sender = Side.from_name(side) else fail line.error("expected `client` or `server`")
  field = messages.field_named(message) else fail line.error("there's no message `{message}`")
  conditions = line.words[2..].map(word => parse_condition(line, word, field, messages))
  Step { sender, message, conditions }
}

fn parse_condition(line: Line, word: Str, message: Field, messages: Block) -> Condition {
  (path, some(text)) = word.cut('=') else fail line.error("expected FIELD=NUMBER")
  some(:number(format, reserved_bits)) = content_at(message.content, path, messages.header_fields())
    else fail line.error("`{message.name}` has no number `{path}`")
  value = parse_unreserved(line, text, format, reserved_bits)
  Condition { path: "{message.name}.{path}", value }
}

// `path` starts with one of the fields in `outer`, or in the header that comes before it.
fn content_at(outer: Content, path: Str, outer_header: [HeaderField] = []) -> Content? {
  var content = outer, header = copy outer_header
  for name in path.split('.') {
    if header.first_where(field => field.name == name)?.content is some(fixed) {
      content = match fixed {
        :number(format, reserved_bits) => :number(format, reserved_bits)
        :bytes(size) => :bytes(size)
      }

      header = []
    } else {
      :block(block) = content else return none
      header = copy block.header_fields()
      content = copy (try block.field_named(name)).content
    }
  }

  content
}

fn parse_name(line: Line, word: Str) -> Text {
  if not word[0].is_letter() or word.skip(0, name_characters) < word.size {
    fail line.error("`{word}` isn't a name")
  }

  word
}

fn parse_block_name(line: Line, word: Str) -> Text {
  if word is "bytes" | "messages" | "varies" or format_named(word) is not none {
    fail line.error("`{word}` already has a meaning")
  }

  parse_name(line, word)
}

fn parse_format(line: Line, word: Str) -> Format {
  format_named(word) else fail line.error("`{word}` isn't a number format")
}

fn parse_number(line: Line, word: Str) -> u64 {
  value = if word.strip_prefix("0x") is some(digits) { parse_hex(digits) } else { word.to_u64() }
  value else fail line.error("`{word}` isn't a number")
}

fn parse_hex(digits: Str) -> u64? {
  if not (1 <= digits.size <= 16) or not digits.is_ascii() { return none }
  (try codec.from_hex(digits.pad_start(16, '0'))).be64(0)
}

fn parse_value(line: Line, word: Str, format: Format) -> u64 {
  (format.number(parse_number(line, word)) else fail line.error("{word} is too large")).value
}

fn parse_unreserved(line: Line, word: Str, format: Format, reserved_bits: u64) -> u64 {
  value = parse_value(line, word, format)
  if (value & reserved_bits) != 0 { fail line.error("{word} has reserved bits") }
  value
}

fn parse_size(line: Line, word: Str) -> Size {
  Size.of(parse_number(line, word)) else fail line.error("{word} is too large")
}
