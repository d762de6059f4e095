import ./samples { beacon_text, draft_around, frames_text, stun_text }

const ending = "messages tag u8 length u8\n 1 ping\nexchange\n client ping\n server ping\n"

fn problem(text: Str) -> Text {
  _ = parse(text) catch e { return "{e}" }
  "accepted"
}

fn block_problem(text: Str) -> Text { problem("{text}\n{ending}") }

test "the example draft" {
  draft = parse(beacon_text)
  expect draft.steps.map(step => step.message) == ["hello", "welcome", "reading", "thanks"]
  expect draft.steps[1].conditions == [Condition { path: "welcome.status", value: 0 }]

  hello = (draft.messages.field_tagged(1) else panic("no hello")).content
  expect content_at(hello, "flags") == :number(:big_endian(1), 0xc0)
  expect content_at(hello, "nonce") == :bytes(4)
  some(:block(options)) = content_at(hello, "options") else panic("no options")
  expect options.freedoms.any_order and options.freedoms.long_numbers
  expect options.ignorable(0)?.kind == :padding and options.ignorable(0x80)?.kind == :unknown
  expect options.ignorable(0x7f) is none
}

test "a range of unknown tags doesn't take in those that have a meaning" {
  draft = parse(ending.replace(" 1 ping\n", " allow unknown 0..255\n 1 ping\n allow filler 2\n"))
  expect draft.messages.ignorable(1) is none
  expect draft.messages.ignorable(2)?.kind == :filler
  expect draft.messages.ignorable(3)?.kind == :unknown
}

test "a block that could be read in two ways is refused" {
  needs_length = "line 3: `a` needs a `length`, since something can follow it"
  expect block_problem("record R\n a bytes\n b u8") == needs_length
  expect block_problem("record R\n a bytes\n allow padding") == needs_length
  expect block_problem("record R\n allow unknown\n a bytes") == needs_length
  expect block_problem("record R\n a u8\n a u8") == "line 3: there's already a `a`"
  expect block_problem("fields F tag u8\n 1 a\n 1 b") == "line 3: `a` has that tag"
  expect block_problem("fields F tag u8\n allow padding 1\n 1 a")
    == "line 3: tag 1 has two meanings"
  expect block_problem("fields F tag u8\n {each("1 a", "allow filler 1")}\n 2 b\n allow padding 1")
    == "line 4: tag 1 has two meanings"
}

test "a block that lets a tag go anywhere, and also only at the end, is refused" {
  expect block_problem("fields F tag u8\n allow unknown 128..255\n allow unknown 240..255 at-end")
    == "line 3: tag 240 is allowed both with and without `at-end`"
}

test "mistakes are reported with their lines" {
  expect block_problem("record R\n a R length u8")
    == "line 2: `R` isn't a number format, `bytes` or a block above this one"
  expect block_problem("fields F tag u8\n 256 a") == "line 2: 256 is too large"
  expect block_problem("fields F tag u8\n allow unknown 9..1") == "line 2: the range is empty"
  expect block_problem("record R\n allow any-order")
    == "line 2: a record can allow `unknown`, `padding` or `long-numbers`"
  expect block_problem("record R\nrecord R") == "line 2: `R` is already described"
  expect problem("") == "line 1: expected `exchange`"
  expect problem("{ending} server pong") == "line 6: there's no message `pong`"
  expect problem("{ending} server ping a=1") == "line 6: `ping` has no number `a`"
  expect problem(ending.replace("server", "client"))
    == "line 3: the client and the server each have to send something"
}

test "a description with words missing or swapped is read or refused" (edits: [(u8, u8, u8?)]) {
  words = beacon_text.words().list()
  var lines = beacon_text.lines().map(line => line.split(' ').map(word => Text(word)))
  for (row, column, replacement) in edits {
    edit line = lines[row % lines.size]
    line[column % line.size] = if replacement is some(i) { words[i % words.size] } else { "" }
  }

  _ = problem(lines.map(line => line.join(" ")).join("\n"))
}

test "a header has one tag and one length" {
  expect block_problem("header H\n length u8 whole\n tag varint") == "accepted"
  expect block_problem("header H\n length u8") == "line 1: `H` needs a `tag`"
  expect block_problem("header H\n tag u8") == "line 1: `H` needs a `length`"
  expect block_problem("header H\n tag u8\n length u8\n tag u8")
    == "line 4: there's already a `tag`"
  expect block_problem("header H\n length u8\n length u8 whole\n tag u8")
    == "line 3: there's already a `length`"
}

test "a header is only used as one, below it, and without fillers" {
  header = "header H\n tag u8\n length u8"
  expect block_problem("{header}\nfields F header H") == "accepted"
  expect block_problem("fields F header H\n{header}") == "line 1: there's no header `H` above"
  expect block_problem("record R\nfields F header R") == "line 2: there's no header `R` above"
  expect block_problem("{header}\nrecord R\n a H").starts_with("line 5: `H` isn't")
  expect block_problem("{header}\n{each(header, "record H")}") == "line 4: `H` is already described"
  expect block_problem("{header}\nfields F header H\n allow filler 0")
    == "line 5: a block with a `header` or `align` can't have a filler"
}

test "a header field has a fixed size, a name of its own and an added value that fits" {
  not_fixed = "line 3: a header field is `bytes SIZE` or a format of fixed width"
  not_hex = "line 6: expected 0x and 4 hex digits"
  (before, after, expected) = each(
    ("0x03", "0x03 added 0xfc varies", "accepted"),
    ("flags", "name", "accepted"),
    ("  tag u8\n  flags", "  flags", "line 1: `Pair` needs a `tag`"),
    ("flags u8 reserved 0x03", "flags varint", not_fixed),
    ("flags u8", "flags leb128", not_fixed),
    ("flags u8 reserved 0x03", "flags bytes", not_fixed),
    ("flags u8 reserved 0x03", "flags", not_fixed),
    ("0x03", "0x03 added 1", "line 3: 1 has reserved bits"),
    ("0x03", "0x03 added 256", "line 3: 256 is too large"),
    ("0xffff", "0xff", not_hex),
    ("0xffff", "0xfff", not_hex),
    ("0xffff", "0x00ffff", not_hex),
    ("0xffff", "1234", not_hex),
    ("channel", "marker", "line 9: there's already a `marker`"),
    ("channel", "name", "line 14: `name` is both a header field and a field of `Pairs`"),
  )
  expect problem(frames_text.replace(before, after)) == expected
}

test "an exchange can require a number in a header, at any depth" {
  draft =
    parse(frames_text.replace("=7", "=7 name.flags=0x40").replace("r pong", "r pong channel=0"))
  expect draft.steps.flat_map(step => step.conditions.map(each => "{each.path}={each.value}"))
    == ["ping.channel=7", "ping.name.flags=64", "pong.channel=0"]
  for path in ["marker", "flags", "name.channel", "channel.flags", "length"] {
    expect problem(frames_text.replace("channel=7", "{path}=0"))
      == "line 18: `ping` has no number `{path}`"
  }

  expect problem(frames_text.replace("channel=7", "name.flags=1")) == "line 18: 1 has reserved bits"
}

test "a block of tagged fields is aligned to 2, 4 or 8 bytes, and then has no fillers" {
  expect block_problem("fields F tag u8\n align {each(2, 4, 8)}") == "accepted"
  expect block_problem("fields F tag u8\n 1 a\n align {each("", "0", "1", "3", "16", "4 4")}")
    == "line 3: expected `align 2`, `align 4` or `align 8`"
  expect block_problem("fields F tag u8\n align 2\n align 4")
    == "line 3: there's already an `align`"
  no_filler = "a block with a `header` or `align` can't have a filler"
  expect block_problem("fields F tag u8\n align 2\n allow filler 0") == "line 3: {no_filler}"
  expect block_problem("fields F tag u8\n allow filler 0\n align 2") == "line 2: {no_filler}"
  expect block_problem("record R\n align 4").starts_with("line 2: `4` isn't")
}

test "the words for headers and alignment can still be names" {
  expect block_problem("record header\n align u8\n added u8\nfields whole tag u8\n 1 align")
    == "accepted"
}

test "any-alignment needs an `align`, above or below it" {
  expect problem(stun_text) == "accepted"
  expect block_problem("fields F tag u8\n allow any-alignment\n align 2") == "accepted"
  expect problem(stun_text.replace("align 4", ""))
    == "line 11: `any-alignment` needs an `align` line"
  expect block_problem("record R\n allow any-alignment").starts_with("line 2: a record can allow")
}

// A line that gives a block one setting, and so could replace an earlier one.
table Setting | line: Str    | word: Str {
  small       | "max-size 2" | "max-size"
  large       | "max-size 9" | "max-size"
  narrow      | "align 2"    | "align"
  wide        | "align 8"    | "align"
}

type Settings = List<Setting> where it.size <= 3

test "a block's settings are all kept, or the first that repeats one is refused" (
  settings: Settings,
) {
  head = each("record M", "fields M tag u8", "messages tag u8")
  given = settings.filter(setting => head != "record M" or setting.word != "align")
  block = "{head}{given.map(setting => "\n {setting.line}").join("")}"
  is_stream = head.starts_with("messages")
  text = if is_stream {
    ending.replace("messages tag u8 length u8", block)
  } else {
    "{block}\n{ending.replace("1 ping", "1 ping M")}"
  }

  for i, setting in given {
    if given[..i].any(earlier => earlier.word == setting.word) {
      expect problem(text).starts_with("line {i + 2}: there's already a")
      return
    }
  }

  messages = parse(text).messages
  parsed = if messages.fields[0].content is :block(inner) { inner } else { messages }
  kept = [
    "max-size {(if is_stream { parsed.max_item_size } else { parsed.max_size }) else 0}",
    "align {parsed.alignment}",
  ]
  expect given.all(setting => kept.has(setting.line))
}

// The field with tag 9 in the block `M`.
fn ninth_field(blocks: Str) -> Field {
  some(:block(block)) = draft_around(blocks).messages.field_named("m")?.content else panic("no M")
  block.field_tagged(9) else panic("no such field")
}

test "a tagged field or a code may be marked last, after any `varies`" {
  (lengths, content) = each(("", ""), ("length u8", ""), ("length u8", "u8 reserved 0x80"))
  blocks = "fields M tag u8 {lengths}\n 9 end {content} {each("", "varies")}"
  unmarked = ninth_field(blocks)
  expect not unmarked.is_last
  expect ninth_field("{blocks} last") == Field { ..unmarked, is_last: true }
}

test "a block has one last field at most, and only if it's a `fields` block" {
  expect block_problem("fields F tag u8\n 1 a last\n 2 b\n 3 c last")
    == "line 4: `a` is already `last`"
  expect block_problem("fields F tag u8 length u8\n 1 a {each("last varies", "last last")}")
    == "line 2: `last` isn't a number format, `bytes` or a block above this one"

  misplaced = "line 2: only a field of a `fields` block can be `last`"
  for line in ["a u8 last", "a bytes 2 varies last", "a last"] {
    expect block_problem("record R\n {line}") == misplaced
    expect block_problem("header H\n {line}\n tag u8\n length u8") == misplaced
    expect problem("messages tag u8 length u8\n 1 {line}") == misplaced
  }
}

test "`last` can still be the name of a field or a block" {
  fields = "fields M tag u8 length u8"
  expect ninth_field("{fields}\n 9 last") == Field { name: "last", tag: 9, content: :bytes(0) }
  expect ninth_field("{fields}\n 9 last last").is_last
  expect problem(ending.replace("ping", "last")) == "accepted"
  expect block_problem("header last\n tag u8\n length u8\n last u8\nfields F header last")
    == "accepted"

  named = "record last\n last u8"
  expect block_problem("{named}\nrecord R\n a last") == "accepted"
  expect problem("{named}\n{ending.replace("1 ping", "1 ping last")}") == "accepted"
  holder = ninth_field("{named}\n{fields}\n 9 end last")
  expect holder.content is :block(_) and not holder.is_last
  expect ninth_field("{named}\n{fields}\n 9 end last last") == Field { ..holder, is_last: true }
  expect ninth_field("{named}\n{fields}\n 9 end bytes 0 last").is_last
  expect ninth_field("{named}\nfields M tag u8\n 9 end last").is_last
}
