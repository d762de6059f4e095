import random
import ./change { Part, Place }
import ./model
import ./syntax
import ./samples {
  beacon, draft_around, draft_of, framed_ping, frames_text, hello, hex, reading, thanks,
}

fn planned(messages: Frozen<Block>, original: [u8]) -> List<Text> {
  plan(messages, 0, original).map(variation => "{variation}")
}

test "the variations of a short message" {
  expect planned(beacon().messages, reading) == [
    "the stream: 3-byte unknown message first",
    "the stream: empty unknown message first",
    "the stream: 200-byte unknown message first",
    "the stream: 1000-byte unknown message first",
    "the stream: 20000-byte unknown message first",
    "the stream: unknown message with the highest tag",
    "the stream: many unknown messages",
    "reading: 1-byte padding at the end",
    "reading: 3-byte padding at the end",
    "reading: 200-byte padding at the end",
    "reading: 1000-byte padding at the end",
    "reading: 20000-byte padding at the end",
  ]
}

test "a change three blocks deep mends every length around it" {
  variation = Variation {
    step: 0,
    path: ["hello", "options", "units"],
    change: :add_many(:unknown),
  }

  units = List.filled_by(32, i => "0a{i.hex(2)}").join("") + "0002 0001"
  expect rewrite(beacon().messages, hello, variation)
    == hex("01 0057  01 03 aabbccdd 004f  01 03 616e6e  02 4044 {units}  03 01 3c")
}

test "a field that only a later repeat has is varied there" {
  draft =
    draft_around("fields E tag u8 length u8\n 1 f u8 reserved 1\nfields M tag u8 length u8\n 1 e E")
  expect planned(draft.messages, hex("01 07  01 00  01 03 010100"))
    == ["m.e: reserved bits 0x01 of `f` set"]
}

test "a range is tried in a later repeat if the first has no room" {
  draft = draft_around("""
    fields E tag u8 length u8
      1 a bytes
      allow unknown 10..19
      allow unknown 30..39
      max-size 5
    fields M tag u8 length u8
      1 e E
    """)
  names = planned(draft.messages, hex("01 09  01 05 0103616263  01 00"))
  expect names.has("m.e: unknown field with tag 19") and names.has("m.e: unknown field with tag 30")
}

// The known fields of one entry in a list.
type EntryTag = u8 where 1 <= it <= 3
type Entry = List<EntryTag> where it.size <= 3
type Entries = List<Entry> where it.size <= 3

fn list_of(entries: [Entry]) -> List<u8> {
  body = entries.flat_map(entry => {
    concat([[1, u8(3 * entry.size)], entry.flat_map(tag => concat([[tag, 1, 0]]))])
  })

  concat([[1, u8(body.size)], body])
}

test "what would be tried on an entry by itself is tried on a list that has it" (entries: Entries) {
  messages = draft_around("""
    fields E tag u8 length u8
      1 a u8 reserved 3
      2 b varint
      3 c u8
      allow any-order
      allow long-numbers
    fields M tag u8 length u8
      1 entry E
    """).messages
  list = list_of(entries)
  tried = plan(messages, 0, list).filter_map(variation => rewrite(messages, list, variation))
  for entry in entries {
    for variation in plan(messages, 0, list_of([entry])) {
      expect rewrite(messages, list, variation) is some(rewritten) and tried.has(rewritten)
    }
  }
}

// How many more bytes each entry of a list has room for.
type Room = u8 where it <= 8
type Rooms = List<Room> where it.size <= 3

// Each entry is in a record of its own. `limit` is what stops it growing past 250 bytes.
type Limit = entry_size | record_size | record_length

test "what fits any one entry of a list is tried, whichever limit the others are near" (
  rooms: Rooms,
  limit: Limit,
) {
  messages = draft_of("""
    fields E tag u8 length u8
      1 a bytes
      allow unknown 10..19
      allow unknown 30..39 at-end
      allow padding 0
      allow filler 2
      {if limit is :entry_size { "max-size 250" } else { "" }}
    record R
      head bytes 3
      entry E length u16
      {if limit is :record_size { "max-size 255" } else { "" }}
    fields M tag u8 length {if limit is :record_length { "u8" } else { "u16" }}
      1 record R
    messages tag u8 length u16
      1 m M
    exchange
      client m
      server m
    """).messages
  records = rooms.map(room => {
    header = if limit is :record_length { hex("01") } else { hex("01 00") }
    concat([
      header,
      [255 - room, 0, 0, 0, 0, 250 - room, 1, 248 - room],
      List.filled(248 - room, u8(7)),
    ])
  })

  plans = (records + [records.join([])]).map(body => {
    Set.of(planned(messages, concat([[1], u16(body.size).be_bytes(), body])))
  })

  var by_themselves = Set<Text>()
  for alone in plans[..records.size] { by_themselves.add_all(alone) }
  expect plans[records.size] == by_themselves
  expect by_themselves.has("m.record.entry: unknown field with tag 30")
    == rooms.any(room => room >= 5)
}

test "variations that give the same bytes are planned once" {
  draft = draft_around("fields M tag u8\n 1 a\n 2 b\n allow any-order")
  expect planned(draft.messages, hex("01 02  01 02")) == ["m: fields in reverse order"]
  expect planned(draft.messages, hex("01 01  01")) == []
}

test "a variation that outgrows a length or a max-size isn't planned" {
  record = "record M\n a u8\n allow padding"
  expect planned(draft_around(record).messages, hex("01 01 07")).last()
    == "m: 200-byte padding at the end"
  expect planned(draft_around("{record}\n max-size 3").messages, hex("01 01 07"))
    == ["m: 1-byte padding at the end"]
}

test "the stream's max-size limits an added message by itself" {
  stream = "messages tag u8 length u8\n 1 m bytes\n max-size 4\n allow unknown 9"
  draft = draft_of("{stream}\nexchange\n client m\n server m")
  expect planned(draft.messages, hex("01 02 0708")) == ["the stream: empty unknown message first"]
}

test "a length shrinks with its contents, unless it may stay long" {
  blocks = "fields M tag u8 length u8\n allow padding 0\nmessages tag u8 length varint\n 1 m M"
  (freedom, length) = each(("", "05"), (" allow long-numbers", "4005"))
  draft = draft_of("{blocks}\n{freedom}\nexchange\n client m\n server m")
  variation = Variation { step: 0, path: ["m"], change: :add(:padding, :first, 3) }
  expect rewrite(draft.messages, hex("01 4048  00 46 {"00".repeat(70)}"), variation)
    == hex("01 {length}  00 03 000000")
}

test "a message that can't be parsed has no variations" {
  expect planned(beacon().messages, hex("03 0001 00")) == []
  variation = Variation { step: 0, path: [], change: :add_highest_unknown }
  expect rewrite(beacon().messages, hex("03 0001 00"), variation) is none
  expect rewrite(beacon().messages, thanks, variation) == hex("ff 0003 a5a5a5  04 0000")
}

// The check in `rewrite` would hide a faulty change by dropping it, so this looks before the check.
test "every proposal is faithful, even for a message that's already unusual" (picks: [u8; 3]) {
  messages = beacon().messages
  var original = hello
  for pick in picks {
    all = suggestions(message.decode(messages, original), 0, [])
    proposal = propose(messages, original, all[pick % all.size]) else continue
    expect is_faithful(messages, original, proposal)
    original = proposal
  }
}

test "every planned variation of a hello can be made, and has its own name" {
  messages = beacon().messages
  variations = plan(messages, 0, hello)
  expect variations.size == 7 + 8 + 29 + 5  // the stream, the record, its options, their units
  expect Set.of(planned(messages, hello)).size == variations.size
  expect variations.all(variation => rewrite(messages, hello, variation) is not none)
}

// An `allow unknown` line. Its tags are above those of the known fields, which are 1 and 2.
type RangeTag = u8 where 10 <= it <= 20
data TagRange { low: RangeTag, high: RangeTag, is_at_end: Bool } where low <= high
type TagRanges = List<TagRange> where 1 <= it.size <= 3

fn TagRange.line(self) -> Text {
  " allow unknown {@low}..{@high} {if @is_at_end { "at-end" } else { "" }}"
}

fn TagRange.has(self, tag: u8) -> Bool { @low <= tag <= @high }

// The tag and size of each field, in each variation of a message that has both known fields. It's
// none if the description is refused.
fn fields_tried(ranges: [TagRange]) -> List<List<(u8, Int)>>? {
  lines = ranges.map(TagRange.line)
  draft = syntax.parse("""
    fields M tag u8 length u16
     1 a
     2 b
    {lines.join("\n")}
    messages tag u8 length u16
     1 m M
    exchange
     client m
     server m
    """) catch _ {
    return none
  }

  original = hex("01 0006  01 0000  02 0000")
  plan(draft.messages, 0, original).map(variation => {
    rewritten = rewrite(draft.messages, original, variation) else panic("it was planned")
    var fields = List<(u8, Int)>(), at = 3
    while at < rewritten.size {
      size = Int(rewritten.be16(at + 1) else panic("cut short"))
      fields.push((rewritten[at], size))
      at += 3 + size
    }

    fields
  })
}

test "no known field follows a tag that any line keeps at the end" (ranges: TagRanges) {
  tried = fields_tried(ranges) else {
    expect ranges.any(a => ranges.any(b => a.is_at_end != b.is_at_end and a.has(b.low)))
    return
  }

  for fields in tried {
    tags = fields.map(field => field.0)
    first = tags.find_where(tag => ranges.any(range => range.is_at_end and range.has(tag)))
    expect tags[(first else tags.size)..].all(tag => tag > 2)
  }
}

test "an unknown field is tried in each place and size that some line allows" (ranges: TagRanges) {
  tried = fields_tried(ranges) else return
  may_go_anywhere = ranges.any(range => not range.is_at_end)
  for place in 0..3 {
    expect tried.any(fields => fields.size == 3 and fields[place].0 > 2)
      == (may_go_anywhere or place == 2)
  }

  place = if may_go_anywhere { 0 } else { 2 }
  for size in [0, 200, 1_000, 20_000] {
    expect tried.any(fields => fields.size == 3 and fields[place].0 > 2 and fields[place].1 == size)
  }
}

type RangeTags = List<RangeTag> where it.size <= 3

// Where the ranges are allowed. A list of codes has no lengths, and the stream has no end.
type Holder = fields | codes | stream

fn Holder.message(self, items: [u8]) -> List<u8> {
  if self is :stream { copy items } else { concat([[1, u8(items.size)], items]) }
}

// `known` and `padding` take those tags out of the ranges, and the sender uses some of the rest.
test "both ends of every unknown range are tried, each once, and no tag between them" (
  holder: Holder,
  ranges: TagRanges,
  known: RangeTag,
  padding: RangeTag,
  sent: RangeTags,
) {
  lines = " {known} b\n allow padding {padding}\n" + ranges.map(TagRange.line).join("\n")
  blocks = match holder {
    :fields => "fields M tag u8 length u8\n 1 a\n{lines}\nmessages tag u8 length u8\n 1 m M"
    :codes => "fields M tag u8\n 1 a\n{lines}\nmessages tag u8 length u8\n 1 m M"
    :stream => "messages tag u8 length u8\n 1 m\n{lines}"
  }

  draft = syntax.parse("{blocks}\nexchange\n client m\n server m") catch _ { return }
  unknown = List
    .filled_by(11, i => u8(10 + i))
    .filter(tag => tag != known and tag != padding and ranges.any(range => range.has(tag)))
  present = sent.filter(tag => holder is not :stream and unknown.has(tag)).map(tag => u8(tag))
  items = concat([[1], present]).flat_map(tag => if holder is :codes { [tag] } else { [tag, 0] })
  original = holder.message(items)
  variations = plan(draft.messages, 0, original)
  tried = variations.filter_map(variation => rewrite(draft.messages, original, variation))
  free = unknown.filter(tag => not present.has(tag))
  name = if holder is :stream { "the stream: unknown message" } else { "m: unknown field" }
  for tag in free {
    is_end = ranges.any(range => {
      inside = free.filter(each => range.has(each))
      inside.first() == tag or inside.last() == tag
    })

    field = concat([[tag], hex(if holder is :codes { "" } else { "03 a5a5a5" })])
    goes_last = ranges.any(range => range.is_at_end and range.has(tag))
    expected = holder.message(if goes_last { items + field } else { field + items })
    expect tried.count(bytes => bytes == expected) == Int(is_end)
    if variations.find_where(each => "{each}" == "{name} with tag {tag}") is some(position) {
      expect tried[position] == expected
    }
  }
}

test "a range that's kept at the end doesn't keep another there" {
  draft = draft_around(
    "fields M tag u8 length u8\n 1 a\n allow unknown 128..143\n allow unknown 16..31 at-end"
  )
  variation = Variation { step: 0, path: ["m"], change: :add(:unknown, :first, 0) }
  expect rewrite(draft.messages, hex("01 02  0100"), variation) == hex("01 04  8000 0100")
}

// Checks each variation of a random message of a random draft against the model's reader, and
// returns the changes that were made.
fn vary_random_message(seed: u64) -> List<Change> {
  var rng = random.new(seed), made = List<Change>()
  stream = model.random_stream(edit rng)
  messages = draft_of(stream.draft()).messages
  original = stream.random_message(edit rng)
  expected = stream.meaning(original) else return []
  for variation in suggestions(message.decode(messages, original), 0, []) {
    proposal = propose(messages, original, variation) else continue

    // Only a max-size may cost a variation.
    expect stream.meaning(proposal, has_limits: false) == expected
    if proposal != original and stream.meaning(proposal) is not none {
      expect rewrite(messages, original, variation) == proposal
      expect message.decode(messages, proposal).encoded_size() == proposal.size
      if variation.change is not :fill_alignment {
        check_alignment(message.decode(messages, original), message.decode(messages, proposal))
      }

      made.push(variation.change)
    } else {
      expect rewrite(messages, original, variation) is none
    }
  }

  made
}

// The sender's alignment bytes stay with their item, and one that's added or resized has zeros.
fn check_alignment(before: Group, after: Group) {
  for item in after.items {
    if item.role is :ignorable(_) { expect before.items.has(item) or is_zeroed(item) }
  }

  for item in before.items {
    if item.role is :ignorable(:unknown) and item.tag is not none { expect after.items.has(item) }
  }

  for field in before.block.fields {
    positions = after.find_all(field.name)
    for repeat, position in before.find_all(field.name) {
      (was, now) = (before.items[position], after.items[positions[repeat]])
      is_resized = unaligned_size(before, was) != unaligned_size(after, now)
      expect if is_resized { is_zeroed(now) } else { now.alignment == was.alignment }
      if was.body is :group(a) and now.body is :group(b) { check_alignment(a, b) }
    }
  }
}

fn is_zeroed(item: Item) -> Bool { item.alignment.all(byte => byte == 0) }

fn unaligned_size(group: Group, item: Item) -> Int {
  bytes = Group { block: group.block, items: [item] }.encode() else panic("it was decoded")
  bytes.size - item.alignment.size
}

test "under any draft, an independent reader finds each rewrite legal and the same" (seed: u64) {
  _ = vary_random_message(seed)
}

test "the random drafts get every kind of change" {
  var made = List<Change>()
  for seed in 0..200 { made.append(vary_random_message(u64(seed))) }
  expect made.has(:reverse_order) and made.has(:add_highest_unknown) and made.has(:fill_alignment)
  expect made.any(change => change is :move_first(_))
    and made.any(change => change is :move_last(_))
  expect made.any(change => change is :set_reserved(_, _))
  expect made.any(change => change is :set_header_reserved(_, _, _))
  for part in Part.all {
    expect made.has(:widen("f0", part, false)) and made.has(:widen("f0", part, true))
  }

  for place in Place.all {
    expect made.has(:add(:unknown, place, 3)) and made.has(:add(:padding, place, 3))
    expect made.has(:add(:filler, place, 0))
  }

  expect made.any(change => change is :add_unknown(_))
  expect made.has(:add_many(:unknown)) and made.has(:add_many(:filler))
  expect made.has(:append(:unknown, 20_000)) and made.has(:append(:padding, 20_000))
}

test "a repeat has no room if its whole length couldn't count its header too" {
  draft = draft_of("""
    header H
      tag u8
      length u8 whole
    record E
      a bytes length u8
      allow padding
    fields M header H
      1 e E
    messages tag u8 length u16
      1 m M
    exchange
      client m
      server m
    """)
  full = "01 ff fc {"07".repeat(252)}"
  variation = Variation { step: 0, path: ["m", "e"], change: :append(:padding, 1) }
  expect rewrite(draft.messages, hex("01 0102  {full}  01 03 00"), variation)
    == hex("01 0103  {full}  01 04 00 00")
}

// The rewrite that has this name in the report.
fn rewritten_as(draft: Str, original: [u8], name: Str) -> List<u8>? {
  messages = draft_of(draft).messages
  rewrite(messages, original, try plan(messages, 0, original).first_where(each => "{each}" == name))
}

test "what's added has each header field's added value, or else zeros" {
  expect rewritten_as(frames_text, framed_ping, "the stream: 3-byte unknown message first")
    == hex("ffff 0009 f0 00 a5a5a5") + framed_ping
  expect rewritten_as(frames_text, framed_ping, "ping: 3-byte unknown field first")
    == hex("ffff 0010 01 07  80 00 06 a5a5a5  01 40 04 61")

  draft = frames_text.replace(" added 0xffff", "").replace("channel u8", "channel u16le added 9")
  ping = hex("ffff 0007 01 0700")
  expect rewritten_as(draft, ping, "the stream: empty unknown message first")
    == hex("0000 0007 f0 0900") + ping
}

test "a header's reserved bits are set in the first of each known field or message" {
  draft = frames_text.replace("channel u8", "channel u8 reserved 0x80")
  ping = hex("ffff 0011 01 07  80 00 03  01 40 04 61  01 40 04 62")
  expect planned(draft_of(draft).messages, ping).filter(name => name.contains("reserved")) == [
    "the stream: reserved bits 0x80 of `ping.channel` set",
    "ping: reserved bits 0x01 of `name.flags` set",
    "ping: reserved bits 0x02 of `name.flags` set",
    "ping: reserved bits 0x03 of `name.flags` set",
  ]
  expect rewritten_as(draft, ping, "ping: reserved bits 0x03 of `name.flags` set")
    == hex("ffff 0011 01 07  80 00 03  01 43 04 61  01 40 04 62")
  expect rewritten_as(draft, ping, "the stream: reserved bits 0x80 of `ping.channel` set")
    == hex("ffff 0011 01 87") + ping[6..]
}

test "nonzero alignment bytes are tried one block at a time, where that changes something" {
  draft = """
    fields M tag u8 length u8
      1 a bytes
      align 2
      allow any-alignment
    messages tag u8 length u8
      1 m M
      align 8
      allow any-alignment
    exchange
      client m
      server m
    """
  original = hex("01 04  01 01 61 00  0000")
  expect rewritten_as(draft, original, "m: nonzero alignment bytes")
    == hex("01 04  01 01 61 a5  0000")
  expect rewritten_as(draft, original, "the stream: nonzero alignment bytes")
    == hex("01 04  01 01 61 00  a5a5")
  expect planned(draft_of(draft).messages, hex("01 06  01 00  01 01 61 a5")) == []
}

// The size of each entry's value. Five more bytes make an entry 8 larger if that's 0 or 4, and
// else 4.
type EntrySize = u8 where it <= 4
type EntrySizes = List<EntrySize> where it.size <= 3
type OuterLimit = list_size | message_size | message_length

test "a range is tried in the first entry whose alignment leaves room in the whole message" (
  sizes: EntrySizes,
  limit: OuterLimit,
) {
  entries = sizes.map(size => concat([[1, 2 + size, 1, size], List.filled(size, u8(7))]))
  list = entries.flat_map(aligned)
  ballast = concat([[2, u8(246 - list.size)], List.filled(246 - list.size, u8(7))])
  draft = """
    fields E tag u8 length u8
      1 a bytes
      allow unknown 10..19
    fields M tag u8 length u8
      1 entry E
      2 ballast bytes
      align 4
      {if limit is :list_size { "max-size 252" } else { "" }}
    messages tag u8 length {if limit is :message_length { "u8" } else { "u16" }}
      1 m M
      {if limit is :message_size { "max-size 255" } else { "" }}
    exchange
      client m
      server m
    """
  head = hex(if limit is :message_length { "01" } else { "01 00" })
  expected = sizes.find_where(size => size % 4 != 0).map(at => {
    var grown = copy entries
    grown[at] = concat([[1, 7 + sizes[at], 19, 3, 0xa5, 0xa5, 0xa5], entries[at][2..]])
    concat([head, [252], grown.flat_map(aligned), ballast])
  })

  original = concat([head, [248], list, ballast])
  expect rewritten_as(draft, original, "m.entry: unknown field with the highest tag") == expected
}

fn aligned(item: List<u8>) -> List<u8> { item + List.filled(-item.size & 3, u8(0)) }

test "a range is tried in a later repeat if the first's length would widen past a limit" {
  draft = """
    fields E tag u8 length u8
      1 a bytes
      allow unknown 10..19
    fields M tag u8 length varint
      1 e E
      max-size 69
    messages tag u8 length u8
      1 m M
    exchange
      client m
      server m
    """
  first = "01 3c  01 3a {"07".repeat(58)}"
  for tag in [10, 19] {
    expect rewritten_as(draft, hex("01 40  {first}  01 00"), "m.e: unknown field with tag {tag}")
      == hex("01 45  {first}  01 05 {tag.hex(2)} 03 a5a5a5")
  }
}

test "a range goes where the repeats' own limits put it if that's legal, though not first" {
  draft = """
    fields E tag u8 length u8
      1 a bytes
      allow unknown 10..19
    fields L tag u8 length varint
      1 e E
      max-size 69
    fields M tag u8 length u8
      1 list L
    messages tag u8 length u8
      1 m M
    exchange
      client m
      server m
    """

  // There's room in this list's second entry, but not once its first has been chosen.
  first = "01 40  01 3c 01 3a {"07".repeat(58)}  01 00"
  variation = Variation { step: 0, path: ["m", "list", "e"], change: :add_unknown(10) }
  expect rewrite(draft_of(draft).messages, hex("01 46 {first}  01 02 01 00"), variation)
    == hex("01 4b {first}  01 07 01 05 0a 03 a5a5a5")
}

test "a last field's contents are varied, and keep their own last code last" {
  draft = draft_around("""
    fields C tag u8
      1 a
      2 b
      9 stop last
      allow any-order
    fields M tag u8 length u8
      9 end C last
    """)
  original = hex("01 05  09 03 01 02 09")
  expect plan(draft.messages, 0, original).map(each => rewrite(draft.messages, original, each))
    == [hex("01 05  09 03 02 01 09")]
}

test "a range that's kept at the end is tried in the first repeat that lacks its last field" {
  draft = draft_around("""
    fields E tag u8
      9 end last
      allow unknown 10..19 at-end
    fields M tag u8 length u8
      1 e E
    """)
  expect planned(draft.messages, hex("01 03  01 01 09")) == []

  original = hex("01 05  01 01 09  01 00")
  tried =
    plan(draft.messages, 0, original).filter_map(each => rewrite(draft.messages, original, each))
  for tag in ["0a", "13"] { expect tried.has(hex("01 06  01 01 09  01 01 {tag}")) }
}
