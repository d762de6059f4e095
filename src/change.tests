import ./samples { draft_around, hex }

const tagged = "fields M tag u8 length varint\n 1 a varint\n 2 b bytes\n 3 c"

fn group_of(blocks: Str, body: Str) -> Group {
  some(:block(block)) = draft_around(blocks).messages.field_named("m")?.content else panic("no M")
  message.decode(block, hex(body)) catch e { panic("{e.problem}") }
}

// The contents of the block `M` after the change.
fn changed(blocks: Str, body: Str, change: Change) -> List<u8>? {
  var group = group_of(blocks, body)
  if change.apply(edit group) { group.encode() } else { none }
}

test "a block with no freedoms has no changes" {
  expect changes_for(group_of(tagged, "010105 0300")) == []
  expect changes_for(group_of("record M\n a varint", "05")) == []
}

test "reordering keeps a field's repeats in order, and the ignorable fields in place" {
  blocks = "{tagged}\n allow any-order\n allow filler 0 at-end"
  body = "010105 0300 010106 0200 00"
  expect changed(blocks, body, :reverse_order) == hex("0200 0300 010105 010106 00")
  expect changed(blocks, body, :move_first("b")) == hex("0200 010105 0300 010106 00")
  expect changed(blocks, body, :move_last("a")) == hex("0300 0200 010105 010106 00")
}

test "an unknown field gets a tag that nothing else has" {
  blocks = "{tagged}\n allow unknown 0..7\n allow padding 0\n allow filler 7"
  expect changed(blocks, "0400 0300", :add(:unknown, :middle, 2)) == hex("0400 0502a5a5 0300")
  expect changed(blocks, "0300", :add_highest_unknown) == hex("0603a5a5a5 0300")
  expect changed(blocks, "0500", :add_many(:unknown)) == hex("0400 0600 0500")
  expect changed(blocks, "0400", :add_unknown(5)) == hex("0503a5a5a5 0400")
  expect changed(blocks, "0500", :add_unknown(5)) is none
  expect changed(blocks, "0400 0500 0600", :add(:unknown, :first, 0)) is none
}

test "a range may take in every tag" {
  blocks = "fields M tag u64\n 0 a\n allow unknown 0..0xffffffffffffffff"
  expect changed(blocks, "", :add_highest_unknown) == hex("ffffffffffffffff")
  expect changed(blocks, "", :add(:unknown, :first, 0)) == hex("0000000000000001")
}

test "what may only be at the end goes nowhere else" {
  blocks = "{tagged}\n allow unknown 8..9 at-end"
  expect changed(blocks, "0300", :add(:unknown, :first, 0)) is none
  expect changed(blocks, "0300", :add_many(:unknown)) == hex("0300 0800 0900")
}

test "padding replaces the sender's own, and fillers add to it" {
  blocks = "{tagged}\n allow padding 9\n allow filler 0"
  expect changed(blocks, "0300 090100", :add(:padding, :first, 2)) == hex("09020000 0300")
  expect changed(blocks, "00 0300", :add(:filler, :last, 0)) == hex("00 0300 00")
  expect changed(blocks, "0300", :add_many(:filler)) == hex("{"00".repeat(32)} 0300")
}

test "longer numbers" {
  blocks = "{tagged}\n allow long-numbers"
  expect changed(blocks, "010105", :widen("a", :length, false)) == hex("01 4001 05")
  expect changed(blocks, "010105", :widen("a", :value, true)) == hex("01 08 c000000000000005")
  expect changed(blocks, "010105", :widen("a", :tag, false)) is none
}

test "a record's reserved bits and its end" {
  blocks = "record M\n a u8 reserved 0x82\n allow padding"
  expect changes_for(group_of(blocks, "01")).first_items(4).map(change => change.describe()) == [
    "reserved bits 0x02 of `a` set",
    "reserved bits 0x80 of `a` set",
    "reserved bits 0x82 of `a` set",
    "1-byte padding at the end",
  ]
  expect changed(blocks, "01", :set_reserved("a", 0x80)) == hex("81")
  expect changed(blocks, "01", :append(:padding, 2)) == hex("01 0000")
}

test "alignment bytes stay with their item, unless it's resized by any amount" {
  blocks = "fields M tag varint length varint\n 1 a\n 2 b\n align 4\n allow any-alignment"
    + "\n allow any-order\n allow long-numbers\n allow unknown 9..10"
  body = "80000001 00 070707  02 00 0808"
  expect changed(blocks, body, :reverse_order) == hex("02 00 0808  80000001 00 070707")
  expect changed(blocks, body, :add(:unknown, :last, 0)) == hex("{body}  09 00 0000")
  expect changed(blocks, body, :widen("a", :tag, true))
    == hex("c000000000000001 00 000000  02 00 0808")
  expect changed(blocks, "09 01 01 07  02 00 0808", :fill_alignment)
    == hex("09 01 01 a5  02 00 a5a5")
}

// The tags of a block's items: three known fields, an unknown one, padding and a filler.
type ItemTag = u8 where 1 <= it <= 6
type ItemTags = List<ItemTag> where it.size <= 5

test "a block is changed as if its last field weren't there, which then follows" (tags: ItemTags) {
  blocks = "fields M tag u8 length u16\n 9 end last\n 1 a\n 2 b\n 3 c\n allow any-order"
    + "\n allow unknown 4..12\n allow padding 5\n allow filler 6"
  body = tags.map(tag => "{tag.hex(2)} {if tag == 6 { "" } else { "0000" }}").join("")
  changes = changes_for(group_of(blocks, body))
  expect changes_for(group_of(blocks, "{body} 09 0000")) == changes
  for change in changes {
    without = changed(blocks, body, change)
    expect without == changed(blocks.replace(" last", ""), body, change)
    expect changed(blocks, "{body} 09 0000", change) == without.map(bytes => bytes + hex("09 0000"))
  }
}

test "what may only be at the end has no place beside a last field" {
  kind = each(Ignorable.all)
  blocks = "fields M tag u8\n 1 a\n 9 end last\n allow {kind.name} 8 at-end"
  expect changed(blocks, "01", :add(kind, :last, 0)) == hex("01 08")
  expect changed(blocks, "01 09", :add(kind, each(Place.all), 0)) is none
}

test "a last field's own numbers and alignment bytes are changed like any other's" {
  blocks = "{tagged}\n 9 end varint last\n align 4\n allow long-numbers\n allow any-alignment"
  body = "09 01 05 00"
  expect changes_for(group_of(blocks, body))
    == changes_for(group_of(blocks.replace(" last", ""), body))
  expect changed(blocks, body, :widen("end", :value, false)) == hex("09 02 4005")
  expect changed(blocks, body, :fill_alignment) == hex("09 01 05 a5")
}
