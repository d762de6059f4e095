// The ways to use one block's freedoms. A change names fields and not positions, so it means the
// same in every run. It only proposes an edit: variation.stet checks the result.
import ./description { Ignorable, IgnorableTags }
import ./message { Group, Item }
import ./number { Number }

pub type Change =
  | reverse_order
  | move_first(field: Text)
  | move_last(field: Text)
  | add(kind: Ignorable, place: Place, size: Size)
  | add_highest_unknown
  | add_many(kind: Ignorable)
  | add_unknown(tag: u64)
  | append(kind: Ignorable, size: Size)  // to a record
  | set_reserved(field: Text, bits: u64)
  | set_header_reserved(field: Text, header_field: Text, bits: u64)
  | widen(field: Text, part: Part, is_widest: Bool)
  | fill_alignment

pub type Place = first | middle | last
pub type Part = tag | length | value

const small_size = 3

// The large sizes are more than a signed byte, a byte and a two-byte varint can count.
const value_sizes: List<Size> = [0, 200, 1_000, 20_000]
const trailer_sizes: List<Size> = [1, small_size, 200, 1_000, 20_000]
const many = 32

// Every change that the group's freedoms suggest. Some may change nothing, or not fit.
pub fn changes_for(group: Group) -> List<Change> {
  freedoms = group.block.freedoms
  var changes = List<Change>()
  if freedoms.any_order { changes.push(:reverse_order) }
  for field in group.block.fields {
    if group.find(field.name) is none { continue }
    if freedoms.any_order and not field.is_last {
      changes += [:move_first(field.name), :move_last(field.name)]
    }

    if freedoms.long_numbers {
      for part in Part.all {
        changes += [:widen(field.name, part, false), :widen(field.name, part, true)]
      }
    }

    for bits in masks_to_try(field.reserved_bits()) {
      changes.push(:set_reserved(field.name, bits))
    }

    for header_field in group.block.header_fields() {
      for bits in masks_to_try(header_field.reserved_bits()) {
        changes.push(:set_header_reserved(field.name, header_field.name, bits))
      }
    }
  }

  if freedoms.any_alignment { changes.push(:fill_alignment) }
  for kind in Ignorable.all {
    if freedoms.allows_trailing(kind) {
      for size in trailer_sizes { changes.push(:append(kind, size)) }
    }

    if not freedoms.ignorable_tags.any(rule => rule.kind == kind) { continue }
    for place in Place.all { changes.push(:add(kind, place, small_size_in(group, kind))) }
    if has_value(group, kind) {
      place = earliest_place(group, free_tags(group, kind, 1))
      for size in value_sizes { changes.push(:add(kind, place, size)) }
    }

    if kind is :unknown { changes.push(:add_highest_unknown) }
    if kind is not :padding { changes.push(:add_many(kind)) }
  }

  // These come last, so that one which gives the same bytes as another change is the one left out.
  for rule in freedoms.ignorable_tags.filter(each => each.kind is :unknown) {
    for from_highest in [false, true] {
      for tag in free_tags_of(group, [rule], 1, from_highest) { changes.push(:add_unknown(tag)) }
    }
  }

  changes
}

// Each reserved bit by itself, and then all of them.
fn masks_to_try(reserved: u64) -> List<u64> {
  if reserved == 0 { return [] }
  List.filled_by(64, i => u64(1) << i).filter(bit => (reserved & bit) != 0) + [reserved]
}

// Returns false, and may leave the group half changed, if the change can't be made.
pub fn Change.apply(self, edit group: Group) -> Bool {
  match self {
    :reverse_order => {
      names = group.items.map(item => copy group.field(item)?.name)
      reorder(edit group, name => -(names.find(name) else panic("the field is in the group")))
    }
    :move_first(field) => reorder(edit group, name => if name == field { 0 } else { 1 })
    :move_last(field) => reorder(edit group, name => if name == field { 1 } else { 0 })
    :add(kind, place, size) => add(edit group, kind, free_tags(group, kind, 1), place, size)
    :add_highest_unknown => {
      tags = free_tags(group, :unknown, 1, from_highest: true)
      add(edit group, :unknown, tags, none, small_size_in(group, :unknown))
    }
    :add_unknown(tag) => {
      not group.items.any(item => item.tag?.value == tag)
        and add(edit group, :unknown, [tag], none, small_size_in(group, :unknown))
    }
    :add_many(kind) => {
      free = free_tags(group, kind, many)
      tags = if kind is :filler { free.flat_map(tag => List.filled(many, tag)) } else { free }
      tags.size > 1 and add(edit group, kind, tags, none, 0)
    }
    :append(kind, size) => {
      group.items.push(Item { role: :ignorable(kind), body: :bytes(contents(kind, size)) })
      true
    }
    :set_reserved(field, bits) => {
      edit item = group.items[group.find(field) else return false]
      edit item.body is :number(number) and set_bits(edit number, bits)
    }
    :set_header_reserved(field, header_field, bits) => {
      at = group.block.header_fields().find_where(each => each.name == header_field)
        else return false
      edit value = group.items[group.find(field) else return false].header_values[at]
      edit value is :number(number) and set_bits(edit number, bits)
    }
    :widen(field, part, is_widest) => {
      widen(edit group.items[group.find(field) else return false], part, is_widest)
    }
    :fill_alignment => {
      for edit item in group.items { item.alignment = contents(:unknown, item.alignment.size) }
      true
    }
  }
}

fn set_bits(edit number: Number, bits: u64) -> Bool {
  number = number.with_value(number.value | bits) else return false
  true
}

// Sorts the known fields by rank, apart from one that's marked `last`, and leaves the rest where
// they are. The sort is stable, so the repeats of a field keep their order.
fn reorder(edit group: Group, rank: fn(Text) -> Int) -> Bool {
  var positions = List<Size>(), ranked = List<(Int, Item)>()
  for position, item in group.items {
    field = group.field(item) else continue
    if field.is_last { continue }
    positions.push(position)
    ranked.push((rank(field.name), item))
  }

  ranked.sort_by(pair => pair.0)
  for i, (_, item) in take ranked { group.items[positions[i]] = item }
  true
}

// With no `place`, the new fields go first if they may, where they're most in the way.
fn add(edit group: Group, kind: Ignorable, tags: [u64], place: Place?, size: Size) -> Bool {
  header = group.block.header else return false
  if tags.is_empty() { return false }
  earliest = earliest_place(group, tags)
  chosen = place else earliest
  if earliest is :last and chosen is not :last { return false }

  // What's `at-end` can't go before a known field, and nothing can go after an end marker.
  has_marker = group.items.last() is some(item) and group.field(item)?.is_last == true
  if earliest is :last and has_marker { return false }

  // Many drafts forbid a tag to appear twice, so new padding takes the place of any that's there.
  if kind is :padding {
    group.items.retain(item => item.role != :ignorable(:padding))
  }

  count = group.items.size - Int(has_marker)
  at = match chosen {
    :first => 0
    :middle => if count >= 2 { count / 2 } else { return false }
    :last => count
  }

  length = if kind is :filler { none } else { header.length.map(format => format.zero()) }
  for i, tag in tags {
    group.items.insert(at + i, Item {
      role: :ignorable(kind),
      tag: header.tag.number(tag) else panic("the description's tags fit their format"),
      length,
      header_values: header.fields.map(field => field.added_value()),
      body: :bytes(contents(kind, size)),
    })
  }

  true
}

fn earliest_place(group: Group, tags: [u64]) -> Place {
  if tags.any(tag => group.block.ignorable(tag)?.is_only_at_end == true) { :last } else { :first }
}

// Up to `count` tags that mean `kind`, starting with those that may go anywhere, or else with the
// highest. An unknown tag that's already in the group is passed over.
fn free_tags(group: Group, kind: Ignorable, count: Size, from_highest: Bool = false) -> List<u64> {
  var rules = group.block.freedoms.ignorable_tags.filter(rule => rule.kind == kind)
  rules.sort_by(rule => if from_highest {
    (false, ~rule.high)
  } else {
    (rule.is_only_at_end, rule.low)
  })

  free_tags_of(group, rules, count, from_highest)
}

fn free_tags_of(
  group: Group,
  rules: [IgnorableTags],
  count: Size,
  from_highest: Bool,
) -> List<u64> {
  used = Set.of(group.items.filter_map(item => item.tag?.value))
  var tags = List<u64>()
  for rule in rules {
    kind = rule.kind
    var offset: u64 = 0
    while tags.size < count and offset <= rule.high - rule.low {
      tag = if from_highest { rule.high - offset } else { rule.low + offset }
      if group.block.ignorable(tag)?.kind == kind and not (kind is :unknown and used.has(tag)) {
        tags.push_unique(tag)
      }

      offset += 1
    }
  }

  tags
}

fn has_value(group: Group, kind: Ignorable) -> Bool {
  kind is not :filler and group.block.header?.length is not none
}

fn small_size_in(group: Group, kind: Ignorable) -> Size {
  if has_value(group, kind) { small_size } else { 0 }
}

fn contents(kind: Ignorable, size: Size) -> List<u8> {
  List.filled(size, if kind is :unknown { u8(0xa5) } else { u8(0) })
}

fn widen(edit item: Item, part: Part, is_widest: Bool) -> Bool {
  item.alignment = []  // It's resized, though its length may not show that, so it gets zeros.
  match part {
    :tag => item.tag = wider(item.tag else return false, is_widest) else return false
    :length => item.length = wider(item.length else return false, is_widest) else return false
    :value => {
      :number(number) = item.body else return false
      item.body = :number(wider(number, is_widest) else return false)
    }
  }

  true
}

fn wider(number: Number, is_widest: Bool) -> Number? {
  widths = number.format.widths().filter(width => width > number.width)
  number.format.number(number.value, try (if is_widest { widths.last() } else { widths.first() }))
}

// `noun` is what the group's items are called.
pub fn Change.describe(self, noun: Str = "field") -> Text {
  match self {
    :reverse_order => "fields in reverse order"
    :move_first(field) => "`{field}` moved first"
    :move_last(field) => "`{field}` moved last"
    :add(kind, place, size) => {
      sized = if size == 0 { "empty" } else { "{size}-byte" }
      at = if place is :middle { "in the middle" } else { place.name }
      match kind {
        :unknown => "{sized} unknown {noun} {at}"
        :padding => "{sized} padding {at}"
        :filler => "filler {at}"
      }
    }
    :add_highest_unknown => "unknown {noun} with the highest tag"
    :add_unknown(tag) => "unknown {noun} with tag {tag}"
    :add_many(kind) => if kind is :filler { "many fillers" } else { "many unknown {noun}s" }
    :append(kind, size) => {
      what = if kind is :unknown { "unknown data" } else { "padding" }
      "{size}-byte {what} at the end"
    }
    :set_reserved(field, bits) => describe_reserved(field, bits)
    :set_header_reserved(field, header_field, bits) => {
      describe_reserved("{field}.{header_field}", bits)
    }
    :widen(field, part, is_widest) => {
      "{part.name} of `{field}` in {if is_widest { "its longest" } else { "a longer" }} form"
    }
    :fill_alignment => "nonzero alignment bytes"
  }
}

fn describe_reserved(path: Str, bits: u64) -> Text {
  "reserved bits 0x{bits.hex(2)} of `{path}` set"
}
