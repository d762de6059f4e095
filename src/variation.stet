// Lists the variations of a message, and rewrites it by one of them.
import sha256
import ./change { Change, changes_for }
import ./description { Block }
import ./meaning { is_legal_and_equivalent }
import ./message { Group, Item }
import ./values { is_faithful }

// One change to the message at one step of the exchange. `path` names the fields that lead to the
// block that's changed, and is empty for the stream itself. Where a field repeats, it means the
// first in which the change makes a difference and has room.
pub data Variation { step: Size, path: List<Text>, change: Change }

// Returns none if the variation changes nothing in this message, or would make it illegal, as by
// outgrowing a length. This is the only source of rewritten messages.
pub fn rewrite(messages: Frozen<Block>, original: [u8], variation: Variation) -> List<u8>? {
  claim if result is some(rewritten) {
    rewritten != original and is_faithful(messages, original, rewritten)
  }

  claim if result is some(rewritten) { is_legal_and_equivalent(messages, original, rewritten) }

  rewritten = try propose(messages, original, variation)
  if rewritten != original and is_faithful(messages, original, rewritten) {
    rewritten
  } else {
    none
  }
}

// One change may grow a field's repeats by different amounts, so that a limit far out decides which
// has room. That's usual with alignment. Otherwise it's only heeded to save the end of a range.
fn propose(messages: Frozen<Block>, original: [u8], variation: Variation) -> List<u8>? {
  if not is_aligned_along(messages, variation.path) {
    proposal = apply(messages, original, variation, enclosures: none)
    if variation.change is not :add_unknown(_) or is_legal(messages, proposal) { return proposal }
  }

  apply(messages, original, variation, enclosures: [])
}

fn is_legal(messages: Frozen<Block>, proposal: List<u8>?) -> Bool {
  _ = message.decode(messages, proposal else return false) catch _ { return false }
  true
}

fn apply(
  messages: Frozen<Block>,
  original: [u8],
  variation: Variation,
  enclosures: List<Enclosure>?,
) -> List<u8>? {
  var root = message.decode(messages, original) catch _ { return none }
  if not apply_at(edit root, variation.path, variation.change, enclosures) { return none }
  root.encode()
}

// `enclosures` leads from the stream to `group`. If it's none, a repeat is chosen by its own
// limits.
fn apply_at(edit group: Group, path: [Text], change: Change, enclosures: List<Enclosure>?) -> Bool {
  [name, ..] = path else {
    before = group.encode()
    if not change.apply(edit group) { return false }
    after = group.encode() else return false
    return after != before
      and (if enclosures is some(all) { can_hold(all, after.size) } else { true })
  }

  group_size = if enclosures is none { 0 } else { size_of(group) }
  for position in group.find_all(name) {
    item = group.items[position]
    :group(inner) = item.body else return false
    var changed = copy inner
    around = enclosures.map(outer => outer + [Enclosure(group.block, item, group_size)])

    // allow(may-not-terminate): each call goes one block deeper, and no block can hold itself.
    if apply_at(edit changed, path[1..], change, around) and has_room(group.block, item, changed) {
      group.items[position].body = :group(changed)
      return true
    }
  }

  false
}

fn is_aligned_along(messages: Frozen<Block>, path: [Text]) -> Bool {
  var block = messages
  for name in path {
    if block.alignment > 1 { return true }
    some(:block(inner)) = block.field_named(name)?.content else return false
    block = inner
  }

  block.alignment > 1
}

// An item of `block` without its body, and the size of the items beside it.
data Enclosure { block: Frozen<Block>, item: Item, size_beside: Int }

fn Enclosure.new(block: Frozen<Block>, item: Item, group_size: Int) -> Enclosure {
  size_beside = group_size - size_of(Group { block, items: [item] })
  Enclosure { block, item: Item { ..item, body: :bytes([]) }, size_beside }
}

fn size_of(decoded: Group) -> Size {
  (decoded.encode() else panic("it fit when it was read")).size
}

// Whether every length and max-size has room, if the innermost enclosure gets a body of this size.
fn can_hold(enclosures: [Enclosure], body_size: Size) -> Bool {
  var size = body_size
  for enclosure in reverse enclosures {
    size = enclosure.item.size_for(enclosure.block, size) else return false
    if enclosure.block.max_item_size is some(limit) and size > limit { return false }
    size += enclosure.size_beside
    if enclosure.block.max_size is some(limit) and size > limit { return false }
  }

  true
}

fn has_room(block: Block, item: Item, contents: Group) -> Bool {
  size = (contents.encode() else return false).size
  if contents.block.max_size is some(limit) and size > limit { return false }
  item.size_for(block, size) is not none
}

// The variations that can be made to this message. No two of them give the same bytes.
pub fn plan(messages: Frozen<Block>, step: Size, original: [u8]) -> List<Variation> {
  root = message.decode(messages, original) catch _ { return [] }
  var planned = List<Variation>(), digests = Set<[u8; 32]>()
  for variation in suggestions(root, step, []) {
    rewritten = rewrite(messages, original, variation) else continue
    if digests.add(sha256.sha256(rewritten)) { planned.push(variation) }
  }

  planned
}

fn suggestions(group: Group, step: Size, path: [Text]) -> List<Variation> {
  // What's added to the stream goes before the message, so that the answer shows it was read.
  changes =
    changes_for(group).filter(change => not (path.is_empty() and change is :add(_, :last, _)))
  var variations = Set.of(changes.map(change => Variation { step, path: copy path, change }))
  for field in group.block.fields {
    for position in group.find_all(field.name) {
      if group.items[position].body is :group(inner) {
        variations.extend(suggestions(inner, step, path + [field.name]))
      }
    }
  }

  variations.keys()
}

pub Variation is Shown {
  fn text(self) -> Text {
    if @path.is_empty() { return "the stream: {@change.describe("message")}" }
    "{@path.join(".")}: {@change.describe()}"
  }
}
