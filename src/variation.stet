// Lists the variations of a message, and rewrites it by one of them.
import sha256
import ./change { Change, changes_for }
import ./description { Block }
import ./meaning { is_legal_and_equivalent }
import ./message { Group, Item }
import ./values { is_faithful }

// One change to the message at one step of the exchange. `path` names the fields that lead to the
// block that's changed, and is empty for the stream itself. Where a field repeats, it means the
// first in which the change makes a difference and has room.
pub data Variation { step: Size, path: List<Text>, change: Change }

// Returns none if the variation changes nothing in this message, or would make it illegal, as by
// outgrowing a length. This is the only source of rewritten messages.
pub fn rewrite(messages: Frozen<Block>, original: [u8], variation: Variation) -> List<u8>? {
  claim if result is some(rewritten) {
    rewritten != original and is_faithful(messages, original, rewritten)
  }

  claim if result is some(rewritten) { is_legal_and_equivalent(messages, original, rewritten) }

  rewritten = try propose(messages, original, variation)
  if rewritten != original and is_faithful(messages, original, rewritten) {
    rewritten
  } else {
    none
  }
}

// Which limits decide whether a repeat has room for a change.
type Reach =
  | own_limits  // its own length, and the `max-size` of the block that it holds
  | all_limits  // those of everything around it too

// One change may grow a field's repeats by different amounts, so that a limit far out decides which
// has room. That's usual with alignment. Otherwise it's only heeded to save the end of a range.
fn propose(messages: Frozen<Block>, original: [u8], variation: Variation) -> List<u8>? {
  if is_aligned_along(messages, variation.path) {
    return apply(messages, original, variation, :all_limits)
  }

  proposal = apply(messages, original, variation, :own_limits)
  needs_saving = variation.change is :add_unknown(_) and not can_be_parsed(messages, proposal)
  if needs_saving { apply(messages, original, variation, :all_limits) } else { proposal }
}

fn can_be_parsed(messages: Frozen<Block>, proposal: List<u8>?) -> Bool {
  _ = message.decode(messages, proposal else return false) catch _ { return false }
  true
}

fn apply(messages: Frozen<Block>, original: [u8], variation: Variation, reach: Reach) -> List<u8>? {
  var root = message.decode(messages, original) catch _ { return none }
  if not apply_at(edit root, variation.path, variation.change, reach, outer: none) { return none }
  root.encode()
}

// Makes the change in the first repeat where it makes a difference and has room. `outer` holds
// `group`, unless that's the stream.
fn apply_at(
  edit group: Group,
  path: [Text],
  change: Change,
  reach: Reach,
  outer: read Enclosure?,
) -> Bool {
  [name, ..] = path else {
    before = group.encode()
    return change.apply(edit group) and group.encode() != before
  }

  group_size = reach.measure(group.block, group.items)
  for position in group.find_all(name) {
    item = group.items[position]
    :group(inner) = item.body else return false
    var changed = copy inner
    size_beside = group_size - reach.measure(group.block, group.items[position..=position])
    enclosure = Enclosure { block: group.block, item, size_beside, outer }

    // allow(may-not-terminate): each call goes one block deeper, and no block can hold itself.
    if apply_at(edit changed, path[1..], change, reach, enclosure)
        and enclosure.has_room(changed, reach) {
      group.items[position].body = :group(changed)
      return true
    }
  }

  false
}

// Measuring takes time, so it's skipped where `has_room` won't look at what's beside a repeat.
fn Reach.measure(self, block: Block, items: [Item]) -> Int {
  if self is :own_limits { return 0 }
  items.sum(item => item.encoded_size(block) else panic("it fit when it was read"))
}

// An item of `block`, the size of the items beside it, and what holds them all.
data Enclosure { block: read Block, item: read Item, size_beside: Int, outer: read Enclosure? }

// Whether the item can hold `contents`, by the limits that are within reach.
fn Enclosure.has_room(self, contents: Group, reach: Reach) -> Bool {
  var size = contents.encoded_size() else return false
  if is_over(size, contents.block.max_size) { return false }
  var next: read Enclosure? = self
  while next is some(Enclosure { block, item, size_beside, outer }) {
    size = item.size_for(block, size) else return false
    if reach is :own_limits { break }
    if is_over(size, block.max_item_size) { return false }
    size += size_beside
    if is_over(size, block.max_size) { return false }
    next = outer
  }

  true
}

fn is_over(size: Size, limit: Size?) -> Bool { limit is some(most) and size > most }

fn is_aligned_along(messages: Frozen<Block>, path: [Text]) -> Bool {
  var block = messages
  for name in path {
    if block.alignment > 1 { return true }
    some(:block(inner)) = block.field_named(name)?.content else return false
    block = inner
  }

  block.alignment > 1
}

// The variations that can be made to this message. No two of them give the same bytes.
pub fn plan(messages: Frozen<Block>, step: Size, original: [u8]) -> List<Variation> {
  root = message.decode(messages, original) catch _ { return [] }
  var planned = List<Variation>(), digests = Set<[u8; 32]>()
  for variation in suggestions(root, step, []) {
    rewritten = rewrite(messages, original, variation) else continue
    if digests.add(sha256.sha256(rewritten)) { planned.push(variation) }
  }

  planned
}

fn suggestions(group: Group, step: Size, path: [Text]) -> List<Variation> {
  // What's added to the stream goes before the message, so that the answer shows it was read.
  changes =
    changes_for(group).filter(change => not (path.is_empty() and change is :add(_, :last, _)))
  var variations = Set.of(changes.map(change => Variation { step, path: copy path, change }))
  for field in group.block.fields {
    for position in group.find_all(field.name) {
      if group.items[position].body is :group(inner) {
        variations.extend(suggestions(inner, step, path + [field.name]))
      }
    }
  }

  variations.keys()
}

pub Variation is Shown {
  fn text(self) -> Text {
    if @path.is_empty() { return "the stream: {@change.describe("message")}" }
    "{@path.join(".")}: {@change.describe()}"
  }
}
