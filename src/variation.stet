// Lists the variations of a message, and rewrites it by one of them.
import sha256
import ./change { Change, changes_for }
import ./description { Block }
import ./meaning { is_legal_and_equivalent }
import ./message { Group, Item }
import ./values { is_faithful }

// One change to the message at one step of the exchange. `path` names the fields that lead to the
// block that's changed, and is empty for the stream itself. Where a field repeats, it means the
// first in which the change makes a difference and has room.
pub data Variation { step: Size, path: List<Text>, change: Change }

// Returns none if the variation changes nothing in this message, or would make it illegal, as by
// outgrowing a length. This is the only source of rewritten messages.
pub fn rewrite(messages: Frozen<Block>, original: [u8], variation: Variation) -> List<u8>? {
  claim if result is some(rewritten) {
    rewritten != original and is_faithful(messages, original, rewritten)
  }

  claim if result is some(rewritten) { is_legal_and_equivalent(messages, original, rewritten) }

  rewritten = try propose(messages, original, variation)
  if rewritten != original and is_faithful(messages, original, rewritten) {
    rewritten
  } else {
    none
  }
}

fn propose(messages: Frozen<Block>, original: [u8], variation: Variation) -> List<u8>? {
  var root = message.decode(messages, original) catch _ { return none }
  if apply_at(edit root, variation.path, variation.change) { root.encode() } else { none }
}

fn apply_at(edit group: Group, path: [Text], change: Change) -> Bool {
  [name, ..] = path else {
    before = group.encode()
    return change.apply(edit group) and group.encode() != before
  }

  for position in group.find_all(name) {
    :group(inner) = group.items[position].body else return false
    var changed = copy inner

    // allow(may-not-terminate): each call goes one block deeper, and no block can hold itself.
    if apply_at(edit changed, path[1..], change)
        and has_room(group.block, group.items[position], changed) {
      group.items[position].body = :group(changed)
      return true
    }
  }

  false
}

fn has_room(block: Block, item: Item, contents: Group) -> Bool {
  size = (contents.encode() else return false).size
  if contents.block.max_size is some(limit) and size > limit { return false }
  length = item.length else return true
  item.length_for(block, length, size) is not none
}

// The variations that can be made to this message. No two of them give the same bytes.
pub fn plan(messages: Frozen<Block>, step: Size, original: [u8]) -> List<Variation> {
  root = message.decode(messages, original) catch _ { return [] }
  var planned = List<Variation>(), digests = Set<[u8; 32]>()
  for variation in suggestions(root, step, []) {
    rewritten = rewrite(messages, original, variation) else continue
    if digests.add(sha256.sha256(rewritten)) { planned.push(variation) }
  }

  planned
}

fn suggestions(group: Group, step: Size, path: [Text]) -> List<Variation> {
  // What's added to the stream goes before the message, so that the answer shows it was read.
  changes =
    changes_for(group).filter(change => not (path.is_empty() and change is :add(_, :last, _)))
  var variations = Set.of(changes.map(change => Variation { step, path: copy path, change }))
  for field in group.block.fields {
    for position in group.find_all(field.name) {
      if group.items[position].body is :group(inner) {
        variations.extend(suggestions(inner, step, path + [field.name]))
      }
    }
  }

  variations.keys()
}

pub Variation is Shown {
  fn text(self) -> Text {
    if @path.is_empty() { return "the stream: {@change.describe("message")}" }
    "{@path.join(".")}: {@change.describe()}"
  }
}
