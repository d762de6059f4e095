// Lists the variations of a message, and rewrites it by one of them.
import sha256
import ./change { Change, changes_for }
import ./description { Block }
import ./meaning { is_legal_and_equivalent }
import ./message { Group }
import ./values { is_faithful }

// One change to the message at one step of the exchange. `path` names the fields that lead to the
// block that's changed, taking the first of any that repeat. It's empty for the stream itself.
pub data Variation { step: Size, path: List<Text>, change: Change }

// Returns none if the variation changes nothing in this message, or would make it illegal, as by
// outgrowing a length. This is the only source of rewritten messages.
pub fn rewrite(messages: Frozen<Block>, original: [u8], variation: Variation) -> List<u8>? {
  claim if result is some(rewritten) {
    rewritten != original and is_faithful(messages, original, rewritten)
  }

  claim if result is some(rewritten) { is_legal_and_equivalent(messages, original, rewritten) }

  rewritten = try propose(messages, original, variation)
  if rewritten != original and is_faithful(messages, original, rewritten) {
    rewritten
  } else {
    none
  }
}

fn propose(messages: Frozen<Block>, original: [u8], variation: Variation) -> List<u8>? {
  var root = message.decode(messages, original) catch _ { return none }
  if apply_at(edit root, variation.path, variation.change) { root.encode() } else { none }
}

fn apply_at(edit group: Group, path: [Text], change: Change) -> Bool {
  [name, ..] = path else return change.apply(edit group)
  position = group.find(name) else return false
  :group(inner) = edit group.items[position].body else return false
  apply_at(edit inner, path[1..], change)
}

// The variations that can be made to this message. No two of them give the same bytes.
pub fn plan(messages: Frozen<Block>, step: Size, original: [u8]) -> List<Variation> {
  root = message.decode(messages, original) catch _ { return [] }
  var planned = List<Variation>(), digests = Set<[u8; 32]>()
  for variation in suggestions(root, step, []) {
    rewritten = rewrite(messages, original, variation) else continue
    if digests.add(sha256.sha256(rewritten)) { planned.push(variation) }
  }

  planned
}

fn suggestions(group: Group, step: Size, path: [Text]) -> List<Variation> {
  // What's added to the stream goes before the message, so that the answer shows it was read.
  var variations = changes_for(group)
    .filter(change => not (path.is_empty() and change is :add(_, :last, _)))
    .map(change => Variation { step, path: copy path, change })
  for field in group.block.fields {
    position = group.find(field.name) else continue
    if group.items[position].body is :group(inner) {
      variations.append(suggestions(inner, step, path + [field.name]))
    }
  }

  variations
}

pub Variation is Shown {
  fn text(self) -> Text {
    if @path.is_empty() { return "the stream: {@change.describe("message")}" }
    "{@path.join(".")}: {@change.describe()}"
  }
}
