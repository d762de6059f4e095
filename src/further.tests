// Whole campaigns in which the sides go on sending after the exchange's last step.
import ./campaign { Campaign, Finding }
import ./report { describe_fault }
import ./run { Run }
import ./samples { draft_of, hex, record_and_plan }
import ./side { PerSide, Side }
import ./variation { Variation }

// It has four variations, and they all go to `receiver`.
fn campaign_for(receiver: Side) -> Campaign {
  Campaign(Frozen.of(draft_of("""
    record Ask
      flags u8 reserved 1
    messages tag u8 length varint
      1 ask Ask
      2 answer u8
      3 bye
      allow unknown 9
      allow filler 0
      max-size 8
    exchange
      {receiver.other().name} ask
      {receiver.name} answer
    """)))
}

table Piece   | bytes: Str     | message: Str? {
  answer      | "02 01 07"     | "answer"
  bye         | "03 00"        | "bye"
  illegal_bye | "03 4002 0300" | "bye"
  unknown     | "09 02 0300"   | none
  filler      | "00"           | none
  junk        | "07 00"        | none
}

type Pieces = List<Piece> where it.size <= 4

// What a side sends after the last step. Its last piece may be missing a byte.
data Tail { pieces: Pieces, is_cut_short: Bool = false }

fn Tail.bytes(self) -> List<u8> {
  all = @pieces.flat_map(piece => hex(piece.bytes))
  copy all.first_items(max(all.size - Int(@is_cut_short), 0))
}

// The messages that count, in order.
fn Tail.names(self) -> List<Text> {
  whole = @pieces.first_items(max(@pieces.size - Int(@is_cut_short), 0))
  whole[..whole.find(:junk) else whole.size].filter_map(
    piece => piece.message.map(name => Text(name))
  )
}

// Each message of `varied` that's one more than any of the `plain` tails has, in order.
fn surplus(varied: Tail, plain: [Tail]) -> List<Text> {
  var sent = List<Text>(), found = List<Text>()
  for name in varied.names() {
    sent.push(name)
    count = sent.count(each => each == name)
    if plain.all(tail => tail.names().count(each => each == name) < count) { found.push(name) }
  }

  found
}

type ReadSize = Int where 1 <= it <= 30

// Plays one run, whose bytes arrive `read_size` at a time. Each `answer` makes another exchange.
fn play(edit state: Campaign, answer: u8, tails: PerSide<Tail>, read_size: ReadSize = 30) {
  (sender, receiver) = (state.draft.steps[0].sender, state.draft.steps[1].sender)
  var exchange = Run(state.draft, state.next_trial())
  _ = exchange.receive(sender, hex("01 01 00"))
  for (side, bytes) in [
    (receiver, concat([[2, 1, answer], tails.of(receiver).bytes()])),
    (sender, tails.of(sender).bytes()),
  ] {
    var passed = List<u8>()
    for piece in bytes.chunks(read_size) {
      passed.append(exchange.receive(side, piece) + exchange.release(side))
    }

    expect passed == bytes
  }

  record_and_plan(edit state, exchange.finish())
}

fn summary(finding: Finding) -> Text {
  match finding.verdict {
    :tolerated => "ok"
    :blamed(fault, _) => describe_fault(fault)
    :unclear(_) => "unclear"
  }
}

test "a steady receiver fails just if it sends more than in plain runs, and at the first such" (
  receiver: Side,
  plain: PerSide<Tail>,
  varied: PerSide<Tail>,
  read_size: ReadSize,
) {
  var state = campaign_for(receiver)
  for _ in 0..40 {
    play(edit state, 7, if state.next_trial() is none { plain } else { varied }, read_size)
    expect state.trouble is none
  }

  expected = surplus(varied.of(receiver), [plain.of(receiver)])
      .first()
      .map(name => "the {receiver.name} unexpectedly sent `{name}`")
    else "ok"
  expect state.is_finished() and Set.of(state.findings.map(summary)) == Set.of([expected])
}

const silence = Tail { pieces: [] }

// Plays a campaign in which the server's tail in each run is `choose(run_number, is_varied)`.
fn verdicts_with(choose: fn(Int, Bool) -> Pieces) -> List<Text> {
  var state = campaign_for(:server)
  for i in 1..=60 {
    server = Tail { pieces: choose(i, state.next_trial() is not none) }
    play(edit state, 7, PerSide { client: silence, server })
  }

  expect state.is_finished()
  Set.of(state.findings.map(summary)).keys()
}

test "a goodbye is excused by any one plain run, up to the last of the confirmation" {
  at = each(1, 2, 4, 7)
  expect verdicts_with((i, is_varied) => if is_varied or i == at { [:bye] } else { [] }) == ["ok"]
  expect verdicts_with((i, is_varied) => {
    if is_varied { [:bye, :answer] } else if i == at { [:bye] } else { [] }
  }) == ["the server unexpectedly sent `answer`"]
}

test "a goodbye that's excused doesn't count as one of the three failures" {
  expect verdicts_with((i, _) => match i {
    3 | 7 => [:bye]
    5 | 6 => [:answer]
    else => []
  }) == ["ok"]
}

test "the reason names the first message that was one too many" {
  expect verdicts_with((_, is_varied) => if is_varied { [:bye, :answer, :bye] } else { [:bye] })
    == ["the server unexpectedly sent `answer`"]
}

// A plain run in which the server says more than usual, perhaps in another exchange. `at` is how
// many plain runs come before it.
data Oddity { at: RunNumber, is_other_exchange: Bool, tail: Tail }
type RunNumber = Int where 0 <= it <= 7
type Oddities = List<Oddity> where it.size <= 4
type Tails = List<Tail> where 1 <= it.size <= 3

test "each verdict holds against all the plain runs of its exchange up to then" (
  oddities: Oddities,
  tails: Tails,
) {
  var state = campaign_for(:server), plain = List<(u8, Tail)>(), varied = List<Tail>()
  var failures = List<(Variation, u8)>()  // with the answer of the exchange
  for _ in 0..150 {
    verdict_count = state.findings.size
    if state.next_trial() is none {
      oddity = oddities.first_where(each => each.at == plain.size)
      plain.push((if oddity?.is_other_exchange == true { 8 } else { 7 }, oddity?.tail else silence))
      (answer, tail) = plain[plain.size - 1]
      play(edit state, answer, PerSide { client: silence, server: tail })
    } else {
      varied.push(tails[varied.size % tails.size])
      answer = plain[plain.size - 1].0
      so_far = plain.filter(each => each.0 == answer).map(each => each.1)
      if not surplus(varied[varied.size - 1], so_far).is_empty() {
        failures.push((state.untried[0], answer))
      }

      play(edit state, answer, PerSide { client: silence, server: varied[varied.size - 1] })
    }

    Finding { variation, verdict } = state.findings.get(verdict_count) else continue
    has_failed_elsewhere =
      failures.any(each => each.0 == variation and each.1 != plain[plain.size - 1].0)
    usual = plain.filter(each => each.0 == plain[plain.size - 1].0).map(each => each.1)
    found = varied.last_items(3).map(tail => surplus(tail, usual)).reversed()
    match verdict {
      :tolerated => expect found[0].is_empty() and not has_failed_elsewhere
      :unclear(:passed_elsewhere) => expect found[0].is_empty() and has_failed_elsewhere
      :blamed(fault, _) => {
        expect found.size == 3 and found.all(names => not names.is_empty())
        expect found[0].any(
          name => describe_fault(fault) == "the server unexpectedly sent `{name}`"
        )
      }
      :unclear(_) => expect tails.size > 1 or oddities.size > 2
    }
  }

  expect state.is_finished()
}
