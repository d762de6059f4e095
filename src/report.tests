import ./message { max_items }
import ./outcome { Outcome }
import ./reading { max_message_size }
import ./run { Run }
import ./samples { draft_around, draft_of, entry_for, hex, record_and_plan, tiny_draft }

// The server doesn't answer if flag 2 is set, and the client quits if just flag 1 is.
fn report_after(runs: Int, ask: Str = "01 01 00", answers: [Str] = ["02 01 07"]) -> Text {
  var state = Campaign(Frozen.of(tiny_draft()))
  for i in 0..runs {
    var exchange = Run(state.draft, state.next_trial())
    flags = exchange.receive(:client, hex(ask))[2]
    if flags != 2 {
      _ = exchange.receive(:server, hex(answers[i % answers.size]))
    }

    if flags != 1 { _ = exchange.receive(:client, hex("03 00")) }
    record_and_plan(edit state, exchange.finish())
  }

  report(state)
}

test "a finished report has each finding under the side that received it" {
  expect report_after(11) == """
    Finished after 11 runs.

    The client: 0 failed, 0 unclear, 0 tolerated

    The server: 1 failed, 1 unclear, 1 tolerated
      FAILED  step 1, ask: reserved bits 0x02 of `flags` set
                the server didn't send `answer` in time
                original  010100
                rewritten 010102
      unclear step 1, ask: reserved bits 0x01 of `flags` set
                the client didn't send `bye` in time, though it wasn't the one sent the variation
      ok      step 1, ask: reserved bits 0x03 of `flags` set

    Not varied:
      step 2, answer: the description allows it no other form
      step 3, bye: the server sends nothing afterward that would show how it coped
    """
}

test "an unfinished report says what the relay is waiting for" {
  expect report_after(0).starts_with("Unfinished after 0 runs. Waiting for the same plain exchange")
  expect report_after(2).starts_with("Unfinished after 2 runs, with 3 variations to go.\n")
  expect report_after(4, answers: [""]).lines()[1]
    == "In the latest plain run, the server didn't send `answer` in time."
  expect report_after(4, answers: ["02 01 07", "02 01 08"]).lines()[1]
    == "In the latest plain run, `answer` changed (if it may, mark it `varies`)."
}

test "the warning about chance comes before what else the report is waiting for" {
  expect report_after(2, answers: ["02 01 07", ""]).lines()[1..3] == [
    "1 of 2 plain runs failed, so a FAILED entry may be chance.",
    "In the latest plain run, the server didn't send `answer` in time.",
  ]
}

type Play = usual | other_answer | no_answer | no_ask

test "the warning counts each run with no rewrite, from the first that succeeded" (plays: [Play]) {
  var state = Campaign(Frozen.of(tiny_draft())), successes = List<Bool>()
  for play in plays {
    var exchange = Run(state.draft, state.next_trial())
    sent = hex(if play is :no_ask { "" } else { "01 01 00  03 00" })
    is_plain = exchange.receive(:client, sent) == sent
    if play is not :no_answer {
      _ = exchange.receive(
        :server,
        hex(if play is :other_answer { "02 01 08" } else { "02 01 07" }),
      )
    }

    record_and_plan(edit state, exchange.finish())
    if is_plain { successes.push(play is :usual | :other_answer) }
  }

  counted = successes[successes.find(true) else successes.size..]
  failed = counted.count(has_succeeded => not has_succeeded)
  if failed == 0 {
    expect not report(state).contains("chance")
  } else {
    expect report(state).lines()[1]
      == "{failed} of {counted.size} plain runs failed, so a FAILED entry may be chance."
  }
}

test "a failure that hasn't been confirmed is only suspected" {
  expect report_after(4).lines()[1]
    == "Suspected, but not yet confirmed: step 1, ask: reserved bits 0x02 of `flags` set:"
      + " the server didn't send `answer` in time."
  expect not report_after(7).contains("FAILED")
}

test "a message that couldn't be parsed isn't passed off as tested" {
  expect report_after(2, ask: "01 02 0000")
    .lines()
    .has(
      "  step 1, ask: it couldn't be parsed, and passed through"
        + " (in Ask, there are bytes after its last field)"
    )
}

// The client sends the fields that `choose` picks, given whether a run has failed. The server only
// answers if no reserved bit is set in `a`. Also returns each variation that was ever in line.
fn campaign_with(runs: Int, choose: fn(Int, Bool) -> (Bool, Bool)) -> (Campaign, Set<Text>) {
  draft = draft_around("fields M tag u8 length u8\n 1 a u8 reserved 3\n 2 b u8 reserved 3")
  var state = Campaign(Frozen.of(draft)), planned = Set<Text>(), has_failed = false
  for i in 0..runs {
    (has_a, has_b) = choose(i, has_failed)
    body = hex("{if has_a { "010100" } else { "" }} {if has_b { "020100" } else { "" }}")
    var exchange = Run(state.draft, state.next_trial())
    received = exchange.receive(:client, concat([[1, u8(body.size)], body]))
    if has_a and received[4] != 0 {
      has_failed = true
    } else {
      _ = exchange.receive(:server, hex("01 00"))
    }

    record_and_plan(edit state, exchange.finish())
    for variation in state.untried { planned.add("{variation}") }
  }

  (state, planned)
}

test "a failure isn't forgotten when it makes the client fall back to another exchange" {
  (state, _) = campaign_with(6, (_, has_failed) => (not has_failed, false))
  expect state.is_finished() and report(state).contains("""
    No verdict, since the plain exchange changed:
      step 1, m: reserved bits 0x02 of `a` set
      step 1, m: reserved bits 0x03 of `a` set
      step 1, m: reserved bits 0x01 of `a` set
        unconfirmed: the server didn't send `m` in time

    """)
}

// Which fields the client sends, and for how many runs.
type Spell = Int where 1 <= it <= 8
type Spells = List<(Bool, Bool, Spell)> where 1 <= it.size <= 5

test "however the exchange changes, a finished report names each planned variation once" (
  spells: Spells,
) {
  choices = spells.flat_map(((has_a, has_b, runs)) => List.filled(runs, (has_a, has_b)))
  (state, planned) = campaign_with(choices.size + 25, (i, _) => choices[min(i, choices.size - 1)])
  expect state.is_finished()
  for variation in planned { expect report(state).count("step 1, {variation}\n") == 1 }
}

test "the report names the latest change of the exchange, below the warning about chance" {
  var state = Campaign(Frozen.of(tiny_draft()))
  for (flags, answer) in [(0, "07"), (0, "07"), (0, "08"), (4, "08"), (4, ""), (4, "08")] {
    var exchange = Run(state.draft, none)
    _ = exchange.receive(:client, [1, 1, u8(flags), 3, 0])
    _ = exchange.receive(:server, hex("02 01 {answer}"))
    state.record(exchange.finish())
  }

  expect report(state).lines()[1..3] == [
    "1 of 6 plain runs failed, so a FAILED entry may be chance.",
    "The plain exchange changed at `ask.flags` after variations had begun.",
  ]
}

type Reaction = copes | ignores_variations | hangs_up_on_variations | is_down
type Answer = u8 where it <= 2

// How the server behaves for some runs. Each `answer` makes another exchange.
data Mood { answer: Answer, reaction: Reaction, runs: Spell }
type Moods = List<Mood> where it.size <= 8

// What an onlooker knows of a campaign. An exchange is known by its answer.
data Onlooker {
  exchange: Answer? = none,
  has_repeated: Bool = false,
  has_changed: Bool = false,
  failures: List<(Text, Answer?, Text)> = [],  // the variation, the exchange and the fault
}

fn Onlooker.watch(edit self, outcome: Outcome, answer: Answer) {
  if outcome.rewrite is some(rewrite) {
    if outcome.failure is some(failure) {
      @failures.push(("{rewrite.variation}", @exchange, describe_failure(failure)))
    }
  } else if outcome.failure is none {
    if @exchange == answer { @has_repeated = true } else if @has_repeated { @has_changed = true }
    @exchange = answer
  }
}

test "a failure stays in the report until the variation passes in that exchange" (moods: Moods) {
  var state = Campaign(Frozen.of(tiny_draft())), seen = Onlooker {}
  for mood in moods.flat_map(each => List.filled(each.runs, each)) {
    var exchange = Run(state.draft, state.next_trial())
    is_varied = exchange.receive(:client, hex("01 01 00"))[2] != 0
    if mood.reaction is :copes or (mood.reaction is not :is_down and not is_varied) {
      _ = exchange.receive(:server, [2, 1, mood.answer])
      _ = exchange.receive(:client, hex("03 00"))
    } else if mood.reaction is not :ignores_variations {
      exchange.hang_up(:server)
    }

    earlier = report(state)
    seen.watch(exchange.finish(), mood.answer)
    record_and_plan(edit state, exchange.outcome)
    text = report(state)
    for (variation, failed_in, _) in seen.failures {
      entry = entry_for(text, variation)
      if not entry.starts_with("  ok") {
        expect entry.contains(seen.failures.last_where(each => each.0 == variation)?.2 else "?")
      } else if entry != entry_for(earlier, variation) {
        expect failed_in == seen.exchange
      }
    }

    top = text.cut_text("\n\n").0
    expect top.contains("The plain exchange changed at `answer`") == seen.has_changed
  }
}

// The ways for a message to be too large for the relay.
type Excess = step_bytes | step_fields | ignorable_bytes

// How much larger than that message the draft's `max-size` is.
type Room = Int where -1 <= it <= 1

test "a message that's only too large for the relay counts against nobody in a varied run" (
  side: Side,
  excess: Excess,
  room: Room?,
  has_condition: Bool,
) {
  body_size = if excess is :step_fields { max_items + 1 } else { max_message_size + 1 }
  size = (5 + body_size).round_up(4)
  limit = if room is some(more) { "max-size {size + more}" } else { "" }
  condition = if has_condition { "first=7" } else { "" }
  draft = """
    fields Codes tag u8
      1 code
    record List
      first u8
      codes Codes
    messages tag u8 length u32
      1 ask u8 reserved 1
      2 list List
      allow unknown 9
      align 4
      {limit}
    exchange
      client ask
      server list {condition}
      client list {condition}
    """
  (ask, list) = (hex("01 00000001 00 0000"), hex("02 00000001 07 0000"))
  var large = hex("{if excess is :ignorable_bytes { "09" } else { "02" }} {body_size.hex(8)} 07")
  if excess is :step_fields {
    large.grow_to(5 + body_size, 1)
    large.grow_to(size, 0)
  }

  var state = Campaign(Frozen.of(draft_of(draft)))
  for _ in 0..100 {
    var exchange = Run(state.draft, state.next_trial())
    if exchange.receive(:client, ask) != ask {
      expect exchange.receive(side, large) + exchange.release(side) == large
    }

    for each in [Side.server, Side.client] { _ = exchange.receive(each, list) }
    record_and_plan(edit state, exchange.finish())
    if state.is_finished() { break }
  }

  entry = entry_for(report(state), "reserved bits 0x01 of `ask` set")
  if room == -1 {
    expect entry.starts_with(if side is :server { "  FAILED" } else { "  unclear" })
    expect entry.lines()[1].trim().starts_with("the {side.name} ")
  } else {
    expect entry.starts_with("  unclear") and entry.lines().size == 2
    expect entry.ends_with("the {side.name} sent a message that's too large for the relay to parse")
  }
}

expect preview(List.filled(49, u8(1))) == "{"01".repeat(48)}... (49 bytes)"
