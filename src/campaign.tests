import ./report { describe_failure }
import ./run { Run }
import ./samples { draft_of, hex, record_and_plan, tiny_draft }
import ./side { Side }

// How the two implementations behave in one run.
type Behavior = fine | server_fails | client_fails | client_never_starts | other_answer

fn new_campaign() -> Campaign { Campaign(Frozen.of(tiny_draft())) }

// Plays one run. `behave` is given the flags that reach the server.
fn Campaign.play(edit self, behave: fn(u8) -> Behavior) {
  var exchange = Run(@draft, @next_trial())
  if behave(0) is not :client_never_starts {
    behavior = behave(exchange.receive(:client, hex("01 01 00"))[2])
    if behavior is not :server_fails {
      _ = exchange.receive(
        :server,
        hex(if behavior is :other_answer { "02 01 08" } else { "02 01 07" }),
      )
      if behavior is not :client_fails { _ = exchange.receive(:client, hex("03 00")) }
    }
  }

  record_and_plan(edit self, exchange.finish())
}

fn after_runs(count: Int, behave: fn(Int, u8) -> Behavior) -> Campaign {
  var campaign = new_campaign()
  for i in 0..count { campaign.play(flags => behave(i, flags)) }
  campaign
}

// The verdict on each of the reserved bits that were set.
fn Campaign.verdicts(self) -> List<Text> {
  @findings
    .map(finding => {
      :set_reserved(_, bits) = finding.variation.change else panic("the draft has no other freedom")
      verdict = match finding.verdict {
        :tolerated => "tolerated"
        :blamed(fault, _) => "blames the {fault.side.name}"
        :unclear(:intermittent) => "intermittent"
        :unclear(:passed_elsewhere) => "passed elsewhere"
        :unclear(:sender_failed(_)) => "sender failed"
        :unclear(:mishap(_)) => "mishap"
        :unclear(:plain_run(_)) => "plain run"
        :unclear(:excused(_)) => "excused"
        :unclear(:never_made) => "never made"
      }

      "{bits} {verdict}"
    })
    .sorted()
}

fn Campaign.has_blame(self) -> Bool { @findings.any(finding => finding.verdict is :blamed(_, _)) }

test "two plain runs come first, and then one run for each tolerated variation" {
  expect after_runs(2, (_, _) => :fine).findings.is_empty()
  expect not after_runs(4, (_, _) => :fine).is_finished()
  campaign = after_runs(5, (_, _) => :fine)
  expect campaign.is_finished() and campaign.next_trial() is none
  expect campaign.verdicts() == ["1 tolerated", "2 tolerated", "3 tolerated"]
}

test "a variation is blamed after three failures, once a plain run has succeeded again" {
  reaction: Behavior = each(:server_fails, :other_answer)
  expect not after_runs(6, (_, flags) => if flags == 1 { reaction } else { :fine }).has_blame()
  campaign = after_runs(9, (_, flags) => if flags == 1 { reaction } else { :fine })
  expect campaign.verdicts() == ["1 blames the server", "2 tolerated", "3 tolerated"]
}

test "nothing is tried while the plain exchange fails, or keeps changing" {
  broken = after_runs(20, (_, _) => :server_fails)
  expect broken.findings.is_empty() and broken.trouble is some(:failed(_))

  unsteady = after_runs(20, (i, _) => if i % 2 == 0 { :fine } else { :other_answer })
  expect unsteady.findings.is_empty() and unsteady.trouble == :differed("answer")
}

test "an outage blames nothing" {
  start = each(0..6)
  end = start + each(1..8)
  campaign = after_runs(30, (i, _) => if start <= i < end { :server_fails } else { :fine })
  expect campaign.is_finished() and not campaign.has_blame()
}

test "a side that fails every nth time isn't blamed, and the campaign still ends" {
  period = each(2..6)
  phase = each(0..period)
  failure: Behavior = each(:server_fails, :client_fails, :client_never_starts)
  campaign = after_runs(60, (i, _) => if i % period == phase { failure } else { :fine })
  expect campaign.is_finished() and not campaign.has_blame()
}

test "a server that changes its answer for good isn't blamed" {
  change = each(0..6)
  campaign = after_runs(20, (i, _) => if i < change { :fine } else { :other_answer })

  // The variation that got the first such answer has failed, in an exchange that never comes back.
  expect campaign.verdicts() == List.filled_by(3, i => {
    "{i + 1} {if i + 2 == change { "passed elsewhere" } else { "tolerated" }}"
  })
}

test "a failure of the side that didn't receive the variation blames nobody" {
  campaign = after_runs(20, (_, flags) => if flags == 2 { :client_fails } else { :fine })
  expect campaign.verdicts() == ["1 tolerated", "2 sender failed", "3 tolerated"]
}

test "a variation that fails only once is neither blamed nor tolerated" {
  campaign = after_runs(20, (i, _) => if i == 2 { :server_fails } else { :fine })
  expect campaign.verdicts() == ["1 intermittent", "2 tolerated", "3 tolerated"]
}

test "after any trouble, a steady pair gets one verdict on each variation" (trouble: [Behavior]) {
  campaign = after_runs(trouble.size + 20, (i, flags) => {
    trouble.get(i) else (if flags == 3 { :server_fails } else { :fine })
  })

  expect campaign.is_finished()
  expect campaign.verdicts().map(verdict => verdict[0]) == ['1', '2', '3']
}

fn plain_success(answer: Str) -> Outcome {
  var exchange = Run(Frozen.of(tiny_draft()), none)
  _ = exchange.receive(:client, hex("01 01 00  03 00"))
  _ = exchange.receive(:server, hex(answer))
  exchange.finish()
}

test "a variation that's never sent isn't called tolerated, and isn't lost" {
  var campaign = after_runs(2, (_, _) => :fine)
  for _ in 0..9 {
    expect not campaign.is_finished()
    var exchange = Run(campaign.draft, campaign.next_trial())
    _ = exchange.receive(:server, hex("02 01 07"))  // The answer comes too early to show anything.
    _ = exchange.receive(:client, hex("01 01 00  03 00"))
    campaign.record(exchange.finish())
  }

  expect campaign.verdicts() == ["1 never made", "2 never made", "3 never made"]
}

test "runs go on during planning, and a plan for an exchange that has changed is dropped" {
  (first, second) = (plain_success("02 01 07"), plain_success("02 01 08"))
  var campaign = new_campaign()
  for outcome in [first, first, first, second, second] { campaign.record(outcome) }
  campaign.adopt_plan(first, plan_exchange(campaign.draft, first))
  expect campaign.phase == :planning and campaign.next_trial() is none

  campaign.adopt_plan(second, plan_exchange(campaign.draft, second))
  campaign.record(second)  // This run began before the plan was ready.
  expect campaign.untried.size == 3 and campaign.setbacks.is_empty()
}

// The forms that a sender's second message may take. The exchange may rule out `unwanted`.
table Request | bytes: Str {
  usual       | "03 02 00 00"
  other       | "03 02 00 01"
  unwanted    | "03 02 01 00"
  unparsable  | "03 01 00"
}

// What the sender does in a varied run, and in a plain one.
data Habit { varied: Request, plain: Request, sends_ahead: Bool }
type Habits = List<Habit> where 1 <= it.size <= 4

test "a receiver that always answers never fails, whatever its peer's next step holds" (
  sender: Side,
  has_condition: Bool,
  is_listed_before_answer: Bool,
  habits: Habits,
) {
  receiver = sender.other()
  get = " {sender.name} get {if has_condition { "kind=0" } else { "" }}"
  pong = " {receiver.name} pong"
  draft = "record Get\n kind u8\n key u8\nmessages tag u8 length u8\n 1 ping u8 reserved 3\n 2 pong"
    + "\n 3 get Get\nexchange\n {sender.name} ping\n"
    + if is_listed_before_answer { "{get}\n{pong}" } else { "{pong}\n{get}" }
  var campaign = Campaign(Frozen.of(draft_of(draft))), plain_request = Request.usual
  for i in 0..30 {
    habit = habits[i % habits.size]
    var exchange = Run(campaign.draft, campaign.next_trial())
    is_varied = exchange.receive(sender, hex("01 01 00")) != hex("01 01 00")
    request = if i < 2 { Request.usual } else if is_varied { habit.varied } else { habit.plain }
    if habit.sends_ahead { _ = exchange.receive(sender, hex(request.bytes)) }
    _ = exchange.receive(receiver, hex("02 00"))
    if not habit.sends_ahead { _ = exchange.receive(sender, hex(request.bytes)) }

    outcome = exchange.finish()
    record_and_plan(edit campaign, outcome)
    if outcome.failure is some(failure) {
      expect describe_failure(failure).starts_with("the {sender.name} ")
    }

    if not is_varied {
      plain_request = request
    } else if request != plain_request and habit.sends_ahead {
      expect campaign.next_trial() is none
    } else if request == plain_request {
      expect outcome.failure is none
    }
  }

  expect not campaign.has_blame()
}
