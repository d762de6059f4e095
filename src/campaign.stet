// Chooses the variation for each run, and reaches a verdict on it from how the runs go.
import ./description { Description }
import ./evidence {
  full_evidence, has_evidence, is_failure_of, is_plain_success, is_same_exchange, is_success,
  is_success_of, is_unusual, sent, sent_no_more, success_is_evidence, was_sent,
}
import ./further { Counts }
import ./outcome { ExchangeId, Failure, Fault, Mishap, Outcome, Rewrite, nothing_further }
import ./run { Trial }
import ./side { PerSide, Side }
import ./values { first_difference }
import ./variation { Variation }

type RunKind = plain | varied

// The runs that have to follow a variation's first failure before it's blamed. The plain ones have
// to succeed, and the varied ones to fail. An outage can't give this pattern, since a success comes
// between the failures, and nor can a program that fails every nth time, since two are in a row.
const confirmation: List<RunKind> = [:plain, :varied, :varied, :plain]

// How many times a variation's runs may be spoiled before the relay gives up on it.
const max_setbacks = 3

pub data Finding { variation: Variation, verdict: Verdict }

pub type Verdict = tolerated | blamed(fault: Fault, rewrite: Frozen<Rewrite>) | unclear(Doubt)

pub type Doubt =
  | intermittent      // It failed, and then passed.
  | passed_elsewhere  // It passed, but had failed in another exchange.
  | sender_failed(Fault)
  | mishap(Mishap)
  | plain_run(Trouble)
  | excused(Fault)  // A later plain run did the same.
  | never_made

// What was wrong with a plain run.
pub type Trouble = failed(Failure) | differed(path: Text)

pub type Phase =
  | unsteady  // The baseline has succeeded once at most.
  | planning  // It has succeeded twice, and its variations are being listed.
  | varying

// A run in which a variation's receiver failed it, whether that was confirmed or not.
data Strike { fault: Fault, exchange: ExchangeId }

// The first untried variation has had a strike, and `confirmed` runs of the confirmation have
// followed. `rewrite` is what its receiver was sent in the latest strike.
data Suspicion { rewrite: Frozen<Rewrite>, confirmed: Size = 0 }

// How many of the variation's latest strikes belong to this suspicion.
fn Suspicion.strike_count(self) -> Size {
  1 + confirmation[..@confirmed].count(kind => kind is :varied)
}

// How much of `full_evidence` there is so far. What it lacks is the rest of the confirmation.
spec fn Suspicion.evidence_count(self) -> Int {
  full_evidence.size - (confirmation.size - @confirmed)
}

pub type Campaign {
  pub readonly draft: Frozen<Description>,
  pub readonly run_count: Int = 0,
  pub readonly plain_run_count: Int = 0,  // from the first that succeeded
  pub readonly failed_plain_run_count: Int = 0,
  pub readonly baseline: Outcome? = none,  // The latest exchange that succeeded in a plain run.
  pub readonly phase: Phase = :unsteady,
  pub readonly trouble: Trouble? = none,  // of the latest plain run
  has_been_steady: Bool = false,  // Two plain runs have agreed, though the baseline may be new.
  pub readonly latest_change: Text? = none,  // of the baseline, since it was first steady
  pub readonly untried: List<Variation> = [],
  pub readonly findings: List<Finding> = [],
  pub readonly set_aside: List<Variation> = [],  // They have no verdict, and aren't in this plan.
  strikes: Map<Variation, List<Frozen<Strike>>> = Map(),  // oldest first
  suspicion: Suspicion? = none,
  may_have_changed: Bool = false,  // The latest run was a varied one, and another exchange.
  setbacks: Map<Variation, Int> = Map(),

  // The most that each side has sent after the last step in a plain run. An exchange may come back,
  // so none is forgotten.
  usual: Map<ExchangeId, Frozen<PerSide<Counts>>> = Map(),
  history: ProofOnly<List<Outcome>> = proof_only([]),  // every run that has been recorded
  plan: ProofOnly<List<Variation>> = proof_only([]),   // the latest that was adopted
  all_plans: ProofOnly<List<Variation>> = proof_only([]),
}
  // A side is blamed only if it failed on receiving the variation, and the same exchange succeeded
  // without it.
  claim every finding in @findings {
    if finding.verdict is :blamed(fault, _) {
      any failure in @history {
        failure.fault() == fault
          and is_failure_of(failure, finding.variation)
          and any control in @history {
            is_plain_success(control) and is_same_exchange(failure, control)
          }
      }
    }
  }

  // It failed three times, and that exchange succeeded before the first, after it and after the
  // last.
  claim every finding in @findings {
    if finding.verdict is :blamed(_, _) {
      any control in @history {
        has_evidence(@history, full_evidence.size, finding.variation, control)
      }
    }
  }

  // A variation is only called tolerated if a run that was sent it went through the whole exchange,
  // just as a plain run did, and its receiver went on to send no more of any message than in one.
  claim every finding in @findings {
    if finding.verdict is :tolerated {
      any trial in @history {
        is_success_of(trial, finding.variation)
          and sent_no_more(trial, @history)
          and any control in @history {
            is_plain_success(control) and is_same_exchange(trial, control)
          }
      }
    }
  }
  claim if @baseline is some(control) { @history.has(control) and is_plain_success(control) }
  claim if @suspicion is some(suspicion) {
    @phase is :varying
      and @untried.first() is some(current)
      and @baseline is some(control)
      and @latest_failure(current) is some(fault)
      and (any failure in @history {
        failure.fault() == fault
          and is_failure_of(failure, current)
          and is_same_exchange(failure, control)
      })
      and suspicion.confirmed < confirmation.size
      and has_evidence(@history, suspicion.evidence_count(), current, control)
  }

  // `usual` has the most that any plain run of the exchange sent.
  claim every plain in @history {
    if is_plain_success(plain) {
      every side: Side, name: Text {
        sent(plain, side, name) <= @most_sent(plain.exchange, side, name)
      }
    }
  }
  claim every id, usual in @usual {
    every side: Side, name: Text { was_sent(@history, id, side, name, usual.of(side).of(name)) }
  }

  // A variation that has a verdict is never in line again.
  claim every waiting in @untried {
    @untried.count(each => each == waiting) == 1
      and every finding in @findings { finding.variation != waiting }
  }

  // No planned variation is lost before it has a verdict.
  claim every planned in @plan { @untried.has(planned) or has_verdict(@findings, planned) }
  claim every planned in @all_plans {
    @untried.has(planned) or @set_aside.has(planned) or has_verdict(@findings, planned)
  }

spec fn Campaign.most_sent(self, exchange: ExchangeId, side: Side, name: Text) -> Int {
  if @usual.get(exchange) is some(usual) { usual.of(side).of(name) } else { 0 }
}

spec fn Campaign.has_failed_in(self, variation: Variation, exchange: ExchangeId) -> Bool {
  @strikes.get(variation) is some(strikes) and any strike in strikes { strike.exchange == exchange }
}

// Whether the variation has failed in any exchange but the baseline's.
spec fn Campaign.has_failed_elsewhere(self, variation: Variation) -> Bool {
  @strikes.get(variation) is some(strikes)
    and any strike in strikes { @baseline?.exchange != strike.exchange }
}

spec fn has_verdict(findings: [Finding], variation: Variation) -> Bool {
  any finding in findings { finding.variation == variation }
}

pub fn Campaign.new(draft: Frozen<Description>) -> Campaign { Campaign { draft } }

pub fn Campaign.is_finished(self) -> Bool {
  claim if result {
    every planned in @plan { has_verdict(@findings, planned) }
  }

  claim if @phase is :varying and @untried.is_empty() { result }

  @untried.is_empty() and (@phase is :varying or not @findings.is_empty())
}

// The variation for the next run, or none if that should be a plain one.
pub fn Campaign.next_variation(self) -> Variation? {
  claim if result is some(next) {
    every finding in @findings { finding.variation != next }
  }

  // While the plain exchange works and nothing is suspected, no variation is left waiting.
  claim if @phase is :varying
      and @trouble is none
      and @suspicion is none
      and not @may_have_changed {
    (result is none) == @untried.is_empty()
  }

  if @phase is not :varying or @trouble is not none or @may_have_changed { return none }
  if @confirming_run() == :plain { return none }
  @untried.first()
}

// The kind of run that the confirmation needs next, if there's one under way.
fn Campaign.confirming_run(self) -> RunKind? { confirmation[(try @suspicion).confirmed] }

// The variation that has failed but isn't blamed yet, and how it failed.
pub fn Campaign.suspect(self) -> (Variation, Fault)? {
  if @suspicion is none { return none }
  (@untried[0], @latest_failure(@untried[0]) else panic("a suspect has failed"))
}

pub fn Campaign.latest_failure(self, variation: Variation) -> Fault? {
  @strikes_against(variation).last()?.fault
}

fn Campaign.strikes_against(self, variation: Variation) -> [Frozen<Strike>] {
  if @strikes.get(variation) is some(strikes) { strikes } else { [] }
}

pub fn Campaign.next_trial(self) -> Trial? {
  variation = try @next_variation()
  baseline = try @baseline
  Trial {
    variation,
    baseline: baseline.heard.filter_map(heard => heard),
    usual: @usual_in(baseline),
  }
}

fn Campaign.usual_in(self, like: Outcome) -> PerSide<Counts> {
  @usual.get(like.exchange)?.value else nothing_further
}

// The exchange whose variations are wanted. Listing them can take seconds for a large message, so
// the caller does that with `plan_exchange`, while plain runs go on.
pub fn Campaign.exchange_to_plan(self) -> Outcome? {
  if @phase is :planning { @baseline } else { none }
}

pub fn plan_exchange(draft: Description, exchange: Outcome) -> List<Variation> {
  var planned = List<Variation>()
  for step, heard in exchange.heard {
    if heard is some(message) and draft.is_answered(step) {
      planned.append(variation.plan(draft.messages, step, message.bytes))
    }
  }

  planned
}

// Does nothing if the exchange has changed in the meantime.
pub fn Campaign.adopt_plan(edit self, exchange: Outcome, planned: [Variation]) {
  claim @findings == old @findings and @history == old @history and @strikes == old @strikes
  claim if (old self).exchange_to_plan() == exchange {
    @plan == planned and @all_plans == old @all_plans + planned and @phase is :varying
  } else {
    identical(self, old self)
  }

  if @exchange_to_plan() != exchange { return }
  var untried = List<Variation>()
  for each in planned {
    if not @findings.any(finding => finding.variation == each) { untried.push_unique(each) }
  }

  @set_aside = (@set_aside + @untried).filter(each => not untried.has(each))
  @untried = untried
  @plan = proof_only(planned)
  @all_plans = proof_only(@all_plans + planned)
  @phase = :varying
}

// Takes in how the run that was given `next_trial` went.
pub fn Campaign.record(edit self, outcome: Outcome) {
  require @could_be_next(outcome)
  proved require outcome.failure is not none or is_success(outcome)
  claim @history == old @history + [outcome] and @plan == old @plan and @all_plans == old @all_plans

  // A variation that passes is called tolerated at once, unless it has just failed, or has ever
  // failed in another exchange.
  claim if outcome.rewrite is some(rewrite)
      and outcome.failure is none
      and old @suspicion is none
      and not (old self).has_failed_elsewhere(rewrite.variation) {
    @findings == old @findings + [Finding { variation: rewrite.variation, verdict: :tolerated }]
  }

  // A pass in one exchange never clears a failure in another.
  claim every finding in @findings[(old @findings).size..] {
    if finding.verdict is :tolerated { not (old self).has_failed_elsewhere(finding.variation) }
  }

  // Each failure is remembered for good, with the exchange in which it happened.
  claim if outcome.rewrite is some(rewrite) and is_failure_of(outcome, rewrite.variation) {
    @latest_failure(rewrite.variation) == outcome.fault()
      and old @baseline is some(control)
      and @has_failed_in(rewrite.variation, control.exchange)
  }

  claim every variation: Variation, exchange: ExchangeId {
    if (old self).has_failed_in(variation, exchange) { @has_failed_in(variation, exchange) }
  }

  // A side isn't blamed for a goodbye that it has also sent in a plain run of that exchange.
  claim every finding in @findings[(old @findings).size..] {
    if finding.verdict is :blamed(fault, _) {
      @baseline is some(control) and is_unusual(fault, @history, control.exchange)
    }
  }

  // If a varied run was another exchange, the next one is plain.
  claim @may_have_changed == (outcome.failure is some(:mishap(:changed_ahead(_, _))))
  claim if outcome.failure is some(:mishap(:changed_ahead(_, _))) { @next_variation() is none }

  // A verdict is final.
  claim @findings.starts_with(old @findings)

  prove if @baseline is some(control) and outcome.rewrite is some(rewrite) {
    has_evidence(@history, 1, rewrite.variation, control)
  } by {
    if @baseline is some(control) and outcome.rewrite is some(rewrite) {
      success_is_evidence(@history, rewrite.variation, control)
    }
  }

  if outcome.rewrite is none and outcome.failure is none and outcome.further != nothing_further {
    var usual = @usual_in(outcome)
    usual.client.raise_to(outcome.further.client)
    usual.server.raise_to(outcome.further.server)
    @usual[outcome.exchange] = Frozen.of(usual)
  }

  @history = proof_only(@history + [outcome])
  @run_count += 1
  @may_have_changed = outcome.failure is some(:mishap(:changed_ahead(_, _)))
  if outcome.rewrite is some(rewrite) {
    @record_varied(outcome, rewrite)
  } else {
    @record_plain(outcome)
  }
}

fn Campaign.could_be_next(self, outcome: Outcome) -> Bool {
  rewrite = outcome.rewrite
    else return if outcome.was_trial {
      @next_variation() is not none
    } else {
      @confirming_run() != :varied
    }

  baseline = @baseline else return false
  usual = copy @usual_in(outcome).of(rewrite.receiver)
  @next_variation() == rewrite.variation
    and departure(outcome, baseline) is none
    and (outcome.failure is not none or outcome.further.of(rewrite.receiver).is_within(usual))
}

// Where the messages of `outcome` first differ from those of `baseline`, if they do.
fn departure(outcome: Outcome, baseline: Outcome) -> Text? {
  require outcome.heard.size == baseline.heard.size
  claim if result is none { is_same_exchange(outcome, baseline) }

  for i, step in outcome.heard {
    heard = step else continue
    expected = baseline.heard[i] else panic("a run that succeeded has every step")
    if first_difference(expected.values, heard.values) is some(path) { return path }
  }

  none
}

// Whether the history has one more run against the current variation than has been counted. Before
// a suspicion, that's just the baseline.
spec fn Campaign.has_more_evidence(self) -> Bool {
  counted = if @suspicion is some(suspicion) { suspicion.evidence_count() } else { 1 }
  @untried.first() is some(current)
    and @baseline is some(control)
    and has_evidence(@history, counted + 1, current, control)
}

fn Campaign.record_varied(edit self, outcome: Outcome, rewrite: Rewrite) {
  proved require @history.has(outcome) and outcome.rewrite == rewrite
  proved require outcome.failure is not none or is_success(outcome)
  proved require @phase is :varying and @untried.first() == rewrite.variation
  proved require @baseline is some(control) and is_same_exchange(outcome, control)
  proved require @confirming_run() != :plain
  proved require outcome.failure is not none or sent_no_more(outcome, @history)
  proved require if is_failure_of(outcome, rewrite.variation) { @has_more_evidence() }

  exchange = (@baseline else panic("a varied run has a baseline")).exchange
  failure = outcome.failure else {
    if @suspicion is not none { return @conclude(:unclear(:intermittent)) }
    is_cleared = @strikes_against(rewrite.variation).all(strike => strike.exchange == exchange)
    return @conclude(if is_cleared { :tolerated } else { :unclear(:passed_elsewhere) })
  }

  fault = match failure {
    :fault(fault) => fault
    :mishap(mishap) => return @set_back(:mishap(mishap))
  }

  if fault.side != rewrite.receiver { return @set_back(:sender_failed(fault)) }
  @strikes.get_or_insert(rewrite.variation, []).push(Frozen.of(Strike { fault, exchange }))
  confirmed = if @suspicion is some(earlier) { earlier.confirmed + 1 } else { 0 }
  @suspicion = Suspicion { rewrite: Frozen.of(rewrite), confirmed }
}

fn Campaign.record_plain(edit self, outcome: Outcome) {
  proved require @history.has(outcome) and outcome.rewrite is none
  proved require outcome.failure is not none or is_success(outcome)
  proved require if not outcome.was_trial and @suspicion is not none and is_success(outcome) {
    @baseline is some(control) and (@has_more_evidence() or not is_same_exchange(outcome, control))
  }

  @count_plain_run(outcome)
  @trouble = @trouble_with(outcome)
  if copy @trouble is some(trouble) {
    if outcome.was_trial or @suspicion is not none { @set_back(:plain_run(trouble)) }
    if trouble is :differed(path) { @change_baseline(outcome, path) }
  } else if @baseline is none {
    @baseline = outcome
  } else {
    @record_repeat(outcome.was_trial)
  }
}

// Failures before the first success say nothing of chance, since a side may still be starting.
fn Campaign.count_plain_run(edit self, outcome: Outcome) {
  if @baseline is none and outcome.failure is not none { return }
  @plain_run_count += 1
  if outcome.failure is not none { @failed_plain_run_count += 1 }
}

fn Campaign.trouble_with(self, plain: Outcome) -> Trouble? {
  if plain.failure is some(failure) { return :failed(failure) }
  :differed(try departure(plain, try @baseline))
}

// A plain run has succeeded as another exchange, which first differs at `path`.
fn Campaign.change_baseline(edit self, plain: Outcome, path: Str) {
  proved require @history.has(plain) and is_plain_success(plain) and @suspicion is none

  if @has_been_steady { @latest_change = path }
  @baseline = plain
  @phase = :unsteady
}

// A plain run has repeated the baseline. If it was a trial, its rewrite couldn't be made.
fn Campaign.record_repeat(edit self, was_trial: Bool) {
  proved require was_trial or @suspicion is none or @has_more_evidence()

  @has_been_steady = true
  if @phase is :unsteady {
    @phase = :planning
  } else if was_trial {
    @set_back(:never_made)
  } else {
    @confirm()
  }
}

// Counts a plain run toward the confirmation, if there's one under way.
fn Campaign.confirm(edit self) {
  proved require @suspicion is none or @has_more_evidence()

  suspicion = @suspicion else return
  usual = @usual_in(@baseline else panic("a suspicion has a baseline"))
  strikes = @strikes_against(@untried[0]).last_items(suspicion.strike_count())
  if strikes.first_where(strike => strike.fault.is_excused_by(usual)) is some(strike) {
    return @set_back(:excused(copy strike.fault))
  }

  if suspicion.confirmed + 1 < confirmation.size {
    @suspicion = Suspicion { ..suspicion, confirmed: suspicion.confirmed + 1 }
    return
  }

  fault = @latest_failure(@untried[0]) else panic("a suspect has failed")
  @conclude(:blamed(fault, suspicion.rewrite))
}

// Drops the evidence on the current variation, and sends it to the back of the line.
fn Campaign.set_back(edit self, take doubt: Doubt) {
  current = @untried[0]
  @setbacks.increment(current)
  if @setbacks.get(current) == max_setbacks { return @conclude(:unclear(doubt)) }
  @suspicion = none
  @untried.push(@untried.remove(0))
}

fn Campaign.conclude(edit self, take verdict: Verdict) {
  proved require if verdict is :blamed(fault, _) {
    @suspicion is some(suspicion)
      and @untried.first() is some(current)
      and @latest_failure(current) == fault
      and suspicion.confirmed + 1 == confirmation.size
      and @has_more_evidence()
  }

  proved require if verdict is :tolerated {
    @untried.first() is some(current) and @baseline is some(control) and any trial in @history {
      is_success_of(trial, current)
        and is_same_exchange(trial, control)
        and sent_no_more(trial, @history)
    }
  }

  @suspicion = none
  @findings.push(Finding { variation: @untried.remove(0), verdict })
}
