// What a campaign's runs have to show for each verdict, as README.md has it. This is only for
// claims, and calls nothing in campaign.stet.
import ./outcome { ExchangeId, Fault, Outcome }
import ./side { Side }
import ./variation { Variation }

pub type Exhibit = plain_success | varied_failure

// The runs that it takes to blame a side, in order. The first two raise a suspicion, and the rest
// are campaign.stet's `confirmation`. They're written out here so that a slip there breaks a claim.
pub const full_evidence: List<Exhibit> = [
  :plain_success,
  :varied_failure,
  :plain_success,
  :varied_failure,
  :varied_failure,
  :plain_success,
]

pub spec fn is_success(outcome: Outcome) -> Bool {
  outcome.failure is none and every step in outcome.heard { step is not none }
}

pub spec fn is_plain_success(outcome: Outcome) -> Bool {
  outcome.rewrite is none and is_success(outcome)
}

pub spec fn is_success_of(outcome: Outcome, tried: Variation) -> Bool {
  outcome.rewrite is some(rewrite) and rewrite.variation == tried and is_success(outcome)
}

pub spec fn is_failure_of(outcome: Outcome, tried: Variation) -> Bool {
  outcome.rewrite is some(rewrite)
    and rewrite.variation == tried
    and outcome.failure is some(:fault(fault))
    and fault.side == rewrite.receiver
}

// Whether each step that `outcome` got through has the same values in `control`.
pub spec fn is_same_exchange(outcome: Outcome, control: Outcome) -> Bool {
  outcome.heard.size == control.heard.size and every i in 0..outcome.heard.size {
    if outcome.heard[i] is some(heard) {
      control.heard[i] is some(plain) and plain.values == heard.values
    }
  }
}

// Whether `runs` has the first `count` of `full_evidence` against `tried`, in that order and all of
// the same exchange.
pub spec fn has_evidence(runs: [Outcome], count: Int, tried: Variation, control: Outcome) -> Bool {
  if count <= 0 { return true }
  last = runs.last() else return false
  earlier = runs[..runs.size - 1]
  is_plain = full_evidence.get(count - 1) == :plain_success
  fits = if is_plain { is_plain_success(last) } else { is_failure_of(last, tried) }
  has_evidence(earlier, count, tried, control)
    or (fits
      and is_same_exchange(last, control)
      and has_evidence(earlier, count - 1, tried, control))
}

pub proof fn success_is_evidence(runs: [Outcome], tried: Variation, control: Outcome) {
  require runs.has(control), is_plain_success(control)
  claim has_evidence(runs, 1, tried, control)

  if runs[runs.size - 1] != control { success_is_evidence(runs[..runs.size - 1], tried, control) }
}

// How many of the message `side` sent after the last step.
pub spec fn sent(outcome: Outcome, side: Side, name: Text) -> Int {
  outcome.further.of(side).of(name)
}

// Whether `side` sent at least `count` of the message in one plain run of the exchange.
pub spec fn was_sent(
  runs: [Outcome],
  exchange: ExchangeId,
  side: Side,
  name: Text,
  count: Int,
) -> Bool {
  count == 0 or any plain in runs {
    is_plain_success(plain) and plain.exchange == exchange and sent(plain, side, name) >= count
  }
}

pub spec fn sent_no_more(trial: Outcome, runs: [Outcome]) -> Bool {
  trial.rewrite is some(rewrite) and every name: Text {
    was_sent(runs, trial.exchange, rewrite.receiver, name, sent(trial, rewrite.receiver, name))
  }
}

// If the fault is to have sent too many of a message, no plain run of the exchange sent as many.
pub spec fn is_unusual(fault: Fault, runs: [Outcome], exchange: ExchangeId) -> Bool {
  :surplus(name, count) = fault.problem else return true
  every plain in runs {
    if is_plain_success(plain) and plain.exchange == exchange {
      sent(plain, fault.side, name) < count
    }
  }
}
