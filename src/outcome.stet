// The record of how a run went, from which the campaign reaches its verdicts.
import ./further { Counts }
import ./message { Illegal }
import ./side { PerSide, Side }
import ./values { Value }
import ./variation { Variation }

// `heard` has the steps that went as they should, which is all of them unless there's a failure.
pub data Outcome {
  heard: List<Frozen<Heard>?>,
  was_trial: Bool,  // A rewrite was planned, though it may not have been made.
  rewrite: Rewrite? = none,
  failure: Failure? = none,
  further: PerSide<Counts> = nothing_further,  // what was sent after the last step
  exchange: ExchangeId = [0; 32],
}

pub const nothing_further = PerSide { client: Counts {}, server: Counts {} }

// A digest of the values of a run's steps.
pub type ExchangeId = [u8; 32]

// A message as it arrived. If it couldn't be parsed, `illegal` says why. Unless it varies, its
// header fields are then values as usual, and its other bytes are one value.
pub data Heard { bytes: List<u8>, values: List<Value>, illegal: Illegal? = none }

pub data Rewrite { variation: Variation, receiver: Side, original: List<u8>, rewritten: List<u8> }

// Why a run didn't succeed.
pub type Failure = fault(Fault) | mishap(Mishap)

// A failure that counts against a side.
pub data Fault { side: Side, problem: Problem }

pub type Problem =
  | hung_up(awaited: Text)
  | silent(awaited: Text)
  | unexpected(Stray)
  | oversized      // In a plain run, it sent a message that's too large for the relay.
  | over_max_size  // In a varied run, it sent one that's too large for the draft as well.
  | illegal(message: Text, why: Text)
  | wrong_value(path: Text)
  | differed(path: Text)
  | surplus(message: Text, count: Int)  // It sent too many after the last step.

// A message that's neither its sender's next step nor ignorable.
pub type Stray = named(Text) | undescribed(tag: u64) | unreadable

// A failure of a varied run that counts against nobody.
pub type Mishap =
  | too_large(sender: Side)  // A message broke a limit of the relay's that the draft doesn't have.
  | changed_ahead(sender: Side, path: Text)  // It became another exchange before the answer came.

// The run's failure, if that counts against a side.
pub fn Outcome.fault(self) -> Fault? {
  if @failure is some(:fault(fault)) { fault } else { none }
}

// Whether the fault was only to send what has since turned out to be usual.
pub fn Fault.is_excused_by(self, usual: PerSide<Counts>) -> Bool {
  @problem is :surplus(name, count) and count <= usual.of(@side).of(name)
}
