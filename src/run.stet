// Follows one run of the test exchange, from the bytes that each side sends. It makes at most one
// rewrite, and records how the run went. After a failure or the last step, everything passes
// through.
part blame

import ./description { Block, Description, Step }
import ./further { Counter, Counts }
import ./meaning { is_legal_and_equivalent }
import ./message
import ./outcome { Failure, Fault, Heard, Outcome, Problem, Rewrite, nothing_further }
import ./reading { Frame, Misstep }
import ./side { PerSide, Side }
import ./values { is_faithful }
import ./variation { Variation }

// A message for each step of the exchange.
pub type Transcript = List<Frozen<Heard>>

// A variation to make, as long as the run is the same exchange as `baseline`. `usual` is the most
// that each side has sent after the last step, in the plain runs of that exchange.
pub data Trial { variation: Variation, baseline: Transcript, usual: PerSide<Counts> }

pub type Run {
  pub readonly draft: Frozen<Description>,
  trial: Trial?,
  pub readonly outcome: Outcome,
  further: PerSide<Counter>,
  is_rewrite_answered: Bool = false,
  early_step: Size? = none,  // The receiver had begun to send it when the run began.
  has_hung_up: PerSide<Bool> = PerSide { client: false, server: false },

  // The start of each side's next message. Every run holds a message back until it's whole, so
  // that a rewrite doesn't also change how the bytes are split.
  pub readonly held: PerSide<List<u8>> = PerSide { client: [], server: [] },
}
  claim @outcome.heard.size == @draft.steps.size

  // A rewritten message is legal, and has the same known values as the one that was sent.
  claim if @outcome.rewrite is some(rewrite) {
    is_legal_and_equivalent(@draft.messages, rewrite.original, rewrite.rewritten)
  }

  // A rewrite is the planned one, it changes the message, and its receiver owes an answer to it.
  // An answer is a step that comes later in the exchange, and that wasn't begun early.
  claim if @outcome.rewrite is some(rewrite) {
    @trial?.variation == rewrite.variation
      and rewrite.rewritten != rewrite.original
      and any i in 0..@draft.steps.size {
        i > rewrite.variation.step
          and i != @early_step
          and @draft.steps[i].sender == rewrite.receiver
          and (@outcome.heard[i] is not none) == @is_rewrite_answered
      }
  } else {
    not @is_rewrite_answered
  }

pub fn Run.new(draft: Frozen<Description>, take trial: Trial?) -> Run {
  outcome = Outcome { heard: List.filled(draft.steps.size, none), was_trial: trial is not none }
  usual = trial?.usual else nothing_further
  further = PerSide { client: Counter(usual.client), server: Counter(usual.server) }
  Run { draft, trial, outcome, further }
}

// Whether `bytes` is all that `side` has to send in the exchange, with nothing wrong.
pub fn is_whole_part(draft: Frozen<Description>, side: Side, bytes: [u8]) -> Bool {
  var exchange = Run(draft, none)
  _ = exchange.receive(side, bytes)
  exchange.outcome.failure is none and exchange.next_step_of(side) is none
}

pub fn Run.steps_done(self) -> Size { @outcome.heard.count(heard => heard is not none) }

// Whether there has been a failure, or else every step.
pub fn Run.is_past_steps(self) -> Bool { @outcome.failure is not none or @awaited() is none }

// Whether the run has succeeded or failed, whatever else is sent. The receiver of a rewrite can
// still fail after the last step.
pub fn Run.is_decided(self) -> Bool {
  if @outcome.failure is not none { return true }
  @awaited() is none
    and if @outcome.rewrite?.receiver is some(receiver) {
      @has_hung_up(receiver) or @further.of(receiver).first_surplus is not none
    } else {
      true
    }
}

pub fn Run.has_hung_up(self, side: Side) -> Bool { @has_hung_up.of(side) }

// The side that's to be sent a rewrite, if one is planned.
pub fn Run.planned_receiver(self) -> Side? {
  @draft.steps[(try @trial).variation.step].sender.other()
}

// The receiver's bytes so far were all sent before the run began. So a step that they've only begun
// can't answer a rewrite, any more than the whole ones can.
pub fn Run.end_early_input(edit self, receiver: Side) {
  require @outcome.rewrite is none

  begun = @held.of(receiver)
  if begun.is_empty() or starts_ignorable(@draft.messages, begun) { return }
  @early_step = @next_step_of(receiver)
}

// It's false if the header hasn't all come.
fn starts_ignorable(messages: Block, bytes: [u8]) -> Bool {
  head = message.read_head(messages, bytes) catch _ { return false }
  messages.ignorable(head.tag.value) is not none
}

// Takes in bytes from `sender`, and returns those that are now due to the other side.
pub fn Run.receive(edit self, sender: Side, bytes: [u8]) -> List<u8> {
  spec sent = old @held.of(sender) + bytes

  claim @has_hung_up == old @has_hung_up and identical(@draft, old @draft)

  // A run has one rewrite at most.
  claim if old @outcome.rewrite is not none { @outcome.rewrite == old @outcome.rewrite }

  // It only counts as answered by what its receiver sends later.
  claim if old @outcome.rewrite?.receiver != sender {
    @is_rewrite_answered == old @is_rewrite_answered
  }

  // Every byte is passed on or still held, in order, apart from that rewrite.
  claim @held.of(sender.other()) == old @held.of(sender.other())
  claim if @outcome.rewrite == old @outcome.rewrite { result + @held.of(sender) == sent }
  claim if old @outcome.rewrite is none and @outcome.rewrite is some(rewrite) {
    rewrite.receiver == sender.other()
      and is_faithful(@draft.messages, rewrite.original, rewrite.rewritten)
      and any start in 0..=sent.size { is_spliced(sent, start, rewrite, result + @held.of(sender)) }
  }

  was_complete = @awaited() is none
  input = replace(edit @held.of(sender), []) + bytes
  var output = List<u8>(), at = 0
  spec var spliced_at = 0
  while not @is_past_steps() {
    invariant if old @outcome.rewrite is none and @outcome.rewrite is some(rewrite) {
      rewrite.receiver == sender.other()
        and is_faithful(@draft.messages, rewrite.original, rewrite.rewritten)
        and is_spliced(input[..at], spliced_at, rewrite, output)
    } else {
      @outcome.rewrite == old @outcome.rewrite and output == input[..at]
    }

    frame = @next_frame(sender, input[at..]) catch misstep {
      @outcome.failure = @judge_misstep(sender, misstep)
      break
    }

    Frame { size, is_step } = frame else break
    whole = input[at..at + size]
    if is_step and @take_step(sender, whole) is some(rewritten) {
      spec spliced_at = at
      output.append(rewritten)
    } else {
      output.extend(whole)
    }

    at += size
  }

  @held.of(sender) = copy input[at..]
  if was_complete {
    @further.of(sender).receive(@draft.messages, bytes)
  } else if @awaited() is none {
    // The other side may have begun a message too.
    for side in Side.all { @further.of(side).receive(@draft.messages, @held.of(side)) }
  }

  output
}

// Whether `output` is `input` with the rewritten message in place of the original at `start`.
pub spec fn is_spliced(input: [u8], start: Int, rewrite: Rewrite, output: [u8]) -> Bool {
  end = start + rewrite.original.size
  0 <= start
    and end <= input.size
    and input[start..end] == rewrite.original
    and output == input[..start] + rewrite.rewritten + input[end..]
}

// Returns what's held from `sender`, if there's no more reason to hold it.
pub fn Run.release(edit self, sender: Side) -> List<u8> {
  claim @outcome == old @outcome and @is_rewrite_answered == old @is_rewrite_answered
  claim result + @held.of(sender) == old @held.of(sender)
  claim @held.of(sender.other()) == old @held.of(sender.other())
  claim if @is_past_steps() or @has_hung_up(sender) { @held.of(sender).is_empty() }

  if @is_past_steps() or @has_hung_up(sender) { replace(edit @held.of(sender), []) } else { [] }
}

pub fn Run.hang_up(edit self, side: Side) {
  claim @held == old @held and @outcome.rewrite == old @outcome.rewrite
  claim @is_rewrite_answered == old @is_rewrite_answered

  // A receiver that leaves a rewrite unanswered can't put the fault on its sender.
  claim if @outcome.rewrite?.receiver == side and not @is_rewrite_answered {
    old @outcome.failure is not none or @outcome.fault()?.side == side
  }

  @has_hung_up.of(side) = true
  if @outcome.failure is none { @outcome.failure = @judge_hang_ups() }
}

// Stops waiting, and returns how the run went.
pub fn Run.finish(edit self) -> Outcome {
  claim @is_past_steps() and @held == old @held
  claim result == @outcome and result.rewrite == old @outcome.rewrite

  // A run only succeeds if every step of the exchange happened.
  claim if result.failure is none {
    every step in result.heard { step is not none }
  }

  // And if it has a rewrite, only if the receiver took a step after that.
  claim if result.failure is none and result.rewrite is not none { old @is_rewrite_answered }

  if @outcome.failure is none { @outcome.failure = @judge_ending() }
  @outcome.exchange = values.digest(@outcome.heard.flat_map(step => step?.values else []))
  @outcome.further = PerSide { client: @further.client.counts, server: @further.server.counts }
  @outcome
}

// The first step that hasn't happened.
fn Run.awaited(self) -> read Step? {
  @draft.steps[try @outcome.heard.find_where(heard => heard is none)]
}

// The sides may send at the same time, so each one's steps are followed separately.
fn Run.next_step_of(self, side: Side) -> Size? {
  for i, step in @draft.steps {
    if step.sender == side and @outcome.heard[i] is none { return i }
  }

  none
}

// Whether `side` has yet to take a step that would answer the step `asked`.
fn Run.may_answer(self, side: Side, asked: Size) -> Bool {
  for i, step in @draft.steps {
    if @is_answer(i, asked) and step.sender == side and @outcome.heard[i] is none { return true }
  }

  false
}

fn Run.is_answer(self, step: Size, asked: Size) -> Bool { step > asked and step != @early_step }

// The message that `input` begins with, if it's whole.
fn Run.next_frame(self, sender: Side, input: [u8]) -> Frame? fails Misstep {
  reading.read_frame(@draft.messages, input, name => {
    @next_step_of(sender) is some(step) and @draft.steps[step].message == name
  })
}

// Takes in the sender's next step, and returns what to send in its place if it's to be rewritten.
fn Run.take_step(edit self, sender: Side, bytes: [u8]) -> List<u8>? {
  claim @held == old @held and @has_hung_up == old @has_hung_up and identical(@draft, old @draft)
  claim if old @outcome.rewrite?.receiver != sender {
    @is_rewrite_answered == old @is_rewrite_answered
  }

  // Whatever one side's step holds, it can't put the other at fault, unless that has hung up.
  claim if old @outcome.failure is none and @outcome.fault()?.side == sender.other() {
    @has_hung_up(sender.other())
  }

  claim if result is some(rewritten) {
    old @outcome.rewrite is none
      and @outcome.rewrite is some(rewrite)
      and rewrite.receiver == sender.other()
      and rewrite.original == bytes
      and rewrite.rewritten == rewritten
      and is_faithful(@draft.messages, bytes, rewritten)
  } else {
    @outcome.rewrite == old @outcome.rewrite
  }

  step = @next_step_of(sender) else panic("only an expected message is a step")
  heard = @check_step(step, bytes) catch misstep {
    @outcome.failure = @judge_misstep(sender, misstep)
    return none
  }

  @record_step(sender, step, heard)
  rewritten = @vary(sender, step, bytes)
  if @outcome.failure is none { @outcome.failure = @judge_hang_ups() }
  rewritten
}

// Reads a step, and holds it to the trial's baseline. If it differs before the rewrite, the trial
// is dropped, since a failure in another exchange would say nothing about the variation.
fn Run.check_step(edit self, step: Size, bytes: [u8]) -> Heard fails Misstep {
  heard = reading.read_step(@draft.messages, @draft.steps[step], bytes)
  if @trial is some(trial)
      and reading.compare_step(@draft.steps[step], trial.baseline[step], heard) is some(misstep) {
    if @outcome.rewrite is not none { fail misstep }
    @trial = none
  }

  heard
}

fn Run.record_step(edit self, sender: Side, step: Size, take heard: Heard) {
  proved require step < @draft.steps.size and @draft.steps[step].sender == sender

  if @outcome.rewrite is some(made)
      and made.receiver == sender
      and @is_answer(step, made.variation.step) {
    @is_rewrite_answered = true
  }

  @outcome.heard[step] = Frozen.of(heard)
}

fn Run.vary(edit self, sender: Side, step: Size, original: [u8]) -> List<u8>? {
  claim if result is not none {
    @outcome.rewrite is some(made)
      and result == variation.rewrite(@draft.messages, original, made.variation)
  }

  // Only the planned step is varied, and never for a side that has already hung up.
  claim if result is not none {
    @trial?.variation.step == step and not @has_hung_up(sender.other())
  }

  planned = (try @trial).variation
  if planned.step != step or @outcome.rewrite is not none { return none }

  // Only what the receiver says afterward can show that it coped.
  receiver = sender.other()
  if @has_hung_up(receiver) or not @may_answer(receiver, step) { return none }

  rewritten = try variation.rewrite(@draft.messages, original, planned)
  @outcome.rewrite = Rewrite { variation: planned, receiver, original: copy original, rewritten }
  rewritten
}
