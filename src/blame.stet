// Decides whose fault it is when a run goes wrong. These functions only judge: run.stet records
// the first failure that they find.
part of run

// The sender's next message isn't the step that it should be.
fn Run.judge_misstep(self, sender: Side, misstep: Misstep) -> Failure {
  is_varied = @outcome.rewrite is not none
  is_unanswered = @owes_answer(sender.other())
  match misstep {
    // A sender that complains while its rewritten message is unanswered has run out of patience.
    :stray(_) if is_unanswered and @awaited() is some(step) and step.sender != sender => {
      blame(step.sender, :silent(step.message))
    }
    :stray(what) => blame(sender, :unexpected(what))

    // It may be the rewrite that took a message over a limit of the relay's own.
    :oversized(_) if not is_varied => blame(sender, :oversized)
    :oversized(is_over_max_size) if is_over_max_size => blame(sender, :over_max_size)
    :oversized(_) => :mishap(:too_large(sender))
    :illegal(_, why) if is_varied and why.has_too_many_fields => :mishap(:too_large(sender))

    // A sender that goes on to its next step hasn't given up, whatever is wrong with that.
    :illegal(path, _) | :wrong_value(path) | :differed(path) if is_unanswered => {
      :mishap(:changed_ahead(sender, path))
    }
    :illegal(name, why) => blame(sender, :illegal(name, why.problem))
    :wrong_value(path) => blame(sender, :wrong_value(path))
    :differed(path) => blame(sender, :differed(path))
  }
}

// A side may hang up once it has said its part. If it hasn't, that's a fault when its turn comes,
// and not before: it may only be giving up on an answer that the other side owes. But one that
// leaves a rewrite unanswered is at fault at once, since its peer may now give up too.
fn Run.judge_hang_ups(self) -> Failure? {
  if @outcome.rewrite?.receiver is some(side) and @has_hung_up(side) and @owes_answer(side) {
    answer = @next_step_of(side) else panic("an answer is a step")
    return blame(side, :hung_up(@draft.steps[answer].message))
  }

  step = try @awaited()
  if @has_hung_up(step.sender) { blame(step.sender, :hung_up(step.message)) } else { none }
}

// The run is over. A step may never have come, or a rewrite's receiver may have sent too much.
fn Run.judge_ending(self) -> Failure? {
  if @awaited() is some(step) { return blame(step.sender, :silent(step.message)) }
  receiver = try @outcome.rewrite?.receiver
  name = try @further.of(receiver).first_surplus
  blame(receiver, :surplus(name, @further.of(receiver).counts.of(name)))
}

fn Run.owes_answer(self, side: Side) -> Bool {
  @outcome.rewrite?.receiver == side and not @is_rewrite_answered
}

fn blame(side: Side, take problem: Problem) -> Failure { :fault(Fault { side, problem }) }
