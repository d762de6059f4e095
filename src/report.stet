// Puts a campaign's findings into words.
import codec
import ./campaign { Campaign, Doubt, Finding, Trouble }
import ./outcome { Failure, Fault, Mishap }
import ./side { Side }
import ./variation { Variation }

const max_bytes_shown = 48
const too_large_text = "a message that's too large for the relay to parse"

pub fn report(state: Campaign) -> Text {
  var sections: List<Text> = [progress(state)]
  for side in Side.all { sections.push(side_report(state, side)) }

  // If a variation breaks a side for good, this is the only sign of which one it was.
  suspect = state.suspect()?.0
  waiting = state.untried.filter(each => each != suspect and state.latest_failure(each) is not none)
  if not waiting.is_empty() {
    sections.push(undecided_report(state, "No verdict yet, after a failure:", waiting))
  }

  if not state.set_aside.is_empty() {
    heading = "No verdict, since the plain exchange changed:"
    sections.push(undecided_report(state, heading, state.set_aside))
  }

  gaps = unvaried_steps(state)
  if not gaps.is_empty() { sections.push((["Not varied:"] + gaps).join("\n")) }
  sections.join("\n\n")
}

fn progress(state: Campaign) -> Text {
  runs = state.run_count.with_noun("run", "runs")
  var status: Text = if state.is_finished() {
    "Finished after {runs}."
  } else if state.phase is :planning {
    "Unfinished after {runs}. Listing the variations."
  } else if state.phase is :varying {
    "Unfinished after {runs}, with {state.untried.size.with_noun("variation", "variations")} to go."
  } else {
    "Unfinished after {runs}. Waiting for the same plain exchange to succeed twice."
  }

  (failed, plain) = (state.failed_plain_run_count, state.plain_run_count)
  if failed > 0 {
    status.add("\n{failed} of {plain} plain runs failed, so a FAILED entry may be chance.")
  }

  if state.latest_change is some(path) {
    status.add("\nThe plain exchange changed at `{path}` after variations had begun.")
  }

  if state.suspect() is some((suspect, fault)) {
    suspicion = "step {suspect.step + 1}, {suspect}: {describe_fault(fault)}"
    return "{status}\nSuspected, but not yet confirmed: {suspicion}."
  }

  trouble = state.trouble else return status
  "{status}\nIn the latest plain run, {describe_trouble(trouble)}."
}

fn side_report(state: Campaign, side: Side) -> Text {
  findings = state.findings
    .filter(finding => state.draft.steps[finding.variation.step].sender != side)
    .sorted_by(finding => label(finding).rank)
  failed = findings.count(finding => label(finding) is :failed)
  unclear = findings.count(finding => label(finding) is :unclear)
  tolerated = findings.size - failed - unclear
  heading = "The {side.name}: {failed} failed, {unclear} unclear, {tolerated} tolerated"
  ([heading] + findings.flat_map(finding => finding_lines(state, finding))).join("\n")
}

fn undecided_report(state: Campaign, heading: Str, variations: [Variation]) -> Text {
  var text = Text(heading)
  for variation in variations {
    text.add("\n  step {variation.step + 1}, {variation}")
    if state.latest_failure(variation) is some(fault) {
      text.add("\n    unconfirmed: {describe_fault(fault)}")
    }
  }

  text
}

table Label | rank: Int | word: Str {
  failed    | 0         | "FAILED "
  unclear   | 1         | "unclear"
  tolerated | 2         | "ok     "
}

fn label(finding: Finding) -> Label {
  match finding.verdict {
    :blamed(_, _) => :failed
    :unclear(_) => :unclear
    :tolerated => :tolerated
  }
}

fn finding_lines(state: Campaign, finding: Finding) -> List<Text> {
  details: List<Text> = match finding.verdict {
    :tolerated => []
    :unclear(doubt) if state.latest_failure(finding.variation) is some(fault) => [
      describe_doubt(doubt),
      "latest failure: {describe_fault(fault)}",
    ]
    :unclear(doubt) => [describe_doubt(doubt)]
    :blamed(fault, rewrite) => [
      describe_fault(fault),
      "original  {preview(rewrite.original)}",
      "rewritten {preview(rewrite.rewritten)}",
    ]
  }

  ["  {label(finding).word} step {finding.variation.step + 1}, {finding.variation}"]
    + details.map(detail => "            {detail}")
}

fn describe_doubt(doubt: Doubt) -> Text {
  match doubt {
    :intermittent => "it failed, but passed when it was tried again"
    :passed_elsewhere => "it passed, but had failed in another exchange"
    :sender_failed(fault) => "{describe_fault(fault)}, though it wasn't the one sent the variation"
    :mishap(mishap) => describe_mishap(mishap)
    :plain_run(trouble) => "without the variation, {describe_trouble(trouble)}"
    :excused(fault) => "{describe_fault(fault)}, but then did so without the variation too"
    :never_made => "it didn't fit the later messages, or came too late to be answered"
  }
}

fn describe_trouble(trouble: Trouble) -> Text {
  match trouble {
    :failed(failure) => describe_failure(failure)
    :differed(path) => "`{path}` changed (if it may, mark it `varies`)"
  }
}

pub fn describe_failure(failure: Failure) -> Text {
  match failure {
    :fault(fault) => describe_fault(fault)
    :mishap(mishap) => describe_mishap(mishap)
  }
}

pub fn describe_fault(fault: Fault) -> Text {
  deed = match fault.problem {
    :hung_up(awaited) => "hung up without sending `{awaited}`"
    :silent(awaited) => "didn't send `{awaited}` in time"
    :unexpected(:named(name)) | :surplus(name, _) => "unexpectedly sent `{name}`"
    :unexpected(:undescribed(tag)) => "unexpectedly sent a message with tag {tag}"
    :unexpected(:unreadable) => "unexpectedly sent an unreadable tag or length"
    :oversized => "unexpectedly sent {too_large_text}"
    :over_max_size => "unexpectedly sent {too_large_text}, and over its `max-size`"
    :illegal(name, why) => "sent an illegal `{name}` ({why})"
    :wrong_value(path) => "didn't send the expected `{path}`"
    :differed(path) => "answered differently, at `{path}`"
  }

  "the {fault.side.name} {deed}"
}

fn describe_mishap(mishap: Mishap) -> Text {
  match mishap {
    :too_large(sender) => "the {sender.name} sent {too_large_text}"
    :changed_ahead(sender, path) => {
      "the {sender.name} changed `{path}` before the rewrite was answered"
    }
  }
}

fn preview(bytes: [u8]) -> Text {
  shown = codec.hex(bytes.first_items(max_bytes_shown))
  if bytes.size > max_bytes_shown { "{shown}... ({bytes.size} bytes)" } else { shown }
}

fn unvaried_steps(state: Campaign) -> List<Text> {
  var lines = List<Text>()
  for i, step in state.draft.steps {
    if why_unvaried(state, i) is some(reason) {
      lines.push("  step {i + 1}, {step.message}: {reason}")
    }
  }

  lines
}

fn why_unvaried(state: Campaign, step: Size) -> Text? {
  if not state.draft.is_answered(step) {
    receiver = state.draft.steps[step].sender.other()
    return "the {receiver.name} sends nothing afterward that would show how it coped"
  }

  if (try state.baseline).heard[step]?.illegal is some(illegal) {
    return "it couldn't be parsed, and passed through ({illegal.problem})"
  }

  has_variation = state.untried.any(each => each.step == step)
    or state.findings.any(finding => finding.variation.step == step)
  if state.phase is :varying and not has_variation {
    "the description allows it no other form"
  } else {
    none
  }
}
