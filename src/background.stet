// The work that no connection does. It runs until it's canceled.
import cores
import shared_state { change }
import tasks
import ./campaign
import ./outcome { Outcome }
import ./relay { Shared, progressed }

pub fn work() { _ = tasks.all(keep_time, make_plans) }

// Ends each pair at its deadline.
fn keep_time() {
  while tasks.may_wait() {
    deadline = current_deadline()
    time_left = if deadline is some(at) { at - Clock.monotonic() } else { forever }
    if not progressed.wait_until(time_left, () => current_deadline() != deadline) {
      change(Shared, (state, tx) => state.end_overdue_pair(edit tx))
    }
  }
}

fn current_deadline() -> MonotonicTime? { shared_state.read(Shared, state => state.deadline()) }

fn make_plans() {
  draft = shared_state.read(Shared, state => state.campaign.draft)
  while progressed.wait_for_item(exchange_to_plan) is :ok(exchange) {
    planned = cores.compute(() => campaign.plan_exchange(draft, exchange)) else return
    change(Shared, (state, tx) => state.adopt_plan(edit tx, exchange, planned))
  }
}

fn exchange_to_plan() -> Outcome? {
  shared_state.read(Shared, state => state.campaign.exchange_to_plan())
}
