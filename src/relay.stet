// The state that all connections share: who is waiting, which pair is talking, and the campaign.
// A pair of connections is one run. Only one talks at a time, so that runs can't disturb each
// other.
import shared_state { KeyQueue, SharedState, Table, Tx, Visitor }
import tasks
import ./campaign { Campaign }
import ./description { Description }
import ./outcome { Outcome, Rewrite }
import ./run { Run, is_spliced }
import ./side { PerSide, Side }
import ./variation { Variation }

// The relay stops reading from a side while this much is waiting to be written to the other.
const max_outbox_size = 64 << 10

// Woken when the campaign advances, a pair starts or its deadline moves.
pub const progressed = tasks.Notify.new()

const link_changed = tasks.Notify.new()

pub shared port Shared = SharedState<Relay>

pub type LinkId = distinct Int

// Woken when the link has something new to write, or may read again.
pub fn LinkId.changed(self) -> tasks.Notify { link_changed.derive(Int(self)) }

// What a connection has yet to be sent. If `is_last` is set, nothing will follow it.
pub data Outbox { bytes: List<u8> = [], is_last: Bool = false }

pub type Stage = waiting | paired | over

// One connection.
data Link {
  side: Side,
  stage: Stage = :waiting,
  outbox: Outbox = Outbox {},
  has_given_up: Bool = false,  // It closed while it waited, without having sent its whole part.
}

fn Link.enter_pair(edit self, side: Side) {
  require @side == side and @stage is :waiting

  @stage = :paired
}

fn Link.close(edit self) {
  @stage = :over
  @outbox.is_last = true
}

data Pair {
  links: PerSide<LinkId>,
  deadline: MonotonicTime,
  run: Frozen<Run>,

  // The run says nothing of the sides, since the relay cut it short or one gave up before it began.
  is_void: Bool,

  // The receiver of the planned rewrite, until what it had already sent has been taken in. The
  // other side isn't read before then, so that none of that can pass for an answer.
  read_first: Side?,
}

// What's large is in a Table or a Frozen, since every change copies the rest.
pub type Relay {
  timeout: Duration,
  pub readonly campaign: Frozen<Campaign>,
  next_id: Int = 0,
  links: Table<LinkId, Link> = Table(),
  waiting: PerSide<KeyQueue<LinkId>> = PerSide { client: KeyQueue(), server: KeyQueue() },
  pair: Pair? = none,
}
  claim every id: LinkId {
    if @links.get(id) is some(link) {
      Int(id) < @next_id
        and (link.stage is :paired) == (@pair is some(pair) and pair.links.of(link.side) == id)
    }
  }
  claim if @pair is some(pair) {
    pair.links.client != pair.links.server and every side: Side {
      Int(pair.links.of(side)) < @next_id
        and (if @links.get(pair.links.of(side)) is some(link) { link.side == side })
    }
  }

  // A connection isn't told that nothing will follow while its peer may still send, or while
  // anything is held for it.
  claim every id: LinkId {
    if @links.get(id) is some(link) and link.outbox.is_last and link.stage is not :over {
      link.stage is :paired
        and @pair is some(pair)
        and pair.run.has_hung_up(link.side.other())
        and pair.run.held.of(link.side.other()).is_empty()
    }
  }

// The bytes that are on their way to a connection: its outbox, and then what the run holds for it.
spec fn Relay.due_to(self, id: LinkId) -> [u8] {
  link = @links.get(id) else return []
  if link.stage is :paired and @pair is some(pair) {
    link.outbox.bytes + pair.run.held.of(link.side.other())
  } else {
    link.outbox.bytes
  }
}

spec fn Relay.peer_of(self, id: LinkId) -> LinkId? {
  (try @pair).links.of((try @links.get(id)).side.other())
}

spec fn Relay.rewrite(self) -> Rewrite? { (try @pair).run.outcome.rewrite }

// Whether `output` is `input`, apart from a rewrite that the run has `after` and didn't `before`.
spec fn is_passed_on(input: [u8], output: [u8], before: Rewrite?, after: Rewrite?) -> Bool {
  opaque

  if before is none and after is some(rewrite) {
    any start in 0..=input.size { is_spliced(input, start, rewrite, output) }
  } else {
    output == input
  }
}

// Whether all that's due to the connection is in its outbox, which says that nothing will follow.
spec fn Relay.is_flushed(self, id: LinkId) -> Bool {
  link = @links.get(id) else return true
  link.outbox.is_last and @due_to(id) == link.outbox.bytes
}

spec fn keeps_bytes(before: Relay, after: Relay) -> Bool {
  every id: LinkId { after.due_to(id) == before.due_to(id) }
}

spec fn keeps_other_bytes(before: Relay, after: Relay, changed: LinkId) -> Bool {
  every id: LinkId { id == changed or after.due_to(id) == before.due_to(id) }
}

fn Relay.visit_tables(edit self, edit visitor: Visitor) {
  @links.visit(edit visitor)
  @waiting.client.visit(edit visitor)
  @waiting.server.visit(edit visitor)
}

pub fn new(take draft: Description, timeout: Duration) -> SharedState<Relay> {
  state = Relay { timeout, campaign: Frozen.of(Campaign(Frozen.of(draft))) }
  shared_state.new(state, Relay.visit_tables)
}

pub fn Relay.join(edit self, edit tx: Tx, side: Side) -> LinkId {
  claim keeps_bytes(old self, self)

  id = LinkId(@next_id)
  @next_id += 1
  @links.put(id, Link { side })
  @waiting.of(side).push_back(id)
  @start_pair(edit tx)
  id
}

// The connection has closed its sending side, and `sent` is all that it sent. If it's still waiting
// it keeps its place, so that those bytes are passed on.
pub fn Relay.close_early(edit self, id: LinkId, sent: [u8]) {
  claim keeps_bytes(old self, self)

  edit link = @links.at_to_edit(id)
  link.has_given_up = not run.is_whole_part(@campaign.draft, link.side, sent)
}

// Forgets a connection that has ended. If it could still talk, it was the relay that ended it.
pub fn Relay.leave(edit self, edit tx: Tx, id: LinkId) {
  claim keeps_other_bytes(old self, self, id)
  claim if (old self).may_talk(id) and (old self).peer_of(id) is some(peer) { @is_flushed(peer) }

  // A run that the relay cuts short counts against nobody.
  claim if old @pair is some(pair) and not pair.run.is_decided() {
    identical(@campaign, old @campaign)
  }

  if @may_talk(id) {
    @interrupt_run()
    @end_pair(edit tx)
  }

  @waiting.of(@links.at(id).side).remove(id)
  @links.remove(id)
}

pub fn Relay.stage(self, id: LinkId) -> Stage { @links.at(id).stage }

// Whether the connection is in the pair, and hasn't hung up.
fn Relay.may_talk(self, id: LinkId) -> Bool {
  link = @links.at(id)
  link.stage is :paired and @pair is some(pair) and not pair.run.has_hung_up(link.side)
}

pub fn Relay.is_read_first(self, id: LinkId) -> Bool {
  @may_talk(id) and @pair?.read_first == @links.at(id).side
}

// All that the connection had sent when its pair began has been taken in.
pub fn Relay.end_early_input(edit self, edit tx: Tx, id: LinkId) {
  claim keeps_bytes(old self, self)

  if not @is_read_first(id) { return }
  side = @links.at(id).side
  edit pair = @pair else panic("a paired link has a pair")
  pair.run.edit_value(exchange => exchange.end_early_input(side))
  pair.read_first = none
  tx.wake_all(pair.links.of(side.other()).changed())
}

// Whether the connection's peer has to be read first, or is too far behind to be given more.
pub fn Relay.must_pause(self, id: LinkId) -> Bool {
  link = @links.at(id)
  if link.stage is not :paired { return false }
  pair = @pair else panic("a paired link has a pair")
  if pair.read_first == link.side.other() { return true }
  peer = @links.get(pair.links.of(link.side.other())) else return false
  peer.outbox.bytes.size >= max_outbox_size
}

pub fn Relay.receive(edit self, edit tx: Tx, id: LinkId, bytes: [u8]) {
  // The bytes join those that are on their way to the peer, and nobody else gets them.
  claim if (old self).may_talk(id) and (old self).peer_of(id) is some(peer) {
    keeps_other_bytes(old self, self, peer)
      and if (old @links).has(peer) {
        is_passed_on(
          (old self).due_to(peer) + bytes,
          @due_to(peer),
          (old self).rewrite(),
          @rewrite(),
        )
      }
  } else {
    keeps_bytes(old self, self)
  }

  if not @may_talk(id) { return }
  side = @links.at(id).side
  edit pair = @pair else panic("a paired link has a pair")

  // Only a step of the exchange earns more time, so no amount of chatter can stall the campaign.
  steps_before = pair.run.steps_done()
  spec peer = pair.links.of(side.other())
  spec input = pair.run.held.of(side) + bytes
  output = pair.run.edit_value(exchange => exchange.receive(side, bytes))
  spec arrived = output + pair.run.held.of(side)
  spec rewrite = pair.run.outcome.rewrite
  if pair.run.steps_done() > steps_before {
    pair.deadline = Clock.monotonic() + @timeout
    tx.wake_all(progressed)
  }

  @deliver(edit tx, side.other(), Outbox { bytes: output })
  spec queued: [u8] = if (old @links).get(peer) is some(link) { link.outbox.bytes } else { [] }

  // Only the peer's bytes change, and they keep what was already queued in front.
  prove @rewrite() == rewrite and keeps_other_bytes(old self, self, peer)
  prove if (old @links).has(peer) {
    @due_to(peer) == queued + arrived and (old self).due_to(peer) + bytes == queued + input
  }

  proof passing_on_follows(queued, input, arrived, (old self).rewrite(), rewrite)
  @release_held_bytes(edit tx)
}

proof fn passing_on_follows(
  first: [u8],
  input: [u8],
  output: [u8],
  before: Rewrite?,
  after: Rewrite?,
) {
  require is_passed_on(input, output, before, after)
  claim is_passed_on(first + input, first + output, before, after)

  if after is some(rewrite) {
    prove every start in 0..=input.size {
      if is_spliced(input, start, rewrite, output) {
        is_spliced(first + input, first.size + start, rewrite, first + output)
      }
    }
  }
}

// The connection will send no more, though it may still be reading.
pub fn Relay.hang_up(edit self, edit tx: Tx, id: LinkId) {
  claim keeps_bytes(old self, self)
  claim if (old self).may_talk(id) and (old self).peer_of(id) is some(peer) { @is_flushed(peer) }

  if not @may_talk(id) { return }
  side = @links.at(id).side
  edit pair = @pair else panic("a paired link has a pair")
  pair.run.edit_value(exchange => exchange.hang_up(side))
  is_last = pair.run.has_hung_up(side.other())
  spec peer = pair.links.of(side.other())

  @release_held_bytes(edit tx)
  @deliver(edit tx, side.other(), Outbox { is_last: true })

  // These steps keep the proof quick.
  prove (old self).peer_of(id) == peer and @pair?.links == old @pair?.links
  prove @is_flushed(peer)
  prove keeps_bytes(old self, self)

  if is_last { @end_pair(edit tx) }
}

// The relay will read no more from the connection, as in a shutdown. What has been read is passed
// on just as if it had hung up, but that mustn't count as its fault.
pub fn Relay.cut_off(edit self, edit tx: Tx, id: LinkId) {
  claim keeps_bytes(old self, self)
  claim if (old self).may_talk(id) and (old self).peer_of(id) is some(peer) { @is_flushed(peer) }

  if not @may_talk(id) { return }
  @interrupt_run()
  @hang_up(edit tx, id)
}

fn Relay.interrupt_run(edit self) {
  edit pair = @pair else panic("there's a run to interrupt")
  if not pair.run.is_decided() { pair.is_void = true }
}

fn Relay.release_held_bytes(edit self, edit tx: Tx) {
  @release_from(edit tx, :client)
  @release_from(edit tx, :server)
}

fn Relay.release_from(edit self, edit tx: Tx, sender: Side) {
  claim keeps_bytes(old self, self) and @rewrite() == (old self).rewrite()

  edit pair = @pair else panic("only a pair has bytes held")
  bytes = pair.run.edit_value(exchange => exchange.release(sender))
  if not bytes.is_empty() { @deliver(edit tx, sender.other(), Outbox { bytes }) }
}

pub fn Relay.has_output(self, id: LinkId) -> Bool { @links.at(id).outbox != Outbox {} }

pub fn Relay.take_output(edit self, edit tx: Tx, id: LinkId) -> Outbox {
  claim result.bytes + @due_to(id) == (old self).due_to(id)
    and keeps_other_bytes(old self, self, id)

  // A connection is only closed once it has been given all that's due to it.
  claim if result.is_last { @due_to(id).is_empty() }

  edit link = @links.at_to_edit(id)
  if @pair is some(pair) { tx.wake_all(pair.links.of(link.side.other()).changed()) }
  replace(edit link.outbox, Outbox {})
}

pub fn Relay.adopt_plan(edit self, edit tx: Tx, exchange: Outcome, planned: [Variation]) {
  claim keeps_bytes(old self, self)

  @campaign.edit_value(state => state.adopt_plan(exchange, planned))
  tx.wake_all(progressed)
}

pub fn Relay.deadline(self) -> MonotonicTime? { @pair?.deadline }

// A pair gets one timeout to begin with, and one more for each step.
pub fn Relay.longest_pair(self) -> Duration { @timeout * (@campaign.draft.steps.size + 1) }

pub fn Relay.end_overdue_pair(edit self, edit tx: Tx) {
  claim keeps_bytes(old self, self)

  if @deadline() is some(deadline) and Clock.monotonic() >= deadline { @end_pair(edit tx) }
}

fn Relay.deliver(edit self, edit tx: Tx, receiver: Side, more: Outbox) {
  proved require if more.is_last and @pair is some(pair) {
    pair.run.has_hung_up(receiver.other()) and pair.run.held.of(receiver.other()).is_empty()
  }

  id = (@pair else panic("only a pair is sent anything")).links.of(receiver)
  edit link = @links.get_to_edit(id) else return  // It has hung up and gone.
  link.outbox.bytes.extend(more.bytes)
  link.outbox.is_last = link.outbox.is_last or more.is_last
  tx.wake_all(id.changed())
}

fn Relay.start_pair(edit self, edit tx: Tx) {
  claim keeps_bytes(old self, self) and identical(@campaign, old @campaign)
  claim every id: LinkId {
    if (old self).is_flushed(id) { @is_flushed(id) }
  }

  if @pair is not none { return }
  client = @waiting.client.first() else return
  server = @waiting.server.first() else return
  @links.at_to_edit(client).enter_pair(:client)
  @links.at_to_edit(server).enter_pair(:server)
  @waiting.client.remove(client)
  @waiting.server.remove(server)
  for id in [client, server] { tx.wake_all(id.changed()) }

  // A void run isn't varied. That might crash a side, and nothing would be learned from it.
  is_void = @links.at(client).has_given_up or @links.at(server).has_given_up
  exchange = Run(@campaign.draft, if is_void { none } else { @campaign.next_trial() })
  @pair = Pair {
    links: PerSide { client, server },
    deadline: Clock.monotonic() + @timeout,
    read_first: exchange.planned_receiver(),
    run: Frozen.of(exchange),
    is_void,
  }

  tx.wake_all(progressed)
}

fn Relay.end_pair(edit self, edit tx: Tx) {
  claim keeps_bytes(old self, self)
  claim if old @pair?.is_void == true { identical(@campaign, old @campaign) }
  claim if old @pair is some(ended) {
    @is_flushed(ended.links.client) and @is_flushed(ended.links.server)
  }

  edit pair = @pair else panic("there's a pair to end")
  counts = not pair.is_void
  outcome = pair.run.edit_value(exchange => exchange.finish())
  links = copy pair.links

  @release_held_bytes(edit tx)

  // These steps, and those below, keep the proof quick.
  spec released = self
  prove keeps_bytes(old self, released)
  prove every id: LinkId {
    if @links.get(id) is some(link) { @due_to(id) == link.outbox.bytes }
  }

  prove every id: LinkId {
    if @links.get(id) is some(link) and link.outbox.is_last {
      link.stage is :over or id == links.client or id == links.server
    }
  }

  @pair = none
  if edit @links.get_to_edit(links.client) is some(link) { link.close() }
  if edit @links.get_to_edit(links.server) is some(link) { link.close() }
  for id in [links.client, links.server] { tx.wake_all(id.changed()) }

  prove keeps_bytes(released, self)  // Closing the links drops nothing.
  prove every id: LinkId {
    if @links.get(id) is some(link) and link.outbox.is_last { link.stage is :over }
  } by {
    cases id == links.client or id == links.server
  }

  // allow(slow-guard): the check is as large as one run's messages, and is made once for each run.
  if counts { @campaign.edit_value(state => state.record(outcome)) }
  tx.wake_all(progressed)
  @start_pair(edit tx)
}
