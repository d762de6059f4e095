// Moves bytes between one implementation's socket and the shared state.
import net
import shared_state { change }
import tasks
import server/listener
import ./relay { LinkId, Outbox, Shared }
import ./side { Side }

const read_size = 64 << 10
const shutdown_check_interval = 500ms

// More than the system holds for a connection that isn't being read. It keeps one that never stops
// sending from shutting out its peer.
const max_early_size = 8 << 20

// The least time that a side has to read what's left for it once its pair has ended.
const last_read_time = 30s

pub const options: listener.Options = listener.Options {
  shutdown_timeout: 4s,
  files_per_connection: 0,
  memory_per_connection: 128 << 10,
  limits: tasks.Limits { cpu: :per_slice(10s), memory: 256 << 20 },
  http: true,  // A draft may look like TLS or STUN, and what can't be parsed has to pass through.
}

unique type Member { id: LinkId } cleanup leave(id)

fn leave(id: LinkId) { change(Shared, (state, tx) => state.leave(edit tx, id)) }

// Nothing here calls `mark_idle`, since a shutdown may cancel an idle session with bytes still to
// be written to it. Each wait for the socket looks out for a shutdown instead.
pub fn handle_connection(edit connection: listener.Connection, side: Side, timeout: Duration) {
  claim never uses read_more except [hand_over_piece]
  claim never uses hand_over except [hand_over_piece]

  member = Member { id: change(Shared, (state, tx) => state.join(edit tx, side)) }
  id = member.id
  if not wait_for_peer(edit connection, id, timeout) { return }
  if is_read_first(id) { read_early_input(edit connection, id) }

  // A write's usual limit would cut off a side that pauses within a long timeout.
  patience = shared_state.read(Shared, state => state.longest_pair()) + last_read_time

  // Reading goes on during a write, or two sides that both write before they read would deadlock.
  socket = connection.socket
  _ = tasks.all(
    () => read_input(edit connection, id),
    () => tasks.idle_write_timeout(patience, () => write_output(socket, id)),
  )
}

// Returns false if the connection gave up first, or the relay is shutting down.
fn wait_for_peer(edit connection: listener.Connection, id: LinkId, timeout: Duration) -> Bool {
  var deadline = Clock.monotonic() + forever
  while not listener.is_draining() and Clock.monotonic() < deadline {
    interval = min(shutdown_check_interval, deadline - Clock.monotonic())
    match connection.wait_for(id.changed(), interval, () => has_peer(id)) {
      :condition_met => return true
      :timed_out => {}
      :peer_closed => {
        // One that has sent something may only have closed its sending side, to await the answer.
        if connection.buffered_size() == 0 { break }
        buffer_the_rest(edit connection)
        change(Shared, (state, _) => state.close_early(id, connection.buffered()))
        deadline = Clock.monotonic() + timeout
      }
    }
  }

  has_peer(id)
}

// The peer has closed, so this only takes what the system already holds.
fn buffer_the_rest(edit connection: listener.Connection) {
  loop {
    connection.fill_buffer() catch _ { return }
  }
}

fn has_peer(id: LinkId) -> Bool {
  shared_state.read(Shared, state => state.stage(id) is not :waiting)
}

fn is_read_first(id: LinkId) -> Bool { shared_state.read(Shared, state => state.is_read_first(id)) }

fn is_over(id: LinkId) -> Bool { shared_state.read(Shared, state => state.stage(id) is :over) }

fn may_read(id: LinkId) -> Bool { shared_state.read(Shared, state => not state.must_pause(id)) }

// Hands over what has already arrived. It never waits, since the peer is waiting for it. If the
// connection has ended, `read_input` finds that out again.
fn read_early_input(edit connection: listener.Connection, id: LinkId) {
  claim before hand_over_piece(_, link, _) { link == id and hand_over_piece never failed _ }

  var size = 0
  while size < max_early_size {
    piece_size = hand_over_piece(edit connection, id, 0s) catch _ { break }
    if piece_size == 0 { break }
    size += piece_size
  }

  change(Shared, (state, tx) => state.end_early_input(edit tx, id))
}

// This doesn't fail, since that would cancel the writing.
fn read_input(edit connection: listener.Connection, id: LinkId) {
  claim never fails
  claim before hand_over_piece(_, link, _) { link == id and hand_over_piece never failed _ }

  while id.changed().wait_until(forever, () => may_read(id)) and not is_over(id) {
    _ = hand_over_piece(edit connection, id, shutdown_check_interval) catch reason {
      return if reason is :closed | :aborted {
        change(Shared, (state, tx) => state.hang_up(edit tx, id))
      } else {
        change(Shared, (state, tx) => state.cut_off(edit tx, id))
      }
    }
  }
}

// Reads what comes in time, hands it over, and returns its size.
fn hand_over_piece(edit connection: listener.Connection, id: LinkId, timeout: Duration) -> Size {
  // Each piece that's read is handed over once, as it is, before the next is read.
  claim before hand_over(link, bytes) {
    link == id
      and hand_over.calls.size + 1 == read_more.calls.size
      and last read_more returned piece
      and piece == bytes
  }

  claim before read_more(_, _, _) { hand_over.calls.size == read_more.calls.size }
  claim read_more failed _ or hand_over.calls.size == read_more.calls.size

  bytes = read_more(edit connection, id, timeout)
  hand_over(id, bytes)
  bytes.size
}

fn hand_over(id: LinkId, bytes: [u8]) {
  if not bytes.is_empty() {
    change(Shared, (state, tx) => state.receive(edit tx, id, bytes))
  }
}

// Returns no bytes if none came in time. In a shutdown it only takes what has already arrived.
fn read_more(edit connection: listener.Connection, id: LinkId, timeout: Duration) -> List<u8> {
  claim if succeeds { connection.consumed == old connection.consumed + result }
  claim if fails { connection.consumed == old connection.consumed }

  is_draining = listener.is_draining()
  patience = if is_draining { 0s } else { timeout }
  match connection.wait_for_input_or(id.changed(), patience, () => is_over(id)) {
    :input => connection.read_some(read_size)
    :timed_out if is_draining => fail listener.EndReason.draining
    :timed_out | :condition_met => []
  }
}

fn write_output(socket: net.ConnId, id: LinkId) {
  // Each outbox is written once, as it is, before the next is taken, until a write fails.
  claim before Net.write(_, bytes) {
    Net.write.calls.size + 1 == take_output.calls.size
      and last take_output(id) returned outbox
      and outbox.bytes == bytes
  }

  claim if every Net.write(_, _) returned answer { answer is :sent } {
    Net.write.calls.size == take_output.calls.size
  }

  claim before Net.shutdown(_) { last take_output(id) returned outbox and outbox.is_last }

  var is_reading = true
  while id.changed().wait_until(forever, () => has_output(id)) {
    invariant if is_reading {
      Net.write.calls.size == take_output.calls.size
    } else {
      any Net.write(_, _) returned answer { answer is not :sent }
    }

    outbox = take_output(id)

    // Once a write has failed, the rest is dropped so that it doesn't hold up the other side.
    is_reading = is_reading and Net.write(socket, outbox.bytes) is :sent
    if outbox.is_last { return Net.shutdown(socket) }
  }
}

fn take_output(id: LinkId) -> Outbox {
  change(Shared, (state, tx) => state.take_output(edit tx, id))
}

fn has_output(id: LinkId) -> Bool { shared_state.read(Shared, state => state.has_output(id)) }

// The relay has no words of its own in the draft's protocol.
pub fn say_nothing(_socket: net.Conn, _reason: listener.EndReason) {}
