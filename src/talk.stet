// Moves bytes between one implementation's socket and the shared state.
import net
import shared_state { change }
import tasks
import server/listener
import ./relay { LinkId, Shared }
import ./side { Side }

const read_size = 64 << 10
const shutdown_check_interval = 500ms

pub const options: listener.Options = listener.Options {
  shutdown_timeout: 4s,
  files_per_connection: 0,
  memory_per_connection: 128 << 10,
  limits: tasks.Limits { cpu: :per_slice(10s), memory: 256 << 20 },
  http: true,  // A draft may look like TLS or STUN, and what can't be parsed has to pass through.
}

unique type Member { id: LinkId } cleanup leave(id)

fn leave(id: LinkId) { change(Shared, (state, tx) => state.leave(edit tx, id)) }

pub fn handle_connection(edit connection: listener.Connection, side: Side, timeout: Duration) {
  member = Member { id: change(Shared, (state, tx) => state.join(edit tx, side)) }
  id = member.id
  if not wait_for_peer(edit connection, id, timeout) { return }

  // Reading goes on during a write, or two sides that both write before they read would deadlock.
  socket = connection.socket
  _ = tasks.all(() => read_input(edit connection, id), () => write_output(socket, id))
}

// Returns false if the connection gave up first.
fn wait_for_peer(edit connection: listener.Connection, id: LinkId, timeout: Duration) -> Bool {
  connection.mark_idle()
  while not listener.is_draining() {
    match connection.wait_for(id.changed(), shutdown_check_interval, () => has_peer(id)) {
      :condition_met => return true
      :timed_out => {}
      :peer_closed => {
        // One that has sent something may only have closed its sending side, to await the answer.
        patience = if connection.buffered_size() > 0 { timeout } else { 0s }
        return id.changed().wait_until(patience, () => has_peer(id))
      }
    }
  }

  false
}

fn has_peer(id: LinkId) -> Bool {
  shared_state.read(Shared, state => state.stage(id) is not :waiting)
}

fn is_over(id: LinkId) -> Bool { shared_state.read(Shared, state => state.stage(id) is :over) }

fn may_read(id: LinkId) -> Bool { shared_state.read(Shared, state => not state.must_pause(id)) }

fn read_input(edit connection: listener.Connection, id: LinkId) {
  while id.changed().wait_until(forever, () => may_read(id)) and not is_over(id) {
    bytes = read_more(edit connection, id) catch reason {
      if reason is not :closed | :aborted { fail reason }
      return change(Shared, (state, tx) => state.hang_up(edit tx, id))
    }

    change(Shared, (state, tx) => state.receive(edit tx, id, bytes))
  }
}

// Returns no bytes if the pair ended first.
fn read_more(edit connection: listener.Connection, id: LinkId) -> List<u8> {
  connection.mark_idle()
  woken_by = connection.wait_for_input_or(id.changed(), forever, () => is_over(id))
  if woken_by is :input { connection.read_some(read_size) } else { [] }
}

fn write_output(socket: net.ConnId, id: LinkId) {
  var is_reading = true
  while id.changed().wait_until(forever, () => has_output(id)) {
    outbox = change(Shared, (state, tx) => state.take_output(edit tx, id))

    // Once a write has failed, the rest is dropped so that it doesn't hold up the other side.
    is_reading = is_reading and Net.write(socket, outbox.bytes) is :sent
    if outbox.is_last { return Net.shutdown(socket) }
  }
}

fn has_output(id: LinkId) -> Bool { shared_state.read(Shared, state => state.has_output(id)) }

// The relay has no words of its own in the draft's protocol.
pub fn say_nothing(_socket: net.Conn, _reason: listener.EndReason) {}
