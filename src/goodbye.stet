// The `bye` that ends a connection, on either port.
import net
import tasks
import server/listener
import ./wire { Misuse }

const discard_size = 16 << 10

// Why a connection ends.
pub type Parting = retired | misuse(Misuse) | ended(listener.EndReason)

// Returns none if the connection is past saying anything on.
fn Parting.word(self) -> Str? {
  match self {
    :retired => "retired"
    :misuse(misuse) => misuse.name
    :ended(:full) => "full"
    :ended(:draining) => "stopping"
    :ended(:idle) => "idle"
    :ended(:too_long) => "too_long"
    :ended(:stopped(_) | :closed | :aborted) => none
  }
}

fn Parting.line(self) -> Text? { "bye {try @word()}\n" }

// The listener calls this whenever a connection ends, unless its handler returned normally.
pub fn send(socket: net.Conn, reason: listener.EndReason) {
  _ = Net.write(socket, Parting.ended(reason).line() else return)
}

// The listener only waits a moment before it closes the socket. If a slow reader sent anything
// after that, it would be reset, and lose what hadn't reached it. So this waits until the `bye` has
// been delivered, or the peer has stalled for `timeout`.
pub fn deliver(edit connection: listener.Connection, parting: Parting, timeout: Duration) {
  socket = connection.socket
  connection.send(parting.line() else return)
  connection.flush()
  connection.mark_idle()
  Net.shutdown(socket)
  tasks.cancel_when(() => wait_until_delivered(socket, timeout), () => discard_input(socket))
}

fn wait_until_delivered(socket: net.ConnId, timeout: Duration) {
  var left = Net.unacked_bytes(socket), last_progress = Clock.monotonic()
  while left > 0 and Clock.monotonic() - last_progress < timeout {
    if tasks.sleep(50ms) is not :woke { return }
    before = replace(edit left, Net.unacked_bytes(socket))
    if left < before { last_progress = Clock.monotonic() }
  }
}

// Without this, a dropped worker that replies to each job before it reads the next could block, and
// never get to its `bye`.
pub fn discard_input(socket: net.ConnId) {
  var input = List<u8>()
  while Net.read(socket, edit input, discard_size) is :ok(_) and tasks.yield_now() { input.clear() }
}
