// Handles one service's connection: it applies each line to the relay, and sends the outbox.
import net
import shared_state
import tasks
import server/listener
import ./chores
import ./goodbye { Parting }
import ./memory
import ./relay { PeerId, Shared }
import ./tap { Turns }
import ./wire { Misuse }

const read_timeout = 30s
const write_timeout = 30s
const large_line_size = 4 << 10
const max_burst_size = 16 << 10
const output_ended = tasks.Notify.new()

pub const options: listener.Options = listener.Options {
  shutdown_timeout: 4s,
  read_timeout,
  write_timeout,
  files_per_connection: 0,
  // A busy connection looks like one heavy request, and each new one would wait 20 ms behind it.
  queues_new_callers: false,
  memory_per_connection: 512 << 10,
  limits: tasks.Limits { cpu: :per_slice(10s) },
}

// However the connection ends, even in a panic, its Member is dropped, and that runs the cleanup.
unique type Member { peer: PeerId } cleanup leave(peer)

fn leave(peer: PeerId) {
  memory.make_room()
  shared_state.change(Shared, (state, tx) => state.close(edit tx, peer))
}

pub fn handle_connection(edit connection: listener.Connection) {
  // A service never waits in line with the observers.
  claim never uses Turns

  member = Member { peer: shared_state.change(Shared, (state, _) => state.join()) }
  parting = converse(edit connection, member.peer)

  // A peer that retired or made a mistake may still be busy with its jobs, so its `bye` is seen
  // through here. Any other ending is left to the listener, which calls `goodbye.send`.
  if parting is :ended(reason) and reason is not :too_long { fail reason }
  goodbye.deliver(edit connection, parting, write_timeout)
}

// Reading and writing have a task each. A line that waited for a write would be timed late, and its
// sender blamed for that.
fn converse(edit connection: listener.Connection, peer: PeerId) -> Parting {
  socket = connection.socket
  (parting, _) = tasks.all(
    () => listen_to(edit connection, peer),
    () => {
      as_cleanup(() => send_output(socket, peer))  // A shutdown lets it finish.
      output_ended.derive(Int(peer)).wake_all()
    },
  ) catch Misuse(misuse) {
    return :misuse(misuse)  // The writer fails with `too_slow`, which stops the reader too.
  }

  parting
}

// This doesn't fail, since that would cancel the sending of what the peer is still owed.
fn listen_to(edit connection: listener.Connection, peer: PeerId) -> Parting {
  parting: Parting = apply_lines(edit connection, peer) catch e {
    match e {
      Misuse(misuse) => :misuse(misuse)
      listener.EndReason(reason) => :ended(reason)
    }
  }

  shared_state.change(Shared, (state, tx) => state.hang_up(edit tx, peer))
  tasks.cancel_on_wake(
    output_ended.derive(Int(peer)),
    () => goodbye.discard_input(connection.socket),
  )
  parting
}

fn apply_lines(edit connection: listener.Connection, peer: PeerId) -> Parting {
  var burst_size = 0
  while not has_retired(peer) and read_line(edit connection, peer) is some(line) {
    apply_line(peer, line)

    // The background task has only one task's share of a busy core. A line adds at most one call,
    // so if each line helps, the chores can't fall behind.
    _ = chores.do_chores()

    // Give the others a turn. The writers have to catch up, or a burst of replies would pass for
    // their caller's backlog.
    burst_size += line.size
    if burst_size >= max_burst_size {
      _ = tasks.sleep(0s)
      burst_size = 0
    }

    // A worker may go hours without a job. TCP keepalive drops one that's dead.
    connection.idle_timeout = forever
  }

  :retired
}

fn has_retired(peer: PeerId) -> Bool { shared_state.read(Shared, state => state.has_retired(peer)) }

// Returns none if the peer has retired before the line comes.
//
// When memory is short, the listener ends connections that pause in a large line, which would drop
// workers as they reply. So the start of one is kept here, where the listener doesn't see it.
fn read_line(edit connection: listener.Connection, peer: PeerId) -> List<u8>? {
  var start = List<u8>()
  connection.mark_idle()
  while not connection.buffered().has('\n') {
    if start.size + connection.buffered_size() >= large_line_size {
      // If it grew by steps, what it freed would blur the point at which the memory is full.
      if start.is_empty() { start.reserve(wire.max_line_size + 1) }
      start.extend(connection.buffered())
      connection.skip(connection.buffered_size())
      if start.size > wire.max_line_size + 1 { fail listener.EndReason.too_long }  // 1 is for a CR.
      connection.idle_timeout = read_timeout
      connection.mark_idle()
    }

    if not wait_for_input(edit connection, peer) { return none }
  }

  // `connection.read_line` would end this task's turn after 1 ms. On a busy relay that's too few
  // lines for a steady caller, and the rest would wait in its socket with no timeout running.
  size = connection.buffered().find_or_end('\n')
  start.extend(connection.buffered()[..size])
  connection.skip(size + 1)
  if start.ends_with("\r") { _ = start.pop() }
  if start.size > wire.max_line_size { fail listener.EndReason.too_long }
  start
}

// Returns false if the peer has retired first, as it does when its last call ends.
fn wait_for_input(edit connection: listener.Connection, peer: PeerId) -> Bool {
  if not shared_state.read(Shared, state => state.is_retiring(peer)) {
    connection.fill_buffer()
    return true
  }

  (told, timeout) = (relay.output_for(peer), connection.idle_timeout)
  match connection.wait_for_more_input_or(told, timeout, () => has_retired(peer)) {
    :input => true
    :condition_met => false
    :timed_out => fail listener.EndReason.idle
  }
}

// Runs until the peer has gone, or has hung up and been sent all of its outbox.
fn send_output(socket: net.ConnId, peer: PeerId) {
  loop {
    _ = relay.output_for(peer).wait_until(forever, () => has_output(peer) or has_hung_up(peer))
    if not has_output(peer) { return }
    batch = shared_state.change(
      Shared,
      (state, tx) => state.take_output(edit tx, peer, Clock.monotonic()),
    )
    written = tasks.idle_write_timeout(write_timeout, () => Net.write(socket, batch))
    if written is :sent { continue }
    shared_state.change(Shared, (state, _) => state.note_failed_write(peer))
    if written is :closed { return }  // The lines that it sent before it left still count.
    fail listener.EndReason.aborted
  }
}

fn has_hung_up(peer: PeerId) -> Bool {
  shared_state.read(Shared, state => state.stage_of(peer).has_hung_up)
}

fn has_output(peer: PeerId) -> Bool { shared_state.read(Shared, state => state.has_output(peer)) }

fn apply_line(peer: PeerId, line: [u8]) fails Misuse {
  is_short = memory.wait_for_room()
  command = wire.parse_command(line) else fail Misuse.bad_line
  shared_state.change(Shared, (state, tx) => {
    if state.stage_of(peer).is_too_slow { fail Misuse.too_slow }
    if is_short {
      state.drop_backlogs(edit tx)
      if command is :call(order) { return state.refuse(edit tx, peer, order, :out_of_memory) }
    }

    state.apply(edit tx, peer, command, Clock.monotonic())
  })
}
