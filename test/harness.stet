// Ways for the scripts to start the built relay, and to talk to it on real sockets.
import exec
import net
import settings
import tasks
import unix
import server/listener

pub const max_calls = 10_000
pub const max_body_size = 65_536
pub const max_slots = 256
pub const longest_name: Text = "s".repeat(64)
const never_woken = tasks.Notify.new()

pub type Relay { process: exec.Child, pub readonly port: net.Port, pub readonly tap_port: net.Port }

pub fn relay_command(options: [Text]) -> exec.Command {
  exec.any_program(Env.get("PROGRAM") else panic("PROGRAM isn't set"), options)
}

fn Relay.start(variables: List<exec.EnvVar>) -> Relay {
  port = settings.port("PORT") else panic("PORT isn't set")
  tap_port = net.Port.of(Int(port) + 1) else panic("PORT is too high")
  command = relay_command(["--listen", "127.0.0.1:{port}", "--tap", "127.0.0.1:{tap_port}"])
  :started(process) = exec.start(command, exec.Start {
    output: :pipe,
    error: :pipe,
    settings: variables,
  }) else panic("the relay didn't start")

  output = Exec.stream(process, :output) else panic("the relay has no output")
  var printed = List<u8>()
  while printed.count(byte => byte == '\n') < 2 {
    printed.extend(output.next() else panic("the relay didn't start"))
  }

  Relay { process, port, tap_port }
}

// Passes the relay's log on until the relay has stopped, and checks that it has no panic.
fn Relay.check_log(self) {
  log = Exec.stream(@process, :error) else panic("the relay has no log")
  while log.next() is some(part) {
    for line in part.utf8_lossy().lines() { Log.line("{line}") }
    check(not part.contains("Panic at"), "the relay panicked")
  }
}

fn Relay.stop(self) {
  // On Windows, :term is a kill.
  stopped = exec.stop(@process, :term, 10s)
  check(stopped is :exited(0) or Process.system() is :windows, "the relay didn't stop cleanly")
}

pub fn with_relay<R: Owned, E>(
  variables: List<exec.EnvVar> = [],
  run: fn(Relay) -> R fails E,
) -> R {
  relay = Relay.start(variables)
  (outcome, _) = tasks.all(
    () => {
      returned = run(relay)
      relay.stop()
      returned
    },
    () => relay.check_log() catch _ { check(tasks.is_canceled(), "the log couldn't be read") },
  )
  outcome
}

pub fn with_small_relay<E>(memory: Setting = "64M", run: fn(Relay) fails E) {
  with_relay([exec.EnvVar { name: "STET_MEMORY", value: memory }], run)
}

pub type Client { socket: net.Conn, connection: listener.Connection }

pub fn Client.new(port: net.Port) -> Client {
  socket = net.connect("127.0.0.1", port)
  connection = listener.wrap_outgoing(socket.id(), 60s)
  Client { socket, connection }
}

// It never reads while it writes, as the plainest client wouldn't.
pub fn Client.send(edit self, line: Str) { @send_part("{line}\n") }

pub fn Client.send_part(edit self, text: Str) {
  @connection.send(text)
  @connection.flush()
}

// Holds the line back while there's more input to read, so that a busy peer writes in batches.
pub fn Client.send_soon(edit self, line: Str) { @connection.send("{line}\n") }

// Follows the lines with a call that's always refused, since there's no job 0, and so shows when
// they've been carried out. Returns what arrives before that refusal, and its reason.
fn Client.send_with_marker(edit self, lines: Str) -> (List<Text>, Text) {
  @send("{lines}call last none for=0")
  var heard = List<Text>()
  loop {
    line = @receive()
    if line.strip_prefix("refused last ") is some(reason) { return (heard, reason) }
    heard.push(line)
  }
}

// Sends lines, and returns all that arrives until the relay has carried them out.
pub fn Client.exchange(edit self, lines: Str) -> List<Text> { @send_with_marker(lines).0 }

// Sends lines that get no reply and don't fill the memory, and waits until the relay has taken
// them.
pub fn Client.send_all(edit self, lines: Str) {
  (heard, reason) = @send_with_marker(lines)
  check(heard.is_empty() and reason == "unknown_job", "a call wasn't taken")
}

pub fn Client.leave(self) { Net.close(@socket) }

pub fn Client.stop_sending(self) { Net.shutdown(@socket) }

pub fn Client.receive(edit self) -> Text { @connection.read_line(2 * max_body_size).utf8_lossy() }

pub fn Client.has_input_within(edit self, time: Duration) -> Bool {
  @connection.wait_for_input_or(never_woken, time, () => false) is :input
}

// Whether the relay ends the connection within a second, with nothing more to read.
pub fn Client.is_closed(edit self) -> Bool {
  _ = @has_input_within(1s) catch reason { return reason is :closed }
  false
}

// Reads a line that has to be of this kind, and returns the number that's its word at `at`.
pub fn Client.receive_number(edit self, kind: Str, at: Int = 1) -> Int {
  line = @receive()
  check(line.starts_with("{kind} "), "expected {kind}, and got {line.first_bytes(80)}")
  line.words().get(at)?.to_int() else panic("no number")
}

pub fn Client.ask(edit self, question: Str) -> List<Text> {
  @send(question)
  var lines = List<Text>()
  loop {
    line = @receive()
    if line == "end" { return lines }
    lines.push(line)
  }
}

pub fn new_worker(port: net.Port, service: Str, slots: Int = max_slots) -> Client {
  var worker = Client(port)
  worker.send("serve {service} {slots}")
  check(worker.receive() == "serving {service}", "a worker wasn't taken on")
  worker
}

pub fn check(is_right: Bool, problem: Str) {
  if is_right { return }
  Log.line("{problem}")
  panic("a check failed")
}

// For a check of timing. A noisy machine can spoil any one try, but a real fault spoils them all.
// `passes` is given the number of the try.
pub fn check_some_try<E>(tries: Size, problem: Str, passes: fn(Int) -> Bool fails E) {
  for attempt in 0..tries {
    if passes(attempt) { return }
  }

  check(false, problem)
}

// Casts the largest bodies to 40 services that have no workers, as fast as the relay can take them,
// until the memory is full. Returns how many were accepted before one was refused.
pub fn fill_with_casts(port: net.Port) -> Int {
  var sender = Client(port), accepted = 0
  body = "x".repeat(max_body_size)
  casts = List.filled_by(40, service => "cast t idle{service} timeout=600000 :{body}")
  burst = casts.join("\n")
  loop {
    sender.send(burst)
    for outcome in casts.map(_ => sender.receive()) {
      if outcome == "refused t out_of_memory" { return accepted }
      check(outcome == "accepted t", "a cast got {outcome}")
      accepted += 1
    }
  }
}

// Calls services s0, s1 and so on in turn, which have no workers, until the memory is full. Returns
// how many calls each took. A call's tag is its service's name.
pub fn fill_with_calls(
  edit caller: Client,
  service_count: Size,
  body_size: Size = 0,
  timeout: Duration = 10m,
) -> List<Int> {
  var taken = List.filled(service_count, 0), sent = 0
  rest = "timeout={timeout.ms()} :{"x".repeat(body_size)}"
  batch_size = if body_size < 1000 { 100 } else { 1 }
  loop {
    batch = List.filled_by(batch_size, n => (sent + n) % service_count)
    sent += batch_size
    for service in batch { taken[service] += 1 }
    refusals = caller.exchange(batch.map(service => "call s{service} s{service} {rest}\n").join(""))
    for line in refusals {
      ["refused", tag, "out_of_memory"] = line.words().list() else panic("a call got another line")
      taken[tag[1..].to_int() else panic("no such service")] -= 1
    }

    if not refusals.is_empty() { return taken }
  }
}

// The job makes `count` calls at once, which the spoke answers.
pub fn fan_out(edit hub: Client, job: Int, edit spoke: Client, service: Str, count: Int) {
  for tag in 0..count { hub.send("call t{tag} {service} for={job}") }
  for _ in 0..count { spoke.send("reply {spoke.receive_number("job")}") }
  for _ in 0..count { _ = hub.receive_number("answer", at: 2) }
}

// Runs requests that have this many calls each, and returns the number of the last. In each, one
// job makes all the other calls at once, to `service`.
pub fn run_requests(
  port: net.Port,
  count: Int,
  calls_each: Int,
  service: Str = longest_name,
) -> Int {
  var caller = Client(port), hub = new_worker(port, "hub")
  var spoke = new_worker(port, service), job = 0
  for _ in 0..count {
    caller.send("call t hub")
    job = hub.receive_number("job")
    fan_out(edit hub, job, edit spoke, service, calls_each - 1)
    hub.send("reply {job}")
    check(caller.receive_number("answer", at: 2) == job, "a call got the wrong answer")
  }

  job
}

// Asks again and again, until it's canceled.
pub fn keep_asking(port: net.Port, questions: [Text], count: Size) {
  _ = tasks.map_index(count, _ => {
    var observer = Client(port)
    loop {
      for question in questions { _ = observer.ask(question) }
    }
  }) catch _ {
    check(tasks.is_canceled(), "an observer that kept up was dropped")
  }
}

// Serves, and answers each job at once, until it's canceled.
pub fn keep_answering(port: net.Port, service: Str, slots: Int = max_slots) {
  {
    var worker = new_worker(port, service, slots)
    loop { worker.send_soon("reply {worker.receive_number("job")}") }
  } catch _ {
    check(tasks.is_canceled(), "a worker that kept up was dropped")
  }
}

// The worker calls its own service, and answers itself.
pub fn make_call(edit worker: Client, service: Str) {
  worker.send("call t {service}")
  worker.send("reply {worker.receive_number("job")}")
  _ = worker.receive_number("answer", at: 2)
}

// The peers of running requests, which end if it's dropped.
pub type Outage { caller: Client, pub worker: Client, service: Text }

pub fn Outage.new(port: net.Port, service: Str) -> Outage {
  Outage { caller: Client(port), worker: new_worker(port, service), service }
}

// Begins a request whose job makes `count` calls to a service with no worker. Returns its number.
pub fn Outage.begin(edit self, dead_service: Str, count: Size) -> Int {
  @caller.send("call t {@service} timeout=600000")
  job = @worker.receive_number("job")
  @worker.send_all("call t {dead_service} for={job} timeout=600000\n".repeat(count))
  job
}
