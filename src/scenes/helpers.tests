// What the scenes share. A scene runs the real main on a simulated network and clock, so a wait
// takes no time and a race can be repeated.
import net
import server/listener
import server/scenarios { connect_to, wait, write_bytes }
import /src/main
import /test/fields { micros }

pub fn with_relay(keep_from: Str = "0s", scenario: fn()) {
  settings = ["--listen", "127.0.0.1:8090", "--tap", "127.0.0.1:7001", "--keep-from", keep_from]
  scenarios.run(main.main, settings: settings, () => {
    connect_to("observer", 7001)
    scenario()
  })
}

// Sends text on the named connection, which stays open, and returns what arrives. That takes
// just over 100 ms.
pub fn send(connection: Str, text: Str) -> Text {
  write_bytes(connection, text, 100ms).bytes().utf8_lossy()
}

// Sends text, and returns when that was by the simulated clock, in milliseconds.
pub fn send_at(connection: Str, text: Str) -> Int {
  at = Clock.now().ms()
  _ = send(connection, text)
  at
}

// Sends text that has to end the connection, and returns all that arrives before it does.
pub fn send_last(connection: Str, text: Str) -> Text {
  reply = write_bytes(connection, text, 100ms)
  expect reply.is_closed()
  reply.bytes().utf8_lossy()
}

pub fn receive(connection: Str) -> Text { send(connection, "") }

pub fn is_closed(connection: Str) -> Bool { write_bytes(connection, "", 100ms).is_closed() }

// Connects a worker, on a connection that's named after its service.
pub fn serve(service: Str, slots: Int = 1) {
  expect send(service, "serve {service} {slots}\n") == "serving {service}\n"
}

// A line that calls the service, with a timeout that no test reaches.
pub fn long_call(tag: Str, service: Str) -> Text { "call {tag} {service} timeout=600000\n" }

pub fn call_fraud(tags: [Text]) {
  _ = send("ann", tags.map(tag => long_call(tag, "fraud")).join(""))
}

// The lines of the observer's reply, without its `end`.
pub fn ask(question: Str) -> List<Text> {
  var lines = send("observer", "{question}\n").lines().map(line => Text(line))
  expect lines.pop() == "end"
  lines
}

// The numbers of the requests in the lines that begin with this word.
pub fn ids_in(lines: [Text], word: Str) -> List<Int> {
  lines.filter_map(line => line.strip_prefix("{word} ")?.cut(' ').0.to_int())
}

// The service's queueing and work together in request 1, in microseconds.
pub fn blame_of(service: Str) -> Int {
  reply = send("observer", "blame 1\n")
  line = reply.lines().first_where(each => each.starts_with("blame {service} ")) else return 0
  micros(line, "queue") + micros(line, "work")
}

pub fn what_if(question: Str) -> Text { copy send("observer", "whatif {question}\n").lines()[1] }

// A connection that reads only when it's asked to, whereas `send` reads all that arrives.
pub type RawPeer { pub socket: net.Conn, pub connection: listener.Connection }

pub fn RawPeer.new() -> RawPeer {
  socket = net.connect("127.0.0.1", 8090)
  connection = listener.wrap_outgoing(socket.id(), 60s)
  RawPeer { socket, connection }
}

pub fn RawPeer.send(edit self, text: Str) {
  @connection.send(text)
  @connection.flush()
  wait(10ms)
}

pub fn RawPeer.receive_line(edit self) -> Text { @connection.read_line(70_000).utf8_lossy() }

// How many large jobs or answers a peer has yet to read.
pub type Backlog = Int where 0 <= it <= 5
