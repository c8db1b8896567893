// The lines that services and the relay send each other. A line is a few words, and may end with a
// colon and a body, which the relay passes on without looking at it.

pub const max_body_size = 64 << 10
pub const max_line_size = max_body_size + 256
const max_slots = 256
const default_timeout = 30s
const max_timeout = 1h

// Calls are numbered in order of arrival. A worker knows a call's number as its job's.
pub type CallId = distinct Int

// A service's name, or the tag by which a caller tells its calls apart.
pub type Name = Text where 1 <= it.size <= 64 and it.bytes.all(is_name_byte)

// Some clients end a line at a control character such as CR, so with one a body could pass for a
// message from the relay.
pub type Body = Text where it.size <= max_body_size and it.bytes.all(b => b >= ' ' or b == '\t')

// How many jobs a worker takes at once.
pub type Slots = Int where 1 <= it <= max_slots

fn is_name_byte(byte: u8) -> Bool { byte is 'a'..='z' | 'A'..='Z' | '0'..='9' | '_' | '-' | '.' }

pub data Order {
  tag: Name,
  service: Name,
  wants_answer: Bool,  // false for a cast
  parent: CallId?,     // the job that prompted the call, or none if it begins a request
  timeout: Duration,
  body: Body,
}

pub type Command =
  | serve(service: Name, slots: Slots)
  | call(Order)
  | reply(job: CallId, body: Body)
  | cancel(job: CallId, tag: Name)
  | retire

pub fn parse_command(line: [u8]) -> Command? {
  (head, rest) = (try line.utf8()).cut(':')
  body = try Body.of(rest else "")
  words = head.words().list()
  match words {
    ["serve", service, slots] if rest is none =>
      :serve(try Name.of(service), try Slots.of(try parse_number(slots)))
    ["call" | "cast", ..] => :call(try parse_order(words, body))
    ["reply", job] => :reply(try parse_id(job), body)
    ["cancel", job, tag] if rest is none => :cancel(try parse_id(job), try Name.of(tag))
    ["retire"] if rest is none => :retire
    else => none
  }
}

// Reads `call|cast TAG SERVICE [for=JOB] [timeout=MS]`.
fn parse_order(words: [Str], body: Body) -> Order? {
  [verb, tag, service, ..] = words else return none
  var parent: CallId? = none, timeout: Duration? = none
  for option in words[3..] {
    match option.cut('=') {
      ("for", some(value)) if parent is none => parent = try parse_id(value)
      ("timeout", some(value)) if timeout is none => timeout = try parse_timeout(value)
      else => return none
    }
  }

  Order {
    tag: try Name.of(tag),
    service: try Name.of(service),
    wants_answer: verb == "call",
    parent,
    timeout: timeout else default_timeout,
    body,
  }
}

fn parse_timeout(word: Str) -> Duration? {
  timeout = Duration.from_ms(try parse_number(word))
  if 0s < timeout <= max_timeout { timeout } else { none }
}

pub fn parse_number(word: Str) -> Int? { Int.of(try word.parse_digits(10)) }

pub fn parse_id(word: Str) -> CallId? { CallId(try parse_number(word)) }

// Why a call that the relay took got no answer.
pub type Failure = timed_out | worker_left | caller_left | canceled

// Why the relay didn't take a call.
pub type Refusal = unknown_job | too_many_calls | queue_full | out_of_memory

pub type Message =
  | serving(service: Name)
  | retiring(service: Name)
  | accepted(tag: Name)
  | refused(tag: Name, reason: Refusal)
  | job(id: CallId, body: Frozen<Body>, deadline: MonotonicTime)
  | answer(tag: Name, request: CallId, body: Body)
  | failed(tag: Name, request: CallId, reason: Failure)

// About how many bytes it takes, to hold or to send.
pub fn Message.size(self) -> Size {
  64 + match self {
    :job(_, body, _) => body.value.size
    :answer(_, _, body) => body.size
    else => 0
  }
}

pub fn Message.line(self) -> Text {
  match self {
    :serving(service) => "serving {service}\n"
    :retiring(service) => "retiring {service}\n"
    :accepted(tag) => "accepted {tag}\n"
    :refused(tag, reason) => "refused {tag} {reason.name}\n"
    :job(id, body, _) => "job {Int(id)} :{body.value}\n"
    :answer(tag, request, body) => "answer {tag} {Int(request)} :{body}\n"
    :failed(tag, request, reason) => "failed {tag} {Int(request)} {reason.name}\n"
  }
}

// A mistake that ends the connection.
pub type Misuse = bad_line | already_serving | not_serving | unknown_job | too_slow
