// What an observer can ask.
import ./estimate { Percent }
import ./wire { CallId, Name }

pub const max_line_size = 256

pub const usage = "watch MS | watch MS live | unwatch | slowest | running | stuck MS | "
  + "path ID | tree ID | blame ID|all | whatif ID|all SERVICE PERCENT"

pub type Scope = one(CallId) | all

pub type Query =
  | watch(threshold: Duration, is_live: Bool)
  | unwatch
  | slowest
  | running
  | stuck(min_age: Duration)
  | path(CallId)
  | tree(CallId)
  | blame(Scope)
  | what_if(Scope, service: Name, percent: Percent)

pub fn parse(line: [u8]) -> Query? {
  match (try line.utf8()).words().list() {
    ["watch", ms] => :watch(try parse_ms(ms), false)
    ["watch", ms, "live"] => :watch(try parse_ms(ms), true)
    ["unwatch"] => :unwatch
    ["slowest"] => :slowest
    ["running"] => :running
    ["stuck", ms] => :stuck(try parse_ms(ms))
    ["path", id] => :path(try wire.parse_id(id))
    ["tree", id] => :tree(try wire.parse_id(id))
    ["blame", scope] => :blame(try parse_scope(scope))
    ["whatif", scope, service, percent] => :what_if(
      try parse_scope(scope),
      try Name.of(service),
      try Percent.of(try wire.parse_number(percent)),
    )
    else => none
  }
}

fn parse_ms(word: Str) -> Duration? { Duration.from_ms(try wire.parse_number(word)) }

fn parse_scope(word: Str) -> Scope? {
  if word == "all" { :all } else { :one(try wire.parse_id(word)) }
}
