// What an observer can ask.
import ./wire { CallId }

pub const max_line_size = 256
pub const usage = "watch MS | unwatch | slowest | path ID | tree ID | blame ID|all"

pub type Scope = one(CallId) | all

pub type Query =
  | watch(threshold: Duration)
  | unwatch
  | slowest
  | path(CallId)
  | tree(CallId)
  | blame(Scope)

pub fn parse(line: [u8]) -> Query? {
  match (try line.utf8()).words().list() {
    ["watch", ms] => :watch(Duration.from_ms(try wire.parse_number(ms)))
    ["unwatch"] => :unwatch
    ["slowest"] => :slowest
    ["path", id] => :path(try wire.parse_id(id))
    ["tree", id] => :tree(try wire.parse_id(id))
    ["blame", scope] => :blame(try parse_scope(scope))
    else => none
  }
}

fn parse_scope(word: Str) -> Scope? {
  if word == "all" { :all } else { :one(try wire.parse_id(word)) }
}
