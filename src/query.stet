// What an observer can ask.
import ./wire { CallId }

pub const max_line_size = 256
pub const usage = "path ID | tree ID"

pub type Query = path(CallId) | tree(CallId)

pub fn parse(line: [u8]) -> Query? {
  match (try line.utf8()).words().list() {
    ["path", id] => :path(try wire.parse_id(id))
    ["tree", id] => :tree(try wire.parse_id(id))
    else => none
  }
}
