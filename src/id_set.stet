// A set of IDs that can be gone through in order, starting from any ID. Nothing that it does takes
// longer for having more of them.
import shared_state { Table, Visitor }
import ./wire { CallId }

const word_size = 64
const top_level = 10  // 64 to the power of 11 is more than any ID.

// A word at level 0 has a bit for each of 64 IDs, and one at a higher level has a bit for each of
// 64 words below it. Empty words are left out. A level's first word has no bit above it, since a
// search never has to come down to it.
pub type IdSet { words: Table<(Int, Int), u64> = Table() }

pub fn IdSet.new() -> IdSet { IdSet {} }

pub fn IdSet.visit_tables(edit self, edit visitor: Visitor) { @words.visit(edit visitor) }

pub fn IdSet.add(edit self, id: CallId) {
  var at = Int(id)
  for level in 0..=top_level {
    edit word = @words.get_or_insert((level, at / word_size), 0)
    was_empty = word == 0
    word |= bit(at)
    at /= word_size
    if not was_empty or at == 0 { return }
  }
}

// The ID has to be in the set.
pub fn IdSet.remove(edit self, id: CallId) {
  var at = Int(id)
  for level in 0..=top_level {
    key = (level, at / word_size)
    rest = @words.at(key) & ~bit(at)
    if rest != 0 { return @words.put(key, rest) }
    @words.remove(key)
    at /= word_size
    if at == 0 { return }
  }
}

pub fn IdSet.first_after(self, id: CallId) -> CallId? {
  var at = Int(id)
  for level in 0..=top_level {
    later = (@words.get((level, at / word_size)) else 0) & ~(bit(at) | (bit(at) - 1))
    at /= word_size
    if later != 0 {
      return @first_under(level, at * word_size + later.trailing_zeros())
    }
  }

  none
}

// The first ID that this level's bit `at` stands for.
fn IdSet.first_under(self, level: Int, at: Int) -> CallId {
  var first = at
  for below in reverse 0..level {
    first = first * word_size + @words.at((below, first)).trailing_zeros()
  }

  CallId(first)
}

fn bit(at: Int) -> u64 { u64(1) << (at % word_size) }
