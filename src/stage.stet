// How far a peer has got on its way out. Retiring isn't a stage, since it's the worker's own choice
// and lasts through all of them.

// A peer that has left is told nothing new, and loses its jobs. One that has hung up will send no
// more commands, and loses its own calls too. One that's too slow has lost what was in its outbox.
pub table Stage        | has_left: Bool | has_hung_up: Bool | is_too_slow: Bool {
  connected            | false          | false             | false
  unwritable           | false          | false             | false  // Its lines still count.
  too_slow             | true           | false             | true
  hung_up              | true           | true              | false  // It's still sent its outbox.
  too_slow_and_hung_up | true           | true              | true
  closed               | true           | true              | false  // Its connection has ended.
}

// What moves a peer on. These can come in any order, and more than once.
pub type Setback = failed_write | cut_off | hang_up | close

pub table Stage.after(self, setback: Setback) -> Stage {
  :closed                                | _             => :closed
  _                                      | :close        => :closed
  :connected                             | :failed_write => :unwritable
  _                                      | :failed_write => self
  :connected or :unwritable or :too_slow | :cut_off      => :too_slow
  :hung_up or :too_slow_and_hung_up      | :cut_off      => :too_slow_and_hung_up
  :connected or :unwritable or :hung_up  | :hang_up      => :hung_up
  :too_slow or :too_slow_and_hung_up     | :hang_up      => :too_slow_and_hung_up
}
