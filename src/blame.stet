// Adds up the pieces of critical paths by service.
import ./path
import ./trace { Micros, Trace }

pub data Share { queue: Micros = 0, work: Micros = 0 }

pub fn Share.total(self) -> Micros { @queue + @work }

pub type Blame { shares: Map<Text, Share> = Map() }

pub fn Blame.new() -> Blame { Blame {} }

pub fn Blame.add(edit self, trace: Trace) {
  // All of the request's time is blamed on some service, and no more.
  claim @shares.values().sum(share => share.queue + share.work)
    == (old @shares).values().sum(share => share.queue + share.work) + trace.total()

  for piece in path.critical_path(trace) {
    edit share = @shares.get_or_insert(trace.calls[piece.call].service, Share {})
    match piece.phase {
      :queue => share.queue += piece.length()
      :work => share.work += piece.length()
    }
  }
}

// The services that have any blame, with the most first.
pub fn Blame.ranking(self) -> List<(Text, Share)> {
  @shares
    .map((service, share) => (service, share))
    .sorted_by(((service, share)) => (-share.total(), service[..]))
}
