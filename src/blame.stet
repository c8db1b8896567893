// Adds up the pieces of critical paths by service.
import ./path { Phase, Piece, plain_path }
import ./trace { Micros, Trace }

pub data Share { queue: Micros = 0, work: Micros = 0 }

pub fn Share.total(self) -> Micros { @queue + @work }

pub type Blame { shares: Map<Text, Share> = Map() }

pub fn Blame.new() -> Blame { Blame {} }

pub fn Blame.add(edit self, trace: Trace) {
  // All of the request's time is blamed on some service, and no more.
  claim @shares.values().sum(share => share.queue + share.work)
    == (old @shares).values().sum(share => share.queue + share.work) + trace.total()

  // Each service gets just its own pieces of the path.
  claim has_added(@shares, old @shares, trace, plain_path(trace, 0, trace.total()))

  pieces = path.critical_path(trace)
  for at, piece in pieces {
    invariant has_added(@shares, old @shares, trace, pieces[..at])

    edit share = @shares.get_or_insert(trace.calls[piece.call].service, Share {})
    match piece.phase {
      :queue => share.queue += piece.length()
      :work => share.work += piece.length()
    }
  }
}

// The services that have any blame, with the most first.
pub fn Blame.ranking(self) -> List<(Text, Share)> {
  @shares
    .map((service, share) => (service, share))
    .sorted_by(((service, share)) => (-share.total(), service[..]))
}

spec fn has_added(
  shares: Map<Text, Share>,
  earlier: Map<Text, Share>,
  trace: Trace,
  pieces: [Piece],
) -> Bool {
  every service: Text {
    (was, now) = (earlier.get(service) else Share {}, shares.get(service) else Share {})
    now.queue == was.queue + time_of(trace, pieces, service, :queue)
      and now.work == was.work + time_of(trace, pieces, service, :work)
  }
}

// How much of these pieces' time the service spent in this phase.
pub spec fn time_of(trace: Trace, pieces: [Piece], service: Text, phase: Phase) -> Int {
  pieces.sum(piece => {
    is_own = trace.calls.get(piece.call)?.service == service and piece.phase == phase
    if is_own { piece.to - piece.from } else { 0 }
  })
}
