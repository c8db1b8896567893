# Notes

## Open questions about the spec
- **How does the relay know that nobody waited?** It can't see inside a worker, so it goes by the
  traffic. A call counts as waited for unless it was a `cast`, it was canceled, or its caller
  replied before the answer came. A worker that makes a `call` and ignores an answer that arrives in
  time looks like one that waited, so it should use `cast` or `cancel`.
- **Is a request "live" before it has finished?** Here an observer hears of a slow request as soon
  as it ends, since only then does it have a critical path. Every call has a timeout, so it does end.
- **Who may connect?** The spec has no sign-in, so there is none: whoever reaches the relay can call
  or serve any name. Observers have a port of their own, and never see what a call or an answer says.
- **Should job numbers stay unique across a restart?** They begin at 1 again. A worker that
  reconnects and replies to an old job, which README.md forbids, may answer someone else's call.
  Numbering from the clock would stop that, at the price of long numbers.
- **What would a faster service have saved on a call that timed out?** The estimate says nothing,
  even for 100% of a service that has all the blame. It could count that time, or say "unknown".
- **Who is to blame for a wait that ends in a cancel?** The caller is, for all of it. Blaming the
  canceled call would be fairer to a caller that gave up, and less fair to the loser of a race.
- **Should anyone hear that a cast was dropped?** One that no worker takes by its timeout is lost
  after it was `accepted`. Only the tap's `tree` can show that, and only if its request was open.
- **Should a worker be able to retire?** Each reply frees a slot, which is filled at once. So a
  worker can't leave a busy service without failing some calls. That would take a new command.

## Rules that must always hold
1. The pieces of a request's critical path add up exactly to its total time, and no moment is
   counted twice.
2. A call that nobody waited for gets no blame, and nor does any call that was made for it.
3. My service isn't charged for time that it spent waiting for the answer that let it go on.
4. A slow observer never delays the traffic.
5. While I stay connected, each of my calls gets exactly one outcome, and never someone else's
   answer. No call is given to a worker twice.
6. An estimate never says that a faster service would have cost time, or would have saved more than
   that service is blamed for.

## Other rules
Blame:
- Of calls that overlap, the one that was answered last is on the critical path. In a tie, it's the
  one that was sent first.
- When a call times out or loses its caller or worker, the calls that it still had open count as
  waited for until then, unless its worker is seen to reply without them before the request ends.
- A canceled call gets no blame, however long its caller had waited, and even if it was answered
  first. To give up on a call and still have it blamed, set its timeout.
- Time on the network to and from a worker counts as that worker's work.
- A cast that begins a request isn't recorded, and nor is anything after a request has ended.

Estimates:
- They assume that whatever a job did needed every answer that it had by then, and that it did no
  work of its own while it was waiting for an answer.
- A call that got no answer keeps its length, since nobody knows how much longer it needed.
- Each request is replayed alone. Its effect on other requests' queues isn't modeled.

Traffic:
- A service's calls go to its workers in order of arrival, and the workers take turns. A call to a
  service with no worker waits for one until its timeout.
- A job is never retried. It holds its slot until the worker replies or leaves, even if its call has
  failed, and the worker isn't told of that.
- A cast outlives its sender's connection. If no worker takes it before its timeout, it's dropped
  and nobody is told.
- The limit of 10,000 calls in a request counts its casts, and what's sent for its jobs after it
  has ended. So a service that keeps casting to itself has to leave out `for=`.
- A cancel for a job or a tag that the connection doesn't have does nothing. If a job has used a tag
  twice, it cancels the later call, or nothing if that was a cast or was refused.

Connections:
- Closing the sending side counts as leaving, so keep it open until the answers have come.
- A service is dropped if it's silent for 60 s before its first line, stalls for 30 s in a line or
  in reading, or has 64 MB unread, counting each line as 64 bytes and its body. When memory is
  short, it may only have 256 KB unread besides its jobs.
- A service's lines take effect as they arrive, however much it has yet to read.
- There can be 32 observers. One is dropped if it reads nothing of its output for 60 s, or is silent
  for 10 minutes while it isn't watching.
- A shutdown doesn't wait for open calls, but gives a service up to 5 s to read what it's owed.
  Nothing is kept across a restart.
