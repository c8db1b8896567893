# Notes

## Rules that must always hold
1. The pieces of a request's critical path add up exactly to its total time, and no moment is
   counted twice. For a running request, that total is its age.
2. A call that nobody waited for gets no blame, and nor does any call that was made for it.
3. My service isn't charged for time that it spent waiting for the answer that let it go on.
4. An estimate never says that a faster service would have cost time, or would have saved more than
   that service is blamed for. `with_queue` and `unknown` together are never more than that blame.
5. An observer never delays my traffic or gets it refused, however slow it is and however many
   requests are running. Looking at a running request doesn't change what's reported once it ends.
6. While I watch live and keep up, I get one `late` for each request that stays running past my
   threshold, and never after its `slow`.
7. While I stay connected, each of my calls gets exactly one outcome, and never someone else's
   answer. While I keep reading, within the limits on what I leave unread, that outcome reaches me,
   even if I'm retiring or the memory is full.
8. My call or cast is given to a worker at most once, and never after its timeout. It's never given
   to a worker that has been told `retiring`, or that the relay knows has left or is dropping.
9. If I retire and reply to each job that I was sent, none of their callers gets `worker_left`.

## Other rules
Blame:
- If overlapping calls were answered at the same moment, the one that was sent first is on the
  critical path.
- When a call times out or loses its caller or worker, the calls that it still had open count as
  waited for until then, unless its worker is seen to reply without them before the request ends.
- A canceled call gets no blame even if it was answered first, and however long its caller had
  waited. That wait stays the caller's. To give up on a call and have it blamed, use `timeout=`.
- Time on the network to and from a worker counts as that worker's work.
- A cast that begins a request isn't recorded, and nor is anything after a request has ended.
- A `tree` is indented by two spaces for each level, up to 40 spaces.

Running requests:
- One that ends while it's being read is answered as an ended request, or is `not_kept`.
- `running` and `stuck` go by the requests that were running, and old enough, when they were asked.
  Each request is shown as it was when its turn came, so two lines may be of different moments.
- `at_work` only counts a request at its `now`. Other jobs take slots too, such as casts, so it can
  be under `slots` while calls queue.
- `slow` goes by the threshold when a request ends. So after raising it, a watcher may get no `slow`
  for a request that was `late`.
- A long run of `late` lines comes in batches, and other lines and replies may come between those.
  Each line waits for the older ones, and the largest request's takes about 80 ms.

Estimates:
- They assume that whatever a job did needed every answer that it had by then, and that it did no
  work of its own while it was waiting for an answer.
- A call that got no answer keeps its length, since nobody knows how much longer it needed.
- Each request is replayed alone. Its effect on other requests' queues isn't modeled.

Traffic:
- A service's calls go to its workers in order of arrival, and the workers take turns.
- A job holds its slot until the worker replies or leaves, even if its call has failed, and the
  worker isn't told of that.
- If a job's timeout passes while it's still in the relay, behind output that its worker hasn't
  read, it isn't sent, and its slot is freed when its turn comes. That wait counts as work. Up to
  256 KB or so that the relay has begun to write is on its way, as is what the network holds.
- Nobody is told when a cast is dropped at its timeout. A sender that needs to know uses `call`.
- The limit of 10,000 calls in a request counts its casts, and what's sent for its jobs after it
  has ended. So a service that keeps casting to itself has to leave out `for=`.
- A cancel for a job or a tag that the connection doesn't have does nothing. If a job has used a tag
  twice, it cancels the later call, or nothing if that was a cast or was refused.

Retiring:
- It has no time limit, so a worker that never replies stays connected.
- A retiring worker's call to its own service needs another worker.
- A worker is sent all that it was owed before `bye retired`. If it's dropped first, its jobs fail.
- Being behind with `retiring` itself, and up to 15 other short lines, doesn't get a worker cut off
  when memory is short.

Leaving:
- A peer that has left is sent what was waiting for it by then, unless it's `too_slow`, and nothing
  new but its `bye`. That includes a worker's earlier jobs whose timeouts haven't passed, so that it
  can do the casts among them, though the calls among them have failed with `worker_left`.
- Whatever else such a peer sends is read and ignored. Its connection stays open until its output
  has all reached it, or it stalls for 30 s.
- A departed caller's calls end one at a time, oldest first. Until a call's turn, it holds its
  memory and its wait is blamed as usual, and it may still be recorded as answered or timed out.
- A peer that's `too_slow` loses its jobs at once, but its own calls go on until its next line, or
  until its connection ends.
- Any other worker's own calls end before its jobs, unless it leaves with over 1,000 open. Where the
  jobs fail first, their requests show those calls as `unfinished`.
- A worker that can't be written to gets no new job, but the lines that it had sent still count.

Connections:
- A service is dropped if it's silent for 60 s before its first line, stalls for 30 s in a line or
  in reading, or has 64 MB unread, counting each line as 64 bytes and its body. It has those 30 s
  for a large line even when memory is short.
- Connections take turns of up to 16 KB of lines. On a busy relay, a peer that sends more than its
  turns take has lines waiting in its socket, and their timeouts haven't begun.
- A service's lines take effect as they arrive, however much it has yet to read. They only wait when
  memory is short: for callers to catch up, as below, or for a report to stop, as README.md says.
- An observer is dropped if it reads nothing of its output for 60 s, or is silent for 10 minutes
  while it isn't watching. A line of over 256 bytes gets it `bye too_long`.
- A shutdown doesn't wait for open calls, or for the rest of a line that has reached 4 KB, but gives
  a service up to 5 s to read what it's owed.
- Nothing is kept across a restart, and job numbers begin at 1 again. So a reply to an old job may
  answer someone else's call.
- Observers never see what a call or an answer says.

Memory, for services:
- A nested call keeps about 400 bytes until its request ends, even once it has had its outcome.
- When memory is short, a connection may have 2.25 MB unread besides its jobs, which is room for 32
  of the largest answers at once. With more than that, it gets `bye too_slow`.
- All connections together may go 4% of the memory limit past the point where calls are refused.
  Beyond that, everyone's lines wait while the callers catch up, and the one that's furthest behind
  is cut off if it doesn't take the next 256 KB or so within half a second. With 64 MB or more, one
  caller's 32 answers fit without that.

Memory, for observers:
- When the memory is full, no ended request is kept, so one that was `late` gets `missed` in place
  of its `slow`.
- If a report's requests are dropped for memory while it's being worked out, it may start again
  without them. The observer then gets `error not_kept`, `missed` or `requests 0`, as it would have
  a moment later.
- Running requests can be looked at even when the memory is full. That takes 1 KB for each call of
  the request, or for each service in the answer to `stuck`, and may take 2% of the memory limit.
  With 64 MB, that's 1,300 calls or services. While there's still room to keep ended requests, it
  may also take what's free.
- An answer that needs more is `error out_of_memory`, never a partial one, and a `late` line stops
  after `total`. `running` needs room for the largest of its ten requests, but `stuck` can count a
  request of any size.
- If the traffic itself has taken the memory well past full, that limit may fall as far as 64 calls
  or services and an answer of 64 KB, and a large request may then be too much for `stuck` as well.
- When the memory is full, an observer loses its connection, even in mid-line, if it's half a second
  behind with a large report, at a pace of 640 KB a second. One that keeps up stays connected,
  unless what's unread takes the memory 4% of its limit further.
- Unread reports on running requests don't push out kept requests. Once the memory for those is used
  up, such reports may take 4% of the limit between them. An answer that would take more is
  `error out_of_memory`, and if the traffic grows meanwhile, an observer that's behind with a large
  one loses its connection.
- An observer that's dropped for memory gets no `bye`, and the one that's furthest behind goes
  first. One with only 64 KB or so left to read isn't dropped for that.
