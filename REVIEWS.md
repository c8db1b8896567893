# Reviews

## 2027-01-09, of 2f30eff
Tried on the built program: edges of lines, bodies and numbers; requests of 10,000 calls, running
and ended; 6,000 workers; a million running requests; slow readers; a shutdown while busy; and
filling the memory with nested calls. A minute of random calls, casts, cancels, timeouts, retiring
and leaving (41,261 requests) gave each request one outcome, and no job after `retiring`. Paths,
blame and estimates added up on the 400 that I checked.

### Bugs, worst first
**1. An outage can stop the relay for good, while its process stays up.**
- Input: `STET_MEMORY=64M`. 16 workers send `serve quote 250`, and one client sends 4,000 of
  `call TAG quote`. Each job sends one `cast n audit for=JOB`. Then, in rounds, every job sends
  `call a fraud for=JOB timeout=200` and waits for the failure. Audit and fraud have no workers, and
  every peer reads all that it's sent.
- Right: README.md says that, short of memory, new calls are refused, open ones still get their
  outcomes, and the relay recovers. Rule 5 in NOTES.md gives each call one outcome.
- Seen, in every run: no call is refused, and in round 31 timeouts stop, with 1,500 to 2,000 calls
  still open. The log repeats the panic "the shared state can't grow", and "timeouts have to wait".
  None of the 4,000 requests gets an outcome. A new service's connection is reset, and so is a
  worker that replies. Five minutes after every service had closed, that was still so, and the tap
  showed `running 4000`, with request 1 at 370 s of its 30 s timeout. It also happens with 1,500 or
  2,000 requests, and at 256M with 8,000.

**2. A worker's ordinary reply can panic the relay and get the worker dropped, even if it's retiring.**
- Input: `STET_MEMORY=64M`. Four workers send `serve quote 250`, and one `serve fraud 4`. A client
  sends 1,000 of `call TAG quote timeout=600000`. In rounds, every job sends `call a fraud for=JOB`
  and waits for the answer. Fraud replies at once, with no body.
- Right: new calls get `out_of_memory`, and every reply reaches its caller, as in bug 1.
- Seen: in round 64, with no call refused so far, the log has the same panic. Fraud's connection is
  reset with no `bye`, and its four jobs fail with `worker_left`. It happened in 13 of the 15 mixes
  that I tried, with 500 to 10,000 requests at 64M or 256M.
- With retiring: give round 64 to four new workers of 250 slots, which each `retire` and then reply
  to all their jobs. The last was reset in place of `bye retired`, and 33 of its replies were lost.
  README.md says that retiring works when the memory is full, and fails no call that's replied to.

**3. A caller that leaves with many calls open stalls everyone, and another service is blamed.**
- Input: no memory limit. One client has 10,000 calls queued for each of ten services with no
  workers. Another sends `call p ping timeout=200`, and ping's worker gets the job. The first client
  closes, and the worker replies 10 ms later.
- Right: an answer in about 10 ms, with that much blame for ping, since blame is for the waits that
  a service caused. Failing that, `timed_out` at 200 ms.
- Seen: the answer came after 518 ms, and `path` gave `most=ping queue=0.000 work=518.390`. The
  stall is about 50 ms for 10,000 open calls, and 4.8 s for a million.

### For the owner to decide
- **Should a retiring worker's last lines be dropped?** It sends `call x ledger for=1`, `reply 1` and
  `cast n audit`, and only hears `bye retired`. Ledger and audit, which connect later, get nothing.
  NOTES.md has both rules, and asks about the call. But a worker that casts after each reply loses
  one cast at every deploy, and README.md only says "Its casts are still delivered".
- **Should README.md warn that closing early can lose replies that were already written?** A worker
  that sent `retire` and four 60 KB replies, and closed with `retiring` unread, lost about 3 in 10
  to `worker_left`. Its own system discards them. None was lost once it had reached the relay.
- **Is a slow but steady reader meant to be dropped?** A retiring worker with 256 jobs of 64 KB read
  and answered one every 10 s, and was reset within 50 s. At one every 5 s it stayed. NOTES.md only
  drops one that "stalls for 30 s", and gives no least pace.
- **Should stalled observers cost the others their kept requests?** At 256M, with the room for kept
  requests used up, 15 observers that didn't read an ended request's `tree` took the 18 kept
  requests down to 9. README.md only rules that out for reports on running requests.
- **Are the limits on connections enough with little memory?** 64M has room for 4 observers and 56
  services' connections, and 256M for 16 and 224. The next gets `bye full`. NOTES.md says that there
  can be 32 observers, and gives no limit for services.

## 2027-01-09, of ac9ca41
A second look at the same code, where the first didn't go. Its three bugs are still open.

Tried on the built program: timeouts and watchers under heavy traffic; workers that half leave; a
shutdown in mid-answer and mid-report; a reply cut short; pipelined, partial and half-closed
questions; odd options, and ports in use. At 64M, two runs of four minutes (11 million calls, and
68,000 short connections) leaked no memory. At 64M and 200M, I filled the memory twice over with
five kinds of unnested calls and casts. Each call got its outcome, and the relay recovered.

### Bugs, worst first
Neither needs a memory limit.

**4. On a busy relay, timeouts come seconds late, and expired calls and casts are carried out.**
- Input: 200 clients each keep 40 calls open to a service with 64 workers of 256 slots, which reply
  at once. That keeps the relay busy, at about 75,000 calls a second. Another client sends 5,000 of
  `call TAG downN timeout=200` a second, spread over ten services with no workers. After 15 s, a new
  client sends `call x ledger timeout=200` and `cast y ledger timeout=200 :pay`. Two seconds later,
  ledger's first worker sends `serve ledger 2`.
- Right: `x` fails with `timed_out` at about 200 ms, and the worker gets no job. NOTES.md says that
  a call "waits for one until its timeout", and that a cast that no worker takes by then is dropped.
- Seen, in 5 runs of 6: the worker got both jobs. In four of those, `x` was then answered, 2.2 s
  into its 200 ms. `running` showed calls with that timeout still queued at up to 5.6 s, and blamed
  their services for all of it. An ordinary call took under 0.2 s meanwhile, so the relay hadn't
  stalled. With 8,000 a second to one service, 14,886 of about 48,000 were refused, though only
  1,600 should have been in its queue. Without the busy clients, 20,000 a second time out on time.

**5. A worker that has left, or is being dropped, is still given new calls, and they all fail.**
- Input: worker A sends `serve fraud 256`, and is given 20 jobs of 60 KB, which it hasn't read. B
  sends `serve fraud 256`, and replies to every job at once. A closes its sending side. Half a
  second later, the client sends 20 more calls. All calls have `timeout=600000`.
- Right: A's jobs fail with `worker_left` at once, and B answers all 20 new calls. NOTES.md says
  that "closing the sending side counts as leaving". That's what happens if A has 5 jobs unread.
- Seen: `stuck 0` still gave `slots=512`. Ten of the new calls went to A, which could no longer
  reply. They and A's 20 failed with `worker_left`, and only after 30 s.
- A worker that keeps reading meets it too. With 100 such jobs, one takes 0.1 s over each, and has a
  CR in its first reply. It was sent ten jobs that were called after that bad line, and did them,
  before it heard `bye bad_line`. Their callers got `worker_left`. With 200 jobs and replies of
  60 KB, of which the first is 70 KB, every caller waited 30 s, and A was reset with no `bye`.

### For the owner to decide
- **Should watchers that read at once lose slow requests to each other?** With 10,000 fast calls a
  second and 32 of `watch 250 live`, I sent 30 requests that took 1 s. A watcher got 12 `late` and 19
  `slow` lines, with `missed` for the rest, and `late` took up to 750 ms. With four watchers at
  130,000 a second, it got 7 `slow` lines of 30. At 10,000, a lone watcher got them all, and so did
  one of 32 with `--keep-from 250ms`. README.md puts `missed` down to falling behind.
- **Should a few leftover calls hold most of the memory after an outage?** At 64M, I filled it with
  calls of 100 bytes, and let all but one in 50 time out. With those 805 still queued, the relay
  took 463 calls of 30 KB before `out_of_memory`. A fresh one with as many queued took 1,324.
