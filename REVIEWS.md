# Reviews

## 2027-01-09, of 2f30eff
Tried on the built program: edges of lines, bodies and numbers; requests of 10,000 calls, running
and ended; 6,000 workers; a million running requests; slow readers; a shutdown while busy; and
filling the memory with nested calls. A minute of random calls, casts, cancels, timeouts, retiring
and leaving (41,261 requests) gave each request one outcome, and no job after `retiring`. Paths,
blame and estimates added up on the 400 that I checked.

### Bugs, worst first
**1. An outage can stop the relay for good, while its process stays up.**
- Input: `STET_MEMORY=64M`. 16 workers send `serve quote 250`, and one client sends 4,000 of
  `call TAG quote`. Each job sends one `cast n audit for=JOB`. Then, in rounds, every job sends
  `call a fraud for=JOB timeout=200` and waits for the failure. Audit and fraud have no workers, and
  every peer reads all that it's sent.
- Right: README.md says that, short of memory, new calls are refused, open ones still get their
  outcomes, and the relay recovers. Rule 5 in NOTES.md gives each call one outcome.
- Seen, in every run: no call is refused, and in round 31 timeouts stop, with 1,500 to 2,000 calls
  still open. The log repeats the panic "the shared state can't grow", and "timeouts have to wait".
  None of the 4,000 requests gets an outcome. A new service's connection is reset, and so is a
  worker that replies. Five minutes after every service had closed, that was still so, and the tap
  showed `running 4000`, with request 1 at 370 s of its 30 s timeout. It also happens with 1,500 or
  2,000 requests, and at 256M with 8,000.

**2. A worker's ordinary reply can panic the relay and get the worker dropped, even if it's retiring.**
- Input: `STET_MEMORY=64M`. Four workers send `serve quote 250`, and one `serve fraud 4`. A client
  sends 1,000 of `call TAG quote timeout=600000`. In rounds, every job sends `call a fraud for=JOB`
  and waits for the answer. Fraud replies at once, with no body.
- Right: new calls get `out_of_memory`, and every reply reaches its caller, as in bug 1.
- Seen: in round 64, with no call refused so far, the log has the same panic. Fraud's connection is
  reset with no `bye`, and its four jobs fail with `worker_left`. It happened in 13 of the 15 mixes
  that I tried, with 500 to 10,000 requests at 64M or 256M.
- With retiring: give round 64 to four new workers of 250 slots, which each `retire` and then reply
  to all their jobs. The last was reset in place of `bye retired`, and 33 of its replies were lost.
  README.md says that retiring works when the memory is full, and fails no call that's replied to.

**3. A caller that leaves with many calls open stalls everyone, and another service is blamed.**
- Input: no memory limit. One client has 10,000 calls queued for each of ten services with no
  workers. Another sends `call p ping timeout=200`, and ping's worker gets the job. The first client
  closes, and the worker replies 10 ms later.
- Right: an answer in about 10 ms, with that much blame for ping, since blame is for the waits that
  a service caused. Failing that, `timed_out` at 200 ms.
- Seen: the answer came after 518 ms, and `path` gave `most=ping queue=0.000 work=518.390`. The
  stall is about 50 ms for 10,000 open calls, and 4.8 s for a million.

### For the owner to decide
- **Should a retiring worker's last lines be dropped?** It sends `call x ledger for=1`, `reply 1` and
  `cast n audit`, and only hears `bye retired`. Ledger and audit, which connect later, get nothing.
  NOTES.md has both rules, and asks about the call. But a worker that casts after each reply loses
  one cast at every deploy, and README.md only says "Its casts are still delivered".
- **Should README.md warn that closing early can lose replies that were already written?** A worker
  that sent `retire` and four 60 KB replies, and closed with `retiring` unread, lost about 3 in 10
  to `worker_left`. Its own system discards them. None was lost once it had reached the relay.
- **Is a slow but steady reader meant to be dropped?** A retiring worker with 256 jobs of 64 KB read
  and answered one every 10 s, and was reset within 50 s. At one every 5 s it stayed. NOTES.md only
  drops one that "stalls for 30 s", and gives no least pace.
- **Should stalled observers cost the others their kept requests?** At 256M, with the room for kept
  requests used up, 15 observers that didn't read an ended request's `tree` took the 18 kept
  requests down to 9. README.md only rules that out for reports on running requests.
- **Are the limits on connections enough with little memory?** 64M has room for 4 observers and 56
  services' connections, and 256M for 16 and 224. The next gets `bye full`. NOTES.md says that there
  can be 32 observers, and gives no limit for services.
