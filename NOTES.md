# Notes

## Open questions about the spec
- **How does the relay know that nobody waited?** It can't see inside a worker, so it goes by the
  traffic. A call counts as waited for unless it was a `cast`, it was canceled, or its caller
  replied before the answer came. A worker that makes a `call` and ignores an answer that arrives in
  time looks like one that waited, so it should use `cast` or `cancel`.
- **Is a request "live" before it has finished?** Here an observer hears of a slow request as soon
  as it ends, since only then does it have a critical path. Every call has a timeout, so it does end.
- **Who may connect?** The spec has no sign-in, so there is none: whoever reaches the relay can call
  or serve any name. Observers have a port of their own, and never see what a call or an answer says.

## Rules that must always hold
1. The pieces of a request's critical path add up exactly to its total time, and no moment is
   counted twice.
2. A call that nobody waited for gets no blame, and nor does any call that was made for it.
3. My service isn't charged for time that it spent waiting for the answer that let it go on.
4. A slow observer never delays the traffic.
5. While I stay connected, each of my calls gets exactly one outcome, and never someone else's
   answer. No call is given to a worker twice.
6. An estimate never says that a faster service would have cost time, or would have saved more than
   that service is blamed for.
