// Estimates what a faster service would have saved, by playing a request again with that service's
// times cut. Cutting its blame would promise too much, since another call may become the slowest.
import ./trace { Call, Micros, Trace }

pub type Percent = Int where 0 <= it <= 100

// The service takes `percent` less time over its own work, and maybe its queue shrinks to match.
pub data Speedup { service: Text, percent: Percent, cuts_queue: Bool }

// A moment when a job sent a call that it waited for, or got that call's outcome.
data Mark { at: Micros, call: Size, is_end: Bool }

pub fn saving(trace: Trace, speedup: Speedup) -> Int {
  calls = trace.calls
  var marks = List.filled(calls.size, List<Mark>())
  for index, call in calls {
    if index == 0 or call.wait is not :waited { continue }
    marks[call.parent].push(Mark { at: call.sent, call: index, is_end: false })
    marks[call.parent].push(Mark { at: call.ended, call: index, is_end: true })
  }

  // A call comes after its caller, so this does the calls that a job made before the job itself.
  var savings = List.filled(calls.size, 0)
  for index, call in reverse calls {
    // There's no telling how much longer a call without an answer would have needed.
    if call.outcome is not :answered { continue }

    marks[index].sort_by(mark => (mark.at, mark.call, mark.is_end))
    percent: Percent = if call.service == speedup.service { speedup.percent } else { 0 }
    queue_saving = if speedup.cuts_queue { cut(call.started - call.sent, percent) } else { 0 }
    savings[index] = queue_saving + replay_job(call, marks[index], savings, percent)
  }

  savings[0]
}

// Returns how much sooner the job would have ended. It takes each thing that the job did to need
// every answer that came before it, and the time since the last mark to be the job's own work.
fn replay_job(job: Call, marks: [Mark], savings: [Int], percent: Percent) -> Int {
  var last = job.started, ahead = 0, ahead_when_sent = Map<Size, Int>()
  for mark in marks {
    if mark.is_end {
      // The job goes on when it's ready and the answer is there, whichever is later.
      sent_ahead = ahead_when_sent.get(mark.call) else panic("a call is sent before it ends")
      ahead = min(ahead + (mark.at - last), sent_ahead + savings[mark.call])
    } else {
      ahead += cut(mark.at - last, percent)
      ahead_when_sent[mark.call] = ahead
    }

    last = mark.at
  }

  ahead + cut(job.ended - last, percent)
}

fn cut(time: Micros, percent: Percent) -> Micros { time * percent / 100 }
