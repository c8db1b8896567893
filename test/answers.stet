// Has many workers give the largest answers at the same instant, while the memory is full. Each
// caller that reads gets them all, and no worker is dropped, whatever the other callers do.
import net
import tasks
import ./harness { Client, check, fill_with_casts, max_body_size, new_worker, with_small_relay }

// How many callers there are of each kind, and how many answers each is due.
data Crowd {
  reading: Size,
  stalled: Size = 0,
  answers: Size = 32,
  pause: Duration = 0s,    // before a reading caller reads each one
  hold: Duration = 100ms,  // between the workers' replies and their newlines
}

const worker_count = 32

type Role = worker(jobs: List<Int>) | reading | stalled
type Peer { client: Client, role: Role }

// Connects the workers and the callers, and has each worker hold as many jobs as it has slots.
fn open_calls(port: net.Port, crowd: Crowd) -> List<Peer> {
  caller_count = crowd.reading + crowd.stalled
  slots = caller_count * crowd.answers / worker_count
  var workers = List<Client>(), peers = List<Peer>()
  for _ in 0..worker_count { workers.push(new_worker(port, "scan", slots)) }
  for index in 0..caller_count {
    role: Role = if index < crowd.reading { :reading } else { :stalled }
    peers.push(Peer { client: Client(port), role })
    peers[index].client.send_part("call t scan timeout=600000\n".repeat(crowd.answers))
  }

  while workers.pop() is some(worker) {
    var client = worker, jobs = List<Int>()
    for _ in 0..slots { jobs.push(client.receive_number("job")) }
    peers.push(Peer { client, role: :worker(jobs) })
  }

  peers
}

fn answer_at_once(port: net.Port, crowd: Crowd) {
  var peers = open_calls(port, crowd)
  _ = fill_with_casts(port)
  body = "x".repeat(max_body_size)
  for edit peer in peers {
    if peer.role is :worker(jobs) { peer.client.send_part("reply {jobs[0]} :{body}") }
  }

  _ = tasks.sleep(crowd.hold)
  for edit peer in peers {
    if peer.role is :worker(_) { peer.client.send_part("\n") }
  }

  _ = tasks.each(edit peers, (_, peer) => {
    match peer.role {
      :worker(jobs) => for job in jobs[1..] { peer.client.send("reply {job} :{body}") }
      :reading => for _ in 0..crowd.answers {
        _ = tasks.sleep(crowd.pause)
        check(peer.client.receive().ends_with(" :{body}"), "a caller that reads lost an answer")
      }
      :stalled => return
    }

    check_connected(edit peer.client)
  })
}

fn check_connected(edit client: Client) {
  check(client.exchange("").is_empty(), "a peer that was reading was dropped")
}

fn main() {
  for _ in 0..6 {
    with_small_relay(relay => answer_at_once(relay.port, Crowd { reading: 1 }))
  }

  for crowd in [
    Crowd { reading: 1, pause: 200ms },
    Crowd { reading: 1, hold: 1s },
    Crowd { reading: 4 },
    Crowd { reading: 20, answers: 8, hold: 1s },
    Crowd { reading: 1, stalled: 1 },
    Crowd { reading: 2, stalled: 6 },
    Crowd { reading: 0, stalled: 1, answers: 256 },
    Crowd { reading: 1, stalled: 19, answers: 8 },
    Crowd { reading: 4, stalled: 18 },
  ] {
    Log.line("{crowd}")
    with_small_relay(relay => answer_at_once(relay.port, crowd))
  }

  // Here there's no room for 32 answers between refusing calls and running out.
  with_small_relay(memory: "40M", relay => answer_at_once(relay.port, Crowd { reading: 1 }))
}
