// Has many workers give the largest answers at the same instant, while the memory is full.
import net
import tasks
import ./harness { Client, check, fill_with_casts, max_body_size, new_worker, with_small_relay }

const worker_count = 32

fn answer_at_once(port: net.Port) {
  var caller = Client(port), workers = List<Client>(), jobs = List<Int>()
  for index in 0..worker_count {
    workers.push(new_worker(port, "w{index}", slots: 1))
    caller.send("call t w{index} timeout=600000")
    jobs.push(workers[index].receive_number("job"))
  }

  _ = fill_with_casts(port)
  body = "x".repeat(max_body_size)
  for index, job in jobs { workers[index].send_part("reply {job} :{body}") }
  _ = tasks.sleep(100ms)
  for edit worker in workers { worker.send("") }
  for _ in jobs { _ = caller.receive_number("answer", at: 2) }
  for edit worker in workers { check_connected(edit worker) }
}

fn check_connected(edit client: Client) {
  client.send("call t none for=0")
  check(client.receive().starts_with("refused t "), "a peer that was reading was dropped")
}

fn main() {
  for _ in 0..6 { with_small_relay(relay => answer_at_once(relay.port)) }
}
