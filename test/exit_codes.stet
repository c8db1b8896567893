// Checks the exit code of a relay that can't start, and that it leaves a running one alone.
import exec
import ./harness { Client, check, with_relay }

fn check_exit(code: Int, options: List<Text>) {
  result = exec.run(harness.relay_command(options), timeout: 30s)
  check(result.status == :exited(code), "{options.join(" ")} didn't exit with {code}")
}

fn main() {
  with_relay(other => {
    (taken, taken_tap) = ("127.0.0.1:{other.port}", "127.0.0.1:{other.tap_port}")
    (free, free_tap) = ("127.0.0.1:{other.port + 2}", "127.0.0.1:{other.port + 3}")
    check_exit(2, ["--listen", free])
    check_exit(2, ["--listen", free, "--tap", free_tap, "--keep-from", "soon"])
    check_exit(1, ["--listen", taken, "--tap", free_tap])
    check_exit(1, ["--listen", free, "--tap", taken_tap])
    var observer = Client(other.tap_port)
    check(observer.ask("running") == ["running 0"], "the other relay was disturbed")
  })
}
