// Starts the built server on a port that's already in use.
import exec
import ./clients

fn main() {
  clients.with_server(() => {
    second = exec.run(clients.command(), timeout: 30s)
    if second.status is not :exited(1) { panic("the second server didn't exit with 1") }
    _ = clients.sign_in("ann")
  })
}
