// Checks that a small group is served while a large one floods the built server. A simulation
// can't, since computing takes no time there.
import exec
import tasks
import web
import /test/client { download, sign_up, start, submit, upload_deposit, wait_until }

fn time_of<E>(work: fn() fails E) -> Duration {
  began = Clock.monotonic()
  work()
  Clock.monotonic() - began
}

// Sends `count` requests, 100 at a time, each of which has to succeed. Meanwhile the small group
// does three runs of 10,000 cells. Those are timed against the flood, and not against a fixed
// limit, so that this means the same on a slow machine.
fn is_served_during<E>(small: web.Client, count: Int, send: concurrent fn() fails E) -> Bool {
  (runs, flood) = tasks.all(
    () => {
      _ = tasks.sleep(1s)  // Let the flood arrive.
      time_of(
        () => for _ in 0..3 {
          wait_until(small, submit(small, 100, corners: 8), run => run.status == "done")
        }
      )
    },
    () => time_of(() => tasks.each_index(count, max_tasks: 100, _ => send())),
  )

  Console.print("three small runs took {runs}, during a flood of {count} that took {flood}")
  runs < flood / 10
}

fn main() {
  server = start()
  (large, small) = (sign_up("large"), sign_up("small"))
  upload_deposit(large, 50, dusting: 0.5)
  upload_deposit(small, 1000)

  map = submit(large, 100, corners: 8, origin: 1)
  wait_until(large, map, run => run.status == "done")
  during_downloads =
    is_served_during(small, 2_000, () => { _ = download(large, map, "grid.csv", timeout: 5m) })

  // Each of these compares 20,000 sites with 10,000 corners, and then adds a dense run to the
  // backlog.
  during_submissions =
    is_served_during(small, 100, () => _ = submit(large, 10, corners: 10_000, origin: 1))
  _ = exec.stop(server, :kill, 0s)
  if not (during_downloads and during_submissions) { panic("the small group waited") }
}
