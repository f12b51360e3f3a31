// A service where research groups krige their surveys of tephra thickness. NOTES.md lists the rules
// that must always hold, and README.md says what makes sure of each.

import cores
import settings
import system
import server/auth
import server/config
import server/http
import server/members
import server/private_rows
import server/saved_state
import server/saved_state_disk
import server/slots
import server/work_queue
import ./access
import ./accounts
import ./background
import ./downloads
import ./privacy
import ./runs
import ./shares
import ./state { database }
import ./surveys

// With the claims in access.stet, this shows that a saved row is only read for its own group,
// or by background work.
claim never uses private_rows.read_as except [
  access.viewer_for,
  access.writer_for,
  access.worker_for,
]

// A request only hands work to another core in its group's turn.
claim before http.Request.compute(_, _) inside shares.one_at_a_time { true }

fn add_routes(edit router: http.Router<Text>) {
  accounts.add_routes(edit router)
  surveys.add_routes(edit router)
  runs.add_routes(edit router)
  downloads.add_routes(edit router)
  background.add_tasks(edit router)
  router.health("/healthz", () => true)
}

fn sign_in(request: http.SignInRequest) -> auth.SignIn<Text> {
  members.identify_caller(request, database.members())
}

// HOSTS lists the names that the server answers to, and DATA is the folder for its data.
fn main() {
  system.private_file_modes()  // so that this machine's other users can't read what it saves
  host = settings.host("HOST") else "127.0.0.1"
  port = settings.port("PORT") else 8080

  http_config = http.Config { max_body: 65_536 }

  // Validate the settings first, since opening the data may upgrade it, and that can't be undone.
  http_config.validate(host)
  with slots.Slots = slots.SlotTable.new(),
      saved_state.Store = saved_state_disk.open(database),
      background.Turns = work_queue.new(background.queue_capacity) {
    cores.each(config.core_count(port), _ => {
      http.serve(
        host,
        port,
        http_config,
        sign_in,
        http.coded_errors,
        add_routes,
        store: database.upkeep(),
      )
    })
  }
}
