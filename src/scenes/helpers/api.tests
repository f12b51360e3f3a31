// Calls the server as a group would.
import json { Json }
import server/scenarios { Reply, TestClient, anonymous, as_user, becomes_true }

pub fn sign_up(name: Str) -> TestClient {
  as_user(name).with_login(anonymous().post("/join", "name={name}&password={name}+password", :form))
}

pub fn log_in(name: Str) -> TestClient {
  as_user(name)
    .with_login(anonymous().post("/login", "name={name}&password={name}+password", :form))
}

pub const small_survey = "x,y,thickness\n0,0,12\n100,0,7.5\n0,100,6\n100,100,2\n200,200,0\n"

pub fn upload(client: TestClient, name: Str, file: Str = small_survey) -> Reply {
  client.put("/surveys/{name}", file, :text)
}

// Signs up a group, and uploads the file as its survey "may".
pub fn group_with_survey(name: Str, file: Str = small_survey) -> TestClient {
  client = sign_up(name)
  expect upload(client, "may", file).status() == 201
  client
}

pub data Grid { x: F64, y: F64, cell_size: F64, columns: Int, rows: Int }

pub type Corners = List<(F64, F64)>

// An edge with one corner at (`from`, `from`), and the opposite one at (`to`, `to`).
pub fn square_edge(from: F64, to: F64) -> Corners {
  [(from, from), (to, from), (to, to), (from, to)]
}

// A submission's body. It isn't the server's own type, so that it can hold what the server refuses.
// An option that's none is left out.
pub data NewRun is Json {
  grid: Grid,
  edge: Corners,
  model: Text? = none,
  bins: Int? = none,
  max_distance: F64? = none,
  scale: Text? = none,
  isopachs: List<F64>? = none,
  trace: F64? = none,
}

// This suits `small_survey`.
pub const small_run = NewRun {
  grid: Grid { x: 0.0, y: 0.0, cell_size: 50.0, columns: 5, rows: 4 },
  edge: square_edge(from: 0.0, to: 150.0),
}

// Kriging this takes a turn for each row. The cells are all beyond the edge, which is quick to
// test.
pub fn long_run(turns: Int) -> NewRun {
  grid = Grid { x: 1000.0, y: 0.0, cell_size: 1.0, columns: 1000, rows: turns }
  NewRun { ..small_run, grid }
}

pub fn submit(client: TestClient, new: NewRun, survey: Str = "may") -> Reply {
  client.post("/surveys/{survey}/runs", json.encode(new))
}

// Adds one option whose JSON is sent just as it's written, for a value that a NewRun can't hold.
pub fn submit_with_raw(client: TestClient, new: NewRun, option: Str, value: Str) -> Reply {
  unclosed = json.encode(new).trim_suffix("\}")
  client.post("/surveys/may/runs", "{unclosed},\"{option}\":{value}\}")
}

pub fn list_runs(client: TestClient) -> Reply { client.get("/surveys/may/runs") }

// A run of the survey "may", and who is asking about it.
pub data Run { client: TestClient, id: Text }

pub fn Run.new(client: TestClient, submitted: Reply) -> Run {
  expect submitted.status() == 202
  Run { client, id: submitted.text_at("id") }
}

pub fn Run.path(self) -> Text { "/surveys/may/runs/{@id}" }
pub fn Run.show(self) -> Reply { @client.get(@path()) }
pub fn Run.status(self) -> Text { @show().text_at("status") }
pub fn Run.download(self, sheet: Str) -> Reply { @client.get("{@path()}/{sheet}") }
pub fn Run.delete(self) -> Reply { @client.delete(@path()) }
pub fn Run.reaches(self, status: Str) -> Bool { becomes_true(1m, () => @status() == status) }

pub fn start_run(client: TestClient, new: NewRun) -> Run { Run(client, submit(client, new)) }

// Starts a run, and waits for it to have this status.
pub fn run_until(status: Str, client: TestClient, new: NewRun) -> Run {
  run = start_run(client, new)
  expect run.reaches(status)
  run
}
