// Does the runs in the background, with fair turns among groups.
//
// The store says which runs are unfinished, and how far each has got. A task for each of those asks
// the work queue for one turn after another, in its group's name. The queue is only in memory, but
// it holds nothing that a restart can't work out again.
import cores
import error
import runtime
import sha256
import tasks
import server/http
import server/private_rows { Private }
import server/rules
import server/saved_state { Operator }
import server/store
import server/work_queue
import ./access { Viewer }
import ./evidence { Step }
import ./job { Inputs, Stage }
import ./state { RunKey, State, database, a_step_keeps_it_valid }

// A turn's result is whether its run needs no more.
pub locked port Turns = work_queue.Queue<RunKey, Bool>

// A run has one turn waiting at most, so this is room for 500 groups' whole quotas.
pub const queue_capacity = 100_000

const retry_delay = 5s

pub fn add_tasks(edit router: http.Router<Text>) {
  router.background(follow_unfinished_runs)
  database.background(edit router, operator => {
    // One core is left for requests.
    tasks.each_index(max(cores.count() - 1, 1), _ => {
      work_queue.worker(Turns, key => take_turn(operator, key))
    })
  })
}

// Ids only go up, so the latest one that has been given a task says which still need one.
type Cursor { id: Text = "" }

fn Cursor.get(self) -> Text { @id }
fn Cursor.set(edit self, id: Str) { @id = id }

shared port Latest = Cursor { get, set }

fn follow_unfinished_runs() {
  with Latest = Cursor {} { tasks.workers(max_tasks: queue_capacity, next_run, follow) }
}

fn next_run() -> tasks.Next<RunKey> {
  key = wait_for_run_after(Latest.get()) else return :done
  Latest.set(key.2)
  :ok(key)
}

fn first_unfinished_after(state: State, id: Str) -> RunKey? {
  try state.runs.all_by(it => it.unfinished).after(id).limit(1).keys().first()
}

// Returns none when the server is stopping.
fn wait_for_run_after(id: Str) -> RunKey? {
  loop {
    if first_unfinished_after(database.state(), id) is some(key) { return key }
    watch = database.watch(state => first_unfinished_after(state, id) is not none)
    if not watch.key.wait_until(() => watch.is_due()) { return none }
  }
}

fn follow(take key: RunKey) {
  runtime.set_tenant(tenant_number(key.0))
  loop {
    is_over = work_queue.call(Turns, key) catch e {
      // The disk may be full, say. The run is still saved, so it can wait for that to pass.
      if tasks.is_canceled() { return }
      Log.line("a turn of run {key.2} will be tried again: {e}")
      if tasks.sleep(retry_delay) is not :woke { return }
      continue
    }

    if is_over { return }
  }
}

// The queue knows a group by a number, which mustn't be 0.
fn tenant_number(group: Str) -> Int {
  1 + Int((sha256.sha256(group).be64(0) else panic("a hash has 32 bytes")) >> 2)
}

fn take_turn(operator: Operator, key: RunKey) -> Bool {
  (group, survey, id) = key
  found = store.read_state(database.state(), state => {
    viewer = access.worker_for(operator, group)
    run = try viewer.open(state.runs.get(key))
    some((run.stage, Frozen.of(viewer.inputs(state, survey, id))))
  })

  (stage, inputs) = found else return true  // It has been deleted.
  if stage.is_finished() { return true }
  step = compute_step(id, inputs, stage, () => Step(inputs, stage))
  database.change(rules.no_caller(), (state, tx) => {
    tx.act_for(operator, group)
    save_step(edit state, access.writer_for(tx), survey, id, step)
  })
}

// Returns whether the run needs no more turns.
fn save_step(edit state: State, viewer: Viewer, survey: Str, id: Str, step: Step) -> Bool {
  claim if (old state).is_valid() { state.is_valid() }

  (group, key) = (viewer.group(), viewer.run_key(survey, id))
  var saved = viewer.open(state.runs.get(key)) else return true

  // An earlier try whose outcome was unknown may have been saved since this one began.
  if saved.stage != step.from { return false }

  // The proof that saved cells are right rests on this, since it can't see across two changes.
  inputs = viewer.inputs(state, survey, id)
  if inputs != step.inputs.value { panic("a run's inputs never change") }
  if step.turn.predictions is some(predictions) {
    earlier = if predictions.first == 0 { [] } else { viewer.predictions(state, survey, id) }
    state.checks.put(key, Private(group, earlier + predictions.thicknesses))
  }

  saved.stage = step.turn.next
  state.runs.put(key, Private(group, saved))
  if step.turn.block is some(block) {
    state.cells.insert((group, survey, id, block.first), Private(group, block.cells))
  }

  proof a_step_keeps_it_valid(old state, state, key, step, inputs)
  step.turn.next.is_finished()
}

// A turn that panics would do so at every try, so that fails its run.
fn compute_step(id: Str, inputs: Frozen<Inputs>, from: Stage, work: pure fn() -> Step) -> Step {
  computed = tasks.isolated(() => cores.compute(work)) catch stop {
    if stop.reason is not :panic { fail error.unavailable("the turn was stopped") }
    Log.line("run {id} has failed: {stop}")
    return Step.crashed(inputs, from)
  }

  computed else fail error.unavailable("the turn was canceled")
}
