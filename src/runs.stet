// The routes for runs. A run is one kriging of a survey, onto one grid and within one edge.
import error
import json { Json }
import server/http { Accepted, Request, Response, SignedIn }
import server/private_rows { Private }
import server/verbs { Verbs }
import ./access { Viewer }
import ./cell { Trace }
import ./conflicts { equal_sites_are_compatible }
import ./edge { Edge }
import ./evidence { Submission }
import ./grid { Grid }
import ./job { Inputs, Plan }
import ./model { Shape }
import ./plane { Coordinate, Point }
import ./run_view { Detail, Summary }
import ./scale { Scale, ScaleName }
import ./shares
import ./state { Run, State, database }
import ./site { Site }
import ./totals { Isopachs }
import ./variogram { BinCount, Distance }

pub fn add_routes(edit router: http.Router<Text>) {
  // An edge may have 10,000 corners.
  router.with(http.Options { max_body: 1 << 20, time_limit: shares.time_limit }, group => {
    group.write("POST /surveys/:survey/runs", submit)
  })

  router.read("GET /surveys/:survey/runs", list)
  router.read("GET /surveys/:survey/runs/:run", show)
  router.write("DELETE /surveys/:survey/runs/:run", delete)
}

// A mapping program exports more decimal places than a Coordinate has, so these are rounded.
type Number = F64 where -1e8 <= it <= 1e8

data NewGrid { x: Number, y: Number, cell_size: Number, columns: grid.Count, rows: grid.Count }

data NewRun is Json {
  grid: NewGrid,
  edge: List<(Number, Number)>,
  model: Shape? = none,
  bins: BinCount = 15,
  max_distance: Distance? = none,
  scale: ScaleName = :linear,
  isopachs: Isopachs = [],
  trace: Trace? = none,
}

fn rounded(number: Number) -> Coordinate {
  plane.coordinate_of(number) else panic("a Number is in range")
}

fn read_grid(new: NewGrid) -> Grid {
  first = Point { x: rounded(new.x), y: rounded(new.y) }
  Grid(first, rounded(new.cell_size), new.columns, new.rows) catch e {
    fail match e {
      :cells_too_small => error.bad_request("cell_size has to be at least 0.001.", code: "bad_grid")
      :too_many_cells =>
        error.bad_request("A grid may have {grid.max_cells} cells.", code: "bad_grid")
      :out_of_range => error.bad_request("The grid goes past 100,000 km.", code: "bad_grid")
    }
  }
}

fn read_edge(corners: [(Number, Number)]) -> Edge {
  if not (3 <= corners.size <= edge.max_corners) {
    fail error.bad_request("An edge has 3 to {edge.max_corners} corners.", code: "bad_edge")
  }

  Edge { corners: corners.map(((x, y)) => Point { x: rounded(x), y: rounded(y) }) }
}

fn validate_submission(new: NewRun, grid: Grid, edge: Edge, sites: [Site]) -> Submission {
  if sites.size < job.min_sites {
    fail error.new(422, "A run needs at least {job.min_sites} sites.", code: "too_few_sites")
  }

  plan = Plan {
    grid,
    shape: new.model,
    bin_count: new.bins,
    max_distance: new.max_distance else variogram.default_max_distance(sites),
    is_distance_default: new.max_distance is none,
    scale: Scale(new.scale, sites),
    isopachs: new.isopachs,
    is_assessed: true,
    trace: new.trace,
  }

  Submission(Inputs { plan, sites, edge }) catch e {
    fail error.new(
      422,
      "Line {e.line} measured ash at a cell's center, but the edge leaves that cell out.",
      code: "ash_beyond_edge",
    )
  }
}

fn submit(caller: SignedIn<Text>, request: Request, survey: Str, new: NewRun) -> Response {
  (grid, edge) = (read_grid(new.grid), read_edge(new.edge))
  submission = shares.one_at_a_time(caller.id, () => {
    sites =
      database.read(request, state => access.viewer_for(caller).survey_rows(state, survey).sites)
    request.compute(() => validate_submission(new, grid, edge, sites))
  })

  database.write(request, caller, (state, tx) => {
    (id, plan, sites_beyond_edge) =
      (tx.new_id(), submission.inputs.plan, submission.sites_beyond_edge)
    run = Run { submitted_at: tx.now, plan, sites_beyond_edge, stage: plan.first_stage() }
    add_run(edit state, access.writer_for(tx), survey, id, run, submission)
    Accepted(run_view.summary(id, run)).respond()
  })
}

fn add_run(
  edit state: State,
  viewer: Viewer,
  survey: Str,
  id: Str,
  run: Run,
  submission: Submission,
) {
  require run.plan.grid == submission.inputs.plan.grid and run.stage is :binning(_)

  claim if (old state).is_valid() { state.is_valid() }
  claim state.new_edges_hold_ash(old state)

  _ = viewer.survey(state, survey)
  sites = viewer.survey_rows(state, survey).sites
  if sites != submission.inputs.sites {
    fail error.conflict("The survey was replaced just now.", code: "survey_replaced")
  }

  // This comes after every other refusal, and after a repeated request has got its first reply.
  if submission.edge_misses_sites {
    state.ensure_room_for_run(viewer.group())
    fail error.new(
      422,
      "Every site that found ash is beyond the edge. Is it in other coordinates, or listed twice?",
      code: "edge_misses_sites",
    )
  }

  proof equal_sites_are_compatible(
    submission.inputs.sites, sites, submission.inputs.edge, run.plan.grid,
  )
  prove conflicts.are_compatible(sites, submission.inputs.edge, run.plan.grid)
  state.runs.insert(viewer.run_key(survey, id), Private(viewer.group(), run))
  state.edges.insert(viewer.run_key(survey, id), Private(viewer.group(), submission.inputs.edge))
}

data Runs is Json { runs: List<Summary> }

fn list(caller: SignedIn<Text>, request: Request, survey: Str) -> Runs {
  database.read(request, state => {
    runs = access.viewer_for(caller).runs(state, survey)
    Runs { runs: runs.map(((id, run)) => run_view.summary(id, run)) }
  })
}

fn show(caller: SignedIn<Text>, request: Request, survey: Str, run: Str) -> Detail {
  database.read(request, state => {
    viewer = access.viewer_for(caller)
    run_view.detail(run, viewer.run(state, survey, run), viewer.edge(state, survey, run))
  })
}

// This also cancels a run that isn't finished.
fn delete(caller: SignedIn<Text>, request: Request, survey: Str, run: Str) -> Response {
  database.write(request, caller, (state, tx) => {
    viewer = access.writer_for(tx)
    _ = viewer.run(state, survey, run)
    state.remove_run(viewer.run_key(survey, run))
    http.empty(204)
  })
}
