// A run's variogram and its fits, and the runs that fail because their bins can't be fitted.
import server/scenarios { becomes_true, kill, start }
import /src/main { with_server }
import /src/samples { point }
import /src/survey_file
import ./helpers/api {
  Grid, NewRun, group_with_survey, run_until, small_run, square_edge, start_run,
}
import ./helpers/examples { lattice }
import ./helpers/results { are_about, grid_rows, number_at, shows_about }

test "a run is done in the background, and shows its variogram and both fits" with scenarios {
  with_server(() => {
    new = NewRun { ..small_run, model: "exponential", bins: 2, max_distance: 220.0 }
    shown = run_until("done", group_with_survey("etna"), new).show()
    expect shown.int_at("cells_done") == 20
    expect shown.json_at("variogram.0")
      == `{"from":0,"to":110,"pairs":4,"mean_distance":100,"semivariance":12.8125}`
    expect shown.text_at("fits.0.model") == "spherical"
      and shown.json_at("fits.0.is_used") == "false"
    expect shown.text_at("fits.1.model") == "exponential"
      and shown.json_at("fits.1.is_used") == "true"
  })
}

test "the default max_distance is half of the diagonal for 30 sites, and all of it for 29"
    with scenarios {
  with_server(() => {
    thirty = lattice(columns: 6, rows: 5, step: 100, (x, y) => F64(1 + x / 100 + y / 50))
    twenty_nine = thirty.replace("200,200,7\n", "")
    (file, max_distance, pairs, bins) =
      each((thirty, 320.1562, 284, 6), (twenty_nine, 640.3124, 406, 13))
    new = NewRun {
      grid: Grid { x: 50.0, y: 50.0, cell_size: 100.0, columns: 5, rows: 4 },
      edge: [(0.0, 0.0), (500.0, 0.0), (500.0, 400.0), (0.0, 400.0)],
    }

    shown = run_until("done", group_with_survey("etna", file), new).show()
    expect shows_about(shown, "max_distance", max_distance)
    expect shown.int_at("variogram.size") == bins
    expect List.filled_by(bins, i => shown.int_at("variogram.{i}.pairs")).sum() == pairs
  })
}

// Line 4 is a missing GPS fix.
const stray_survey = """
  x,y,thickness
  500000,4170000,12
  500100,4170000,7.5
  0,0,0
  500000,4170100,6
  500100,4170100,2
  500200,4170200,0
  """

const stray_run = NewRun {
  grid: Grid { x: 500_000.0, y: 4_170_000.0, cell_size: 50.0, columns: 5, rows: 5 },
  edge: square_edge(from: -20.0, to: 180.0).map(((x, y)) => (500_000.0 + x, 4_170_000.0 + y)),
}

test "a stray site fails a run, which names its line" with scenarios {
  with_server(() => {
    etna = group_with_survey("etna", stray_survey)
    run = run_until("failed", etna, NewRun { ..stray_run, bins: each(none, 3) })

    kill()
    start([])
    expect run.show().text_at("failure")
      == "Fewer than three bins hold pairs. The site on line 4 is the farthest from the sites' "
        + "mean position, so check that row, or give max_distance."
    expect run.download("grid.csv").status() == 409
  })
}

test "a stray site doesn't fail a run that has two bins, or gives max_distance" with scenarios {
  with_server(() => {
    etna = group_with_survey("etna", stray_survey)
    (two_bins, near) =
      (NewRun { ..stray_run, bins: 2 }, NewRun { ..stray_run, max_distance: 150.0 })
    for (new, pairs) in [(two_bins, [10, 5]), (near, [4, 3])] {
      shown = run_until("done", etna, new).show()
      expect shown.int_at("variogram.size") == 2
      expect [0, 1].map(i => shown.int_at("variogram.{i}.pairs")) == pairs
    }
  })
}

// A site is some meters east and north of one of two places, which are 100 km apart.
type Positions = List<(u8, u8, Bool)> where 3 <= it.size <= 40
type FewBins = Int where 1 <= it <= 6

// The same run with its max_distance spelled out shows which bins hold pairs.
test "the default max_distance never gives a map from too few bins, and fails no other run" (
  positions: Positions,
  bins: FewBins,
) with scenarios {
  // Each site has its own thickness, so that any pair shows a difference.
  rows = List.filled_by(positions.size, i => {
    (x, y, is_far) = positions[i]
    "\n{Int(x) + 100_000 * Int(is_far)},{y},{i}"
  })

  file = "x,y,thickness{rows.join("")}"
  sites = survey_file.read(file).sites
  if sites.size < 3 { return }

  around_every_site = NewRun {
    grid: Grid { x: 0.0, y: 0.0, cell_size: 50.0, columns: 5, rows: 5 },
    edge: [(0.0, 0.0), (1e6, 0.0), (0.0, 1e6)],
    bins,
  }

  with_server(() => {
    etna = group_with_survey("etna", file)
    run = start_run(etna, around_every_site)
    expect becomes_true(1m, () => run.status() is "done" | "failed")
    by_default = run.show()
    max_distance = number_at(by_default, "max_distance")
    given = run_until("done", etna, NewRun { ..around_every_site, max_distance }).show()
    if bins < 3 or given.int_at("variogram.size") >= 3 {
      expect by_default.text_at("status") == "done"
      expect by_default.json_at("fits") == given.json_at("fits")
      return
    }

    expect by_default.text_at("status") == "failed"
    count = F64(sites.size)
    mean =
      point(sites.sum(site => F64(site.at.x)) / count, sites.sum(site => F64(site.at.y)) / count)
    named = sites.first_where(site => by_default.contains("line {site.line} "))
      else panic("no site is named")

    // The mean was rounded to the millimeter.
    expect sites.all(site => site.at.distance_to(mean) < named.at.distance_to(mean) + 0.002)
  })
}

// Only the first two sites are within 1,000 m of each other.
const twins_survey = "x,y,thickness\n0,0,50\n10,0,50\n5000,0,10\n0,5000,1\n"

// This bins only those twins, and maps one cell in the middle.
const twins_run = NewRun {
  grid: Grid { x: 2500.0, y: 2500.0, cell_size: 100.0, columns: 1, rows: 1 },
  edge: square_edge(from: 0.0, to: 5000.0),
  max_distance: 1000.0,
}

const no_difference = "The binned pairs show no difference in thickness, though the survey's sites "
  + "differ. Give a larger max_distance."

test "a run fails if its sites differ but its binned pairs don't" with scenarios {
  with_server(() => {
    etna = group_with_survey("etna", twins_survey)
    run = run_until("failed", etna, NewRun {
      ..twins_run,
      scale: each(none, "log"),
      model: each(none, "spherical", "exponential"),
    })

    kill()
    start([])
    expect run.show().text_at("failure") == no_difference
    expect run.download("grid.csv").status() == 409
  })
}

test "a larger max_distance maps those sites, and a tiny one still has no pairs" with scenarios {
  with_server(() => {
    etna = group_with_survey("etna", twins_survey)
    cell = grid_rows(run_until("done", etna, NewRun { ..twins_run, max_distance: 6000.0 }))[0]
    expect are_about([cell.thickness, cell.variance], [15.6706, 644.3074])

    tiny = run_until("failed", etna, NewRun { ..twins_run, max_distance: 5.0 })
    expect tiny.show().text_at("failure") == "No two sites are within max_distance of each other."
  })
}

test "a survey whose sites all agree is mapped, with no variance" with scenarios {
  with_server(() => {
    etna = group_with_survey("etna", "x,y,thickness\n0,0,50\n10,0,50\n5000,0,50\n0,5000,50\n")
    cell = grid_rows(run_until("done", etna, NewRun { ..twins_run, scale: each(none, "log") }))[0]
    expect cell.thickness == "50" and cell.variance == "0"
  })
}

const lattice_run = NewRun {
  grid: Grid { x: 50.0, y: 50.0, cell_size: 100.0, columns: 4, rows: 4 },
  edge: square_edge(from: 0.0, to: 400.0),
}

test "too few bins is the failure, even if their pairs show no difference" with scenarios {
  with_server(() => {
    even = lattice(columns: 6, rows: 5, step: 1, (_, _) => 2.0)
    run = run_until("failed", group_with_survey("etna", "{even}2000,0,9\n"), lattice_run)
    expect run.show().text_at("failure").starts_with("Fewer than three bins")
  })
}

test "a run fails if the default max_distance leaves out the one site that differs" with scenarios {
  with_server(() => {
    even = lattice(columns: 6, rows: 5, step: 100, (_, _) => 2.0)
    etna = group_with_survey("etna", "{even}2000,0,9\n")
    expect run_until("failed", etna, lattice_run).show().text_at("failure") == no_difference
    _ = run_until("done", etna, NewRun { ..lattice_run, max_distance: 2500.0 })
  })
}
