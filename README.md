# Shared Kriging Workbench

An HTTP service where research groups upload surveys of tephra thickness, and get a map of the whole
deposit. In the background, a *run* bins a survey's pairs of sites into a variogram, fits a
spherical and an exponential model to it, and kriges a thickness and a variance for each cell of a
grid. It totals the deposit, and checks the map by predicting each site from the others. Groups take
turns, so a large backlog doesn't keep a small group waiting.

## Running it

    stet build
    tmp/main

It listens on `HOST` and `PORT` (127.0.0.1 and 8080), and keeps its data in the folder `DATA`
(data). Behind a proxy, set `HOSTS` to the names that it's called by. This example uses curl:

```sh
URL=http://127.0.0.1:8080
TOKEN=$(curl -s $URL/join --json '{"name": "etna", "password": "a long password"}' |
  sed 's/.*"token":"\([^"]*\)".*/\1/')
api() { curl -s -H "Authorization: Bearer $TOKEN" "$@"; }

printf 'x,y,thickness\n0,0,12\n100,0,7.5\n0,100,6\n100,100,2\n200,200,0\n50,50,trace\n' > may.csv
api -T may.csv $URL/surveys/may    # Line 7 is rejected: thickness isn't a number.

RUN=$(api $URL/surveys/may/runs --json '{
  "grid": {"x": 0, "y": 0, "cell_size": 50, "columns": 5, "rows": 5},
  "edge": [[-20, -20], [180, -20], [180, 180], [-20, 180]]
}' | cut -d '"' -f 4)

sleep 1
api $URL/surveys/may/runs/$RUN     # Its status is "done".
api $URL/surveys/may/runs/$RUN/grid.csv
api $URL/surveys/may/fits.csv

LOG=$(api $URL/surveys/may/runs --json '{
  "grid": {"x": 0, "y": 0, "cell_size": 50, "columns": 5, "rows": 5},
  "edge": [[-20, -20], [180, -20], [180, 180], [-20, 180]],
  "scale": "log",
  "isopachs": [1, 5, 10]
}' | cut -d '"' -f 4)

sleep 1
api $URL/surveys/may/runs          # Each run has its "check" and its "totals".
api $URL/surveys/may/runs/$LOG/check.csv
```

Sign-up is open, and each account gets its own share of time and disk. So only groups that you trust
should be able to reach the service.

## Routes

| Route | What it does |
|-|-|
| `POST /join`, `POST /login` | Take a group's `name` and `password`, and return a `token` |
| `POST /logout`, `DELETE /me` | End the session, or delete the group and all its data, which may need its `password` |
| `PUT /surveys/:name` | Stores a survey file, and reports each row as a site or a rejection |
| `GET /surveys`, `GET /surveys/:name` | List the surveys, or show one's report again |
| `GET /surveys/:name/file` | The original file, byte for byte |
| `POST /surveys/:name/runs` | Starts a run |
| `GET /surveys/:name/runs` | The runs, each with its `scale`, any `trace`, fits, `check`, `totals` and `status`: queued, binning, kriging, done or failed |
| `GET /surveys/:name/runs/:id` | One run, with its variogram and its edge too |
| `GET /surveys/:name/runs/:id/grid.csv` | Each cell's `thickness`, `variance`, `weight_sum`, `basis` (kriged, clipped to zero, measured, beyond_edge or trace), `low` and `high` |
| `GET /surveys/:name/runs/:id/check.csv` | Each site's `line`, `x`, `y` and `thickness`, and what's `predicted` there from the others |
| `GET /surveys/:name/runs/:id/variogram.csv` | Each bin, beside both models' values |
| `GET /surveys/:name/fits.csv` | Each run's two fits: nugget, sill, range, error and scale |
| `DELETE /surveys/:name/runs/:id`, `DELETE /surveys/:name` | Cancel or delete a run, or delete a survey that has none |
| `GET /healthz` | Says whether the service is ready |

**A survey** is CSV. Its header names the columns `x`, `y` and `thickness`, and other columns are
ignored. Coordinates are meters on a flat projection such as UTM, and not degrees. Thickness may be
in any unit. Lines may end in LF, CR LF, CR CR LF or CR.

A cell that begins with a quote may span lines, in the header too. Its row is one site or one
rejection, whose `line` is its first, and which also has a `last_line`. **Two ditto marks (`"`) can
join rows** in this way, making the rows between them part of a note. `last_line` shows where that
has happened.

**An inch mark in an unquoted note costs its row,** which is rejected for a stray quote. Put the
note in quotes and double the mark, as in `0,0,12,"3"" of lapilli"`.

**A run** has a `grid`, whose `x` and `y` are the center of its southwest cell, and an `edge`, which
is a polygon's corners. It may also have:
- `model`: `"spherical"` or `"exponential"`. By default it uses the one with the smaller error.
- `bins`: from 1 to 100, and 15 by default.
- `max_distance`: how far apart a binned pair may be. By default it's half of the survey's diagonal,
  or all of it if there are fewer than 30 sites.
- `scale`: `"linear"`, the default, or `"log"`, which often suits ash better, since it thins
  exponentially. A log run bins, fits and kriges z = ln(1 + thickness / c), where c is its `offset`:
  the survey's smallest thickness above zero, or 1 if it has none. A cell's thickness is
  c × (e^z − 1), with no correction for bias, and a z below zero is clipped to zero.
- `isopachs`: up to 20 thicknesses above zero, each greater than the one before.
- `trace`: the least thickness to map, which is above zero and in the survey's unit.

One stray site, such as `0,0` for a missing GPS fix, can stretch that default until the other pairs
share a bin. So a run that leaves out `max_distance`, and has `bins` of three or more, fails if
fewer than three bins hold pairs. Its `failure` names the line of the site that's farthest from the
sites' mean position. Check that row, or give `max_distance`. **A nearer stray isn't caught, and
two or more far ones can get past this check.** Either can still spoil the fit.

If the sites differ in thickness but no binned pair does, the model would have a sill of zero, and
call every cell certain. So the run fails, and its `failure` says to give a larger `max_distance`. A
survey whose sites all agree is mapped, with a variance of zero.

If some site found ash, and every such site is beyond the edge, the run is refused with 422
`edge_misses_sites`. That happens when the edge is in other coordinates, or is pasted in twice. A
grid may be wholly beyond a good edge, since it may be one tile of a larger map.

A cell gets a site's measurement only if its center is on that site. A cell size is rounded to the
millimeter, which can move centers off sites, as 33.3333 does. If the fit has a nugget, a center
that's a millimeter from a site can get a very different thickness.

A cell is kriged from the 32 nearest sites. **If they all measured the same thickness, the cell has
exactly that thickness,** on either scale and before any `trace`. So does a prediction in the check.
Where those sites differ, a cell that's within rounding of an isopach or a `trace` may fall on
either side of it.

**The bounds,** `low` and `high`, are a cell's value on its run's scale, minus and plus 1.645 times
the root of its variance, turned back into thicknesses of at least zero. **They're only the model's
90% range,** and don't allow for the model being wrong.

**A trace** is a kriged cell that would be above zero but thinner than the run's `trace`. Its
`basis` is `trace`, and its `thickness` and `low` are 0. Its `variance`, `weight_sum` and `high` are
what they'd be without `trace`, so `high` shows how much ash might be there. **A cell that's
centered on a site keeps its measurement,** however thin, and counts toward the totals. So `trace`
does nothing for a survey that was taken on every center. It doesn't change the variogram, the fits,
`offset` or the check.

**The check** predicts each site from the 32 nearest others, with the grid's fit and offset, and
ignoring the edge. `rmse` is the root mean square of predicted minus measured thickness. Of the
sites that found ash, if any did, `within_factor_two` is the fraction predicted at from half to
twice their thickness. **Compare scales by `check`, and never by `error`,** whose unit differs
between them.

**The totals** are of the grid's cells. `volume` is the sum of each one's thickness times its area,
and an isopach's `area` is that of the cells that are at least that thick. **The volume leaves out
ash beyond the edge, and the trace cells' ash.** Nor is a trace cell in any isopach's area, even one
that's thinner than `trace`. `is_partial` is true if a corner of the edge is outside the grid's
cells, so that the totals may miss ash within the edge too.

| Numbers | Unit |
|-|-|
| `thickness`, `low`, `high`, `predicted`, `rmse`, `offset`, `trace` and the `isopachs` asked for | The survey's unit |
| `variance`, `semivariance`, the models' values, `nugget`, `sill` and `error` | Its square on the linear scale, and z squared, which has no unit, on the log scale |
| `x`, `y`, `cell_size`, `range`, `max_distance`, `from`, `to` and `mean_distance` | Meters |
| `area` | Square meters |
| `volume` | The survey's unit times square meters. For centimeters, divide by 100 to get cubic meters |
| `weight_sum` and `within_factor_two` | None |

A run in which any number would overflow fails, and says so. A run that was submitted before there
were scales is linear. It has bounds, but no `check` or `totals`, and its check.csv gets 409.

A survey may have 8 MiB and 20,000 lines after its first, a grid 1,000,000 cells, and an edge 10,000
corners. A run at all of those limits takes a minute or two. A group may keep 1,000 surveys, 1 GiB of
files and 200 runs. NOTES.md has the finer rules.

## What's proved, and what's only tested

**Proved of the saved results,** for every route and all background work:
- No cell's thickness or variance is negative, and both are zero beyond the edge.
- On either scale, every cell has 0 ≤ `low` ≤ `thickness` ≤ `high`.
- A cell that's centered on a site has exactly that site's measurement, as its thickness and as both
  bounds. No two sites of a survey share a position, and no run has a cell centered on a site that
  found ash beyond the edge.
- In a run with a `trace`, only a cell marked `measured` can be above zero and thinner than that.
  That only cells on sites get that mark is only tested.
- A trace cell is zero, and would otherwise be above zero but thinner than `trace`. A run with no
  `trace` has no such cells.
- If a survey found ash, each new run's edge holds at least one site that found it.
- A run that hasn't failed has just the cells that it says are done, with no hole or overlap.
- A done run that has a check has as many predictions as its survey has sites. That each is in its
  own site's row is only tested.
- A change touches only its own group's rows. It never leaves a run without its survey, or changes
  a survey that has runs. Deleting a run deletes its edge, its cells and its check.

These trust the library's store, and go by the sites, edge and grid that are saved with the run.
That those are the ones a group sent is only tested, and so is writing the results to a sheet. No
proof says that a thickness between the sites or its bounds are the right estimates, or that a fit
is the best one. Results that an earlier release saved aren't checked again.

**Proved of the parts,** for every input on which they don't panic. A *turn* is one short piece of a
run's background work.
- A point counts as within the edge just when it's on a side, or an odd number of sides pass to its
  north. So every corner is within it, a point past all of the corners isn't, and a rectangle
  encloses exactly its area.
- If the sites that a cell or a check's prediction is kriged from all measured one thickness, that's
  exactly what's predicted, before any `trace`. That they're the 32 nearest is only tested.
- Where those sites differ, a kriged value below zero becomes zero and keeps its variance, and any
  other is only turned back from its run's scale, before any `trace` is applied. The scale's
  formulas are only tested.
- `trace` never makes a cell thicker, never changes one that's zero or at least that thick, and
  changes no cell's `variance`, `weight_sum` or `high`. This goes by the thickness as computed.
- A turn that bins, fits or checks gives the same result with or without `trace`, unless it fails.
  No turn changes a fit once it's made. That whole runs then show the same fits, `offset` and check
  is only tested.
- The check never kriges a site from one at the same position, and so never from its own row.
- A run's totals start from nothing, and each turn adds just its own cells to them, once. That the
  totals that are shown match grid.csv to one part in a billion, even after a restart, is only
  tested.
- Each line after a survey's header is blank, or belongs to exactly one site or one rejection, which
  is reported with its line numbers. A site has the numbers from its own lines. A row spans lines
  only if they're read as CSV with the header's number of cells.
- A row is rejected only if its lines couldn't be read, or an earlier site has its position, and a
  bad row never gets the whole file refused. Both rules about rows trust the library to split the
  lines. Carriage returns other than the one in a plain CR LF, finding where the header and each row
  end, and reading their cells and numbers, are only tested.
- Each turn of a run moves it on by at most 500 sites or 1,000 cells, or fails it.
- If a run is saved as having the default `max_distance` and `bins` of three or more, no model is
  fitted to fewer than three bins. It's only tested that the right runs are saved that way, that no
  other run fails for too few bins, and that the failure names the right line.
- No run is fitted with a sill of zero unless its sites all have one thickness, and such a survey
  never fails for showing no difference. That a run whose binned pairs differ is mapped is only
  tested.
- A stored survey or result is read only for its own group once it has signed in, or by the
  background work. This trusts the library's sign-in and store.
- Looking up one survey, run, edge, check or block of cells gives the same answer or refusal,
  whatever other groups have stored. That whole replies and lists give nothing away is only tested,
  and nothing is said of how long they take.

**Checked each time,** as the program runs:
- A kriged cell's weights add up to one, to within **1e-9**, and its thickness and variance are
  finite. If not, the run fails. It's proved that every cell within the edge is saved with a
  `weight_sum` that close to one. That it's the sum of the weights used, and that ordinary surveys
  pass this check, is only tested.
- Each `high` and each prediction is finite, and so are the volume and the check's total error. If
  not, the run fails.
- A model's nugget and sill aren't negative, and its range is above zero.
- A turn is saved only if its run's sites, edge and plan are still the ones that it worked from.
- A group keeps no more surveys and runs than it may.

**Only tested:**
- The binning, the fits and the kriging, against hand-worked cases and a textbook's example.
- The log scale, the bounds, `rmse`, `within_factor_two` and `is_partial`, against worked cases, and
  that the check predicts a site just as it would a cell.
- That a survey in another unit gives the same fits and the same map, in that unit. Where a cell's
  sites differ, rounding at a `trace` or an isopach can still differ, as above.
- That in valid CSV whose rows all have the header's number of cells, no text inside a note becomes
  a site.
- That lines which end in LF, CR LF, CR CR LF or CR give the same sites, rejections and line
  numbers.
- That valid uploads and runs are accepted, and that runs finish.
- That a small group's run doesn't wait for large groups' big grids or dense surveys. On the built
  server, it also doesn't wait for one group's flood of submissions or of grid downloads, or for
  dense runs' checks.
- That a run survives a crash, a power failure or a full disk, and gives the same map, check and
  totals.
- That the last three releases' data opens and keeps its results, and that their unfinished runs
  finish.

The gate doesn't run the scripts in slow/, which can each take over a minute. They try the floods
and the dense runs' checks. Run them with `slow/run.sh`.
