# Shared Kriging Workbench

An HTTP service where research groups upload surveys of tephra thickness, and get a map of the whole
deposit. In the background, a *run* bins a survey's pairs of sites into a variogram, fits a
spherical and an exponential model to it, and kriges a thickness and a variance for each cell of a
grid. Groups take turns, so a large backlog doesn't keep a small group waiting.

## Running it

    stet build
    tmp/main

It listens on `HOST` and `PORT` (127.0.0.1 and 8080), and keeps its data in the folder `DATA`
(data). Behind a proxy, set `HOSTS` to the names that it's called by. This example uses curl:

```sh
URL=http://127.0.0.1:8080
TOKEN=$(curl -s $URL/join --json '{"name": "etna", "password": "a long password"}' |
  sed 's/.*"token":"\([^"]*\)".*/\1/')
api() { curl -s -H "Authorization: Bearer $TOKEN" "$@"; }

printf 'x,y,thickness\n0,0,12\n100,0,7.5\n0,100,6\n100,100,2\n200,200,0\n50,50,trace\n' > may.csv
api -T may.csv $URL/surveys/may    # Line 7 is rejected: thickness isn't a number.

RUN=$(api $URL/surveys/may/runs --json '{
  "grid": {"x": 0, "y": 0, "cell_size": 50, "columns": 5, "rows": 5},
  "edge": [[-20, -20], [180, -20], [180, 180], [-20, 180]]
}' | cut -d '"' -f 4)

sleep 1
api $URL/surveys/may/runs/$RUN     # Its status is "done".
api $URL/surveys/may/runs/$RUN/grid.csv
api $URL/surveys/may/fits.csv
```

Sign-up is open, and each account gets its own share of time and disk. So only groups that you trust
should be able to reach the service.

## Routes

| Route | What it does |
|-|-|
| `POST /join`, `POST /login` | Take a group's `name` and `password`, and return a `token` |
| `POST /logout`, `DELETE /me` | End the session, or delete the group and all its data, which may need its `password` |
| `PUT /surveys/:name` | Stores a survey file, and reports each row as a site or a rejection |
| `GET /surveys`, `GET /surveys/:name` | List the surveys, or show one's report again |
| `GET /surveys/:name/file` | The original file, byte for byte |
| `POST /surveys/:name/runs` | Starts a run |
| `GET /surveys/:name/runs` | The runs, each with its fits and its `status`: queued, binning, kriging, done or failed |
| `GET /surveys/:name/runs/:id` | One run, with its variogram and its edge too |
| `GET /surveys/:name/runs/:id/grid.csv` | Each cell's `thickness`, `variance`, `weight_sum` and `basis`: kriged, clipped (to zero), measured or beyond_edge |
| `GET /surveys/:name/runs/:id/variogram.csv` | Each bin, beside both models' values |
| `GET /surveys/:name/fits.csv` | Each run's two fits: nugget, sill, range and error |
| `DELETE /surveys/:name/runs/:id`, `DELETE /surveys/:name` | Cancel or delete a run, or delete a survey that has none |
| `GET /healthz` | Says whether the service is ready |

**A survey** is CSV. Its header names the columns `x`, `y` and `thickness`, and other columns are
ignored. Coordinates are meters on a flat projection such as UTM, and not degrees. Thickness may be
in any unit. Predictions are in the same one, and variances, nuggets and sills are in its square.

A cell that begins with a quote may span lines, in the header too. Its row is one site or one
rejection, whose `line` is its first, and which also has a `last_line`. **Two ditto marks (`"`) can
join rows** in this way, making the rows between them part of a note. `last_line` shows where that
has happened.

**A run** has a `grid`, whose `x` and `y` are the center of its southwest cell, and an `edge`, which
is a polygon's corners. It may also have:
- `model`: `"spherical"` or `"exponential"`. By default it uses the one with the smaller error.
- `bins`: from 1 to 100, and 15 by default.
- `max_distance`: how far apart a binned pair may be. By default it's half of the survey's diagonal,
  or all of it if there are fewer than 30 sites.

One stray site, such as `0,0` for a missing GPS fix, can stretch that default until the other pairs
share a bin. So a run that leaves out `max_distance`, and has `bins` of three or more, fails if
fewer than three bins hold pairs. Its `failure` names the line of the site that's farthest from the
sites' mean position. Check that row, or give `max_distance`. **A nearer stray isn't caught,** and
can still spoil the fit.

If some site found ash, and every such site is beyond the edge, the run is refused with 422
`edge_misses_sites`. That happens when the edge is in other coordinates, or is pasted in twice. A
grid may be wholly beyond a good edge, since it may be one tile of a larger map.

A cell gets a site's measurement only if its center is on that site. A cell size is rounded to the
millimeter, which can move centers off sites, as 33.3333 does. If the fit has a nugget, a center
that's a millimeter from a site can get a very different thickness.

A survey may have 8 MiB and 20,000 lines after its first, a grid 1,000,000 cells, and an edge 10,000
corners. A run at all of those limits takes about a minute. A group may keep 1,000 surveys, 1 GiB of
files and 200 runs. NOTES.md has the finer rules.

## What's proved, and what's only tested

**Proved of the saved results,** for every route and all background work:
- No cell's thickness or variance is negative, and both are zero beyond the edge.
- A cell that's centered on a site has exactly that site's measurement. No two sites of a survey
  share a position, and no run has a cell centered on a site that found ash beyond the edge.
- If a survey found ash, each new run's edge holds at least one site that found it.
- A run that hasn't failed has just the cells that it says are done, with no hole or overlap.
- A change touches only its own group's rows. It never leaves a run without its survey, or changes
  a survey that has runs. Deleting a run deletes its edge and all of its cells.

These trust the library's store, and go by the sites, edge and grid that are saved with the run.
That those are the ones a group sent is only tested, and so is writing the cells to a sheet. No
proof says that a thickness between the sites is the right estimate, or that a fit is the best one.
Results that an earlier release saved aren't checked again.

**Proved of the parts,** for every input on which they don't panic:
- A point counts as within the edge just when it's on a side, or an odd number of sides pass to its
  north. So every corner is within it, a point past all of the corners isn't, and a rectangle
  encloses exactly its area.
- A kriged value below zero becomes zero and keeps its variance, and any other is left as it is.
- Each line after a survey's header is blank, or belongs to exactly one site or one rejection, which
  is reported with its line numbers. A site has the numbers from its own lines. A row spans lines
  only if they're read as CSV with the header's number of cells.
- A row is rejected only if its lines couldn't be read, or an earlier site has its position, and a
  bad row never gets the whole file refused. Both rules about rows trust the library to split the
  lines. Lines that end in a carriage return alone, finding where the header and each row end, and
  reading their cells and numbers, are only tested.
- Each turn of a run moves it on by at most 500 sites or 1,000 cells, or fails it.
- If a run's plan has the default `max_distance` and `bins` of three or more, no model is fitted to
  fewer than three bins. That the plan says so when it should, that no other run fails for this,
  and which line is named, are only tested.
- A stored survey or result is read only for its own group once it has signed in, or by the
  background work. This trusts the library's sign-in and store.
- Looking up one survey, run, edge or block of cells gives the same answer or refusal, whatever
  other groups have stored. That whole replies and lists give nothing away is only tested, and
  nothing is said of how long they take.

**Checked each time,** as the program runs:
- A kriged cell's weights add up to one, to within **1e-9**, and its thickness and variance are
  finite. If not, the run fails. It's proved that every saved `weight_sum` is that close to one.
  That it's the sum of the weights used, and that ordinary surveys pass this check, is only tested.
- A model's nugget and sill aren't negative, and its range is above zero.
- A turn is saved only if its run's sites, edge and plan are still the ones that it worked from.
- A group keeps no more surveys and runs than it may.

**Only tested:**
- The binning, the fits and the kriging, against hand-worked cases and a textbook's example.
- That a survey in another unit gives the same fits and the same map, in that unit.
- That in valid CSV whose rows all have the header's number of cells, no text inside a note becomes
  a site.
- That valid uploads and runs are accepted, and that runs finish.
- That a small group's run doesn't wait for large groups' big grids or dense surveys. On the built
  server, it also doesn't wait for one group's flood of submissions or of grid downloads.
- That a run survives a crash, a power failure or a full disk, and gives the same map.
