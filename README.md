# Shared Kriging Workbench

After an eruption, research groups measure the thickness of the ash at scattered sites. This HTTP
service turns such a survey into a map of the whole deposit, and gives its volume.

A group uploads a survey and then starts a *run*. In the background, the run bins the pairs of sites
into a variogram, fits a spherical and an exponential model to it, and kriges each cell of a grid
from the 32 nearest sites. Groups take turns, so a large backlog doesn't keep a small group waiting.

## Starting the service

    stet build
    tmp/main

It listens on `HOST` and `PORT`, which are 127.0.0.1 and 8080 by default. It keeps its data in the
folder that `DATA` names, or else in data/. Behind a proxy, set `HOSTS` to the names that it's
called by.

**Only groups that you trust should be able to reach it.** Sign-up is open, and each account gets
its own share of time and disk.

## From a survey to a map and a volume

Leave the service running, and paste these commands into another shell. First sign up your group.

```sh
URL=http://127.0.0.1:8080
TOKEN=$(curl -s $URL/join --json '{"name": "etna", "password": "a long password"}' |
  sed 's/.*"token":"\([^"]*\)".*/\1/')
api() { curl -s -H "Authorization: Bearer $TOKEN" "$@"; }
```

Next, upload a survey. It's a CSV file whose header names the columns `x`, `y` and `thickness`, and
any other columns are ignored. Coordinates are meters on a flat projection such as UTM, and not
degrees. Thickness may be in any unit, and here it's in centimeters.

```sh
cat > may.csv <<END
x,y,thickness
0,0,12
100,0,7.5
0,100,6
100,100,2
200,200,0
50,50,eroded
END
api -T may.csv $URL/surveys/may
```

The reply lists five sites, and says that line 7 was rejected because its thickness isn't a number.

Now start a run, wait for it, and download the map. The grid's `x` and `y` are the center of its
southwest cell, and `edge` lists the corners of a polygon around the deposit.

```sh
ID=$(api $URL/surveys/may/runs --json '{
  "grid": {"x": 0, "y": 0, "cell_size": 50, "columns": 5, "rows": 5},
  "edge": [[-20, -20], [180, -20], [180, 180], [-20, 180]],
  "isopachs": [5]
}' | cut -d '"' -f 4)
RUN=$URL/surveys/may/runs/$ID

while api $RUN | grep -Eq '"status":"(queued|binning|kriging)"'; do sleep 1; done
api $RUN/grid.csv | head -n 6
```

```text
x,y,thickness,variance,weight_sum,basis,low,high
0.000,0.000,12,0,1,measured,12,12
50.000,0.000,9.427803056880178,6.693059993433826,1,kriged,5.172031955336796,13.68357415842356
100.000,0.000,7.5,0,1,measured,7.5,7.5
150.000,0.000,5.914842514086446,11.840728549386707,1,kriged,0.2543383428262418,11.575346685346648
200.000,0.000,0,0,,beyond_edge,0,0
```

That's the map's southernmost row. Two cells are on sites, two were kriged, and the last is beyond
the edge. The run itself shows the volume.

```sh
api $RUN | grep -o '"totals":.*"is_partial":[a-z]*}'
```

```text
"totals":{"volume":209971.8472425288,"isopachs":[{"thickness":5,"area":20000}],"is_partial":false}
```

The volume is in centimeters times square meters, so dividing by 100 gives about 2,100 cubic meters.
The ash is at least 5 cm thick over 20,000 square meters.

## A run's options

Besides its `grid` and `edge`, a run may have any of these.
- `model` is `"spherical"` or `"exponential"`. By default, the one with the smaller error is used.
- `bins` is the number of bins in the variogram, from 1 to 100. The default is 15.
- `max_distance` is how far apart a binned pair may be. The default is half of the survey's
  diagonal, or all of it if there are fewer than 30 sites.
- `scale` is `"linear"`, the default, or `"log"`, which often suits ash better, since it thins
  exponentially. A log run bins, fits and kriges z = ln(1 + thickness / c), where c is its `offset`:
  the survey's smallest thickness above zero, or 1 if it has none. A cell's thickness is then
  c × (e^z − 1), with no correction for bias.
- `isopachs` lists the thicknesses whose areas you want. There may be up to 20, all above zero and
  each greater than the one before.
- `trace` is the least thickness to map, and has to be above zero.

## Reading the results

**The map** is grid.csv. A cell's `weight_sum` is the sum of its kriging weights, and its `basis`
says how it got its thickness.

| `basis` | What it means |
|-|-|
| `kriged` | The thickness was estimated from the nearest sites. |
| `measured` | The cell's center is on a site, so it has that site's measurement. |
| `clipped` | Kriging gave a value below zero, so the thickness is 0. |
| `beyond_edge` | The cell's center is beyond the edge, so it wasn't kriged, and is 0. |
| `trace` | Kriging gave a thickness above zero but under the run's `trace`. So `thickness` and `low` are 0, and `high` still shows how much ash might be there. |

**The bounds,** `low` and `high`, are a cell's value on its run's scale, minus and plus 1.645 times
the root of its variance, turned back into thicknesses of at least zero. **They're only the model's
90% range,** and don't allow for the model being wrong.

**The totals** are of the grid's cells. `volume` is the sum of each one's thickness times its area,
and an isopach's `area` is that of the cells that are at least that thick. **The totals leave out
ash beyond the edge, and the trace cells,** even from an isopach that's thinner than `trace`.
`is_partial` is true if a corner of the edge is outside the grid's cells, so that the totals may
miss ash within the edge too.

**The check** says how far to trust the map. It predicts each site from the 32 nearest others, with
the map's fit and offset, and ignoring the edge. `rmse` is the root mean square of predicted minus
measured thickness. Of the sites that found ash, if any did, `within_factor_two` is the fraction
predicted at from half to twice their thickness. **Compare scales by `check`, and never by a fit's
`error`,** whose unit differs between them.

| Numbers | Unit |
|-|-|
| `thickness`, `low`, `high`, `predicted`, `rmse`, `offset`, `trace` and the `isopachs` asked for | The survey's unit |
| `variance`, `semivariance`, the models' values, `nugget`, `sill` and `error` | Its square on the linear scale, and z squared, which has no unit, on the log scale |
| `x`, `y`, `cell_size`, `range`, `max_distance`, `from`, `to` and `mean_distance` | Meters |
| `area` | Square meters |
| `volume` | The survey's unit times square meters |
| `weight_sum` and `within_factor_two` | None |

## Routes

| Route | What it does |
|-|-|
| `POST /join`, `POST /login` | Take a group's `name` and `password`, and return a `token` |
| `POST /logout`, `DELETE /me` | End the session, or delete the group and all its data, which may need its `password` |
| `PUT /surveys/:name` | Stores a survey file, and reports each row as a site or a rejection |
| `GET /surveys`, `GET /surveys/:name` | List the surveys, or show one's report again |
| `GET /surveys/:name/file` | Sends the original file, byte for byte |
| `POST /surveys/:name/runs` | Starts a run |
| `GET /surveys/:name/runs` | Lists the runs, each with its `scale`, any `trace`, fits, `check`, `totals` and `status`: queued, binning, kriging, done or failed |
| `GET /surveys/:name/runs/:id` | Shows one run, with its variogram and its edge too |
| `GET /surveys/:name/runs/:id/grid.csv` | Sends the map |
| `GET /surveys/:name/runs/:id/check.csv` | Sends each site's `line`, `x`, `y` and `thickness`, and what the check `predicted` there |
| `GET /surveys/:name/runs/:id/variogram.csv` | Sends each bin, beside both models' values |
| `GET /surveys/:name/fits.csv` | Sends each run's two fits: nugget, sill, range, error and scale |
| `DELETE /surveys/:name/runs/:id`, `DELETE /surveys/:name` | Cancel or delete a run, or delete a survey that has none |
| `GET /healthz` | Says whether the service is ready |

## Limits

A survey may have 8 MiB and 20,000 lines after its first, a grid 1,000,000 cells, and an edge 10,000
corners. A run at all of those limits can take a minute or two. A group may keep 1,000 surveys, 1
GiB of files and 200 runs.

## Rare cases

These are the ones to watch for. NOTES.md has the finer rules.

### In a survey file
**Two ditto marks (`"`) can join rows.** A cell that begins with a quote may span lines, in the
header too, so the rows between the marks become part of a note. The whole row is then one site or
one rejection. Its `line` is its first, and it also has a `last_line`, which shows where that
happened.

**An inch mark in an unquoted note costs its row,** which is rejected for a stray quote. Put the
note in quotes and double the mark, as in `0,0,12,"3"" of lapilli"`.

### When a run is refused or fails
If some site found ash, and every such site is beyond the edge, the run is refused with 422
`edge_misses_sites`. That happens when the edge is in other coordinates, or is pasted in twice. A
grid may be wholly beyond a good edge, since it may be one tile of a larger map.

One stray site, such as `0,0` for a missing GPS fix, can stretch the default `max_distance` until
the other pairs share a bin. So a run that uses that default, and has `bins` of three or more, fails
if fewer than three bins hold pairs. Its `failure` names the line of the site that's farthest from
the sites' mean position. Look at that row, or give `max_distance`. **A nearer stray isn't caught,
and two or more far ones may not be.** Either can still spoil the fit.

If the sites differ in thickness but no binned pair does, the model would have a sill of zero, and
call every cell certain. So the run fails, and its `failure` says to give a larger `max_distance`. A
survey whose sites all agree is mapped, with a variance of zero.

A run in which any number would overflow fails, and says so.

### In a map
**A cell gets a site's measurement only if its center is on that site.** A cell size is rounded to
the millimeter, which can move centers off sites, as 33.3333 does. If the fit has a nugget, a center
that's a millimeter from a site can get a very different thickness.

**A measured cell is never a trace,** however thin, and it counts toward the totals. So `trace` does
nothing for a survey that was taken on every center.

Unless its 32 sites agree, a cell that's within rounding of an isopach or a `trace` may fall on
either side of it, and the side can change with the survey's unit.

### In an earlier release's data
A run keeps any fit that it was saved with, even one with a sill of zero. A run that was submitted
before there were scales is linear. It has bounds, but no `check` or `totals`, and its check.csv
gets 409.

## What's proved, and what's only tested

What's *proved* holds for every input on which the code doesn't panic, and what's said of saved
results holds for every route and all background work. The proofs trust the library's store and
sign-in. They go by the sites, edge, grid and options that are saved with a run, and it's only
tested that those are the ones a group sent. Results that an earlier release saved aren't looked at
again.

### Reading a survey
These are proved, trusting the library to split the lines:
- Each line after the header is blank, or belongs to exactly one site or one rejection, which is
  reported with its line numbers.
- A site has the numbers from its own lines, and no two sites share a position.
- A row spans lines only if they're read as CSV with the header's number of cells.
- A row is rejected only if its lines couldn't be read, or an earlier site has its position.
- If a file has a good header and at most 20,000 line endings, no bad row gets it refused.

Finding where the header and each row end, and reading their cells and numbers, are only tested. The
tests show that lines may end in LF, CR LF, CR CR LF or CR, and that no text inside a note becomes a
site, if the file is valid CSV and every row has the header's number of cells.

### The edge
These are proved:
- A point is within the edge just when it's on a side, or an odd number of sides pass to its north.
  So every corner is within it, a point past all of the corners isn't, and a rectangle encloses
  exactly its area.
- If a survey found ash, each new run's edge holds at least one site that found it.
- No run has a cell centered on a site that found ash beyond the edge.

### Variograms and fits
These are proved:
- With the default `max_distance` and `bins` of three or more, no model is fitted to under three
  bins.
- No run is fitted with a sill of zero unless its sites all have one thickness, and such a survey
  never fails for showing no difference.
- The rest of a run never changes a fit once it's made.

It's checked on every call that a model's nugget and sill aren't negative, and that its range is
above zero.

The binning and the fits are only tested, against hand-worked cases, so no proof says that a fit is
the best one. It's also only tested that no other run fails for too few bins, that the failure names
the right line, and that a run whose binned pairs differ is mapped.

### The map
These are proved:
- Every saved cell has 0 ≤ `low` ≤ `thickness` ≤ `high`, on either scale, and its variance isn't
  negative. Beyond the edge, its thickness and variance are zero.
- A saved cell that's centered on a site has exactly that site's measurement, as its thickness and
  as both bounds.
- If the sites that a cell or a check's prediction is kriged from all measured one thickness, that's
  exactly what's predicted, before any `trace`.
- Where those sites differ, a kriged value below zero becomes zero and keeps its variance. Any other
  is only turned back from its run's scale, before any `trace`.
- A run that hasn't failed has just the cells that it says are done, with no hole or overlap.

It's checked on every call that a kriged cell's weights add up to one, to within **1e-9**, and that
its thickness, variance and `high` are finite. If not, the run fails, and it's proved that no cell
within the edge is saved with a `weight_sum` any farther from one.

No proof says that a thickness between the sites, or its bounds, are the right estimates. The
kriging, the log scale and the bounds are only tested, against worked cases and a textbook's
example. It's also only tested that the sites used are the 32 nearest, that `weight_sum` is the sum
of their weights, that a survey in another unit gives the same fits and map in that unit, and that
the sheets show what was saved.

### Traces
These are proved:
- A saved trace cell is zero, and would otherwise be above zero but thinner than `trace`. A run with
  no `trace` has no such cells.
- Only a cell marked `measured` is saved as above zero and thinner than `trace`.
- `trace` never makes a cell thicker, never changes one that's zero or at least that thick, and
  changes no cell's `variance`, `weight_sum` or `high`. This goes by the thickness as computed.
- Each piece of the binning, the fitting and the check gives the same result with or without
  `trace`, unless it fails.

It's only tested that just the cells on sites are marked `measured`, and that whole runs show the
same variogram, fits, `offset` and check with or without `trace`.

### The totals and the check
These are proved:
- A run's totals start from nothing, and each cell is added to them once, as it's kriged.
- The check never kriges a site from one at the same position, and so never from its own row.
- A done run that has a check has as many predictions as its survey has sites.

It's checked on every call that the volume, each prediction and the check's total error are finite.
If not, the run fails.

It's only tested that the totals which are shown match grid.csv to one part in a billion, that each
prediction is in its own site's row, and that a site is predicted just as a cell would be. `rmse`,
`within_factor_two` and `is_partial` are only tested too, against worked cases.

### Keeping each group's data
These are proved:
- A stored survey or result is read only for its own group once it has signed in, or by the
  background work.
- Looking up one survey, run, edge, check or block of cells gives the same answer or refusal,
  whatever other groups have stored.
- A change touches only its own group's rows. It never leaves a run without its survey, or changes a
  survey that has runs. Deleting a run deletes its edge, its cells and its check.

It's checked at every change that a group keeps no more surveys and runs than it may.

It's only tested that whole replies and lists give nothing away, and nothing is said of how long
they take. It's also only tested that three earlier releases' data opens and keeps its results, and
that their unfinished runs finish.

### Fair turns and restarts
A *turn* is one short piece of a run's background work. It's proved that each one moves its run on
by at most 500 sites or 1,000 cells, or fails it. Before a turn is saved, it's checked that its
run's sites, edge and options are still the ones that it worked from.

These are only tested:
- Valid uploads and runs are accepted, and ordinary runs finish.
- A small group's run doesn't wait for large groups' big grids or dense surveys.
- A run survives a crash, a power failure or a full disk, and gives the same map, check and totals.
- On the built server, a small group doesn't wait for another's flood of submissions or of grid
  downloads, or for dense runs' checks.

### Running the proofs and the tests
Run `stet prove --thorough`, and then `stet test --thorough --scripts`. That leaves out the floods
and the dense runs' checks, which can each take over a minute. Run those with `slow/run.sh`.
