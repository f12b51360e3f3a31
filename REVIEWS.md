# Reviews

## 2027-01-07, independent review

**Tried,** on the built server:
- Fits and maps of 150 drawn surveys, against a separate implementation. They agree, and the maps do
  to 1e-9. The same surveys in another unit and in another order, and lattices against exact bins.
- Odd files (other line endings and encodings, notes with quotes and line breaks, two files joined,
  odd numbers, 8 MiB in one cell), odd grids and edges, and the limits on files and runs.
- A stranger, repeats, an upload that's cut short or whose group leaves meanwhile, a deletion that
  meets a disk fault, a restart while busy, and finishing a run that an earlier release began.
- The largest run (59 s, 64 MB of memory), and a small run beside 400 large ones on one, two and
  four cores, and beside floods of seven routes. It took 0.3 to 0.9 s, against 0.25 s alone.

### Bugs
Both are fixed now. A run from before the fix keeps its results, so submit it again to get new ones.
1. **The unit of thickness changes the map.** Upload the sites (790, 750, 11), (130, 780, 13),
   (20, 370, 19), (380, 260, 2) and (900, 590, 23), in centimeters and again in millimeters, and
   predict at (900, 600). README.md allows any unit, so the second thickness should be 10 times the
   first, and its variance and nugget 100 times. The program gave 20.3 cm and 220 mm, variances of
   37.6 and 1,448, and nuggets of 17.9 and 320. This happened to 16 of 540 drawn surveys, of 3 to
   100 sites. A tie between the two models can go wrong too. With the sites (200, 100, 15),
   (0, 300, 6), (300, 500, 14) and (0, 200, 5) and two bins, both fit exactly, so NOTES.md says that
   the spherical one is used. The program used the exponential one.
2. **Pairs on the border of two bins go into either.** Upload a lattice of 6 by 6 sites, 10 m apart,
   and again 25 m apart. The default bins scale with it, so they should hold the same pairs, and a
   bin is meant to leave out its upper border. At 25 m the 32 pairs that are two steps apart each way
   are in the thirteenth bin, and at 10 m they're in the twelfth. The fitted sill was 195.5 and
   192.8. 17 of 220 lattices had some such pairs in the wrong bin.

### Claims that say less than README.md did
All three now say it in full.
- "A turn does at most 500 sites" was still proved when one turn binned the whole survey.
- "No hole or overlap" was proved of a run whose two blocks both had its second cell.
- "A survey that has runs never changes" allowed a change that replaced its sites.

### For the owner to decide
Each of these was tried, and has since been decided. 3 and 5 are fixed, and so is 4 where the edge
misses every site with ash. The rest stay as they are, and README.md and NOTES.md have the rules.
1. **Many accounts get many shares.** Anyone may sign up. 40 accounts, made in 5 s and with one
   dense run each, took a small run from 0.25 s to 9 to 15 s. Each may also keep 200 grids of about
   40 MB, and nothing limits the total. Sign-up by invitation would stop both.
2. **A cell size that isn't whole millimeters moves the grid off the sites.** With sites every
   33.3333 m and that cell size, 60 of 64 centers missed their sites by a millimeter or two. The fit
   had a nugget, so a site that measured 26 got 16.3. Any cell that holds a site off its center is
   smoothed like that. The size could be refused, or such a cell given the measurement.
3. **One stray site spoils the variogram, with no warning.** A row `0,0,0` among 80 sites in UTM
   stretched the default `max_distance` until every pair was in one bin. Both fits then had an error
   of 0, and the range fell from 67 km to 5 km. A run with under three bins could fail, or warn.
4. **An edge that misses the grid gives a map of zeros, with the status "done".** So does one that's
   listed twice. Only `sites_beyond_edge` hints at it, since ash beyond the edge is mapped as zero
   unless a center is exactly on its site. Such a run could be refused.
5. **A quoted note that spans lines costs its row,** though spreadsheets write those. The row is
   reported, but a middle line such as `10,20,30,cm` becomes a site. A file whose lines end in a
   carriage return alone is refused, with a message that blames its header.
6. **Repeating an `idempotency-key` after its run is deleted** gets the first reply again, a 202 for
   a run that's gone.

## 2027-01-07, second review, after scales, checks, totals and `trace`

**Tried,** on the built server:
- 207 drawn runs on both scales, against a separate implementation. Cells, bounds, checks and totals
  agree to 1e-7, and a finer search found no better fit. Each was run again with a `trace`, often
  just one cell's thickness, and differed only as README.md says.
- Odd values of `trace`, `isopachs` and `scale`, odd files, and surveys with many equal thicknesses.
- A stranger on each route that reads or deletes, 16 callers at once with one key or one name, 210
  submissions against the quota, a deletion during a download, and a group that leaves while busy.
- 16 kills and stops during three dense log runs with a `trace`, whose results didn't change. A
  second server on the same data, data behind a link, and a journal or an upload that's cut short
  or has a changed bit. The damage was always refused.
- The largest run, on the log scale with a `trace` and 20 isopachs (57 s). A small run beside 100 of
  them took under 0.1 s.

### Bugs
This is fixed now. A run from before the fix keeps its results, so submit it again to get new ones.
1. **Where sites measured the same thickness, rounding decides which cells are that thick.** An
   isopach of that thickness loses much of its area, and a `trace` of it punches holes in the map.
   The run says "done", with no warning.

   Upload `x,y,thickness` / `0,0,1` / `100,0,1` / `0,100,1` / `100,100,1` / `30,60,1`. Run it on a
   grid at (5, 5), with 10 columns and 10 rows of 10 m, the edge (0, 0), (100, 0), (100, 100),
   (0, 100), and `"isopachs": [1]`. The weights add up to one, so every cell is 1 thick, and the
   area should be 10000. The program gave 7400, with 26 cells at 0.9999999999999999 or
   0.9999999999999998. With `"trace": 1` too, nothing should change, since the ticket says that a
   cell that's exactly as thick as `trace` stays as it is. The program zeroed those 26 cells, and
   the volume fell from 10000 to 7400. With 10 in place of each 1, as in another unit, the area was
   9600 and 4 cells were zeroed, though NOTES.md says that the unit doesn't change the map. The log
   scale does the same.

   The survey needn't be flat. It's enough that a cell's 32 nearest sites agree, as they do far from
   the vent when ash is recorded in whole millimeters. Take 20 by 20 sites, 1 km apart from (0, 0),
   each with max(1, round(100 × e^(−d / 2 km))), where d is its distance from (0, 0). Use a grid at
   (100, 100), with 95 columns and 95 rows of 200 m, and the sites' square as the edge. The isopach
   0.999999999 had 324 km², and the isopach 1 had 220 km². A `trace` of 1 zeroed 2,605 more of the
   9,025 cells than one of 0.999999999 did, and gave 12% less volume.

   NOTES.md admits this for `trace`, but only "where every site measured just `trace`", and says
   nothing of isopachs. `within_factor_two` has it too. Among 5 by 5 sites, 100 m apart, that all
   measured 2 but for a 1 at (0, 0), that site is predicted at just twice its thickness, so the
   fraction should be 1. The program predicted 2.000000000000001, and gave 0.96.

### Claims that say less than README.md did
README.md now says just what's proved.
- "Only a measurement can be above zero and thinner" than `trace` is proved of any cell whose
  `basis` is `measured`. No claim says that such a cell is on a site.
- That `trace` never changes a cell that's at least that thick is proved of the computed thickness,
  so it allows bug 1.
- The claims that `trace` changes no fit or check compare two turns only if neither fails.
- Nothing is claimed of a `weight_sum` beyond the edge.

### For the owner to decide
These have since been decided. 2 and 3 are fixed, and 1 stays as it is.
1. **A cell that's centered on a site escapes `trace`** (the open question in NOTES.md). That's one
   cell here and there, unless the survey was taken on the grid. Then `trace` does nothing. With 25
   sites on the 25 centers and a `trace` of 1, the 17 thinner cells all stayed, and the 0.1 isopach
   had 220,000 m². With the grid a millimeter to the east, all 17 were traces, and it had 80,000.
2. **A fit with a sill of zero gives bounds that claim certainty,** even if the survey isn't flat.
   Upload `0,0,50` / `10,0,50` / `5000,0,10` / `0,5000,1`, and give a `max_distance` of 1000, so
   that only the equal pair is binned. The cell at (2500, 2500) had a variance of 0, and 27.75 as
   its thickness, `low` and `high`. Only `check` hints at it. Such a run could fail, or warn.
3. **One line feed gets a file of carriage returns refused as `bad_header`,** though its header is
   right. It may be in a quoted note, or at the file's very end. So is a file whose lines end in
   CR CR LF, as Python's `csv` can write on Windows. That follows NOTES.md, and nothing is stored,
   but the message points to the wrong thing.

## 2027-01-07, third review, of what the second left out

**Tried,** on the built server:
- 1,485 drawn runs of small surveys, most with pits a few millimeters or meters apart. A finer
  search found no better fit, and another unit gave the same map. 560 more of a known deposit gave
  volumes and bounds that close in on it as sites are added.
- 20,000 sites on a ring, on lines and in tight plots, which all took about as long as scattered
  ones. The largest run took 93 s with an edge whose sides nearly all span the grid.
- The quotas of 1 GiB and 1,000 surveys, with repeats once they're full. One file under several
  names and in two groups, a name that's used again, resumed downloads, and odd paths and fields.
- 100 finished grids of a million cells, deleted one by one, many at once, and with their group. The
  disk was freed, and a small run meanwhile took under 1 s. So it did beside up to eight groups'
  floods of submissions, beside floods on one and two cores, and with a memory limit of 256 MB.
- A grid's download that meets a deletion, a stop or a kill, over HTTP/1.1 and HTTP/1.0. It was
  either whole or a broken transfer.
- A changed bit in the files that hold the grids, one cut short, one missing, and a missing upload.
  None gave a wrong answer. A run whose writes failed for eight seconds gave the same results.

### Bugs
No new one. The second review's bug was still open, and has since been fixed.

### For the owner to decide
These have since been decided. All stay as they are, and README.md and NOTES.md have the rules.
1. **Two far strays get past the check that catches one,** in a survey of under 30 sites. Take 5 by
   5 sites, 1 km apart from (500000, 4170000), each with round(100 × e^(−d / 2 km)), where d is its
   distance from that corner. With the row `0,0,0` too, a run fails and names it. Add
   `4170000,500000,5`, whose x and y are swapped, and the run is done, with all the good pairs in
   one bin. The range fell from 57 km to 3.6 km, and the error from 107 to 0.8. That map changed
   little, but in 30 drawn surveys of 25 noisy pits, those two rows typically moved 14% of the cells
   by over a quarter, and at worst 51%. With 90 pits, all 30 runs failed. This follows the rule, but
   README.md warns only of a nearer stray.
2. **An inch mark in a note costs its row.** `0,0,12,3" of lapilli`, under `x,y,thickness,note`, is
   rejected for a stray quote, though the note's column is ignored. The row is reported, and that
   follows NOTES.md, but a file that's typed by hand may have many.
3. **A repeated `idempotency-key` gets 404 once its survey is deleted,** and not the first reply
   that NOTES.md promises after a run is. If another file then takes the name, the repeat gets its
   first 202 again, and no run is made. With under three sites, it gets 422 `too_few_sites`.
4. **A group has 20 sessions at most,** where NOTES.md says "many". After 20 more logins, an idle
   token got 401. So a script that logs in for each job signs out the rest of its group.
