# Reviews

## 2027-01-07, independent review

**Tried,** on the built server:
- Fits and maps of 150 drawn surveys, against a separate implementation. They agree, and the maps do
  to 1e-9. The same surveys in another unit and in another order, and lattices against exact bins.
- Odd files (other line endings and encodings, notes with quotes and line breaks, two files joined,
  odd numbers, 8 MiB in one cell), odd grids and edges, and the limits on files and runs.
- A stranger, repeats, an upload that's cut short or whose group leaves meanwhile, a deletion that
  meets a disk fault, a restart while busy, and finishing a run that an earlier release began.
- The largest run (59 s, 64 MB of memory), and a small run beside 400 large ones on one, two and
  four cores, and beside floods of seven routes. It took 0.3 to 0.9 s, against 0.25 s alone.

### Bugs
Both are fixed now. A run from before the fix keeps its results, so submit it again to get new ones.
1. **The unit of thickness changes the map.** Upload the sites (790, 750, 11), (130, 780, 13),
   (20, 370, 19), (380, 260, 2) and (900, 590, 23), in centimeters and again in millimeters, and
   predict at (900, 600). README.md allows any unit, so the second thickness should be 10 times the
   first, and its variance and nugget 100 times. The program gave 20.3 cm and 220 mm, variances of
   37.6 and 1,448, and nuggets of 17.9 and 320. This happened to 16 of 540 drawn surveys, of 3 to
   100 sites. A tie between the two models can go wrong too. With the sites (200, 100, 15),
   (0, 300, 6), (300, 500, 14) and (0, 200, 5) and two bins, both fit exactly, so NOTES.md says that
   the spherical one is used. The program used the exponential one.
2. **Pairs on the border of two bins go into either.** Upload a lattice of 6 by 6 sites, 10 m apart,
   and again 25 m apart. The default bins scale with it, so they should hold the same pairs, and a
   bin is meant to leave out its upper border. At 25 m the 32 pairs that are two steps apart each way
   are in the thirteenth bin, and at 10 m they're in the twelfth. The fitted sill was 195.5 and
   192.8. 17 of 220 lattices had some such pairs in the wrong bin.

### Claims that say less than README.md did
All three now say it in full.
- "A turn does at most 500 sites" was still proved when one turn binned the whole survey.
- "No hole or overlap" was proved of a run whose two blocks both had its second cell.
- "A survey that has runs never changes" allowed a change that replaced its sites.

### For the owner to decide
Each of these was tried, and has since been decided. 3 and 5 are fixed, and so is 4 where the edge
misses every site with ash. The rest stay as they are, and README.md and NOTES.md have the rules.
1. **Many accounts get many shares.** Anyone may sign up. 40 accounts, made in 5 s and with one
   dense run each, took a small run from 0.25 s to 9 to 15 s. Each may also keep 200 grids of about
   40 MB, and nothing limits the total. Sign-up by invitation would stop both.
2. **A cell size that isn't whole millimeters moves the grid off the sites.** With sites every
   33.3333 m and that cell size, 60 of 64 centers missed their sites by a millimeter or two. The fit
   had a nugget, so a site that measured 26 got 16.3. Any cell that holds a site off its center is
   smoothed like that. The size could be refused, or such a cell given the measurement.
3. **One stray site spoils the variogram, with no warning.** A row `0,0,0` among 80 sites in UTM
   stretched the default `max_distance` until every pair was in one bin. Both fits then had an error
   of 0, and the range fell from 67 km to 5 km. A run with under three bins could fail, or warn.
4. **An edge that misses the grid gives a map of zeros, with the status "done".** So does one that's
   listed twice. Only `sites_beyond_edge` hints at it, since ash beyond the edge is mapped as zero
   unless a center is exactly on its site. Such a run could be refused.
5. **A quoted note that spans lines costs its row,** though spreadsheets write those. The row is
   reported, but a middle line such as `10,20,30,cm` becomes a site. A file whose lines end in a
   carriage return alone is refused, with a message that blames its header.
6. **Repeating an `idempotency-key` after its run is deleted** gets the first reply again, a 202 for
   a run that's gone.
