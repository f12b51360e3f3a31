# Notes

## Rules that must always hold
1. Each cell's kriging weights add up to one, to within 1e-9.
2. On either scale, every cell has 0 ≤ `low` ≤ `thickness` ≤ `high` and a variance of at least zero,
   all finite. Those three are exactly the measurement at a surveyed site, and zero beyond the edge.
3. If all the sites that a cell or a check's prediction is kriged from measured one thickness,
   that's exactly what's predicted, before any `trace`.
4. `trace` never makes a cell thicker. It changes no cell that's at least that thick, no cell's
   `variance` or `high`, and no fit or check.
5. A fitted model's nugget, sill and range are never negative, and if my sites differ in thickness,
   no new run maps them with a sill of zero.
6. If my survey found ash, a new run's edge holds at least one site that found it.
7. A done run has every cell of its grid once, and its totals are those of its grid.csv, to one part
   in a billion, even across a restart.
8. The check has every site once, and never predicts a site from its own row.
9. Every line after my header is blank, or belongs to exactly one site or one rejection, whose line
   numbers I'm told, along with a rejection's reason. All of that is the same whether my lines end
   in LF, CR LF, CR CR LF or CR.
10. In valid CSV whose rows all have the header's number of cells, no text inside a note becomes a
    site.
11. Another group's dense surveys don't keep my run waiting, and a restart doesn't lose it.
12. Only my group can see or change its surveys and results, and results never outlive their file.

## Other rules
Groups:
- A group is one account, and has 20 sessions at most. A further login ends the one that was used
  least recently.
- One group's runs advance together.
- A group's uploads, submissions and downloads of grids and checks are worked on one at a time, so
  many that are sent at once wait for each other. One that waits for ten minutes gets 503, or breaks
  off.

Surveys:
- A name has 1 to 100 ASCII letters, digits, hyphens or underscores. Sending the same file under it
  again changes nothing and gets the report that was saved, and a different file gets 409.
- Cells may be separated by commas, semicolons or tabs, and column names may be in any case and
  order. Numbers have a decimal point, and not a comma.
- A line feed ends a line, along with any carriage returns just before it. A carriage return alone
  ends one too, even in a note, if the header ends in one or the file has no line feed. The header
  ends at its first line break outside quotes.
- The header begins on line 1. A line that has only white space, in any script, is blank, and isn't
  a row. Every line is numbered, and each after the first counts toward the 20,000, even if it's
  blank, or is part of a note or of the header.
- Lines are one row if all its quoting is valid CSV and, after the header, it has the header's
  number of cells. Otherwise its first line alone is rejected, and reading goes on from the next.
- A row is rejected for a stray quote, a wrong number of cells, a value that's missing or isn't a
  number, a coordinate beyond 100,000 km, or a thickness outside 0 to 1,000,000.
- Coordinates are rounded to the millimeter. If two rows then share a position, the first valid one
  is the site. They aren't averaged.
- A file gets 422 if it has a bad header, over 1,000 columns or too many rows, and 413 if it has too
  many bytes, and isn't stored. Any other is stored, even if every row is rejected.

Submissions:
- A run needs three sites.
- A run is refused, with the site's line number, when ash was measured at a cell's center beyond the
  edge. Any other site beyond the edge still informs the cells inside it, and counts in the check
  and toward `offset`. `sites_beyond_edge` counts only those that found ash.
- `edge_misses_sites` comes after every other refusal, even that of a group's 201st run.
- A null `scale` or `isopachs` gets 400, but a null `trace` is the same as none.
- A log run shows its `offset` from the moment that it's submitted.
- A repeated submission makes a second run, unless it repeats an `idempotency-key` header. Then it
  gets its first reply, even after the run is deleted, though it may be refused once the survey is.
  A key is remembered for 24 hours, and after that a repeat makes a new run.

Variograms and fits:
- Bins have equal widths, and empty ones are left out. A pair on the border of two goes in the
  farther one, and a pair at `max_distance` goes in the last.
- Fits are by least squares, with each bin weighted by its pairs over the square of its middle
  distance. `error` is the root of that mean square, so compare it only between fits to the same
  bins.
- If the two errors differ by under a millionth of the bins' semivariance, the spherical model is
  used. Where several fits of one model are equally good, the one with the shortest range is taken,
  and then the one with the smallest nugget.
- The sill includes the nugget. An exponential model's range is where it has risen 95% of the way.
  A range is between the first bin's mean distance and ten times the last bin's.

Failures:
- A run fails if no pair is within `max_distance`.
- A small survey with no stray can also fail for too few bins, as the corners of a square do. If
  several sites are equally far from the mean position, any one of them is named.
- Those two failures come before the one for a sill of zero. A run also gets that one if its pairs
  differ by so little that the sill rounds to zero, as 1e-200 and 2e-200 do on the linear scale.
- A run fails for overflow if any step of a formula passes about 1.8e308, as thickness / c or e^z
  can, even if the answer would have fitted. The check has no bounds, so it can't fail for those.
- If a site's weights in the check can't be made to add up to one, the run fails.

Results:
- A cell is predicted at its center, by ordinary kriging. Of sites that are equally near, the
  earlier rows come first.
- A cell counts toward the totals with its whole area, even if the edge cuts through it.
- `trace` is compared with the thickness that grid.csv would show, to its last digit.
- The check comes after the grid. Meanwhile `cells_done` is the whole grid, but the status is
  `kriging`, and the totals aren't shown.
- The grid's sheet goes from west to east, and then from south to north. It and the check's get 409
  until the run is done. The variogram's does until the models are fitted, or if the run has failed.
- A sheet is named like may-fits.csv or may-ID-grid.csv, begins with a byte order mark, and ends its
  lines in CR LF. The survey's own file is named like may.csv.
