// Reads a run's results. A sheet's columns are found by name, and its numbers are kept as they were
// written, so that a test can check every digit.
import csv { Csv }
import server/scenarios { Reply, TestClient }
import ./api { Run }

pub data GridRow is Csv {
  x: Text,
  y: Text,
  thickness: Text,
  variance: Text,
  weight_sum: Text,
  basis: Text,
  low: Text,
  high: Text,
}

pub fn GridRow.center(self) -> Text { "{@x},{@y}" }

// All of the row but its center.
pub fn GridRow.values(self) -> Text {
  "{@thickness},{@variance},{@weight_sum},{@basis},{@low},{@high}"
}

pub data CheckRow is Csv { line: Text, x: Text, y: Text, thickness: Text, predicted: Text }

pub data BinRow is Csv {
  from: Text,
  to: Text,
  pairs: Text,
  mean_distance: Text,
  semivariance: Text,
}

pub data FitRow is Csv {
  run: Text,
  bins: Text,
  model: Text,
  nugget: Text,
  sill: Text,
  range: Text,
  error: Text,
  is_used: Text,
  scale: Text,
}

pub fn grid_rows(run: Run) -> List<GridRow> { rows_of<GridRow>(run.download("grid.csv")) }
pub fn check_rows(run: Run) -> List<CheckRow> { rows_of<CheckRow>(run.download("check.csv")) }
pub fn bin_rows(run: Run) -> List<BinRow> { rows_of<BinRow>(run.download("variogram.csv")) }

pub fn fit_rows(client: TestClient) -> List<FitRow> {
  rows_of<FitRow>(client.get("/surveys/may/fits.csv"))
}

fn rows_of<Row: Csv + Owned>(sheet: Reply) -> List<Row> {
  expect sheet.status() == 200 and sheet.header("content-disposition").starts_with("attachment")
  csv.decode<Row>(sheet.body, ',')
}

pub fn number_at(reply: Reply, path: Str) -> F64 {
  reply.json_at(path).to_float() else panic("the field isn't a number")
}

// Whether these are the expected numbers to four decimals, in multiples of `unit`.
pub fn are_about(numbers: [Text], expected: [F64], unit: F64 = 1.0) -> Bool {
  numbers.size == expected.size and every i, text in numbers {
    text.to_float() is some(number) and (number / unit).is_near(expected[i], 0.00005)
  }
}

pub fn shows_about(reply: Reply, path: Str, expected: F64, unit: F64 = 1.0) -> Bool {
  are_about([reply.json_at(path)], [expected], unit)
}

// The volume is rounded to the unit.
pub fn has_totals(shown: Reply, volume: F64, areas: [Int], unit: F64 = 1.0) -> Bool {
  count = shown.int_at("totals.isopachs.size")
  (number_at(shown, "totals.volume") / unit).round() == volume
    and List.filled_by(count, i => shown.int_at("totals.isopachs.{i}.area")) == areas
}
