// The routes for a group's survey files.
import error
import json { Json }
import streams
import server/attachments
import server/http { Request, Response, SignedIn }
import server/rules
import server/saved_state { Tx }
import server/verbs { Verbs }
import ./access
import ./evidence { Reading }
import ./line_endings
import ./plane { Coordinate }
import ./shares
import ./state { State, Survey, database }
import ./survey_file { Rows }

const max_file_bytes = 8 << 20

pub fn add_routes(edit router: http.Router<Text>) {
  router.with(http.Options { max_body: max_file_bytes, time_limit: shares.time_limit }, group => {
    group.write("PUT /surveys/:survey", upload)
  })

  router.read("GET /surveys", list)
  router.read("GET /surveys/:survey", show)
  router.stream("GET /surveys/:survey/file", download)
  router.write("DELETE /surveys/:survey", delete)
}

// A name goes into paths and the names of downloads, so it has only characters that are safe there.
fn is_valid_name(name: Str) -> Bool {
  1 <= name.size <= 100 and name.bytes.all(c => c.is_letter() or c.is_digit() or c is '-' | '_')
}

data Summary is Json {
  name: Text,
  uploaded_at: Moment,
  sha256: Text,
  site_count: Int,
  rejection_count: Int,
}

fn summary(name: Str, survey: Survey) -> Summary {
  Survey { file, uploaded_at, site_count, rejection_count } = survey
  Summary { name, uploaded_at, sha256: file.sha256, site_count, rejection_count }
}

data SiteView { line: Int, last_line: Int?, x: Coordinate, y: Coordinate, thickness: F64 }
data RejectionView { line: Int, last_line: Int?, reason: Text }

// What became of each row.
data Report is Json { survey: Summary, rejections: List<RejectionView>, sites: List<SiteView> }

fn report(name: Str, survey: Survey, rows: Rows) -> Report {
  claim result.rejections.size == rows.rejections.size and result.sites.size == rows.sites.size
  claim every i, row in rows.rejections {
    result.rejections[i].line == row.line
      and result.rejections[i].last_line == row.last_line
      and result.rejections[i].reason == row.reason.message()
  }

  claim every i, site in rows.sites {
    result.sites[i] == SiteView {
      line: site.line,
      last_line: site.last_line,
      x: site.at.x,
      y: site.at.y,
      thickness: site.thickness,
    }
  }

  Report {
    survey: summary(name, survey),
    rejections: rows.rejections.map(row => RejectionView {
      line: row.line,
      last_line: row.last_line,
      reason: row.reason.message(),
    }),
    sites: rows.sites.map(site => SiteView {
      line: site.line,
      last_line: site.last_line,
      x: site.at.x,
      y: site.at.y,
      thickness: site.thickness,
    }),
  }
}

fn read_file(bytes: [u8]) -> Reading {
  claim if succeeds {
    survey_file.accounts_for(result.rows, line_endings.decode(bytes).lines())
  }

  Reading(bytes) catch e {
    fail match e {
      :bad_header => error.new(
        422,
        "The first line has to name the columns x, y and thickness, once each.",
        code: "bad_header",
      )
      :too_many_rows => error.new(
        422,
        "A survey may have {survey_file.max_rows} lines after its header.",
        code: "too_many_rows",
      )
    }
  }
}

// The client names the survey, so an upload that's sent twice is saved once.
fn upload(caller: SignedIn<Text>, request: Request, survey: Str, body: http.Body) -> Response {
  error.check(
    is_valid_name(survey),
    "A survey's name is 1 to 100 letters, digits, hyphens or underscores.",
    code: "bad_name",
  )

  reading = shares.one_at_a_time(caller.id, () => request.compute(() => read_file(body.bytes)))
  var at: Size = 0
  (status, saved, rows) = attachments.create(
    rules.caller(caller),
    caller.id,
    database.upload_folder(),
    max_file_bytes,
    () => streams.next_from(body.bytes, edit at),
    database,
    (state, tx, file) => save(edit state, tx, survey, file, reading),
  )

  http.json_of(status, report(survey, saved, rows))
}

// A file that's saved already keeps its rows, though an earlier release may have read it another
// way.
fn save(
  edit state: State,
  tx: Tx,
  name: Str,
  file: attachments.File,
  reading: Reading,
) -> (u16, Survey, Rows) {
  viewer = access.writer_for(tx)
  key = viewer.survey_key(name)
  if viewer.open(state.surveys.get(key)) is some(earlier) {
    if earlier.file.sha256 != file.sha256 {
      fail error.conflict("A different file has that name.", code: "name_taken")
    }

    return (200, earlier, viewer.survey_rows(state, name))
  }

  new = Survey {
    file,
    uploaded_at: tx.now,
    site_count: reading.rows.sites.size,
    rejection_count: reading.rows.rejections.size,
  }

  state.add_survey(key, new, reading)
  (201, new, reading.rows)
}

data Surveys is Json { surveys: List<Summary> }

// A group's quota keeps this short enough for one reply.
fn list(caller: SignedIn<Text>, request: Request) -> Surveys {
  database.read(request, state => {
    viewer = access.viewer_for(caller)
    keys = state.surveys.all().under(viewer.group()).keys()
    Surveys { surveys: keys.map(((_, name)) => summary(name, viewer.survey(state, name))) }
  })
}

fn show(caller: SignedIn<Text>, request: Request, survey: Str) -> Report {
  database.read(request, state => {
    viewer = access.viewer_for(caller)
    report(survey, viewer.survey(state, survey), viewer.survey_rows(state, survey))
  })
}

fn download(caller: SignedIn<Text>, edit out: http.Stream, request: Request, survey: Str) {
  file = database.read(request, state => access.viewer_for(caller).survey(state, survey).file)
  attachments.send(request, database.upload_folder(), file, "text/csv", "{survey}.csv", edit out)
}

fn delete(caller: SignedIn<Text>, request: Request, survey: Str) -> Response {
  database.write(request, caller, (state, tx) => {
    viewer = access.writer_for(tx)
    _ = viewer.survey(state, survey)
    if state.runs.count_under(viewer.survey_key(survey)) > 0 {
      fail error.conflict("A survey is kept with its results. Delete its runs first.")
    }

    state.remove_survey(viewer.survey_key(survey))
    http.empty(204)
  })
}
