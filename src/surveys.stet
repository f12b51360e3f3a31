// The routes for a group's survey files.
import error
import json { Json }
import streams
import server/attachments
import server/http { Request, Response, SignedIn }
import server/private_rows { Private }
import server/rules
import server/verbs { Verbs }
import ./access
import ./state { Survey, database }

const max_file_bytes = 8 << 20

pub fn add_routes(edit router: http.Router<Text>) {
  router.with(http.Options { max_body: max_file_bytes }, group => {
    group.write("PUT /surveys/:survey", upload)
  })

  router.stream("GET /surveys/:survey/file", download)
}

// A name goes into paths and the names of downloads, so it has only characters that are safe there.
fn is_valid_name(name: Str) -> Bool {
  1 <= name.size <= 100 and name.bytes.all(c => c.is_letter() or c.is_digit() or c is '-' | '_')
}

data SurveyView is Json { name: Text, uploaded_at: Moment, bytes: Int, sha256: Text }

fn view(name: Str, survey: Survey) -> SurveyView {
  SurveyView {
    name,
    uploaded_at: survey.uploaded_at,
    bytes: survey.file.blob.size,
    sha256: survey.file.sha256,
  }
}

// The client names the survey, so an upload that's sent twice is saved once.
fn upload(caller: SignedIn<Text>, survey: Str, body: http.Body) -> Response {
  error.check(
    is_valid_name(survey),
    "A survey's name is 1 to 100 letters, digits, hyphens or underscores.",
    code: "bad_name",
  )

  var at: Size = 0
  attachments.create(
    rules.caller(caller),
    caller.id,
    database.upload_folder(),
    max_file_bytes,
    () => streams.next_from(body.bytes, edit at),
    database,
    (state, tx, file) => {
      viewer = access.writer_for(tx)
      key = viewer.survey_key(survey)
      if viewer.open(state.surveys.get(key)) is some(earlier) {
        if earlier.file.sha256 != file.sha256 {
          fail error.conflict("A different file has that name.", code: "name_taken")
        }

        return http.json_of(200, view(survey, earlier))
      }

      saved = Survey { file, uploaded_at: tx.now }
      state.surveys.insert(key, Private(tx.user_id, saved))
      http.json_of(201, view(survey, saved))
    },
  )
}

fn download(caller: SignedIn<Text>, edit out: http.Stream, request: Request, survey: Str) {
  file = database.read(request, state => access.viewer_for(caller).survey(state, survey).file)
  attachments.send(request, database.upload_folder(), file, "text/csv", "{survey}.csv", edit out)
}
