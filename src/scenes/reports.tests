// What an upload's report says of each row. src/survey_file.tests has more about reading a file.
import server/scenarios { Reply, kill, start }
import /src/main { with_server }
import ./helpers/api { sign_up, upload }

fn lines_of_sites(report: Reply) -> List<Int> {
  List.filled_by(report.int_at("sites.size"), i => report.int_at("sites.{i}.line"))
}

test "an upload reports what became of each row" with scenarios {
  with_server(() => {
    etna = sign_up("etna")
    uploaded = upload(etna, "may", "x,y,thickness\n1.5,2,3\n4,5,-6\n")
    expect uploaded.json_at("sites") == `[{"line":2,"x":1.500,"y":2.000,"thickness":3}]`
    expect uploaded.json_at("rejections") == `[{"line":3,"reason":"thickness is negative"}]`
    expect etna.get("/surveys/may").body == uploaded.body

    expect upload(etna, "june", "1,2,3").text_at("error") == "bad_header"
    expect etna.get("/surveys").json_at("surveys") == "[{uploaded.json_at("survey")}]"
  })
}

const survey_with_notes = """
  x,y,thickness,note
  7,8,9,"say
  1,1,1,x
  end"
  7,8,5,again
  3,4,trace,"a

  b"
  5,6,7,ok
  """

test "a row whose note spans lines is one site or one rejection" with scenarios {
  with_server(() => {
    etna = sign_up("etna")
    uploaded = upload(etna, "may", survey_with_notes.replace("\n", each("\n", "\r\n")))
    expect uploaded.json_at("sites")
      == `[{"line":2,"last_line":4,"x":7.000,"y":8.000,"thickness":9},`
        + `{"line":9,"x":5.000,"y":6.000,"thickness":7}]`
    expect uploaded.json_at("rejections")
      == `[{"line":5,"reason":"it has the same position as line 2"},`
        + `{"line":6,"last_line":8,"reason":"thickness isn't a number"}]`

    kill()
    start([])
    expect etna.get("/surveys/may").body == uploaded.body
  })
}

test "a note that isn't closed costs only its own line" with scenarios {
  with_server(() => {
    file = """
      x,y,thickness,note
      0,0,12,"open
      100,0,7.5,b
      0,100,6,"c"
      5,5,1,"never closed
      6,6,2,d
      """

    uploaded = upload(sign_up("etna"), "may", file)
    expect lines_of_sites(uploaded) == [3, 4, 6] and not uploaded.contains("last_line")
    expect uploaded.json_at("rejections")
      == `[{"line":2,"reason":"it has a stray quote or carriage return"},`
        + `{"line":5,"reason":"it has a stray quote or carriage return"}]`
  })
}

test "the name of a column of notes may span lines" with scenarios {
  with_server(() => {
    uploaded = upload(sign_up("etna"), "may", "x,y,thickness,\"field\nnote\"\n1,2,3,a\n")
    expect uploaded.status() == 201
    expect lines_of_sites(uploaded) == [3] and uploaded.int_at("rejections.size") == 0
  })
}

test "a file's lines may end in carriage returns" with scenarios {
  with_server(() => {
    etna = sign_up("etna")
    file = "x,y,thickness\r0,0,12\r100,0,7.5\r\r0,100,6\r"
    uploaded = upload(etna, "may", file)
    expect uploaded.status() == 201 and lines_of_sites(uploaded) == [2, 3, 5]
    expect etna.get("/surveys/may/file").body == file

    too_long = "x,y,thickness\r{"1,2,3\r".repeat(20_001)}"
    refused = upload(etna, "june", too_long)
    expect refused.status() == 422 and refused.text_at("error") == "too_many_rows"
    expect refused.body == upload(etna, "june", too_long.replace("\r", "\n")).body
  })
}

test "lines may end in CR CR LF, or in CR but for a line feed at the end" with scenarios {
  with_server(() => {
    etna = sign_up("etna")
    (ending, last) = each(("\r\r\n", "\r\r\n"), ("\r", "\n"), ("\r", "\r\n"))
    file = "x,y,thickness/0,0,12//100,0,trace/0,100,6".replace("/", ending) + last
    uploaded = upload(etna, "may", file)
    expect uploaded.status() == 201
    expect uploaded.json_at("sites")
      == `[{"line":2,"x":0.000,"y":0.000,"thickness":12},`
        + `{"line":5,"x":0.000,"y":100.000,"thickness":6}]`
    expect uploaded.json_at("rejections") == `[{"line":4,"reason":"thickness isn't a number"}]`
    expect etna.get("/surveys/may/file").body == file
  })
}

test "a file whose lines end in CR may have a line feed in a note" with scenarios {
  with_server(() => {
    file = "x,y,thickness,note\r0,0,12,\"say\n1,1,1,x\"\r100,0,7,ok\r"
    uploaded = upload(sign_up("etna"), "may", file)
    expect uploaded.status() == 201 and lines_of_sites(uploaded) == [2, 4]
    expect uploaded.int_at("sites.0.last_line") == 3 and uploaded.int_at("rejections.size") == 0
  })
}

test "a CR alone ends no line if the header ends in a line feed" with scenarios {
  with_server(() => {
    file = "x,y,thickness,note\n0,0,12,a\r1,1,1,x\n100,0,7,ok\n".replace("\n", each("\n", "\r\r\n"))
    uploaded = upload(sign_up("etna"), "may", file)
    expect uploaded.status() == 201 and lines_of_sites(uploaded) == [3]
    expect uploaded.json_at("rejections")
      == `[{"line":2,"reason":"it has a stray quote or carriage return"}]`
  })
}
