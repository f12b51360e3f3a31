// Storing a survey under its name, the limits on that, and deleting it.
import tasks
import server/scenarios { kill, start }
import /src/main { with_server }
import ./helpers/api { sign_up, small_survey, upload }
import ./helpers/examples { distal_survey }

test "a survey is saved once under its name, and survives a crash" with scenarios {
  with_server(() => {
    etna = sign_up("etna")
    expect upload(etna, "may").status() == 201
    expect upload(etna, "may.csv").text_at("error") == "bad_name"

    kill()
    start([])
    expect upload(etna, "may").status() == 200
    expect upload(etna, "may", "{small_survey}5,5,5\n").text_at("error") == "name_taken"
    expect etna.get("/surveys/may/file").body == small_survey
    expect sign_up("hekla").get("/surveys/may/file").status() == 404
  })
}

test "a deleted survey is gone, and its name is free" with scenarios {
  with_server(() => {
    etna = sign_up("etna")
    expect upload(etna, "may").status() == 201
    expect etna.delete("/surveys/may").status() == 204
    expect ["/surveys/may", "/surveys/may/file"].all(path => etna.get(path).status() == 404)
    expect upload(etna, "may", "x,y,thickness").status() == 201
  })
}

test "when two files race for one name, only one is saved" with scenarios {
  with_server(() => {
    etna = sign_up("etna")
    statuses = simulate(only: [], () => {
      tasks.map_index(2, i => upload(etna, "may", "{small_survey}5,5,{i}\n").status())
    })

    expect statuses.has(201) and statuses.has(409)
  })
}

test "a survey's name may have 100 letters" with scenarios {
  with_server(() => {
    etna = sign_up("etna")
    expect upload(etna, "n".repeat(100), distal_survey).status() == 201
    refused = upload(etna, "n".repeat(101), distal_survey)
    expect refused.status() == 400 and refused.text_at("error") == "bad_name"
  })
}

test "a file may have 8 MiB" with scenarios {
  set_time_limit(5m)
  with_server(() => {
    etna = sign_up("etna")
    file = "x,y,thickness,note\n1,2,3,".pad_end(8_388_608, 'n')
    uploaded = upload(etna, "may", file)
    expect uploaded.status() == 201 and uploaded.int_at("sites.size") == 1

    refused = upload(etna, "june", "{file}n")
    expect refused.status() == 413 and refused.text_at("error") == "too_large"
    expect etna.get("/surveys/june").status() == 404
  })
}

test "a file may have 1,000 columns" with scenarios {
  with_server(() => {
    etna = sign_up("etna")
    others = ",n".repeat(997)
    uploaded = upload(etna, "may", "x,y,thickness{others}\n1,2,3{others}\n4,5,6{others},n\n")
    expect uploaded.status() == 201
    expect uploaded.json_at("sites") == `[{"line":2,"x":1.000,"y":2.000,"thickness":3}]`
    expect uploaded.json_at("rejections")
      == `[{"line":3,"reason":"it doesn't have as many cells as the header"}]`

    refused = upload(etna, "june", "x,y,thickness{others},n\n")
    expect refused.status() == 422 and refused.text_at("error") == "bad_header"
  })
}
