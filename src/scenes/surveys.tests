// Storing a survey under its name, and deleting it.
import tasks
import server/scenarios { kill, start }
import /src/main { with_server }
import ./helpers/api { sign_up, small_survey, upload }

test "a survey is saved once under its name, and survives a crash" with scenarios {
  with_server(() => {
    etna = sign_up("etna")
    expect upload(etna, "may").status() == 201
    expect upload(etna, "may.csv").text_at("error") == "bad_name"

    kill()
    start([])
    expect upload(etna, "may").status() == 200
    expect upload(etna, "may", "{small_survey}5,5,5\n").text_at("error") == "name_taken"
    expect etna.get("/surveys/may/file").body == small_survey
    expect sign_up("hekla").get("/surveys/may/file").status() == 404
  })
}

test "a deleted survey is gone, and its name is free" with scenarios {
  with_server(() => {
    etna = sign_up("etna")
    expect upload(etna, "may").status() == 201
    expect etna.delete("/surveys/may").status() == 204
    expect ["/surveys/may", "/surveys/may/file"].all(path => etna.get(path).status() == 404)
    expect upload(etna, "may", "x,y,thickness").status() == 201
  })
}

test "when two files race for one name, only one is saved" with scenarios {
  with_server(() => {
    etna = sign_up("etna")
    statuses = simulate(only: [], () => {
      tasks.map_index(2, i => upload(etna, "may", "{small_survey}5,5,{i}\n").status())
    })

    expect statuses.has(201) and statuses.has(409)
  })
}
