// No group can see or change another's surveys and results.
import server/access_test { Customer }
import server/request_search
import server/scenarios { anonymous, wait }
import server/two_worlds
import /src/main { with_server }
import ./helpers/api {
  NewRun, Run, group_with_survey, log_in, run_until, sign_up, small_run, start_run, submit, upload,
}
import ./helpers/results { fit_rows }

// Sheets hold only numbers, so the search for leaks below can't tell whose they are.
test "a group can't download another's results, even with a survey of the same name"
    with scenarios {
  with_server(() => {
    (etna, hekla) = (group_with_survey("etna"), group_with_survey("hekla"))
    run = run_until("done", etna, small_run)
    for sheet in ["grid.csv", "variogram.csv", "check.csv"] {
      replies = [etna, hekla, anonymous()].map(client => Run { ..run, client }.download(sheet))
      expect replies.map(reply => reply.status()) == [200, 404, 401]
    }

    expect fit_rows(hekla).is_empty()
  })
}

fn set_up_customer(name: Str) -> Customer {
  (owner, spare) = (sign_up(name), log_in(name))
  file = "x,y,thickness,site\n0,0,12,{name}\n100,0,7.5,b\n0,100,6,c\n0,10,11,d\n0,0,1,again\n"
  expect upload(owner, "{name}-may", file).status() == 201
  log = NewRun {
    ..small_run,
    model: "spherical",
    bins: 4,
    max_distance: 200.0,
    scale: "log",
    isopachs: [3.0, 5.0],
  }

  traced = NewRun { ..small_run, model: "exponential", trace: 8.0 }
  for new in [log, traced] {
    expect submit(owner, new, survey: "{name}-may").status() == 202
  }

  expect upload(owner, "{name}-spare", file).status() == 201
  Customer { people: [owner], leavers: [(spare, spare.new_request("POST", "/logout", ""))] }
}

// The next four tests find each route by themselves.
test "each route keeps groups apart" with scenarios {
  set_time_limit(5m)
  access_test.run(with_server, set_up_customer)
}

test "no sequence of requests breaks a rule" (seed: request_search.Seed) with scenarios {
  set_time_limit(5m)
  request_search.run(with_server, seed, set_up_customer)
}

test "nobody else can tell that a group has a survey" with scenarios {
  set_time_limit(5m)
  two_worlds.run(with_server, worlds => {
    (etna, hekla) = (set_up_customer("etna").people[0], set_up_customer("hekla").people[0])
    _ = worlds.secretly(owner: etna, outsiders: [hekla, anonymous()], () => upload(etna, "june"))
    _ = hekla.delete("/surveys/june")
  })
}

// Both groups have a survey named "may", so a slip that goes by the name alone would show.
test "nobody else can tell that a group has a run" with scenarios {
  set_time_limit(5m)
  two_worlds.run(with_server, worlds => {
    (etna, hekla) = (group_with_survey("etna"), group_with_survey("hekla"))
    run = start_run(hekla, small_run)
    _ = worlds.secretly(owner: etna, outsiders: [hekla, anonymous()], () => submit(etna, small_run))
    wait(1m)
    worlds.also_get([
      "{run.path()}/grid.csv",
      "{run.path()}/check.csv",
      "{run.path()}/variogram.csv",
      "/surveys/may/fits.csv",
    ])
    _ = hekla.delete("/surveys/may")
  })
}
