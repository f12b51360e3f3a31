import tasks

test "a group's requests go one at a time, even if some fail, and never delay another group's" {
  began = Clock.monotonic()
  groups = ["large", "large", "large", "large", "small"]
  seconds = tasks.map_index(groups.size, i => {
    one_at_a_time(groups[i], () => {
      _ = tasks.sleep(1s)
      if i == 1 { fail error.bad_request("no") }
    }) catch error.Error { status: 400, .. } {}

    (Clock.monotonic() - began).seconds()
  })

  expect seconds[..4].sorted() == [1, 2, 3, 4] and seconds[4] == 1
}
