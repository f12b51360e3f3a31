import server/saved_state

test "a file that's sent again keeps its report, even if it would now be read another way" {
  var state = State {}
  (tx, file) = (saved_state.fake_tx("etna", Moment.epoch()), attachments.fake_file())
  (then, now) = (Reading("x,y,thickness\n1,2,trace"), Reading("x,y,thickness\n1,2,3"))
  (status, survey, rows) = save(edit state, tx, "may", file, then)
  expect status == 201 and rows == then.rows
  expect save(edit state, tx, "may", file, now) == (200, survey, then.rows)
}
