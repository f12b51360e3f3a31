// A group's sessions, and deleting its account.
import server/scenarios { TestClient, day, wait }
import /src/main { with_server }
import ./helpers/api { log_in, sign_up }

test "a group's 21st session ends the one that was used least recently" with scenarios {
  with_server(() => {
    var sessions: List<TestClient> = [sign_up("etna")]
    for _ in 0..20 {
      wait(10m)
      sessions.push(log_in("etna"))
    }

    expect sessions[0].get("/surveys").status() == 401
    expect sessions[1..].all(session => session.get("/surveys").status() == 200)
  })
}

test "an old session needs the password to delete the account" with scenarios {
  with_server(() => {
    etna = sign_up("etna")
    wait(day)
    expect etna.delete("/me").status() == 403
    expect etna.call("DELETE", "/me", `{"password":"etna password"}`).status() == 204
  })
}
