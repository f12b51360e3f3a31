// Calls the server as a group would.
import server/scenarios { Reply, TestClient, anonymous, as_user }

pub fn sign_up(name: Str) -> TestClient {
  as_user(name).with_login(anonymous().post("/join", "name={name}&password={name}+password", :form))
}

pub fn log_in(name: Str) -> TestClient {
  as_user(name)
    .with_login(anonymous().post("/login", "name={name}&password={name}+password", :form))
}

pub const small_survey = "x,y,thickness\n0,0,12\n100,0,7.5\n0,100,6\n100,100,2\n200,200,0\n"

pub fn upload(client: TestClient, name: Str, file: Str = small_survey) -> Reply {
  client.put("/surveys/{name}", file, :text)
}

// Signs up a group, and uploads the file as its survey "may".
pub fn group_with_survey(name: Str, file: Str = small_survey) -> TestClient {
  client = sign_up(name)
  expect upload(client, "may", file).status() == 201
  client
}
