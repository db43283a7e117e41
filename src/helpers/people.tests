// Signs people in, and gives them roles. Each one's password is their name and " password".
import json
import server/scenarios { TestClient, anonymous, as_user }

pub fn enter(path: Str, name: Str) -> TestClient {
  as_user(name).with_login(anonymous().post(path, "name={name}&password={name}+password", :form))
}

pub fn admin() -> TestClient { enter("/login", "admin") }

pub fn give_role(by: TestClient, name: Str, role: Str) -> Int {
  by.put("/people/{name}/role", json.object().put("role", role).finish()).status()
}

pub fn hire(name: Str, role: Str) -> TestClient {
  person = enter("/join", name)
  expect give_role(admin(), name, role) == 204
  person
}
