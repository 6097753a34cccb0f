import server/scenarios { anonymous }
import ./main { with_server }
import ./visits { add_person, admin }

with scenarios

test "only the admin hands out tokens, and a new token ends the last one" {
  with_server(() => {
    ann = add_person("ann")
    path = "/accounts/{ann.id}/token"
    expect anonymous().post(path, "").status() == 401
    expect ann.client.post(path, "").status() == 403
    expect ann.client.post("/accounts", `{"name":"bo"}`).status() == 403
    expect admin().post(path, "").status() == 201
    expect ann.client.post(path, "").status() == 401
  })
}
