import server/scenarios { anonymous }
import ./scene { admin, with_server, with_token }

with scenarios

test "only a known token signs in" {
  with_server(() => {
    expect admin().get("/me").body == `{"id":1,"name":"admin","role":"staff"}`
    expect anonymous().get("/me").status() == 401
    expect with_token("stranger", "a guess").get("/me").status() == 401
  })
}
