import server/db
import server/scenarios { anonymous }
import server/test_db
import ./scene { admin, hire, with_server, with_token }

with scenarios

test "only a known token signs in" {
  with_server(() => {
    expect admin().get("/me").body == `{"id":1,"name":"admin","role":"staff"}`
    expect anonymous().get("/me").status() == 401
    expect with_token("stranger", "a guess").get("/me").status() == 401
  })
}

test "only staff hand out tokens, and a new token ends the last one" {
  with_server(() => {
    ann = hire("Ann")
    expect ann.client.get("/me").text_at("role") == "employee"
    expect ann.client.post("/accounts/{ann.id}/token", "").status() == 403
    expect admin().post("/accounts/{ann.id}/token", "").status() == 201
    expect ann.client.get("/me").status() == 401
    expect admin().post("/accounts/99/token", "").status() == 404
  })
}

test "staff add staff, who are shut out when their token is revoked" {
  with_server(() => {
    expect hire("Ann").client.post("/staff", `{"name":"Sam"}`).status() == 403
    id = admin().post("/staff", `{"name":"Sam"}`).int_at("id")
    sam = with_token("Sam", admin().post("/accounts/{id}/token", "").text_at("token"))
    expect sam.get("/employees").status() == 200
    expect admin().get("/staff").text_at("items.1.name") == "Sam"

    expect admin().delete("/accounts/{id}/token").status() == 204
    expect sam.get("/employees").status() == 401
  })
}

test "staff can't give themselves a token for the admin's account" {
  with_server(() => {
    id = admin().post("/staff", `{"name":"Sam"}`).int_at("id")
    sam = with_token("Sam", admin().post("/accounts/{id}/token", "").text_at("token"))
    expect sam.post("/accounts/1/token", "").status() == 404

    // Nor does one work that's stored there already.
    with db.Pool = db.new_pool(), db.Db = test_db.of_scene() {
      hash = db.one<List<u8>>(
        "select token_hash from account where id = {id} and token_hash is not null"
      )
      _ = db.execute("update account set token_hash = null")
      expect db.execute("update account set token_hash = {hash} where id = 1") == 1
    }

    expect sam.get("/me").status() == 401
  })
}

test "whoever's token is reported as replaced or revoked is shut out, and nobody else is" {
  (target, is_revoked) = (each(0..3), each(true, false))
  with_server(() => {
    id = admin().post("/staff", `{"name":"Sam"}`).int_at("id")
    sam = with_token("Sam", admin().post("/accounts/{id}/token", "").text_at("token"))
    callers = [admin(), sam, hire("Ann").client]

    path = "/accounts/{callers[target].get("/me").int_at("id")}/token"
    reply = if is_revoked { sam.delete(path) } else { sam.post(path, "") }
    for at, caller in callers {
      expect caller.get("/me").status()
        == if at == target and reply.status() < 300 { 401 } else { 200 }
    }
  })
}
