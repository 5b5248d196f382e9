// The accounts that people sign in with.
import error
import json { Json }
import sql { Row }
import server/db
import server/http { SignedIn }
import server/verbs { Verbs }
import ./access { Role }

pub fn add_routes(edit router: http.Router<Text>) { router.read("GET /me", show_own_account) }

data Account is Json, Row { id: Int, name: Text, role: Role }

fn show_own_account(caller: SignedIn<Text>) -> Account {
  error.found(db.one<Account>("select * from {access.own_account(caller)}"))
}
