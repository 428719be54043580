// API keys, with which a ground station's script uploads packets and points for an analyst.
import json { Json }
import server/account
import server/api_keys
import server/http { Request, Response, SignedIn }
import server/members
import server/verbs { Verbs }
import ./access
import ./state { database }

pub fn add_routes(edit router: http.Router<Text>) {
  router.read("GET /keys", list)
  router.with(members.slow, group => group.write("POST /keys", create))
  router.write("DELETE /keys/:id", revoke)
}

data KeyList is Json { keys: List<api_keys.Key> }

fn list(caller: SignedIn<Text>) -> KeyList { KeyList { keys: access.keys(caller) } }

// This needs the password, so that a stolen session can't make a key. The key is added to the
// response as "key", and that's the only time it's shown.
fn create(caller: SignedIn<Text>, request: Request) -> Response {
  (password, label) = (account.password_if_sent(request), account.text_in(request, "label"))
  api_keys.create(request, caller, password, label, database, password_grace: 0s, (_, _, key) => {
    http.json_of(201, key)
  })
}

fn revoke(caller: SignedIn<Text>, request: Request, id: Str) -> Response {
  database.write(request, caller, (_, tx) => {
    api_keys.revoke(edit tx, :member(caller.id), id)
    http.empty(204)
  })
}
