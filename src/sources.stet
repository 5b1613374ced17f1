// The routes with which a source gets a token, and chooses whether to allow small batches.
import codec
import json { Json }
import settings
import server/auth
import server/http { Anyone, Request, Response, SignedIn }
import server/rules
import server/verbs { Verbs }
import ./release { Schedule }
import ./room
import ./state { database, Source }

pub fn add_routes(edit router: http.Router<Text>) {
  router.write("POST /tokens", issue_token)
  router.read("GET /source", show)
  router.write("PUT /source", choose)
}

pub fn sign_in(request: http.SignInRequest) -> auth.SignIn<Text> {
  auth.by_hash(request.bearer(), hash => {
    id = codec.hex(hash)
    if database.state().sources.has(id) { :found(id, 0) } else { :unknown }
  })
}

// There's no limit, since sources may share an address, and its refusals would tell of the others.
fn issue_token(_: Anyone<http.NoLimit>, request: Request) -> Response {
  room.check()
  token = auth.new_token()
  database.write(request, rules.no_caller(), (state, tx) => {
    first_round = settings.Given<Schedule>.get().next_round(tx.now)
    state.sources.insert(codec.hex(token.hash), Source { allows_small_batch: false, first_round })
    http.empty(201).with_token("token", token)
  })
}

data Choice is Json { allows_small_batch: Bool }

fn show(caller: SignedIn<Text>) -> Choice {
  Choice { allows_small_batch: database.state().caller(caller.id).allows_small_batch }
}

fn choose(caller: SignedIn<Text>, request: Request, choice: Choice) -> Response {
  database.write(request, caller, (state, tx) => {
    source = state.caller(tx.user_id)
    state.sources.put(tx.user_id, Source {
      ..source,
      allows_small_batch: choice.allows_small_batch,
    })

    http.json_of(200, choice)
  })
}
