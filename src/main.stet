// A newsroom's drop box for confidential sources. NOTES.md lists the rules that must always hold,
// and README.md says what checks each of them.

import cores
import error
import settings
import system
import server/auth
import server/config
import server/http
import server/saved_state
import ./missing_kinds
import ./privacy
import ./release { Schedule }
import ./reporters
import ./room
import ./rounds
import ./sources
import ./state { database }
import ./submissions

fn add_routes(edit router: http.Router<Text>) {
  sources.add_routes(edit router)
  submissions.add_routes(edit router)
  router.with(
    http.Options { caller_kinds: ["reporter"] },
    group => reporters.add_routes(edit group),
  )
  rounds.add_routes(edit router)
  router.health("/healthz", () => true)
}

// A reporter is a kind of caller that the sources' routes don't accept, and the other way around.
fn sign_in(request: http.SignInRequest, reporter_tokens: config.Tokens) -> auth.SignIn<Text> {
  reporters.sign_in(request, reporter_tokens) else sources.sign_in(request)
}

fn error_reply(request: http.Request, failure: error.Error) -> http.Response {
  var reply = http.coded_errors(request, failure)

  // The library would give it an id that counts everyone's requests.
  if reply.status >= 500 { reply.set_header("x-request-id", "none") }

  // This is from `State.caller`, and gets the header that the library gives a made-up token.
  if reply.status == 401 and http.refusal_of(failure) is none {
    reply.set_header("www-authenticate", `Bearer realm="api", error="invalid_token"`)
  }

  reply
}

const http_config = http.Config {
  max_body: 65_536,
  staff_role: reporters.role,

  // A log line for a request would record when a source called, and from where.
  log_requests: false,
  audit_before_write: false,
  audit_public_writes: false,
  quiet: true,

  // The library still logs some calls, such as an upload that's cut off.
  log_times: false,
}

// An idempotency key is saved with its response, and with an anonymous caller's address.
const store_options = saved_state.Options { idempotency_key_ttl: 0s }

fn main() { serve(rounds.schedule_from_settings()) }

pub fn serve(schedule: Schedule) {
  system.private_file_modes()  // so that this machine's other users can't read what it saves
  host = settings.host("HOST") else "127.0.0.1"
  port = settings.port("PORT") else 8080
  reporter_tokens = config.tokens_from_env("REPORTER_TOKENS")

  // Check the settings first, since opening the data may upgrade it, and that can't be undone.
  http_config.validate(host)
  room.check_memory_limit()
  with settings.Given = settings.give(schedule),
      room.Turns = room.turns(),
      saved_state.Store = database.open(store_options) {
    state.save_first_opening()
    missing_kinds.save_kinds(schedule.sweep_size)
    cores.each(config.core_count(port), _ => {
      http.serve(
        host,
        port,
        http_config,
        request => sign_in(request, reporter_tokens),
        error_reply,
        add_routes,
        store: database.upkeep(),
      )
    })
  }
}
