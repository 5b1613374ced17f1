// These tests run the real server on a simulated network, disk and clock.
import server/scenarios {
  TestClient, anonymous, as_user, checkpoint, count_writes_containing, kill, start, wait,
}

with scenarios

fn with_server(scene: fn()) { scenarios.run(main, scene) }

fn with_token(name: Str, token: Str) -> TestClient {
  as_user(name).with_header("authorization", "Bearer {token}")
}

fn new_token() -> Text { anonymous().post("/tokens", "").text_at("token") }

fn new_source(name: Str) -> TestClient { with_token(name, new_token()) }

fn choose(source: TestClient, allows_small_batch: Bool) {
  expect source.put("/source", "\{\"allows_small_batch\":{allows_small_batch}}").status() == 200
}

test "a source allows no small batch until they say so, and the choice outlasts a crash" {
  with_server(() => {
    (ann, bo) = (new_source("ann"), new_source("bo"))
    choose(ann, true)
    expect bo.put("/source", "\{}").status() == 400
    kill()
    start([])
    expect ann.get("/source").json_at("allows_small_batch") == "true"
    expect bo.get("/source").json_at("allows_small_batch") == "false"
  })
}

test "a token that was never issued is refused" {
  with_server(() => {
    expect anonymous().get("/source").status() == 401
    expect with_token("eve", "0123456789abcdef0123456789abcdef").get("/source").status() == 401
  })
}

test "a token is never saved, and a source's requests are never logged" {
  with_server(() => {
    wait(1m)
    since = checkpoint()
    token = new_token()
    choose(with_token("ann", token), true)
    expect with_token("ann", token).put("/source", "?").status() == 400
    expect with_token("ann", "{token}x").get("/source").status() == 401
    wait(10m)
    expect count_writes_containing(token) == 0
    expect since.log_lines() == []
  })
}
